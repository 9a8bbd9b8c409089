// What the tests of the public interface share. A list is parsed with a limit of 1000, unless a
// helper is given another.
import ellipses { Cycle, Interpretation, Sequence, parse }

const limit = 1000

pub fn words(text: Str) -> List<Text> { text.words().map(word => Text(word)) }

// The text has a space between each two words.
pub fn cycle_of(name: Str, text: Str) -> Cycle { Cycle(name, words(text)) }

pub fn weekdays() -> Cycle { cycle_of("weekdays", "Mon Tue Wed Thu Fri Sat Sun") }

pub fn texts(sequence: Sequence) -> List<Text> { sequence.terms().map(term => term.text) }

// Returns a sequence's terms, with a space between each two.
pub fn spell(sequence: Sequence) -> Text { texts(sequence).join(" ") }

pub fn expand(text: Str, cycles: [Cycle] = []) -> Text { spell(parse(text, limit, cycles)) }

pub fn describe(text: Str, cycles: [Cycle] = []) -> Text {
  parse(text, limit, cycles).description()
}

// Returns the message that a list is refused with.
pub fn refusal(text: Str) -> Text {
  _ = parse(text, limit) catch error { return "{error}" }
  "accepted"
}

// Returns an ambiguous list's interpretations.
pub fn ways_of(text: Str, max_length: Size = limit, cycles: [Cycle] = []) -> List<Interpretation> {
  _ = parse(text, max_length, cycles) catch :ambiguous(ways) { return ways }
  panic("{text} isn't ambiguous")
}

// Returns the lengths of an ambiguous list's interpretations, from the shortest.
pub fn lengths(text: Str, max_length: Size = limit) -> List<Int> {
  ways_of(text, max_length).filter_map(way => way.length.to_int()).sorted()
}

// Returns the terms of each of an ambiguous list's interpretations in turn.
pub fn picks(text: Str, cycles: [Cycle] = []) -> List<Text> {
  ways_of(text, limit, cycles).map(way => spell(way.sequence()))
}

// Returns all that a caller can learn of a list, for tests that compare two lists: its terms and
// its description, or else its refusal and the terms of each interpretation.
pub fn outcome(text: Str) -> Text {
  sequence = parse(text, limit) catch error {
    :ambiguous(ways) = error else return "{error}"
    return "{error}: {ways.map(way => spell(way.sequence())).join(" or ")}"
  }

  "{spell(sequence)}: {sequence.description()}"
}
