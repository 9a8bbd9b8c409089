// Parses lists such as "1, 2, 4, ..., 1024" and "Mon, Wed, ..., Sun", and infers the terms that the
// ellipsis stands for. A list that could continue in two ways is refused.

pub module

import big { Integer }
import ./core/amount { amount_of }
import ./core/cycle
import ./core/error
import ./core/number { Numeral }
import ./core/parts { meaning_of }
import ./core/preview { has_preview, preview_of }
import ./core/stretch { Ambiguous, Meaning }
import ./core/wording { description_of }

pub type BadChain = error.BadChain
pub type BadCycle = cycle.BadCycle
pub type Cycle = cycle.Cycle
pub type Error = error.Error
pub type TooLong = error.TooLong
pub type Number = number.Number

// A term has a number if its whole text is one.
pub data Term { text: Text, number: Number? }

pub Term is Shown {
  fn text(self) -> Text { @text }
}

// A list's terms. Each is worked out when it's asked for. `starts` has the index of the first term
// that each stretch adds.
pub type Sequence { meaning: Meaning, starts: List<Size>, pub readonly size: Size }
  claim @meaning.has_starts(@starts) and @size == @meaning.start_of(@meaning.stretches.size)

// Parses terms that are separated by commas, with ellipses among them. A semicolon begins a new
// part, which is read as a list of its own.
pub fn parse(text: Str, max_length: Size, cycles: [Cycle] = []) -> Sequence fails Error {
  claim if succeeds { result.size <= max_length }

  // A list with one meaning is refused just if that's too long, and then with its whole length.
  claim if meaning_of(text, cycles) returns whole {
    length = whole.start_of(whole.stretches.size)
    if length <= max_length {
      succeeds
    } else {
      fails :too_long(it) and it.length.value() == length
    }
  }

  // One with several gives no sequence, and has an interpretation for each.
  claim if meaning_of(text, cycles) fails Ambiguous { meanings } {
    fails :ambiguous(ways)
      and ways.size == meanings.size
      and every at, way in ways { way.offers(meanings[at], max_length) }
  }

  meaning = meaning_of(text, cycles) catch Ambiguous { meanings } {
    fail :ambiguous(meanings.map(it => interpretation_of(it, max_length)))
  }

  sequence_of(meaning, max_length)
}

fn sequence_of(take meaning: Meaning, max_length: Size) -> Sequence fails Error {
  // So a length that doesn't fit in an Int is too large, and not too small.
  proved require meaning.has_counts()

  size = size_within(meaning.length(), max_length)
  Sequence { starts: meaning.starts(), meaning, size }
}

fn size_within(length: Integer, max_length: Size) -> Size fails Error {
  if length.to_int() is some(size) and size <= max_length { return size }
  fail :too_long(TooLong { length, max_length })
}

// Returns the term at an index, which counts from 0. A written term keeps its spelling.
pub fn Sequence.get(self, index: Int) -> Term? {
  claim (result is not none) == (0 <= index < @size)
  claim if result is some(term) {
    if term.number is some(number) {
      number.is_spelled(term.text)
    } else {
      amount_of(term.text) is none
    }
  }

  if not 0 <= index < @size { return none }
  text = @text_at(index)
  Term { number: Numeral.parse(text)?.number, text }
}

fn Sequence.text_at(self, index: Size) -> Text {
  claim if index < @size { @meaning.has_text(index, result) }

  at = @starts.partition_point(start => start <= index) - 1
  stretch = @meaning.stretches[at]
  stretch.term(Integer.from_int(index - @starts[at] + stretch.overlap()))
}

// Says in plain words how each term follows from the one before, as in "add 2 each time".
pub fn Sequence.description(self) -> Text { description_of(@meaning) }

// Returns an iterator over the terms.
pub fn Sequence.terms(self) -> Terms {
  claim identical(result.sequence, self) and result.index == 0

  Terms { sequence: self, index: 0 }
}

pub type Terms { sequence: read Sequence, index: Size }

pub Terms is Iterator {
  fn next(edit self) -> Term? {
    claim result == (old self).sequence.get(old @index)
    claim identical(@sequence, old @sequence) and @index == old @index + Int(result is not none)

    term = try @sequence.get(@index)
    @index += 1
    term
  }
}

// One way to continue an ambiguous list. Its preview is the list with a few more terms written out.
pub type Interpretation {
  pub readonly description: Text,
  pub readonly length: Integer,
  pub readonly preview: Text,
  meaning: Meaning,
  max_length: Size,
}
  claim @meaning.has_counts() and @length.value() == @meaning.start_of(@meaning.stretches.size)
  claim @description == description_of(@meaning)
  claim @preview == preview_of(@meaning) and has_preview(@meaning, @preview)

pub Interpretation is Shown {
  fn text(self) -> Text { "{@preview} ({@description}: {@length} terms)" }
}

// The limit doesn't count, so a list has equal interpretations at every limit.
Interpretation is Equal {
  fn equals(self, other: Interpretation) -> Bool { @meaning == other.meaning }
}

fn interpretation_of(take meaning: Meaning, max_length: Size) -> Interpretation {
  proved require meaning.has_counts()

  Interpretation {
    description: description_of(meaning),
    length: meaning.length(),
    preview: preview_of(meaning),
    meaning,
    max_length,
  }
}

// Picks this interpretation. It fails with `:too_long` if that has more terms than the `max_length`
// that its list was parsed with.
pub fn Interpretation.sequence(self) -> Sequence fails Error {
  claim if @length.value() <= @max_length {
    succeeds and result.size == @length.value() and result.description() == @description
  } else {
    fails :too_long(it) and it.length.value() == @length.value() and it.max_length == @max_length
  }

  sequence_of(@meaning, @max_length)
}

// Whether picking it gives this meaning, under this limit.
internal spec fn Interpretation.offers(self, meaning: Meaning, max_length: Size) -> Bool {
  identical(@meaning, meaning) and @max_length == max_length
}
