// A slow model of the parser, which walks each rule one term at a time and shares no code with it.
import decimal
import ellipses { Cycle, Interpretation, parse }
import ./description_reader { leads_through }
import ./helpers { texts }

// No list in these tests takes longer than this to end.
const horizon = 200

// One way to read terms. A test lists every one that its terms might have.
pub type Kind = amount(Amount) | letter(Text) | word(Cycle)

// A number in a label, or by itself, counted in units of `1 / 10^places`.
pub data Amount { prefix: Text = "", suffix: Text = "", places: decimal.Places = 0 }

// A whole sequence, and how many numbers its rule needs.
data Meaning { terms: List<Text>, complexity: Int }

fn Amount.digits_of(self, term: Str) -> Text? {
  try (try term.strip_prefix(@prefix)).strip_suffix(@suffix)
}

fn Amount.places_of(self, term: Str) -> Int { @digits_of(term)?.cut('.').1?.size else 0 }

fn Kind.value_of(self, term: Str) -> Int? {
  match self {
    :amount(amount) => {
      if amount.places_of(term) > amount.places { return none }
      decimal.read(try amount.digits_of(term), amount.places)
    }
    :letter(alphabet) => if term.size == 1 { try alphabet.bytes.find(term[0]) } else { none }
    :word(cycle) => try cycle.words.find(term)
  }
}

// Writes a value to look like the written terms. Returns none if no term has that value.
fn Kind.term_for(self, value: Int, written: [Text]) -> Text? {
  match self {
    :amount(amount) => {
      is_label = amount.prefix != "" or amount.suffix != ""
      if value < 0 and is_label and written.all(term => (@value_of(term) else 0) >= 0) {
        return none
      }

      places = written.map(term => amount.places_of(term)).min() else never
      shortest = decimal.text(value, amount.places).without_trailing_zeros()
      (whole, fraction) = shortest.cut('.')
      padded = (fraction else "").pad_end(places, '0')
      "{amount.prefix}{whole}{if padded == "" { "" } else { "." }}{padded}{amount.suffix}"
    }
    :letter(alphabet) => "{Char(try alphabet.get(value))}"
    :word(cycle) => cycle.words[value]
  }
}

// Returns the steps that the written terms show. A pattern of several has to be there twice in
// full.
fn shown_steps(head: [Int], tail: [Int], circle: Int?, one: Int) -> List<Int>? {
  if head.size == 1 and tail.size == 1 {
    return [if circle is none and tail[0] < head[0] { -one } else { one }]
  }

  if head.size == 1 { return [tail[1] - tail[0]] }

  steps = List.filled_by(head.size - 1, at => wrap(head[at + 1] - head[at], circle))
  for period in 1..=max(steps.size / 2, 1) {
    if every at in 0..steps.size { steps[at] == steps[at % period] } { return copy steps[..period] }
  }

  none
}

// Whether the terms are all of this kind, and show a pattern of several steps.
pub fn Kind.sees_pattern(self, head: [Text]) -> Bool {
  values = head.filter_map(term => @value_of(term))
  values.size == head.size
    and shown_steps(values, [], @circle(), 1) is some(steps)
    and steps.size > 1
}

fn Kind.circle(self) -> Int? {
  if self is :word(cycle) { cycle.words.size } else { none }
}

fn wrap(value: Int, circle: Int?) -> Int {
  if circle is some(size) { value.floor_mod(size) } else { value }
}

pub fn walk_steps(first: Int, steps: [Int], circle: Int?) -> List<Int> {
  var walk: List<Int> = [first]
  for at in 0..horizon { walk.push(wrap(walk[at] + steps[at % steps.size], circle)) }
  walk
}

// Multiplies for as long as the terms stay whole and small.
fn walk_ratio(head: [Int], tail: [Int]) -> List<Int> {
  pair = if head.size > 1 { head } else { tail }
  if pair.size < 2 or pair[0] == 0 or pair[1] == 0 { return [] }
  var walk: List<Int> = [head[0]]
  for at in 0..horizon {
    if walk[at].abs() > 1_000_000_000 or walk[at] * pair[1] % pair[0] != 0 { break }
    walk.push(walk[at] * pair[1] / pair[0])
  }

  walk
}

// Returns each start of the walk that begins with the head and ends with the tail.
fn endings(walk: [Int], head: [Int], tail: [Int]) -> List<List<Int>> {
  var found = List<List<Int>>()
  for size in head.size + tail.size..walk.size + 1 {
    if walk[..head.size] == head and walk[size - tail.size..size] == tail {
      found.push(copy walk[..size])
    }
  }

  found
}

// Returns the sequences that each rule gives, if the terms are all of this kind.
fn meanings_as(kind: Kind, head: [Text], tail: [Text]) -> List<Meaning> {
  written = head + tail
  values = written.filter_map(term => kind.value_of(term))
  if values.size < written.size { return [] }
  before = values[..head.size]
  after = values[head.size..]
  circle = kind.circle()
  one = if kind is :amount(amount) { Int(10).pow(amount.places) } else { 1 }

  var rules = List<(List<Int>, Int, Int)>()
  if shown_steps(before, after, circle, one) is some(steps) {
    goes_nowhere = written.size > 2 and steps.all(step => wrap(step, circle) == 0)
    most = if circle is not none and not goes_nowhere { 1 } else { 2 }
    rules.push((walk_steps(before[0], steps, circle), steps.size, most))
  }

  if kind is :amount(_) { rules.push((walk_ratio(before, after), 1, 2)) }

  var found = List<Meaning>()
  for (walk, complexity, most) in rules {
    for ending in endings(walk, before, after).first_items(most) {
      gap = ending[head.size..ending.size - tail.size]
      inferred = gap.filter_map(value => kind.term_for(value, written))
      if inferred.size == gap.size {
        found.push(Meaning { terms: head + inferred + tail, complexity })
      }
    }
  }

  found
}

// Returns the different sequences that the simplest rules give, in any kind.
pub fn meanings(head: [Text], tail: [Text], kinds: [Kind]) -> List<List<Text>> {
  all = kinds.flat_map(kind => meanings_as(kind, head, tail))
  var found = List<List<Text>>()
  for meaning in all {
    if all.all(other => meaning.complexity <= other.complexity) { found.push_unique(meaning.terms) }
  }

  found
}

// Whether an interpretation's length, preview and description are all true of these terms.
fn shows(way: Interpretation, terms: [Text], head: [Text], tail: [Text], cycles: [Cycle]) -> Bool {
  preview = if terms.size <= head.size + 3 + tail.size {
    terms.join(", ")
  } else {
    "{terms[..head.size + 3].join(", ")}, ..., {tail.join(", ")}"
  }

  way.length.to_int() == terms.size
    and way.preview == preview
    and leads_through(way.description, terms, cycles)
}

// Whether picking an interpretation gives these terms, with the length and description it showed.
pub fn gives(way: Interpretation, terms: [Text]) -> Bool {
  sequence = way.sequence()
  sequence.size == way.length.to_int()
    and sequence.description() == way.description
    and texts(sequence) == terms
}

// Expects the parser to give the model's one meaning, or to show each of several and let it be
// picked.
pub fn check(head: [Text], tail: [Text], kinds: [Kind]) {
  text = "{head.join(", ")}, ..., {tail.join(", ")}"
  cycles = kinds.filter_map(kind => if kind is :word(cycle) { cycle } else { none })
  written = head + tail
  able = kinds.filter(kind => written.all(term => kind.value_of(term) is not none))
  if able.is_empty() {
    expect parse(text, horizon, cycles) fails :mixed_terms
    return
  }

  has_point =
    able.any(kind => kind is :amount(amount) and written.any(term => amount.places_of(term) > 0))
  if has_point and written.size == 2 {
    expect parse(text, horizon, cycles) fails :no_step
    return
  }

  expected = meanings(head, tail, able)
  match expected {
    [] => expect parse(text, horizon, cycles) fails :no_rule
      or parse(text, horizon, cycles) fails :misses_end(tried)
        and tried.all(rule => leads_through(rule, head, cycles))
    [only] => {
      sequence = parse(text, only.size, cycles)
      expect texts(sequence) == only
      expect leads_through(sequence.description(), only, cycles)
      expect parse(text, only.size - 1, cycles) fails :too_long(_)
    }
    else => {
      expect parse(text, 0, cycles) fails :ambiguous(ways)
        and ways.size == expected.size
        and expected.all(terms => ways.any(way => shows(way, terms, head, tail, cycles)))
        and ways.all(way => way.sequence() fails :too_long(_))
      expect parse(text, horizon, cycles) fails :ambiguous(ways)
        and expected.all(
          terms => ways.any(way => shows(way, terms, head, tail, cycles) and gives(way, terms))
        )
    }
  }
}
