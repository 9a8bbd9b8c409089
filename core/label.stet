// Finds the number that changes among labels such as "img007.png" and "0.5 mm".
import big { power }
import ./amount { spells }
import ./characters {
  ends_in_closing_bracket, ends_in_digit, ends_in_letter, ends_in_word, has_word,
  starts_with_letter,
}
import ./number { Notation, Number, Numeral }

const digits = ascii_set("0123456789")
const digits_and_points = ascii_set("0123456789.")
const letters_and_digits = ascii_set_where(byte => byte.is_letter() or byte.is_digit())

// The text that all of the labels have on each side of their number. An ordinal's ending comes
// between the number and the suffix.
pub data Frame { prefix: Text = "", endings: Endings = :absent, suffix: Text = "" }

pub table Endings | first: Str | second: Str | third: Str | other: Str {
  lower           | "st"       | "nd"        | "rd"       | "th"
  upper           | "ST"       | "ND"        | "RD"       | "TH"
  absent          | ""         | ""          | ""         | ""
}

// `is_also_fraction` marks a counter whose digits all have one width, and can be read as a
// fraction.
pub data Labels { frame: Frame, numerals: List<Numeral>, is_also_fraction: Bool = false }

data Span { start: Size, end: Size }

pub fn Endings.after(self, number: Str) -> Str {
  match number.bytes {
    [.., '1', _] => @other
    [.., '1'] => @first
    [.., '2'] => @second
    [.., '3'] => @third
    else => @other
  }
}

pub fn Frame.around(self, number: Str) -> Text {
  "{@prefix}{number}{@endings.after(number)}{@suffix}"
}

pub fn Frame.is_empty(self) -> Bool {
  @prefix.is_empty() and @endings is :absent and @suffix.is_empty()
}

// Whether one end's sign is all that makes the other a number in this frame. The dash of "img-01"
// may be a hyphen that "img04" has lost, and but for ".-2", ".223" would be a decimal.
pub fn Frame.has_doubtful_sign(self, end: Str, other: Str) -> Bool {
  at = @prefix.size
  if not has_sign(end[at..]) or has_sign(other[at..]) { return false }
  (end[at] == '-' and ends_in_letter(@prefix))
    or not decimal_spans(other).any(span => span.start == at)
}

// Returns each way to read the terms as labels. There can be two, since "v1.8" may be a decimal
// that leads to "v2.0", or a counter that leads to "v1.10".
pub fn find_labels(terms: [Text]) -> List<Labels> {
  require not terms.is_empty()
  claim every labels in result { labels.are(terms) }

  // Only whole numbers are ordinals. But if a version's counter is one, its fraction gets the same
  // endings, or the two readings would differ over nothing else.
  ways = labels_with(terms, Endings.all)
  is_whole = ways.any(labels => labels.numerals.all(numeral => numeral.is_whole()))
  if is_whole or ways.all(labels => labels.frame.endings is :absent) { return ways }
  labels_with(terms, [:absent])
}

fn labels_with(terms: [Text], choices: [Endings]) -> List<Labels> {
  require not terms.is_empty()
  claim every labels in result { labels.are(terms) }

  counter = as_counter(terms, choices)
  decimal = first_match(terms, decimal_spans(terms[0]), choices)
    else return if counter is some(labels) { [labels] } else { [] }

  version = counter else return [decimal]
  if not may_be_version(decimal, version) { return [decimal] }

  places = decimal.numerals[0].notation.places
  is_also_fraction = decimal.numerals.all(numeral => numeral.notation.places == places)
  [decimal, Labels { ..version, is_also_fraction }]
}

// Whether the number that changes is in another base, however the labels are read. That of "0x10.1"
// needn't be, since it may be a counter after the point.
pub fn is_in_other_base(ways: [Labels]) -> Bool {
  not ways.is_empty() and ways.all(labels => labels.frame.names_base())
}

// Whether the number is in a run of letters and digits that begins with 0x, 0b or 0o.
fn Frame.names_base(self) -> Bool {
  run = @prefix[@prefix.trim_end_chars(letters_and_digits).size..]
  run.bytes is ['0', letter, ..] and letter.lower_ascii() is 'x' | 'b' | 'o'
}

// A version or a section has a name before it, and counts with the digits after its point.
fn may_be_version(decimal: Labels, counter: Labels) -> Bool {
  has_word(decimal.frame.prefix)
    and decimal.numerals[0].notation.places > 0
    and counter.frame.suffix == decimal.frame.suffix
    and not is_only_fraction(decimal.frame.prefix, decimal.numerals[0].number)
}

// "lr=0.8" is an amount, though "v0.8" may be a version.
fn is_only_fraction(prefix: Str, number: Number) -> Bool {
  not number.has_whole_part() and not ends_in_letter(prefix)
}

fn has_sign(number: Str) -> Bool { number.bytes is ['-' | '+', ..] }

// A counter has only digits, and is padded to one width or not at all.
fn as_counter(terms: [Text], choices: [Endings]) -> Labels? {
  claim if result is some(labels) { labels.are(terms) }

  labels = try first_match(terms, runs(terms[0], digits), choices)
  padding = Notation { whole_digits: Notation.like(labels.numerals).whole_digits }
  for at, numeral in labels.numerals {
    rewritten = labels.frame.around(padding.write(numeral.number))
    if not numeral.is_whole() or numeral.number.units.negative or rewritten != terms[at] {
      return none
    }
  }

  labels
}

// Tries each span of the first term as the only number that changes, with each choice of endings.
fn first_match(terms: [Text], spans: [Span], choices: [Endings]) -> Labels? {
  claim if result is some(labels) { labels.are(terms) }

  for span in spans {
    prefix = terms[0][..span.start]
    for endings in choices {
      ending = endings.after(terms[0][span.start..span.end])
      suffix = terms[0][span.end..].strip_prefix(ending) else continue

      // The "th" of "4threads" is no ending.
      if endings is not :absent and starts_with_letter(suffix) { continue }
      if numerals_between(prefix, endings, suffix, terms) is some(numerals) {
        return Labels { frame: Frame { prefix, endings, suffix }, numerals }
      }
    }
  }

  none
}

fn numerals_between(prefix: Str, endings: Endings, suffix: Str, terms: [Text]) -> List<Numeral>? {
  claim if result is some(numerals) { are_between(prefix, endings, suffix, numerals, terms) }

  var numerals = List<Numeral>()
  for term in terms {
    middle = try (try term.strip_prefix(prefix)).strip_suffix(suffix)
    text = try middle.slice(0, middle.size - endings.other.size)
    if middle[text.size..] != endings.after(text) { return none }
    numeral = try Numeral.parse(text)

    // The dash in "1-01" is no sign. If it were, the frame "1#" would also cut "112" in two.
    if has_sign(text) and ends_in_digit(prefix) { return none }

    // The E in "S1E2" is no exponent.
    if numeral.notation.exponent_letter is not none { return none }
    numerals.push(numeral)
  }

  numerals
}

// Returns the span of each number in a label, both with its sign and without.
fn decimal_spans(label: Str) -> List<Span> {
  var spans = List<Span>()
  for run in runs(label, digits_and_points) {
    start = run.start - Int(has_leading_point(label, run.start))
    unsigned = Span { start, end: start + label[start..run.end].trim_end_chars(".").size }
    if start == 0 or label[start - 1] is not '-' | '+' {
      spans.push(unsigned)
      continue
    }

    // A dash that follows a word, as in "row-1", is more likely a hyphen.
    signed = Span { ..unsigned, start: start - 1 }
    follows_word = ends_in_word(label[..start - 1])
    spans.extend(if follows_word { [unsigned, signed] } else { [signed, unsigned] })
  }

  spans
}

// The point in "$.50" is part of the number that follows it, and the one in "log.1" isn't.
fn has_leading_point(label: Str, start: Size) -> Bool {
  before = label[..start].strip_suffix(".") else return false
  not ends_in_word(before) and not ends_in_closing_bracket(before)
}

// Returns the span of each run of the set's bytes that begins with a digit.
fn runs(label: Str, set: AsciiSet) -> List<Span> {
  var spans = List<Span>(), end = 0
  while label.bytes[end..].find_in(digits) is some(offset) {
    decreases label.size - end

    start = end + offset
    end = label.bytes.skip(start + 1, set)
    spans.push(Span { start, end })
  }

  spans
}

// Whether each term is the frame around its numeral's number.
pub spec fn Labels.are(self, terms: [Text]) -> Bool {
  are_between(@frame.prefix, @frame.endings, @frame.suffix, @numerals, terms)
}

spec fn are_between(
  prefix: [u8],
  endings: Endings,
  suffix: [u8],
  numerals: [Numeral],
  terms: [Text],
) -> Bool {
  numerals.size == terms.size and every at, numeral in numerals {
    between(prefix, endings, suffix, terms[at]) is some(text) and numeral.number.is_spelled(text)
  }
}

// Whether the term is this frame around the number `units / 10^places`.
pub spec fn Frame.holds(self, term: [u8], units: Int, places: Int) -> Bool {
  between(@prefix, @endings, @suffix, term) is some(text) and spells(text, units, places)
}

pub proof fn Frame.in_finer_units(self, term: [u8], units: Int, places: Int, more: Int) {
  require more >= 0
  claim @holds(term, units, places) == @holds(term, units * power(10, more), places + more)

  if between(@prefix, @endings, @suffix, term) is some(text) {
    amount.in_finer_units(text, units, places, more)
  }
}

// Returns the term's number. It leaves out an ordinal's two letters, whichever they are.
pub spec fn between(prefix: [u8], endings: Endings, suffix: [u8], term: [u8]) -> [u8]? {
  rest = term.size - suffix.size
  end = rest - if endings is :absent { 0 } else { 2 }
  if prefix.size <= end and term[..prefix.size] == prefix and term[rest..] == suffix {
    term[prefix.size..end]
  } else {
    none
  }
}
