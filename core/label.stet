// Finds the number that changes among labels such as "img007.png" and "0.5 mm".
import ./characters { ends_in_letter, has_word }
import ./frame { Frame }
import ./number { Notation, Number, Numeral }
import ./ordinal { Endings, ending_size }
import ./sign { Dash, has_sign }
import ./span { Span, counter_spans, decimal_spans }

// `is_also_fraction` marks a counter whose digits all have one width, and can be read as a
// fraction.
pub data Labels { frame: Frame, numerals: List<Numeral>, is_also_fraction: Bool = false }

// Returns each way to read the terms as labels. There can be two, since "v1.8" may be a decimal
// that leads to "v2.0", or a counter that leads to "v1.10".
pub fn find_labels(terms: [Text]) -> List<Labels> {
  require not terms.is_empty()
  claim every labels in result { labels.are(terms) }

  counter = as_counter(terms)
  decimal = first_match(terms, decimal_spans(terms[0])) else return listed(counter)
  if counter is some(version) and may_be_version(decimal, version) {
    places = decimal.numerals[0].notation.places
    is_also_fraction = decimal.numerals.all(numeral => numeral.notation.places == places)
    return [decimal, Labels { ..version, is_also_fraction }]
  }

  listed(as_amount(decimal, terms))
}

fn listed(take only: Labels?) -> List<Labels> {
  if take only is some(labels) { [labels] } else { [] }
}

// Only a whole number is an ordinal, so the "th" of "0.5th" is text that each term has to have. A
// version's fraction is let off this, or it would differ from its counter just in its endings.
fn as_amount(take labels: Labels, terms: [Text]) -> Labels? {
  require not terms.is_empty()
  claim if labels.are(terms) and result is some(amount) { amount.are(terms) }

  if labels.frame.endings is none or labels.numerals.all(numeral => numeral.is_whole()) {
    return labels
  }

  suffix = terms[0].last_bytes(ending_size + labels.frame.suffix.size)
  labels_in(Frame { prefix: labels.frame.prefix, suffix }, terms)
}

// Whether the number that changes is in another base, however the labels are read. That of "0x10.1"
// needn't be, since it may be a counter after the point.
pub fn is_in_other_base(ways: [Labels]) -> Bool {
  not ways.is_empty() and ways.all(labels => labels.frame.names_base())
}

// A version or a section has a name before it, and counts with the digits after its point.
fn may_be_version(decimal: Labels, counter: Labels) -> Bool {
  has_word(decimal.frame.prefix)
    and decimal.numerals[0].notation.places > 0
    and counter.frame.suffix == decimal.frame.suffix
    and not is_only_fraction(decimal.frame.prefix, decimal.numerals[0].number)
}

// "lr=0.8" is an amount, though "v0.8" may be a version.
fn is_only_fraction(prefix: Str, number: Number) -> Bool {
  not number.has_whole_part() and not ends_in_letter(prefix)
}

// A counter has only digits, and is padded to one width or not at all.
fn as_counter(terms: [Text]) -> Labels? {
  claim if result is some(labels) { labels.are(terms) }

  labels = try first_match(terms, counter_spans(terms[0]))
  padding = Notation { whole_digits: Notation.like(labels.numerals).whole_digits }
  for at, numeral in labels.numerals {
    rewritten = labels.frame.around(padding.write(numeral.number))
    if not numeral.is_whole() or numeral.number.units.negative or rewritten != terms[at] {
      return none
    }
  }

  labels
}

// Tries each span of the first term as the only number that changes.
fn first_match(terms: [Text], spans: [Span]) -> Labels? {
  claim if result is some(labels) { labels.are(terms) }

  for Span { start, end } in spans {
    (prefix, number, rest) = (terms[0][..start], terms[0][start..end], terms[0][end..])

    // A frame copies its text, so none is made where the terms plainly differ outside the span.
    past_ending = rest.last_bytes(max(rest.size - ending_size, 0))
    if not terms.all(term => term.starts_with(prefix) and term.ends_with(past_ending)) { continue }

    // They're ordinals if each has its right ending. Any other ending is part of the suffix.
    if Endings.shown_by(number, rest) is some(endings) {
      frame = Frame { prefix, endings, suffix: rest[ending_size..] }
      if labels_in(frame, terms) is some(ordinals) { return ordinals }
    }

    if labels_in(Frame { prefix, suffix: rest }, terms) is some(labels) { return labels }
  }

  none
}

fn labels_in(take frame: Frame, terms: [Text]) -> Labels? {
  claim if result is some(labels) { labels.are(terms) }

  var numerals = List<Numeral>()
  for term in terms { numerals.push(try frame.numeral_in(term)) }
  Labels { frame, numerals }
}

// Whether just one of two ends has a sign after the prefix, and that leaves their numbers in doubt.
pub fn has_doubtful_sign(prefix: Str, first: Str, last: Str) -> Bool {
  (signed, unsigned) = match (has_sign(first[prefix.size..]), has_sign(last[prefix.size..])) {
    (true, false) => (first, last)
    (false, true) => (last, first)
    else => return false
  }

  may_be_lost_hyphen(prefix, signed) or cuts_a_decimal(prefix, unsigned)
}

// The dash of "img-01" may be a hyphen that the other end, "img04", has lost.
fn may_be_lost_hyphen(prefix: Str, signed: Str) -> Bool {
  signed[prefix.size] == '-' and Dash.after(prefix).is_easily_lost
}

// The end ".-2" gives the prefix ".", which would make a whole number of the decimal ".223".
fn cuts_a_decimal(prefix: Str, unsigned: Str) -> Bool {
  not decimal_spans(unsigned).any(span => span.start == prefix.size)
}

// Whether each term is the frame around its numeral's number.
pub spec fn Labels.are(self, terms: [Text]) -> Bool {
  @numerals.size == terms.size
    and every at, numeral in @numerals { @frame.surrounds(terms[at], numeral) }
}
