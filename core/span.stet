// Finds the places in one label that could be its number, in the order in which to try them.
import ./characters { ends_in_closing_bracket, ends_in_word }
import ./sign { Dash }

const digits = ascii_set("0123456789")
const digits_and_points = ascii_set("0123456789.")

pub data Span { start: Size, end: Size }

// Returns the span of each run of digits, which may be a counter.
pub fn counter_spans(label: Str) -> List<Span> { runs(label, digits) }

// Returns the span of each number, with its points. One that follows a dash has two spans, with the
// dash and without, and the likelier comes first.
pub fn decimal_spans(label: Str) -> List<Span> {
  var spans = List<Span>()
  for run in runs(label, digits_and_points) {
    start = run.start - Int(has_leading_point(label, run.start))
    unsigned = Span { start, end: start + label[start..run.end].trim_end_chars(".").size }
    if start == 0 or label[start - 1] is not '-' | '+' {
      spans.push(unsigned)
      continue
    }

    signed = Span { ..unsigned, start: start - 1 }
    dash = Dash.after(label[..signed.start])
    spans.extend(if dash.is_likelier_hyphen { [unsigned, signed] } else { [signed, unsigned] })
  }

  spans
}

// The point in "$.50" is part of the number that follows it, and the one in "log.1" isn't.
fn has_leading_point(label: Str, start: Size) -> Bool {
  before = label[..start].strip_suffix(".") else return false
  not ends_in_word(before) and not ends_in_closing_bracket(before)
}

// Returns the span of each run of the set's bytes that begins with a digit.
fn runs(label: Str, set: AsciiSet) -> List<Span> {
  var spans = List<Span>(), end = 0
  while label.bytes[end..].find_in(digits) is some(offset) {
    decreases label.size - end

    start = end + offset
    end = label.bytes.skip(start + 1, set)
    spans.push(Span { start, end })
  }

  spans
}
