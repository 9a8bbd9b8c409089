// Decides what an ellipsis stands for.
import big { Integer }
import ./cycle { Cycle }
import ./error { Error, Interpretation }
import ./fit { Fit, fits_of, rules_for }
import ./reading { readings }
import ./wording { describe }
import ./written { Written }

// How many of the ellipsis's terms a preview shows.
const preview_size = 3

// Returns the simplest fit, if all that are as simple give the same terms.
pub fn infer(list: Written, cycles: [Cycle], max_length: Size) -> Fit fails Error {
  fits = all_fits(list, cycles)
  least = fits.map(fit => fit.rule.complexity()).min() else never

  var distinct = List<Fit>()
  for fit in fits {
    is_new = fit.rule.complexity() == least
      and not distinct.any(other => agree(list, other, fit, max_length))
    if is_new { distinct.push(fit) }
  }

  [only] = distinct else fail :ambiguous(distinct.map(fit => interpretation(list, fit)))
  only
}

// Returns the fits of every rule in every reading, and fails if there are none. It knows nothing of
// the length limit, which would otherwise settle some ambiguous lists.
fn all_fits(list: Written, cycles: [Cycle]) -> List<Fit> fails Error {
  terms = list.head + list.tail
  ways = readings(terms, cycles)
  if ways.is_empty() {
    unknown = terms.first_where(term => readings([term], cycles).is_empty()) else fail :mixed_terms
    fail :unknown_term(unknown)
  }

  if terms.size == 2 and ways.any(reading => not reading.scale.counts_by_one()) { fail :no_step }

  var fits = List<Fit>(), tried = List<Text>()
  for reading in ways {
    head = reading.values[..list.head.size]
    tail = reading.values[list.head.size..]
    for rule in rules_for(reading.scale, head, tail) {
      tried.push_unique(describe(rule, reading.scale))
      fits.append(fits_of(reading.scale, rule, head, tail))
    }
  }

  if tried.is_empty() { fail :no_rule }
  if fits.is_empty() { fail :misses_end(tried) }
  fits
}

// Whether two fits give the same terms. Fits that go on past the limit are refused whether or not
// they do, so they're only compared that far.
fn agree(list: Written, a: Fit, b: Fit, max_length: Size) -> Bool {
  if a.length != b.length { return false }
  for index in list.head.size..gap_end(list, a, max_length) {
    if a.text(index) != b.text(index) { return false }
  }

  true
}

// Returns the index of the first term after the ellipsis, or `most` if that's less.
fn gap_end(list: Written, fit: Fit, most: Size) -> Int {
  if fit.length.sub_int(list.tail.size).to_int() is some(end) and end < most { end } else { most }
}

fn interpretation(list: Written, fit: Fit) -> Interpretation {
  var shown = copy list.head
  for index in list.head.size..gap_end(list, fit, list.head.size + preview_size) {
    shown.push(fit.text(index))
  }

  if fit.length != Integer.from_int(shown.size + list.tail.size) { shown.push("...") }
  Interpretation {
    description: describe(fit.rule, fit.scale),
    length: fit.length,
    preview: (shown + list.tail).join(", "),
  }
}
