// Finds every fit for an ellipsis, or else why it has none.
import big { Integer }
import ./candidate { Candidate, circle_of }
import ./cycle { Cycle }
import ./error { Error }
import ./fit { Fit, fits_of, is_found, is_written_out, makes, rules_for }
import ./label { find_labels, is_in_other_base }
import ./ratio { gcd_is_right }
import ./reading { Reading, readings }
import ./wording { describe }
import ./written { Written }

// Returns the fits of every rule in every reading, and fails if there are none.
pub fn all_fits(list: Written, cycles: [Cycle]) -> List<Fit> fails Error {
  claim never fails :ambiguous(_)
  claim never fails :too_long(_)
  claim if fails :no_step { list.head.size + list.tail.size == 2 }
  claim if succeeds { not result.is_empty() }
  claim if succeeds {
    every fit in result { completes(fit, list, readings(list.terms(), cycles)) }
  }

  // Nothing that fits is missed, in any reading.
  claim if readings(list.terms(), cycles) returns ways {
    every way in ways {
      every candidate: Candidate {
        if fits_list(candidate, way, list) {
          fails :no_step or (succeeds and is_found(candidate, way.scale, result))
        }
      }
    }
  }

  terms = list.terms()
  ways = readings(terms, cycles)
  if ways.is_empty() {
    if is_in_other_base(find_labels(terms)) { fail :not_decimal }
    unknown = terms.first_where(term => is_unknown(term, cycles)) else fail :mixed_terms
    fail :unknown_term(unknown)
  }

  if terms is [first, last] and ways.any(reading => not reading.scale.counts_by_one(first, last)) {
    fail :no_step
  }

  var fits = List<Fit>(), tried = List<Text>()
  for done, reading in ways {
    // Each fit so far is a true one.
    invariant every fit in fits { completes(fit, list, ways) }

    // None is missing from the readings that are done.
    invariant every way in ways[..done] {
      every candidate: Candidate {
        if fits_list(candidate, way, list) { is_found(candidate, way.scale, fits) }
      }
    }

    head = reading.values[..list.head.size]
    tail = reading.values[list.head.size..]
    rules = rules_for(reading.scale, head, tail)
    for at, rule in rules {
      invariant fits.is_empty() or not tried.is_empty()
      invariant every way in ways[..done] {
        every candidate: Candidate {
          if fits_list(candidate, way, list) { is_found(candidate, way.scale, fits) }
        }
      }

      invariant every earlier in rules[..at] {
        every candidate: Candidate {
          if fits_list(candidate, reading, list) and makes(earlier, candidate, reading.scale) {
            is_found(candidate, reading.scale, fits)
          }
        }
      }

      tried.push_unique(describe(rule, reading.scale, Integer.from_int(head.size)))

      // choice.stet would have to work out every term to see that a repeat is one.
      fits.append(
        fits_of(reading.scale, rule, head, tail).filter(fit => not fit.repeats_fraction())
      )
    }
  }

  if tried.is_empty() { fail :no_rule }
  if fits.is_empty() { fail :misses_end(tried) }
  fits
}

// A label in another base has no reading, but is still a label.
fn is_unknown(term: Text, cycles: [Cycle]) -> Bool {
  readings([term], cycles).is_empty() and find_labels([term]).is_empty()
}

// Whether the fit passes through the written terms' values, in one of the ways to read them, and
// by a rule that they show.
pub spec fn completes(fit: Fit, list: Written, ways: [Reading]) -> Bool {
  any way in ways {
    way.values.size == list.head.size + list.tail.size
      and way.is_of(list.terms())
      and fit.joins(way.scale, way.values[..list.head.size], way.values[list.head.size..])
      and is_written_out(fit.rule.complexity(), way.values[..list.head.size], circle_of(way.scale))
  }
}

// Whether the candidate completes the list, as it's read in this way. That leaves out a counter
// that is also a fraction, since some of its fits are left to the fraction.
pub spec fn fits_list(candidate: Candidate, way: Reading, list: Written) -> Bool {
  gcd_is_right()
    and not way.scale.is_also_fraction()
    and way.values.size == list.head.size + list.tail.size
    and candidate.completes(way.scale, way.values[..list.head.size], way.values[list.head.size..])
}
