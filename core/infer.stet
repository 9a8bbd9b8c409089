// Decides what an ellipsis stands for. It knows nothing of the length limit, which would otherwise
// settle some ambiguous lists.
import big { Integer }
import ./candidate { Candidate, circle_of }
import ./cycle { Cycle }
import ./error { Error }
import ./fit { Fit, fits_of, is_found, is_written_out, makes, rules_for }
import ./label { find_labels, is_in_other_base }
import ./ratio { gcd_is_right }
import ./reading { Reading, readings }
import ./stretch { Ambiguous, Meaning }
import ./wording { describe }
import ./written { Written }

// Returns the simplest fit, if all that are as simple give the same terms.
pub fn choose(list: Written, fits: [Fit]) -> Fit fails Ambiguous {
  require not fits.is_empty()
  claim if succeeds {
    is_simplest(result, fits) and any fit in fits { identical(fit, result) }
  }

  claim if succeeds {
    every fit in fits {
      if is_simplest(fit, fits) {
        same_terms(list, result, fit) and shares_terms(list, result, fit)
      }
    }
  }

  // A list isn't called ambiguous without cause.
  claim if fails {
    any a in fits {
      any b in fits {
        is_simplest(a, fits) and is_simplest(b, fits) and not same_terms(list, a, b)
      }
    }
  }

  // Each of the simplest fits is offered, and nothing else is.
  claim if fails Ambiguous { meanings } {
    every meaning in meanings {
      any fit in fits { is_simplest(fit, fits) and meaning.is_just(list, fit) }
    }
  }

  claim if fails Ambiguous { meanings } {
    every fit in fits {
      if is_simplest(fit, fits) { is_offered(meanings, list, fit) }
    }
  }

  simplest = simplest_of(fits)
  first = simplest[0]

  // Comparing the first with itself would work out every term of a list that has one meaning.
  others = simplest[1..]
  rival = others.find_where(fit => not agree(list, first, fit)) else return first
  prove is_simplest(first, fits) and is_simplest(others[rival], fits)
  prove not same_terms(list, first, others[rival])
  prove (any fit in fits { identical(fit, first) })
    and any fit in fits { identical(fit, others[rival]) }

  prove every other in simplest {
    is_simplest(other, fits) and any fit in fits { identical(other, fit) }
  }

  fail Ambiguous { meanings: meanings_of(list, simplest) }
}

pub fn simplest_of(fits: [Fit]) -> List<Fit> {
  require not fits.is_empty()

  least = fits.map(fit => fit.rule.complexity()).min() else never
  fits.filter(fit => fit.rule.complexity() == least)
}

// Returns the fits of every rule in every reading, and fails if there are none.
pub fn all_fits(list: Written, cycles: [Cycle]) -> List<Fit> fails Error {
  claim never fails :ambiguous(_)
  claim never fails :too_long(_)
  claim if fails :no_step { list.head.size + list.tail.size == 2 }
  claim if succeeds { not result.is_empty() }
  claim if succeeds {
    every fit in result { completes(fit, list, readings(list.terms(), cycles)) }
  }

  // Nothing that fits is missed, in any reading.
  claim if readings(list.terms(), cycles) returns ways {
    every way in ways {
      every candidate: Candidate {
        if fits_list(candidate, way, list) {
          fails :no_step or (succeeds and is_found(candidate, way.scale, result))
        }
      }
    }
  }

  terms = list.terms()
  ways = readings(terms, cycles)
  if ways.is_empty() {
    if is_in_other_base(find_labels(terms)) { fail :not_decimal }
    unknown = terms.first_where(term => is_unknown(term, cycles)) else fail :mixed_terms
    fail :unknown_term(unknown)
  }

  if terms is [first, last] and ways.any(reading => not reading.scale.counts_by_one(first, last)) {
    fail :no_step
  }

  var fits = List<Fit>(), tried = List<Text>()
  for done, reading in ways {
    // Each fit so far is a true one.
    invariant every fit in fits { completes(fit, list, ways) }

    // None is missing from the readings that are done.
    invariant every way in ways[..done] {
      every candidate: Candidate {
        if fits_list(candidate, way, list) { is_found(candidate, way.scale, fits) }
      }
    }

    head = reading.values[..list.head.size]
    tail = reading.values[list.head.size..]
    rules = rules_for(reading.scale, head, tail)
    for at, rule in rules {
      invariant every fit in fits { completes(fit, list, ways) }
      invariant fits.is_empty() or not tried.is_empty()
      invariant every way in ways[..done] {
        every candidate: Candidate {
          if fits_list(candidate, way, list) { is_found(candidate, way.scale, fits) }
        }
      }

      invariant every earlier in rules[..at] {
        every candidate: Candidate {
          if fits_list(candidate, reading, list) and makes(earlier, candidate, reading.scale) {
            is_found(candidate, reading.scale, fits)
          }
        }
      }

      tried.push_unique(describe(rule, reading.scale, Integer.from_int(head.size)))

      // `choose` would have to work out every term to see that a repeat is one.
      fits.append(
        fits_of(reading.scale, rule, head, tail).filter(fit => not fit.repeats_fraction())
      )
    }
  }

  if tried.is_empty() { fail :no_rule }
  if fits.is_empty() { fail :misses_end(tried) }
  fits
}

// A label in another base has no reading, but is still a label.
fn is_unknown(term: Text, cycles: [Cycle]) -> Bool {
  readings([term], cycles).is_empty() and find_labels([term]).is_empty()
}

// Whether two fits give the same terms. It starts from the end, which keeps it quick: the only long
// fits that share many terms are a fraction and its counter, and those differ in their last lap.
fn agree(list: Written, a: Fit, b: Fit) -> Bool {
  claim result == same_terms(list, a, b)
  claim if result { shares_terms(list, a, b) }

  proof a.length.equals_by_value(b.length)
  if a.length != b.length { return false }
  start = Integer.from_int(list.head.size)
  var index = a.length.sub_int(list.tail.size)
  while index.compare(start) > 0 {
    invariant index.value() <= a.length.value() - list.tail.size
    invariant every done: Integer {
      if index.value() <= done.value() and is_inferred(list, a, done.value()) {
        a.term_at(done) == b.term_at(done)
      }
    }

    index = index.sub_int(1)
    if a.term_at(index) != b.term_at(index) { return false }
    prove every other: Integer {
      if other.value() == index.value() { other == index }
    } by {
      other.equals_by_value(index)
    }
  }

  true
}

// Fits that agree are offered once.
fn meanings_of(list: Written, fits: [Fit]) -> List<Meaning> {
  claim every meaning in result {
    any fit in fits { meaning.is_just(list, fit) }
  }

  claim every fit in fits { is_offered(result, list, fit) }

  distinct(list, fits).map(fit => Meaning.of(list, fit))
}

// Returns the first of each set of fits that agree.
pub fn distinct(list: Written, fits: [Fit]) -> List<Fit> {
  var firsts = List<Fit>()
  for at, fit in fits {
    invariant every kept in firsts {
      any other in fits { identical(kept, other) }
    }

    invariant every done in fits[..at] {
      any kept in firsts { identical(kept, done) or same_terms(list, kept, done) }
    }

    if not firsts.any(other => agree(list, other, fit)) { firsts.push(fit) }
  }

  firsts
}

// Whether the fit passes through the written terms' values, in one of the ways to read them, and
// by a rule that they show.
pub spec fn completes(fit: Fit, list: Written, ways: [Reading]) -> Bool {
  any way in ways {
    way.values.size == list.head.size + list.tail.size
      and way.is_of(list.terms())
      and fit.joins(way.scale, way.values[..list.head.size], way.values[list.head.size..])
      and is_written_out(fit.rule.complexity(), way.values[..list.head.size], circle_of(way.scale))
  }
}

pub spec fn is_simplest(fit: Fit, fits: [Fit]) -> Bool {
  every other in fits { fit.rule.complexity() <= other.rule.complexity() }
}

pub spec fn same_terms(list: Written, a: Fit, b: Fit) -> Bool {
  a.length.value() == b.length.value() and every index: Integer {
    if is_inferred(list, a, index.value()) { a.term_at(index) == b.term_at(index) }
  }
}

spec fn is_inferred(list: Written, fit: Fit, index: Int) -> Bool {
  list.head.size <= index < fit.length.value() - list.tail.size
}

// Whether the candidate completes the list, as it's read in this way. That leaves out a counter
// that is also a fraction, since some of its fits are left to the fraction.
pub spec fn fits_list(candidate: Candidate, way: Reading, list: Written) -> Bool {
  gcd_is_right()
    and not way.scale.is_also_fraction()
    and way.values.size == list.head.size + list.tail.size
    and candidate.completes(way.scale, way.values[..list.head.size], way.values[list.head.size..])
}

// Whether each term that `a` infers also stands for `b`'s value there.
pub spec fn shares_terms(list: Written, a: Fit, b: Fit) -> Bool {
  every index: Size {
    if is_inferred(list, a, index) and a.text(index) returns term { b.has_term(index, term) }
  }
}

// Whether one of the meanings is that of this fit, or of one that has the same terms.
spec fn is_offered(meanings: [Meaning], list: Written, fit: Fit) -> Bool {
  opaque

  any meaning in meanings {
    any other: Fit {
      meaning.is_just(list, other) and (identical(other, fit) or same_terms(list, other, fit))
    }
  }
}
