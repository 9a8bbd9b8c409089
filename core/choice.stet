// Chooses among a stretch's fits. It knows nothing of the length limit, which would otherwise
// settle some ambiguous lists.
import big { Integer }
import ./cycle { Cycle }
import ./error { Error }
import ./fit { Fit }
import ./infer { all_fits }
import ./stretch { Meaning, Stretch }
import ./written { Written }

// Returns each meaning that the terms have as a list of their own, and fails if they have none.
pub fn completions(take list: Written, cycles: [Cycle], shares_first: Bool) -> List<Frozen<Stretch>>
    fails Error {
  claim never fails :ambiguous(_)
  claim never fails :too_long(_)
  claim if succeeds {
    every stretch in result {
      stretch.written == list
        and stretch.shares_first == shares_first
        and stands_alone(stretch, cycles)
    }
  }

  // There's one for each of the different simplest fits.
  claim if list.has_ellipsis() and all_fits(list, cycles) returns fits {
    kept = different_simplest(list, fits)
    succeeds
      and result.size == kept.size
      and every at, stretch in result { identical(stretch.fit, some(kept[at])) }
  }

  if not list.has_ellipsis() {
    return [Frozen.of(Stretch { written: list, fit: none, shares_first })]
  }

  different = different_simplest(list, all_fits(list, cycles))
  different.map(fit => Frozen.of(Stretch { written: list, fit, shares_first }))
}

// Returns the simplest fits. Of any that give the same terms, it keeps the first.
pub fn different_simplest(list: Written, fits: [Fit]) -> List<Fit> {
  require not fits.is_empty()
  claim not result.is_empty()
  claim every kept in result {
    is_simplest(kept, fits) and any fit in fits { identical(fit, kept) }
  }

  // None of the simplest is lost.
  claim every fit in fits {
    if is_simplest(fit, fits) { is_among(result, list, fit) }
  }

  // A list isn't called ambiguous without cause.
  claim are_different(result, list)

  least = fits.map(fit => fit.rule.complexity()).min() else never
  var firsts = List<Fit>()
  for at, fit in fits {
    invariant every done in fits[..at] {
      if done.rule.complexity() == least { is_among(firsts, list, done) }
    }

    invariant are_different(firsts, list)

    if fit.rule.complexity() == least and not firsts.any(other => agree(list, other, fit)) {
      firsts.push(fit)
    }
  }

  firsts
}

// Whether two fits give the same terms. It starts from the end, which keeps it quick: the only long
// fits that share many terms are a fraction and its counter, and those differ in their last lap.
fn agree(list: Written, a: Fit, b: Fit) -> Bool {
  claim result == same_terms(list, a, b)
  claim if result { shares_terms(list, a, b) }

  proof a.length.equals_by_value(b.length)
  if a.length != b.length { return false }
  start = Integer.from_int(list.head.size)
  var index = a.length.sub_int(list.tail.size)
  while index.compare(start) > 0 {
    invariant index.value() <= a.length.value() - list.tail.size
    invariant every done: Integer {
      if index.value() <= done.value() and is_inferred(list, a, done.value()) {
        a.term_at(done) == b.term_at(done)
      }
    }

    index = index.sub_int(1)
    if a.term_at(index) != b.term_at(index) { return false }
    prove every other: Integer {
      if other.value() == index.value() { other == index }
    } by {
      other.equals_by_value(index)
    }
  }

  true
}

// Whether it's one of the meanings that its written terms have as a list of their own.
pub spec fn stands_alone(stretch: Stretch, cycles: [Cycle]) -> Bool {
  opaque

  list = stretch.written
  fit = stretch.fit else return list.tail.is_empty()
  not list.tail.is_empty()
    and fit.length.value() >= list.head.size + list.tail.size
    and all_fits(list, cycles) returns fits
    and is_simplest(fit, fits)
    and any other in fits { identical(other, fit) }
}

// Whether each stretch of each meaning stands alone.
pub spec fn all_stand_alone(meanings: [Meaning], cycles: [Cycle]) -> Bool {
  every meaning in meanings {
    every stretch in meaning.stretches { stands_alone(stretch, cycles) }
  }
}

// Whether one of the fits has this one's terms.
spec fn is_among(fits: [Fit], list: Written, fit: Fit) -> Bool {
  any kept in fits {
    same_terms(list, kept, fit) and shares_terms(list, kept, fit)
  }
}

// Whether no two of the fits have the same terms.
spec fn are_different(fits: [Fit], list: Written) -> Bool {
  every later in 0..fits.size {
    every earlier in 0..later { not same_terms(list, fits[earlier], fits[later]) }
  }
}

pub spec fn is_simplest(fit: Fit, fits: [Fit]) -> Bool {
  every other in fits { fit.rule.complexity() <= other.rule.complexity() }
}

spec fn same_terms(list: Written, a: Fit, b: Fit) -> Bool {
  a.length.value() == b.length.value() and every index: Integer {
    if is_inferred(list, a, index.value()) { a.term_at(index) == b.term_at(index) }
  }
}

spec fn is_inferred(list: Written, fit: Fit, index: Int) -> Bool {
  list.head.size <= index < fit.length.value() - list.tail.size
}

// Whether each term that `a` infers also stands for `b`'s value there.
spec fn shares_terms(list: Written, a: Fit, b: Fit) -> Bool {
  every index: Size {
    if is_inferred(list, a, index) and a.text(index) returns term { b.has_term(index, term) }
  }
}
