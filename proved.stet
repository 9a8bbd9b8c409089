// The rules of NOTES.md, stated about `parse` and the sequence that it returns. This file is only
// here for its proofs, and the package's users can't import it.
import ./core/infer { all_fits, choose, is_simplest }
import ./core/fit { Fit }
import ./core/written { Written }
import ./ellipses { Cycle, parse }

// The sequence begins with the text's terms before the ellipsis, and ends with those after it.
pub proof fn keeps_written_terms(text: Str, max_length: Size, cycles: [Cycle], at: Size) {
  claim if parse(text, max_length, cycles) returns sequence {
    Written.parse(text) returns list
      and list.is_split_of(text)
      and sequence.size >= list.head.size + list.tail.size
      and (if at < list.head.size and sequence.get(at) returns term { term?.text == list.head[at] })
      and if at < list.tail.size
          and sequence.get(sequence.size - list.tail.size + at) returns term {
            term?.text == list.tail[at]
          }
  }
}

// Every simplest fit has the sequence's length and its inferred terms. So if two of them differed,
// there would be no sequence.
pub proof fn follows_every_simplest_fit(
  text: Str,
  max_length: Size,
  cycles: [Cycle],
  fit: Fit,
  at: Size,
) {
  claim if Written.parse(text) returns list
      and list.has_ellipsis()
      and all_fits(list, cycles) returns fits
      and parse(text, max_length, cycles) returns sequence
      and (any other in fits { identical(other, fit) })
      and is_simplest(fit, fits) {
    fit.length.value() == sequence.size
      and if list.head.size <= at < sequence.size - list.tail.size
          and sequence.get(at) returns term {
            term?.text == fit.text(at)
          }
  }
}

// Once a fit is chosen, the list is refused exactly when that's longer than the limit.
pub proof fn accepts_what_fits(text: Str, max_length: Size, cycles: [Cycle]) {
  claim if Written.parse(text) returns list
      and list.has_ellipsis()
      and all_fits(list, cycles) returns fits
      and choose(list, fits, max_length) returns fit {
    if fit.length.value() <= max_length {
      parse(text, max_length, cycles) succeeds
    } else {
      parse(text, max_length, cycles) fails :too_long(_)
    }
  }
}

// Only `choose` calls a list ambiguous, and its claims say that it has cause to.
pub proof fn only_rivals_are_ambiguous(text: Str, max_length: Size, cycles: [Cycle]) {
  claim if parse(text, max_length, cycles) fails :ambiguous(_) {
    Written.parse(text) returns list
      and all_fits(list, cycles) returns fits
      and choose(list, fits, max_length) fails _
  }
}
