// Decides what a whole list means, from the parts between its semicolons. It knows nothing of the
// length limit.
import unicode
import ./chain { add_stretches, meaning_of_chain }
import ./choice { all_stand_alone, completions, stands_alone }
import ./cycle { Cycle }
import ./error { Error }
import ./search { Search }
import ./stretch { Ambiguous, Meaning }
import ./written { Written, groups_of, is_chain }

// Returns the list's one meaning, and fails if it has none or several.
pub fn meaning_of(text: Str, cycles: [Cycle]) -> Meaning fails Error | Ambiguous {
  claim never fails :ambiguous(_)
  claim never fails :too_long(_)
  claim if succeeds {
    every stretch in result.stretches { stands_alone(stretch, cycles) }
  }

  claim if fails Ambiguous { meanings } { all_stand_alone(meanings, cycles) }

  if not text.has(';') { return meaning_of_part(text, cycles) }
  meanings = meanings_of_parts(text.split(';').list(), cycles)
  Meaning { stretches: meanings.flat_map(meaning => meaning.stretches) }
}

// Returns each part's one meaning.
pub fn meanings_of_parts(parts: [Str], cycles: [Cycle]) -> List<Meaning> fails Error | Ambiguous {
  // No part changes what another means, or whether it's accepted.
  claim succeeds == every part in parts {
    not is_blank(part) and meaning_of_part(part, cycles) succeeds
  }

  claim if succeeds {
    result.size == parts.size and every at, part in parts {
      meaning_of_part(part, cycles) returns alone and identical(result[at], alone)
    }
  }

  claim succeeds or fails Ambiguous(_) or fails :bad_part(_, _)
  claim if fails Ambiguous { meanings } {
    all_stand_alone(meanings, cycles) and every part in parts { has_meaning(part, cycles) }
  }

  claim if fails :bad_part(number, reason) {
    1 <= number <= parts.size
      and (every part in parts[..number - 1] { has_meaning(part, cycles) })
      and reason is not :ambiguous(_)
      and if is_blank(parts[number - 1]) {
        reason is :empty_term
      } else {
        meaning_of_part(parts[number - 1], cycles) fails Error(alone) and identical(alone, reason)
      }
  }

  var meanings = List<Meaning>(), is_ambiguous = false
  for at, part in parts {
    invariant is_ambiguous
      or (meanings.size == at and every done, meaning in meanings {
        meaning_of_part(parts[done], cycles) returns alone and identical(meaning, alone)
      })

    if is_blank(part) { fail :bad_part(at + 1, :empty_term) }
    meaning = meaning_of_part(part, cycles) catch failure {
      if failure is Error(reason) { fail :bad_part(at + 1, reason) }

      // A later part with no meaning is reported first.
      is_ambiguous = true
      continue
    }

    meanings.push(meaning)
  }

  if is_ambiguous { fail Ambiguous { meanings: all_meanings(parts, cycles) } }
  meanings
}

fn is_blank(part: Str) -> Bool { unicode.trim(part).is_empty() }

pub fn meaning_of_part(text: Str, cycles: [Cycle]) -> Meaning fails Error | Ambiguous {
  claim never fails :ambiguous(_)
  claim never fails :too_long(_)
  claim if succeeds {
    every stretch in result.stretches { stands_alone(stretch, cycles) }
  }

  claim if fails Ambiguous { meanings } { all_stand_alone(meanings, cycles) }

  groups = groups_of(text)
  if is_chain(groups) { return meaning_of_chain(groups, cycles) }
  stretches = completions(Written.of(groups), cycles, shares_first: false)
  meanings = stretches.map(stretch => Meaning { stretches: [stretch] })
  [only] = meanings else fail Ambiguous { meanings }
  only
}

// The parts are searched together, since a term that one leaves out may be made up by the next.
fn all_meanings(parts: [Str], cycles: [Cycle]) -> List<Meaning> {
  claim all_stand_alone(result, cycles)

  var search = Search()
  for part in parts {
    add_stretches(edit search, groups_of(part), cycles) catch _ { panic("each part has a meaning") }
  }

  search.meanings()
}

// Whether the part has a meaning, or several.
spec fn has_meaning(part: Str, cycles: [Cycle]) -> Bool {
  not is_blank(part)
    and (meaning_of_part(part, cycles) succeeds or meaning_of_part(part, cycles) fails Ambiguous(_))
}
