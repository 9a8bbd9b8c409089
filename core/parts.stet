// Decides what a whole list means, from the parts between its semicolons. It knows nothing of the
// length limit.
import unicode
import ./chain { add_stretches, meaning_of_chain }
import ./cycle { Cycle }
import ./error { Error }
import ./fit { Fit }
import ./infer { all_fits, choose }
import ./search { Search }
import ./stretch { Meaning, Stretch, completions }
import ./written { Written, groups_of, is_chain }

// Returns the list's one meaning, and fails if it has none or several.
pub fn meaning_of(text: Str, cycles: [Cycle]) -> Meaning fails Error {
  if not text.has(';') { return meaning_of_part(text, cycles) }

  parts = text.split(';').list()
  var stretches = List<Frozen<Stretch>>(), is_ambiguous = false
  for at, part in parts {
    if unicode.trim(part).is_empty() { fail :bad_part(at + 1, :empty_term) }
    meaning = meaning_of_part(part, cycles) catch reason {
      if reason is not :ambiguous(_) { fail :bad_part(at + 1, reason) }

      // A later part with no meaning is reported first.
      is_ambiguous = true
      continue
    }

    stretches.append(meaning.stretches)
  }

  if is_ambiguous {
    fail :ambiguous(all_meanings(parts, cycles).map(meaning => meaning.interpretation()))
  }

  Meaning { stretches }
}

fn meaning_of_part(text: Str, cycles: [Cycle]) -> Meaning fails Error {
  if is_chain(text) { return meaning_of_chain(text, cycles) }
  list = Written.parse(text)
  fit: Fit? = if list.has_ellipsis() { choose(list, all_fits(list, cycles)) } else { none }
  Meaning { stretches: [Frozen.of(Stretch { written: list, fit })] }
}

// The parts are searched together, since a term that one leaves out may be made up by the next.
fn all_meanings(parts: [Str], cycles: [Cycle]) -> List<Meaning> {
  var search = Search()
  for part in parts {
    add_part(edit search, part, cycles) catch _ { panic("each part has a meaning") }
  }

  search.meanings()
}

fn add_part(edit search: Search, text: Str, cycles: [Cycle]) fails Error {
  if is_chain(text) { return add_stretches(edit search, groups_of(text), cycles) }
  list = Written.parse(text)
  search.add(1, (_, _) => completions(list, cycles, shares_first: false))
}
