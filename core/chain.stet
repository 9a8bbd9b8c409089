// Decides what a part with several ellipses means. Each ellipsis has a stretch, which shares a
// written term with the next.
import big { Integer }
import ./cycle { Cycle }
import ./error { Error }
import ./search { Search }
import ./stretch { Meaning, Stretch, completions }
import ./written { Written, groups_of }

// Returns the chain's one meaning, and fails if it has none or several.
pub fn meaning_of_chain(text: Str, cycles: [Cycle]) -> Meaning fails Error {
  groups = groups_of(text) catch _ { fail :bad_chain(:empty_term) }
  var search = Search()
  add_stretches(edit search, groups, cycles)

  // This refusal, the next and the last keep a jump from passing as a step.
  for group in groups {
    if group.first_where(term => not has_digit(term)) is some(term) {
      fail :bad_chain(:no_digit(term))
    }
  }

  if groups[0].size < 2 { fail :bad_chain(:short_start) }
  meanings = search.meanings()
  [only] = meanings else fail :ambiguous(meanings.map(meaning => meaning.interpretation()))
  if only.stretches.find_where(stretch => infers_nothing(stretch)) is some(at) {
    fail :bad_chain(:empty_ellipsis(at + 1))
  }

  only
}

// Adds a stretch for each ellipsis between the groups, and fails at one that no choice gets past.
pub fn add_stretches(edit search: Search, groups: [List<Text>], cycles: [Cycle]) fails Error {
  for ellipsis in 1..groups.size {
    before = groups[ellipsis - 1]
    after = groups[ellipsis]
    is_last = ellipsis == groups.size - 1
    if not is_last and after.size < 2 { fail :bad_chain(:too_close(ellipsis)) }
    if before.is_empty() or after.is_empty() { fail :bad_chain(:dead_end(ellipsis)) }

    // The last stretch runs to the end. Any other may stop at any term of its group but the last.
    search.add(if is_last { 1 } else { after.size - 1 }, (start, end) => {
      tail = after[..if is_last { after.size } else { end + 1 }]
      list = Written { head: copy before[start..], tail: copy tail }
      completions(list, cycles, shares_first: ellipsis > 1)
    })

    if search.is_stuck() { fail :bad_chain(:dead_end(ellipsis)) }
  }
}

fn has_digit(term: Str) -> Bool { term.bytes.any(byte => byte.is_digit()) }

fn infers_nothing(stretch: Stretch) -> Bool {
  stretch.length() == Integer.from_int(stretch.written.size())
}
