// Decides what a part with several ellipses means. Each ellipsis has a stretch, which shares a
// written term with the next.
import big { Integer }
import ./choice { completions, stands_alone }
import ./cycle { Cycle }
import ./error { Error }
import ./search { Path, Search }
import ./stretch { Ambiguous, Meaning, Stretch }
import ./written { Written, is_chain }

// Returns the chain's one meaning, and fails if it has none or several.
pub fn meaning_of_chain(groups: [List<Text>], cycles: [Cycle]) -> Meaning fails Error | Ambiguous {
  require is_chain(groups)
  claim succeeds or fails :bad_chain(_) or fails Ambiguous(_)
  claim if succeeds { is_chain_of(result, groups, cycles) }
  claim if fails Ambiguous { meanings } {
    every meaning in meanings { is_chain_of(meaning, groups, cycles) }
  }

  var search = Search()
  add_stretches(edit search, groups, cycles)

  // Each `bad_chain` from here on keeps a jump from passing as a step.
  for group in groups {
    if group.first_where(term => not has_digit(term)) is some(term) {
      fail :bad_chain(:no_digit(term))
    }
  }

  if groups[0].size < 2 { fail :bad_chain(:short_start) }
  meanings = search.meanings()
  [only] = meanings else fail Ambiguous { meanings }
  if only.stretches.find_where(stretch => infers_nothing(stretch)) is some(at) {
    fail :bad_chain(:empty_ellipsis(at + 1))
  }

  only
}

// Adds a stretch for each ellipsis between any part's groups, and fails at one that no choice gets
// past. A part with no ellipsis is one stretch too.
pub fn add_stretches(edit search: Search, groups: [List<Text>], cycles: [Cycle]) fails Error {
  spec was_new = (old search).layers is [[root]] and root.end == 0
  spec was_sound = (old search).is_sound(1, cycles)
  claim succeeds or fails :bad_chain(_)
  claim if succeeds and was_sound { search.is_sound(1, cycles) }
  claim if succeeds and was_new and groups.size > 1 {
    search.layers.size == groups.size and follows(search, groups, cycles)
  }

  if groups is [terms] {
    list = Written { head: terms, tail: [] }
    return search.add(1, (_, _) => completions_or_none(list, cycles, shares_first: false))
  }

  for ellipsis in 1..groups.size {
    invariant if was_sound {
      is_inside = 1 < ellipsis < groups.size
      search.is_sound(if is_inside { groups[ellipsis - 1].size } else { 1 }, cycles)
    }

    invariant if was_new {
      search.layers.size == ellipsis and follows(search, groups, cycles)
    }

    before = groups[ellipsis - 1]
    after = groups[ellipsis]
    is_last = ellipsis == groups.size - 1
    if not is_last and after.size < 2 { fail :bad_chain(:too_close(ellipsis)) }
    if before.is_empty() or after.is_empty() { fail :bad_chain(:dead_end(ellipsis)) }

    // The last stretch runs to the end. Any other may stop at any term of its group but the last.
    search.add(if is_last { 1 } else { after.size - 1 }, (start, end) => {
      tail = after[..if is_last { after.size } else { end + 1 }]
      list = Written { head: copy before[start..], tail: copy tail }
      completions_or_none(list, cycles, shares_first: ellipsis > 1)
    })

    if search.is_stuck() { fail :bad_chain(:dead_end(ellipsis)) }
  }
}

// A search tries many stretches, and needs no reason why one has no meaning.
fn completions_or_none(
  take list: Written,
  cycles: [Cycle],
  shares_first: Bool,
) -> List<Frozen<Stretch>> {
  claim every stretch in result {
    stretch.written == list
      and stretch.shares_first == shares_first
      and stands_alone(stretch, cycles)
  }

  completions(list, cycles, shares_first) catch _ { [] }
}

fn has_digit(term: Str) -> Bool { term.bytes.any(byte => byte.is_digit()) }

fn infers_nothing(stretch: Stretch) -> Bool {
  stretch.length() == Integer.from_int(stretch.written.size())
}

// Whether there's a stretch for each ellipsis, which begins with the term that the one before ends
// with.
pub spec fn is_chain_of(meaning: Meaning, groups: [List<Text>], cycles: [Cycle]) -> Bool {
  meaning.stretches.size == groups.size - 1 and every at, stretch in meaning.stretches {
    start = if at == 0 { 0 } else { meaning.stretches[at - 1].written.tail.size - 1 }
    spans(stretch, groups, at, start) and stands_alone(stretch, cycles)
  }
}

// Whether the stretch has the written terms of this group from `start` on, and the first of the
// next group's. That's all of them just if it's the last stretch.
spec fn spans(stretch: Stretch, groups: [List<Text>], at: Int, start: Int) -> Bool {
  tail = stretch.written.tail
  0 <= at < groups.size - 1
    and 0 <= start < groups[at].size
    and stretch.written.head == groups[at][start..]
    and 0 < tail.size <= groups[at + 1].size
    and tail == groups[at + 1][..tail.size]
    and (tail.size == groups[at + 1].size) == (at + 2 == groups.size)
    and stretch.shares_first == (at > 0)
}

// Whether each of the search's paths is the start of such a chain.
spec fn follows(search: Search, groups: [List<Text>], cycles: [Cycle]) -> Bool {
  (every root in search.layers[0] { root.end == 0 }) and every at in 1..search.layers.size {
    every path in search.layers[at] { is_link(path, search.layers[at - 1], groups, at, cycles) }
  }
}

spec fn is_link(
  path: Path,
  earlier: [Path],
  groups: [List<Text>],
  ellipsis: Int,
  cycles: [Cycle],
) -> Bool {
  path.before < earlier.size
    and spans(path.stretch, groups, ellipsis - 1, earlier[path.before].end)
    and stands_alone(path.stretch, cycles)
    and (ellipsis == groups.size - 1 or path.end == path.stretch.written.tail.size - 1)
}
