// Compares the parser with a slow model, which walks each rule one term at a time and shares no
// code with it.
import ellipses { Cycle, parse }

// No list in these tests takes longer than this to end.
const horizon = 200

// Returns the steps that the written terms show. A pattern of several has to have begun again.
fn shown_steps(head: [Int], tail: [Int], circle: Int?) -> List<Int>? {
  if head.size == 1 and tail.size == 1 {
    return [if circle is none and tail[0] < head[0] { -1 } else { 1 }]
  }

  if head.size == 1 { return [tail[1] - tail[0]] }

  steps = List.filled_by(head.size - 1, at => wrap(head[at + 1] - head[at], circle))
  for period in 1..max(steps.size, 2) {
    if every at in 0..steps.size { steps[at] == steps[at % period] } { return copy steps[..period] }
  }

  none
}

fn wrap(value: Int, circle: Int?) -> Int {
  if circle is some(size) { value.floor_mod(size) } else { value }
}

fn walk_steps(first: Int, steps: [Int], circle: Int?) -> List<Int> {
  var walk: List<Int> = [first]
  for at in 0..horizon { walk.push(wrap(walk[at] + steps[at % steps.size], circle)) }
  walk
}

// Multiplies for as long as the terms stay whole and small.
fn walk_ratio(head: [Int], tail: [Int]) -> List<Int> {
  pair = if head.size > 1 { head } else { tail }
  if pair.size < 2 or pair[0] == 0 or pair[1] == 0 { return [] }
  var walk: List<Int> = [head[0]]
  for at in 0..horizon {
    if walk[at].abs() > 1_000_000_000 or walk[at] * pair[1] % pair[0] != 0 { break }
    walk.push(walk[at] * pair[1] / pair[0])
  }

  walk
}

// Returns each start of the walk that begins with the head and ends with the tail.
fn endings(walk: [Int], head: [Int], tail: [Int]) -> List<List<Int>> {
  var found = List<List<Int>>()
  for size in head.size + tail.size..walk.size + 1 {
    if walk[..head.size] == head and walk[size - tail.size..size] == tail {
      found.push(copy walk[..size])
    }
  }

  found
}

// Returns the different sequences that the simplest rules give.
fn meanings(head: [Int], tail: [Int]) -> List<List<Int>> {
  var found = endings(walk_ratio(head, tail), head, tail)
  if shown_steps(head, tail, none) is some(steps) and (steps.size == 1 or found.is_empty()) {
    for ending in endings(walk_steps(head[0], steps, none), head, tail) {
      found.push_unique(ending)
    }
  }

  found
}

fn meanings_around(head: [Int], tail: [Int], size: Int) -> List<List<Int>> {
  steps = shown_steps(head, tail, size) else return []
  found = endings(walk_steps(head[0], steps, size), head, tail)
  goes_nowhere = head.size + tail.size > 2 and steps.all(step => step % size == 0)
  if goes_nowhere { found } else { copy found.first_items(1) }
}

fn check(head: [Int], tail: [Int], expected: [List<Int>], cycles: [Cycle], write: fn(Int) -> Text) {
  text = "{head.map(n => write(n)).join(", ")}, ..., {tail.map(n => write(n)).join(", ")}"
  match expected {
    [] => expect parse(text, horizon, cycles) fails :no_rule | :misses_end(_)
    [only] => {
      expect parse(text, only.size, cycles).terms().map(term => term.text)
        == only.map(n => write(n))
      expect parse(text, only.size - 1, cycles) fails :too_long(_)
    }
    else => expect parse(text, horizon, cycles) fails :ambiguous(ways)
      and ways.size >= 2
      and ways.all(way => expected.any(terms => way.length.to_int() == terms.size))
  }
}

// Checks the terms as numbers, as labels and as hundredths.
fn check_numbers(head: [Int], tail: [Int]) {
  expected = meanings(head, tail)
  check(head, tail, expected, [], n => "{n}")
  if expected.all(terms => terms.all(n => n >= 0)) {
    check(head, tail, expected, [], n => "run {n}.log")
  }

  if head.size + tail.size > 2 {
    check(
      head,
      tail,
      expected,
      [],
      n => "{if n < 0 { "-" } else { "" }}{n.abs() / 100}.{(n.abs() % 100).zero_pad(2)}",
    )
  }
}

// Returns every list of this size whose items are among the choices.
fn all_lists(choices: [Int], size: Int) -> List<List<Int>> {
  if size == 0 { return [[]] }
  all_lists(choices, size - 1).flat_map(list => choices.map(choice => list + [choice]))
}

test "every short list of numbers agrees with the model" {
  set_time_limit(120s)
  (head_size, tail_size) = each((1, 1), (1, 2), (2, 1), (2, 2), (3, 1), (4, 1))
  for terms in all_lists([-2, -1, 0, 1, 2, 4, 8], head_size + tail_size) {
    check_numbers(terms[..head_size], terms[head_size..])
  }
}

test "every short list of a cycle's words agrees with the model" {
  set_time_limit(120s)
  size = each(1, 2, 4, 5)
  (head_size, tail_size) = each((1, 1), (1, 2), (2, 1), (2, 2), (4, 1))
  words: List<Text> = ["ash", "elm", "fir", "oak", "yew"]
  cycle = Cycle("trees", words[..size])
  for terms in all_lists(List.filled_by(size, n => n), head_size + tail_size) {
    head = terms[..head_size]
    tail = terms[head_size..]
    check(head, tail, meanings_around(head, tail, size), [cycle], n => words[n])
  }
}

type Step = Int where -3 <= it <= 3
type Count = Int where 1 <= it <= 8
type Gap = Int where 0 <= it <= 12

test "a walk with a gap in it agrees with the model" (
  first: i8,
  pattern: [Step; 3],
  period: Count,
  head_size: Count,
  gap: Gap,
  tail_size: Count,
) {
  walk = walk_steps(first, pattern[..1 + period % 3], none)
  check_numbers(walk[..head_size], walk[head_size + gap..][..tail_size])
}

test "powers with a gap in them are restored" (up: Step, down: Count, head_size: Count, gap: Gap) {
  if up == 0 or up.abs() == down { return }
  size = 3 + head_size % 3 + gap % 6 + 1
  terms = List.filled_by(size, at => "{up.pow(at) * down.pow(size - 1 - at)}")
  text = "{terms[..3 + head_size % 3].join(", ")}, ..., {terms[size - 1]}"
  expect parse(text, size).terms().map(term => term.text) == terms
}
