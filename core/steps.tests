fn inferred(values: [Int]) -> Steps? { Steps.infer(values.map(value => Integer.from_int(value))) }

fn pattern_of(values: [Int]) -> Text? {
  steps = try inferred(values)
  List.filled_by(steps.period(), phase => "{steps.step(phase)}").join(" ")
}

test "the shortest pattern is found" {
  expect pattern_of([5, 3]) == "-2"
  expect pattern_of([1, 2, 3, 4, 5]) == "1"
  expect pattern_of([1, 2, 4, 5, 7]) == "1 2"
  expect pattern_of([0, 1, 2, 4, 5, 6, 8]) == "1 1 2"
  expect pattern_of([0, 1, 2, 4, 5, 6, 7, 9, 10]) == "1 1 2 1"
}

test "a pattern that isn't there twice isn't one" {
  expect pattern_of([1, 2, 4]) is none
  expect pattern_of([1, 2, 4, 5, 8]) is none
  expect pattern_of([1, 2, 4, 5]) is none
  expect pattern_of([0, 1, 2, 4, 5, 6]) is none
  expect pattern_of([0, 1, 2, 4, 5, 6, 7, 9]) is none
}

type Step = Int where -3 <= it <= 3

test "values and their indexes match a walk" (first: i8, pattern: List<Step>, target: i8) {
  if pattern.is_empty() { return }
  var walk: List<Int> = [first]
  for at in 0..pattern.size * 400 { walk.push(walk[at] + pattern[at % pattern.size]) }

  steps = try inferred(walk[..2 * pattern.size + 1])
  for at in 0..5 * pattern.size { expect steps.at(Integer.from_int(at)).to_int() == walk[at] }
  expect steps.is_stationary() == (pattern.sum() == 0)
  if steps.is_stationary() { return }

  var visits = List<Integer>()
  for at, value in walk {
    if value == target { visits.push(Integer.from_int(at)) }
  }

  expect steps.indexes_of(Integer.from_int(target)) == visits
}
