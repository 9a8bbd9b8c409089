// A term that's dropped or mistyped mustn't pass as part of a pattern.
import ellipses { Cycle, parse }
import ./helpers { weekdays }

test "a pattern that isn't written out twice is no rule" {
  text = each(
    "10, 20, 30, 50, 60, ..., 100",
    "10, 20, 35, 40, 50, ..., 100",
    "10, 20, 30, 50, 60, 70, ..., 130",
    "1, 2, 4, 5, ..., 11",
    "row 1, row 2, row 4, row 5, ..., row 11",
    "A, B, D, E, ..., K",
    "Mon, Mon, Tue, Tue, ..., Wed",
  )
  expect parse(text, 1000, [weekdays()]) fails :no_rule
}

// Whether a pattern is the list's rule, or is among those that it's refused with.
fn is_read_as_pattern(head: [Text], end: Str, cycle: Cycle) -> Bool {
  text = "{head.join(", ")}, ..., {end}"
  answer = parse(text, 1000, [cycle]).description() catch error { "{error}" }
  answer.contains("and repeat")
}

// Returns the terms with one of them dropped or replaced, in every way.
fn slips_of(terms: [Text], typos: [Text]) -> List<List<Text>> {
  var slips = List<List<Text>>()
  for at in 0..terms.size {
    slips.push(terms[..at] + terms[at + 1..])
    for typo in typos { slips.push(terms[..at] + [typo] + terms[at + 1..]) }
  }

  slips
}

test "no slip in an evenly stepped list is read as a pattern" {
  cycle = weekdays()
  line = each(
    List.filled_by(26, at => "{10 * at - 50}"),
    List.filled_by(26, at => "row {at}"),
    List.filled_by(26, at => "v1.{at}"),
    List.filled_by(26, at => "{Char(u8(65 + at))}"),
    List.filled_by(26, at => cycle.words[at % 7]),
  )
  expect is_read_as_pattern([0, 1, 3, 4, 6].map(at => line[at]), line[10], cycle)

  step = each(-3, -2, -1, 0, 1, 2, 3)
  even = List.filled_by(9, at => line[(if step < 0 { 25 } else { 0 }) + at * step])
  for size in 2..=8 {
    for head in slips_of(even[..size], line) { expect not is_read_as_pattern(head, even[8], cycle) }
  }
}

test "a pattern that's written out twice counts, even if it's a slip in another reading" {
  expect parse("v1.0, v1.5, v1.10, v1.6, v1.20, ..., v1.30", 1000).description()
    == "in \"v#\", add 0.5, then subtract 0.4, and repeat"
}
