// A term that's dropped or mistyped mustn't pass as part of a pattern.
import ellipses { Cycle, parse }

fn weekdays() -> Cycle {
  Cycle("weekdays", ["Mon", "Tue", "Wed", "Thu", "Fri", "Sat", "Sun"])
}

test "a pattern that isn't written out twice is no rule" {
  text = each(
    "10, 20, 30, 50, 60, ..., 100",
    "10, 20, 35, 40, 50, ..., 100",
    "10, 20, 30, 50, 60, 70, ..., 130",
    "1, 2, 4, 5, ..., 11",
    "row 1, row 2, row 4, row 5, ..., row 11",
    "A, B, D, E, ..., K",
    "Mon, Mon, Tue, Tue, ..., Wed",
  )
  expect parse(text, 1000, [weekdays()]) fails :no_rule
}
