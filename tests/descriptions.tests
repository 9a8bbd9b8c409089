// A description tells the truth about its terms.
import decimal
import ellipses { parse }
import ./description_reader { leads_through }
import ./helpers { texts }

test "a false description is noticed" {
  expect leads_through("add 0.5 each time", ["1", "1.5", "2"], [])
  description = each(
    "add 5 each time",
    "subtract 0.5 each time",
    "multiply by 1.5 each time",
    "add 0.5, then add 1, and repeat",
    "in \"v#\", add 0.5 each time",
    "in the alphabet, go forward 1 each time",
    "add 0.5",
  )
  expect not leads_through(description, ["1", "1.5", "2"], [])
}

type Factor = Int where -40 <= it <= 40 and it != 0
type Places = Int where 0 <= it <= 12

test "any ratio is described truly" (up: Factor, down: Factor, places: Places) {
  if up.abs() == down.abs() { return }
  terms = List.filled_by(6, at => "{decimal.text(up.pow(at) * down.pow(5 - at), places)} g")
  sequence = parse("{terms[..3].join(", ")}, ..., {terms[5]}", 6)
  expect texts(sequence) == terms
  expect leads_through(sequence.description(), terms, [])
}

test "any step is described truly" (first: i32, step: i32, exponent: i8) {
  if step == 0 { return }
  terms = List.filled_by(6, at => "{Int(first) + at * step}e{exponent}")
  sequence = parse("{terms[..3].join(", ")}, ..., {terms[5]}", 6)
  expect leads_through(sequence.description(), terms, [])
  expect leads_through(sequence.description(), texts(sequence), [])
}
