import ellipses { parse }
import ./helpers { describe, expand, refusal }

test "a list with no ellipsis is taken as written" {
  expect expand("1, 5.0, auto") == "1 5.0 auto"
  expect describe("1, 5.0, auto") == "the terms as written"
  expect parse("", 0).size == 0
}

test "a term that's a number has its value" {
  expect parse("1, 5.0, auto", 3).terms().map(term => term.number?.to_int()) == [1, 5, none]
}

test "there's no term outside the list" {
  expect parse("a, b", 2).get(each(-1, 2, Int.min_value(), Int.max_value())) is none
}

test "the limit covers a list with no ellipsis" {
  expect parse("a, b, c", 2) fails :too_long(_)
  expect refusal("a,".repeat(1000) + "a") == "the list has 1001 terms, and the limit is 1000"
}

test "a malformed list is refused in plain words" {
  expect refusal("1,,2") == "the list has an empty term"
  expect refusal("1...5...9")
    == "the list needs two terms between ellipsis 1 and ellipsis 2"
      + " (to begin a new stretch anywhere, put a semicolon before it)"
  expect refusal("..., 9") == "the list needs a term before its ellipsis"
  expect refusal("1, ...") == "the list needs a term after its ellipsis"
}

test "a term prints as it was written" { expect "{try parse("+1.50", 1).get(0)}" == "+1.50" }
