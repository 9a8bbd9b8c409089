import big { Integer }
import ellipses { parse }
import ./helpers { describe, expand, refusal }

test "a constant step is continued" {
  expect expand("1, 3, ..., 11") == "1 3 5 7 9 11"
  expect expand("10, 5, ..., -10") == "10 5 0 -5 -10"
  expect describe("1, 3, ..., 11") == "add 2 each time"
  expect describe("1, 0.75, ..., 0") == "subtract 0.25 each time"
}

test "decimals don't drift" {
  expect expand("0, 0.1, ..., 0.7") == "0 0.1 0.2 0.3 0.4 0.5 0.6 0.7"
  tenths = parse("0, 0.1, ..., 1000000000000", 1 << 50)
  expect tenths.size == 10_000_000_000_001
  expect tenths.get(9_999_999_999_999)?.text == "999999999999.9"
  expect tenths.get(3)?.number?.to_float() == 0.3
}

test "inferred numbers look like the written ones" {
  expect expand("0.00, 0.25, ..., 1.00") == "0.00 0.25 0.50 0.75 1.00"
  expect expand("06, 07, ..., 11") == "06 07 08 09 10 11"
  expect expand("-2, -1, ..., +2") == "-2 -1 0 +1 +2"
  expect expand("1e3, 2e3, ..., 5e3") == "1e3 2e3 3e3 4e3 5e3"
}

test "two whole numbers count by one, and other numbers need a step" {
  expect expand("1, ..., 4") == "1 2 3 4" and expand("2...-1") == "2 1 0 -1"
  expect parse(
    each("0.0, ..., 1.0", "0, ..., 1.0", "0.5, ..., 2.5", "1e3, ..., 1e4", "1, ..., 1e2"),
    9999,
  ) fails :no_step
}

test "several terms may follow the ellipsis" {
  expect expand("1, 2, ..., 5, 6") == "1 2 3 4 5 6"
  expect expand("0, ..., 15, 20") == "0 5 10 15 20"
  expect parse("1, 2, ..., 5, 7", 99) fails :misses_end(_)
}

test "an ellipsis may stand for nothing, but no written term is counted twice" {
  expect expand("1, 2, ..., 3") == "1 2 3"
  expect parse(each("1, 2, ..., 2", "1, 2, 3, ..., 3, 4", "5, ..., 5"), 99) fails :misses_end(_)
}

test "a pattern of steps is continued, and may end partway through" {
  expect expand("1, 2, 4, 5, 7, ..., 11") == "1 2 4 5 7 8 10 11"
  expect expand("0, 3, 2, 5, 4, ..., 6") == "0 3 2 5 4 7 6"
  expect expand("1, 1, 2, 2, 3, ..., 4, 4") == "1 1 2 2 3 3 4 4"
  expect expand("10, 20, 30, 50, 60, 70, 90, ..., 130") == "10 20 30 50 60 70 90 100 110 130"
  expect describe("0, 3, 2, 5, 4, ..., 6") == "add 3, then subtract 1, and repeat"
}

test "a list that misses its end is refused" {
  expect refusal("1, 3, ..., 10")
    == "the list doesn't land on its end (tried: add 2 each time; multiply by 3 each time)"
  expect parse(each("1, 3, ..., -5", "0, 0.3, ..., 1", "7, 7, ..., 8"), 99) fails :misses_end(_)

  // The steps 1, 1, 2, 1, 1, 2, 1 would land, but the written terms show a shorter pattern.
  expect parse("0, 1, 2, 4, 5, 6, 8, 9, 10, ..., 11", 99) fails :misses_end(_)
}

test "terms that follow no rule are refused" {
  expect refusal("1, 2, 5, ..., 13")
    == "the terms before the ellipsis follow no rule (a pattern must be written out twice)"
  expect parse("1, two, ..., 9", 99) fails :unknown_term("two")
}

test "a rule that lands twice is ambiguous" {
  expect refusal("1, 1, 2, 2, 3, ..., 4")
    == "the list could be 1, 1, 2, 2, 3, 3, 4 (add 0, then add 1, and repeat: 7 terms)"
      + " or 1, 1, 2, 2, 3, 3, 4, 4 (add 0, then add 1, and repeat: 8 terms)"
  expect parse(each("7, 7, ..., 7", "0, 1, 0, 1, 0, ..., 0"), 99) fails :ambiguous([_, _])
}

test "the limit is exact, however long the list" {
  expect parse("1, ..., 100", 100).size == 100
  expect parse("1, ..., 100", 99) fails :too_long(_)
  length = Integer.from_int(10).pow(30)
  expect parse("1, 2, 3, ..., 1e30", 1 << 56) fails :too_long(it) and it.length == length
}
