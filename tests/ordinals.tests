// A label such as "21st" has an English ending, which changes with its number.
import ellipses { parse }
import ./helpers { describe, expand }

test "each inferred ordinal gets its own ending" {
  expect expand("1st, ..., 21st")
    == "1st 2nd 3rd 4th 5th 6th 7th 8th 9th 10th 11th 12th 13th 14th 15th 16th 17th 18th 19th 20th"
      + " 21st"
  expect expand("20TH Ave, ..., 24TH Ave") == "20TH Ave 21ST Ave 22ND Ave 23RD Ave 24TH Ave"
  expect expand("110th, ..., 114th") == "110th 111th 112th 113th 114th"
  expect parse("5th Ave, ..., 25th Ave", 1000).get(16)?.text == "21st Ave"
}

test "the written endings may differ" {
  expect expand("1st, 2nd, 3rd, ..., 10th") == "1st 2nd 3rd 4th 5th 6th 7th 8th 9th 10th"
  expect parse("1st, 2nd, ..., 8th", 1000) fails :ambiguous([adding, doubling])
    and adding.sequence().size == 8
    and doubling.preview == "1st, 2nd, 4th, 8th"
}

test "any other ending is copied" {
  expect expand("20threads, ..., 24threads") == "20threads 21threads 22threads 23threads 24threads"
  expect expand("18th, ..., 22th") == "18th 19th 20th 21th 22th"
  expect expand("20Th, ..., 24Th") == "20Th 21Th 22Th 23Th 24Th"
  expect expand("20th 20, ..., 20th 22") == "20th 20 20th 21 20th 22"
  expect expand("0.0th, 0.5th, ..., 1.5th") == "0.0th 0.5th 1.0th 1.5th"
  expect expand("1.9th, 1.8th, ..., 1.0th").contains("1.1th")
  expect parse(
    each("1st, ..., 2th", "1st, ..., 4TH", "1.1st, 1.2nd, ..., 1.5th"),
    1000,
  ) fails :mixed_terms
}

test "a description has the ending that all of the terms have, or else th" {
  expect describe("1st, 21st, 41st, ..., 101st") == "in \"#st\", add 20 each time"
  expect describe("21ST, 31ST, ..., 101ST") == "in \"#ST\", add 10 each time"
  expect describe("21ST, 31ST, ..., 121ST") == "in \"#TH\", add 10 each time"
  expect describe("1st Ave, ..., 21st Ave") == "in \"#th Ave\", add 1 each time"
  expect parse("1st, 2nd, 3rd, ..., 0th", 1000) fails :misses_end(["in \"#th\", add 1 each time"])
}
