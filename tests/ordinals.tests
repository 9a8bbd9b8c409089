// A label such as "21st" has an English ending, which changes with its number.
import ellipses { parse }
import ./helpers { describe, expand, outcome }
import ./model { walk_steps }

test "each inferred ordinal gets its own ending" {
  expect expand("1st, ..., 21st")
    == "1st 2nd 3rd 4th 5th 6th 7th 8th 9th 10th 11th 12th 13th 14th 15th 16th 17th 18th 19th 20th"
      + " 21st"
  expect expand("20TH Ave, ..., 24TH Ave") == "20TH Ave 21ST Ave 22ND Ave 23RD Ave 24TH Ave"
  expect expand("110th, ..., 114th") == "110th 111th 112th 113th 114th"
  expect parse("5th Ave, ..., 25th Ave", 1000).get(16)?.text == "21st Ave"
}

test "written ordinals may have different endings" {
  expect expand("1st, 2nd, 3rd, ..., 10th") == "1st 2nd 3rd 4th 5th 6th 7th 8th 9th 10th"
  expect parse("1st, 2nd, ..., 8th", 1000) fails :ambiguous([adding, doubling])
    and adding.sequence().size == 8
    and doubling.preview == "1st, 2nd, 4th, 8th"
}

test "an ending that doesn't make every term an ordinal is copied" {
  expect expand("20threads, ..., 24threads") == "20threads 21threads 22threads 23threads 24threads"
  expect expand("18th, ..., 22th") == "18th 19th 20th 21th 22th"
  expect expand("20Th, ..., 24Th") == "20Th 21Th 22Th 23Th 24Th"
  expect expand("20th 20, ..., 20th 22") == "20th 20 20th 21 20th 22"
  expect expand("0.0th, 0.5th, ..., 1.5th") == "0.0th 0.5th 1.0th 1.5th"
  expect expand("1.9th, 1.8th, ..., 1.0th").contains("1.1th")
  expect parse(
    each("1st, ..., 2th", "1st, ..., 4TH", "1.1st, 1.2nd, ..., 1.5th"),
    1000,
  ) fails :mixed_terms
}

test "a description has the ending that all of the terms have, or else th" {
  expect describe("1st, 21st, 41st, ..., 101st") == "in \"#st\", add 20 each time"
  expect describe("21ST, 31ST, ..., 101ST") == "in \"#ST\", add 10 each time"
  expect describe("21ST, 31ST, ..., 121ST") == "in \"#TH\", add 10 each time"
  expect describe("1st Ave, ..., 21st Ave") == "in \"#th Ave\", add 1 each time"
  expect parse("1st, 2nd, 3rd, ..., 0th", 1000) fails :misses_end(["in \"#th\", add 1 each time"])
}

table ending_for(last_two: Int) -> Str {
  1 or 21 or 31 or 41 or 51 or 61 or 71 or 81 or 91 => "st"
  2 or 22 or 32 or 42 or 52 or 62 or 72 or 82 or 92 => "nd"
  3 or 23 or 33 or 43 or 53 or 63 or 73 or 83 or 93 => "rd"
  else => "th"
}

// Replaces each ~ with the ending of the digits before it.
fn with_endings(text: Str, is_upper: Bool) -> Text {
  var written = "", last_two = 0
  for char in text.chars {
    if char == '~' {
      written.add(if is_upper { ending_for(last_two).upper_ascii() } else { ending_for(last_two) })
    } else {
      written.push_char(char)
    }

    last_two = if char.to_digit(10) is some(digit) { last_two % 10 * 10 + digit } else { 0 }
  }

  written
}

// Gives each frame in a description the ending "th", since its own depends on all of the terms.
fn with_plain_frames(answer: Str) -> Text {
  var plain = Text(answer)
  for ending in ["st", "nd", "rd"] {
    plain = plain.replace("#{ending}", "#th").replace("#{ending.upper_ascii()}", "#TH")
  }

  plain
}

type Step = Int where -12 <= it <= 12
type Few = Int where 1 <= it <= 5
type Gap = Int where 0 <= it <= 30

test "ordinals are counted as other labels are, and each has its right ending" (
  first: i8,
  steps: [Step; 2],
  head: Few,
  gap: Gap,
  is_padded: Bool,
  is_upper: Bool,
) {
  label = each("#~", "#~ Ave", "row#~", "3rd Ave #~_2nd", "v1.#~", "10.0.#~.png")
  walk = walk_steps(first, steps[..if head == 5 { 2 } else { 1 }], none)
  values = if label == "v1.#~" { walk.map(value => value.abs()) } else { walk }
  terms = values.map(value => label.replace("#", value.zero_pad(if is_padded { 3 } else { 1 })))
  (start, rest) = (terms[..head].join(", "), terms[head + gap..])
  text = each(
    "{start}, ..., {rest[0]}",
    "{start}, ..., {rest[..2].join(", ")}",
    "{start}, ..., {rest[..3].join(", ")}, ..., {rest[20]}",
  )
  expect with_plain_frames(outcome(with_endings(text, is_upper)))
    == with_plain_frames(with_endings(outcome(text), is_upper))
}

test "a chain is ambiguous if only one choice of shared terms makes a stretch's labels ordinals" {
  expect parse("4th, 5th, ..., 1010th, 1011th, 1012th, ..., 1020th", 2000).get(17)?.text == "21st"
  expect parse("4th, 5th, ..., 1020th, 1021th, 1022th, ..., 1030th", 2000) fails :ambiguous([a, b])
    and a.sequence().get(17)?.text == "21st"
    and b.sequence().get(17)?.text == "21th"
}

test "an ordinal may have padding or a sign, or be a version's counter" {
  expect expand("08th, ..., 12th") == "08th 09th 10th 11th 12th"
  expect expand("x=-1st, ..., x=2nd") == "x=-1st x=0th x=1st x=2nd"
  expect expand("v1.19th, v1.20th, ..., v1.23rd") == "v1.19th v1.20th v1.21st v1.22nd v1.23rd"
}

test "a chain of ordinals may be one of several parts" {
  text = "0; 1st, 2nd, ..., 5th, 10th, ..., 25th; last"
  expect expand(text) == "0 1st 2nd 3rd 4th 5th 10th 15th 20th 25th last"
  expect describe(text)
    == "the terms as written; from 1st to 5th, in \"#th\", add 1 each time;"
      + " from 5th to 25th, in \"#th\", add 5 each time; the terms as written"
}

test "a chain of versions is ambiguous if its choices' endings only differ after twenty terms" {
  text = "v1.10th, v1.105th, ..., v1.305th, v1.31th, v1.315th, ..., v1.33th"
  expect parse(text, 1000) fails :ambiguous([ordinals, copied])
    and ordinals.sequence().get(22)?.text == "v1.21st"
    and copied.sequence().get(22)?.text == "v1.21th"
}
