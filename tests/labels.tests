import ellipses { parse }
import ./helpers { describe, expand, lengths, texts }
import ./model { walk_steps }

test "a label's number is continued, with its padding" {
  expect expand("Room 8, ..., Room 11") == "Room 8 Room 9 Room 10 Room 11"
  expect expand("img08.png, img09.png, ..., img12.png")
    == "img08.png img09.png img10.png img11.png img12.png"
  expect expand("1., 2., ..., 5.") == "1. 2. 3. 4. 5."
  expect expand("b8, b16, b32, ..., b256") == "b8 b16 b32 b64 b128 b256"
  expect expand("第1章, ..., 第3章") == "第1章 第2章 第3章"
  expect describe("img08.png, ..., img12.png") == "in \"img#.png\", add 1 each time"
}

test "a label isn't a number" {
  expect parse("5%, ..., 9%", 5).terms().all(term => term.number is none)
}

test "the number that changes is found among others" {
  expect expand("S1E8, ..., S1E10") == "S1E8 S1E9 S1E10"
  expect expand("S1E8, ..., S3E8") == "S1E8 S2E8 S3E8"
  expect expand("10.0.8.1, ..., 10.0.10.1") == "10.0.8.1 10.0.9.1 10.0.10.1"
  expect expand("9:00, 9:15, ..., 9:45") == "9:00 9:15 9:30 9:45"
}

test "a label's exponent is counted as a whole number of its own" {
  text = "lr=1e-3, lr=1e-2, lr=1e-1, ..., lr=1e1"
  expect expand(text) == "lr=1e-3 lr=1e-2 lr=1e-1 lr=1e0 lr=1e1"
  expect describe(text) == "in \"lr=1e#\", add 1 each time"
  expect parse("lr=1e-2, ..., lr=1e2", 1000) fails :no_step
}

test "labels may differ in only one number" {
  text = each(
    "S1E8, S1E9, ..., S2E1",
    "2027-01-30, 2027-01-31, ..., 2027-02-03",
    "1st, 2nd, ..., 9nd",
    "a1, ..., b5",
    "1, ..., 5x",
  )
  expect parse(text, 999) fails :mixed_terms
}

test "a label may hold a decimal" {
  expect expand("0.5 mm, 1.0 mm, ..., 2.5 mm") == "0.5 mm 1.0 mm 1.5 mm 2.0 mm 2.5 mm"
  expect expand("$0.1, $0.15, ..., $0.25") == "$0.1 $0.15 $0.2 $0.25"
  expect expand("lr=0.1, lr=0.01, lr=0.001, ..., lr=0.00001")
    == "lr=0.1 lr=0.01 lr=0.001 lr=0.0001 lr=0.00001"
}

test "a dash is a hyphen or a minus sign, as the terms show" {
  expect expand("row-1, ..., row-3") == "row-1 row-2 row-3"
  expect describe("row-1, ..., row-3") == "in \"row-#\", add 1 each time"
  expect describe("-1°C, ..., -3°C") == "in \"#°C\", subtract 1 each time"
  expect expand("-10°C, -5°C, ..., 10°C") == "-10°C -5°C 0°C 5°C 10°C"
  expect expand("UTC-2, ..., UTC+2") == "UTC-2 UTC-1 UTC0 UTC+1 UTC+2"
}

test "a true minus sign makes a label" {
  expect describe("−2, ..., −5") == "in \"−#\", add 1 each time"
  expect parse("−2, ..., −5", 99).terms().all(term => term.number is none)
  expect parse("−2, ..., 2", 99) fails :mixed_terms
}

test "a label that only looks like a decimal needs a step" {
  expect parse("part1.7z, ..., part4.7z", 99) fails :no_step
  expect expand("part1.7z, part2.7z, ..., part4.7z") == "part1.7z part2.7z part3.7z part4.7z"
}

test "a pattern can't take a label below zero" {
  expect expand("6, 3, 4, 1, 2, ..., 0") == "6 3 4 1 2 -1 0"
  expect parse("row-6, row-3, row-4, row-1, row-2, ..., row-0", 99) fails :misses_end(_)
}

test "a label that can't go below zero may have one meaning where its number has two" {
  expect lengths("5, 3, 4, 2, 3, ..., 0") == [8, 11]
  expect expand("x=5, x=3, x=4, x=2, x=3, ..., x=0") == "x=5 x=3 x=4 x=2 x=3 x=1 x=2 x=0"
}

test "the part after a point may be a fraction or a counter" {
  expect expand("v1.7, v1.8, ..., v2.1") == "v1.7 v1.8 v1.9 v2.0 v2.1"
  expect expand("v1.7, v1.8, ..., v1.11") == "v1.7 v1.8 v1.9 v1.10 v1.11"
  expect parse("v1.1, v1.2, v1.3, ..., v1.50", 99) fails :ambiguous([decimal, counter])
    and decimal.preview == "v1.1, v1.2, v1.3, v1.4, v1.50"
    and counter.preview == "v1.1, v1.2, v1.3, v1.4, v1.5, v1.6, ..., v1.50"
  expect parse("lr=0.1, ..., lr=0.25", 99) fails :no_step
}

test "it may be a counter even if the written terms have one width" {
  expect expand("v1.1, v1.2, v1.4, ..., v1.8") == "v1.1 v1.2 v1.4 v1.8"
  expect parse("v1.1, v1.2, ..., v1.8", 99) fails :ambiguous([adding, doubling])
    and adding.description == "in \"v#\", add 0.1 each time"
    and doubling.preview == "v1.1, v1.2, v1.4, v1.8"
  expect parse("v1.3, v1.6, v1.5, v1.8, v1.7, ..., v1.9", 99) fails :ambiguous([decimal, counter])
    and decimal.preview == "v1.3, v1.6, v1.5, v1.8, v1.7, v2.0, v1.9"
    and counter.preview == "v1.3, v1.6, v1.5, v1.8, v1.7, v1.10, v1.9"
}

test "a fraction and a counter that agree aren't compared term by term" {
  start = "v1.000000000000001, v1.000000000000002"
  expect parse("{start}, ..., v1.999999999999999", 1 << 50).size == 999_999_999_999_999
  expect parse(
    "{start}, v1.000000000000004, v1.000000000000005, v1.000000000000007, ..., v1.999999999999998",
    1 << 50,
  ).size == 666_666_666_666_666
}

test "nor are a fraction and a counter that only differ at the end" {
  set_time_limit(10s)
  start = [3, 6, 5, 8, 7].map(digit => "v1.00000000000000{digit}").join(", ")
  expect parse("{start}, ..., v1.999999999999999", each(99, 1 << 50)) fails :ambiguous([_, _])
}

test "with no name before it, a point is always a decimal point" {
  expect parse(each("1.7, 1.8, ..., 1.11", "1.7x, 1.8x, ..., 1.11x"), 99) fails :misses_end(_)
  expect parse(".7x, .8x, ..., .11x", 99) fails :misses_end(_)
}

test "a label's number may begin with its point" {
  expect expand("$.1, $.2, ..., $.50") == "$.1 $.2 $.3 $.4 $.50"
  expect expand(".25 mm, .5 mm, .75 mm, ..., 1.5 mm") == ".25 mm .5 mm .75 mm 1.0 mm 1.25 mm 1.5 mm"
  expect expand("-.2 V, -.1 V, ..., .2 V") == "-.2 V -.1 V 0.0 V .1 V .2 V"
  expect expand("x=.1, x=.2, x=.3, ..., x=.50") == "x=.1 x=.2 x=.3 x=.4 x=.50"
}

test "a point that ends a word or a bracket isn't the number's" {
  expect expand("log.8, ..., log.11") == "log.8 log.9 log.10 log.11"
  expect expand("(a).9, ..., (a).11") == "(a).9 (a).10 (a).11"
}

test "a currency sign is no word, even outside ASCII" {
  expect expand("€.1, €.2, ..., €.50") == "€.1 €.2 €.3 €.4 €.50"
  expect expand("£.25, £.50, ..., £1.25") == "£.25 £.50 £.75 £1.00 £1.25"
  expect expand("€1.10, €1.20, ..., €1.40") == "€1.10 €1.20 €1.30 €1.40"
  expect parse("€1.8, €1.9, ..., €1.12", 99) fails :misses_end(_)
}

test "a brace is a bracket" { expect expand(`{a}.9, ..., {a}.11`) == `{a}.9 {a}.10 {a}.11` }

type Width = Int where 0 <= it <= 6

test "any counter is continued in its label, with its padding" (
  first: u16,
  step: u8,
  width: Width,
) {
  if step == 0 { return }
  label = each("#.", "img#.png", "row-#", "S2E#", "S#E2", "10.0.#.1", "1.2.#", "log.#", "第#章")
  rising = List.filled_by(12, at => label.replace("#", (Int(first) + at * step).zero_pad(width)))
  terms = if each(false, true) { rising.reversed() } else { rising }
  expect texts(parse("{terms[..3].join(", ")}, ..., {terms[11]}", 12)) == terms
}

type Step = Int where -3 <= it <= 3
type Offset = Int where 0 <= it <= 5

// Counters near these gain or lose a digit, which is where they part from fractions.
const edges: List<Int> = [0, 100_000_000_000_000, 999_999_999_999_994]

test "a long list of versions is settled without going through it" (
  pattern: [Step; 2],
  first: Offset,
  last: Offset,
) {
  start = edges[each(0..3)] + first
  end = edges[each(0..3)] + last
  counters = walk_steps(start, pattern, none)[..5] + [end]
  if counters.any(counter => counter < 0) { return }
  width = each(0, 15)
  terms = counters.map(counter => "v1.{counter.zero_pad(width)}")
  text = "{terms[..5].join(", ")}, ..., {terms[5]}"
  sequence = parse(text, 1 << 56) catch error {
    expect parse(text, 0) fails refusal and "{refusal}" == "{error}"
    return
  }

  expect parse(text, 0) fails :too_long(it) and it.length.to_int() == sequence.size
}
