import ellipses { parse }
import ./helpers { describe, expand, texts }

test "a label's number is continued, with its padding" {
  expect expand("Room 8, ..., Room 11") == "Room 8 Room 9 Room 10 Room 11"
  expect expand("img08.png, img09.png, ..., img12.png")
    == "img08.png img09.png img10.png img11.png img12.png"
  expect expand("1., 2., ..., 5.") == "1. 2. 3. 4. 5."
  expect expand("b8, b16, b32, ..., b256") == "b8 b16 b32 b64 b128 b256"
  expect expand("第1章, ..., 第3章") == "第1章 第2章 第3章"
  expect describe("img08.png, ..., img12.png") == "in \"img#.png\", add 1 each time"
}

test "a label isn't a number" {
  expect parse("5%, ..., 9%", 5).terms().all(term => term.number is none)
}

test "the number that changes is found among a label's other numbers" {
  expect expand("S1E8, ..., S1E10") == "S1E8 S1E9 S1E10"
  expect expand("S1E8, ..., S3E8") == "S1E8 S2E8 S3E8"
  expect expand("10.0.8.1, ..., 10.0.10.1") == "10.0.8.1 10.0.9.1 10.0.10.1"
  expect expand("9:00, 9:15, ..., 9:45") == "9:00 9:15 9:30 9:45"
}

test "a label's exponent is counted as a whole number of its own" {
  text = "lr=1e-3, lr=1e-2, lr=1e-1, ..., lr=1e1"
  expect expand(text) == "lr=1e-3 lr=1e-2 lr=1e-1 lr=1e0 lr=1e1"
  expect describe(text) == "in \"lr=1e#\", add 1 each time"
  expect parse("lr=1e-2, ..., lr=1e2", 1000) fails :no_step
}

test "labels may differ in only one number" {
  text = each(
    "S1E8, S1E9, ..., S2E1",
    "2027-01-30, 2027-01-31, ..., 2027-02-03",
    "1st, 2nd, ..., 9nd",
    "a1, ..., b5",
    "1, ..., 5x",
  )
  expect parse(text, 999) fails :mixed_terms
}

test "a label may hold a decimal" {
  expect expand("0.5 mm, 1.0 mm, ..., 2.5 mm") == "0.5 mm 1.0 mm 1.5 mm 2.0 mm 2.5 mm"
  expect expand("$0.1, $0.15, ..., $0.25") == "$0.1 $0.15 $0.2 $0.25"
  expect expand("lr=0.1, lr=0.01, lr=0.001, ..., lr=0.00001")
    == "lr=0.1 lr=0.01 lr=0.001 lr=0.0001 lr=0.00001"
}

test "a label that only looks like a decimal needs a step" {
  expect parse("part1.7z, ..., part4.7z", 99) fails :no_step
  expect expand("part1.7z, part2.7z, ..., part4.7z") == "part1.7z part2.7z part3.7z part4.7z"
}

test "a label's number may begin with its point" {
  expect expand("$.1, $.2, ..., $.50") == "$.1 $.2 $.3 $.4 $.50"
  expect expand(".25 mm, .5 mm, .75 mm, ..., 1.5 mm") == ".25 mm .5 mm .75 mm 1.0 mm 1.25 mm 1.5 mm"
  expect expand("-.2 V, -.1 V, ..., .2 V") == "-.2 V -.1 V 0.0 V .1 V .2 V"
  expect expand("x=.1, x=.2, x=.3, ..., x=.50") == "x=.1 x=.2 x=.3 x=.4 x=.50"
}

test "a point that ends a word or a bracket isn't the number's" {
  expect expand("log.8, ..., log.11") == "log.8 log.9 log.10 log.11"
  expect expand("(a).9, ..., (a).11") == "(a).9 (a).10 (a).11"
}

test "a currency sign is no word, even outside ASCII" {
  expect expand("€.1, €.2, ..., €.50") == "€.1 €.2 €.3 €.4 €.50"
  expect expand("£.25, £.50, ..., £1.25") == "£.25 £.50 £.75 £1.00 £1.25"
  expect expand("€1.10, €1.20, ..., €1.40") == "€1.10 €1.20 €1.30 €1.40"
  expect parse("€1.8, €1.9, ..., €1.12", 99) fails :misses_end(_)
}

test "a point after a closing brace isn't the number's" {
  expect expand(`{a}.9, ..., {a}.11`) == `{a}.9 {a}.10 {a}.11`
}

type Width = Int where 0 <= it <= 6

test "any counter is continued in its label, with its padding" (
  first: u16,
  step: u8,
  width: Width,
) {
  if step == 0 { return }
  label = each("#.", "img#.png", "row-#", "S2E#", "S#E2", "10.0.#.1", "1.2.#", "log.#", "第#章")
  rising = List.filled_by(12, at => label.replace("#", (Int(first) + at * step).zero_pad(width)))
  terms = if each(false, true) { rising.reversed() } else { rising }
  expect texts(parse("{terms[..3].join(", ")}, ..., {terms[11]}", 12)) == terms
}
