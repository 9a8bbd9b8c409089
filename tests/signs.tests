// A dash or a plus before a label's number may be its sign, or part of the label. A label only gets
// a negative number if a written one has one.
import ellipses { Cycle, parse }
import ./helpers { describe, expand, lengths, refusal, texts }

test "a dash is a hyphen or a minus sign, as the terms show" {
  expect expand("row-1, ..., row-3") == "row-1 row-2 row-3"
  expect describe("row-1, ..., row-3") == "in \"row-#\", add 1 each time"
  expect describe("-1°C, ..., -3°C") == "in \"#°C\", subtract 1 each time"
  expect expand("-10°C, -5°C, ..., 10°C") == "-10°C -5°C 0°C 5°C 10°C"
  expect expand("UTC-2, ..., UTC+2") == "UTC-2 UTC-1 UTC0 UTC+1 UTC+2"
}

test "a true minus sign makes a label" {
  expect describe("−2, ..., −5") == "in \"−#\", add 1 each time"
  expect parse("−2, ..., −5", 99).terms().all(term => term.number is none)
  expect parse("−2, ..., 2", 99) fails :mixed_terms
}

test "an end that has lost its hyphen after a digit is of another kind" {
  text = each(
    "Room 1-01, ..., Room 112",
    "1-10, ..., 100",
    "2027-01, ..., 202712",
    "1.2-1, ..., 1.25",
    "1+1, ..., 15",
    "1+1, ..., 1-3",
    "Room 1-01, ..., Room 102, Room 103",
  )
  expect parse(text, 1000) fails :mixed_terms
}

test "a hyphen after a digit is copied" {
  expect texts(parse("Room 1-01, ..., Room 1-12", 1000))
    == List.filled_by(12, at => "Room 1-{(at + 1).zero_pad(2)}")
}

test "a cycle of ranges has no label for a rival" {
  sizes = Cycle("sizes", ["1-9", "10-49", "50-99", "100"])
  expect texts(parse("1-9, ..., 100", 1000, [sizes])) == sizes.words
}

test "two ends need a step if one may have lost its hyphen after a letter" {
  text = each(
    "img-01.png, ..., img04.png",
    "img-00.png, ..., img04.png",
    "row1, ..., row-5",
    "UTC-2, ..., UTC2",
  )
  expect parse(text, 1000) fails :no_step
}

test "ends that may have lost a hyphen need a step even if they're a cycle's words" {
  zones = Cycle("zones", ["UTC-2", "UTC0", "UTC2"])
  expect parse("UTC-2, ..., UTC2", 1000, [zones]) fails :no_step
}

test "a step, a second sign or a gap before a dash settles whether it's a sign" {
  expect expand("UTC-2, UTC-1, ..., UTC2") == "UTC-2 UTC-1 UTC0 UTC1 UTC2"
  expect expand("UTC-2, ..., UTC+2") == "UTC-2 UTC-1 UTC0 UTC+1 UTC+2"
  expect expand("x=-2, ..., x=2") == "x=-2 x=-1 x=0 x=1 x=2"
  expect expand("Floor -1, ..., Floor 2") == "Floor -1 Floor 0 Floor 1 Floor 2"
  expect expand("img-01.png, ..., img-04.png") == "img-01.png img-02.png img-03.png img-04.png"
}

test "a sign after a point doesn't make a decimal count by one" {
  expect parse(".-2, ..., .223", 1000) fails :no_step
  expect parse(".223, ..., .-2", 1000) fails :mixed_terms
  expect expand("log.-1, ..., log.1") == "log.-1 log.0 log.1"
}

test "a pattern can't take a label below zero" {
  expect expand("6, 3, 4, 1, 2, ..., 0") == "6 3 4 1 2 -1 0"
  expect parse("row-6, row-3, row-4, row-1, row-2, ..., row-0", 99) fails :misses_end(_)
}

test "a label that can't go below zero may have one meaning where its number has two" {
  expect lengths("5, 3, 4, 2, 3, ..., 0") == [8, 11]
  expect expand("x=5, x=3, x=4, x=2, x=3, ..., x=0") == "x=5 x=3 x=4 x=2 x=3 x=1 x=2 x=0"
}

// Returns pairs of labels that are alike but for a number, and whatever touches it.
fn odd_ends() -> List<(Text, Text)> {
  pieces: List<Text> = ["", "1", ".", "-", "+", "a", "="]
  middles: List<Text> = ["0", "3", "12", "03", "-0", "-2", "-02", "+1", ".4", "-.4", "1.5", "2-1"]
  (before, after) = (pieces[each(0..7)], each("", ".", ".1", "-1", "e1"))
  var pairs = List<(Text, Text)>()
  for prefix in pieces.map(piece => before + piece) {
    terms = middles.map(middle => prefix + middle + after).filter(term => not term.contains("..."))
    for first in terms { pairs += terms.map(last => (first, last)) }
  }

  pairs
}

test "swapping two bare ends never changes whether they're refused" {
  for (first, last) in odd_ends() {
    expect (parse("{first}, ..., {last}", 1000) succeeds)
      == (parse("{last}, ..., {first}", 1000) succeeds)
  }
}

// Returns what comes directly after each of a term's runs of digits.
fn after_digits(term: Str) -> List<u8> {
  text = "{term} "
  var found = List<u8>()
  for at in 1..text.size {
    if text[at - 1].is_digit() and not text[at].is_digit() { found.push(text[at]) }
  }

  found
}

test "counting from one end to another never joins or cuts a run of digits" {
  for (first, last) in odd_ends() {
    sequence = parse("{first}, ..., {last}", 1000) catch _ { continue }
    expect sequence.terms().all(term => after_digits(term.text) == after_digits(first))
  }
}

// The two columns say whether ends with different signs are accepted after this text: with a step
// shown, and as a bare minus sign against none.
table Lead | text: Str  | takes_sign: Bool | is_clear: Bool {
  nothing  | ""         | true             | true
  space    | "Floor "   | true             | true
  symbol   | "x="       | true             | true
  bracket  | "(a)"      | true             | true
  section  | "§"        | true             | true
  letter   | "img"      | true             | false
  greek    | "β"        | true             | false
  accented | "e\u{301}" | true             | false
  digit    | "Room 1"   | false            | false
  arabic   | "١"        | false            | false
}

test "what comes before a sign decides whether it is one" (a: u8, b: u8) {
  lead = each(Lead.all)
  (sign, other) = each(("-", ""), ("-", "+"), ("+", ""))
  suffix = each("", ".png")
  ends: List<Text> = [
    "{lead.text}{sign}{a % 12}{suffix}",
    "{lead.text}{other}{12 + Int(b)}{suffix}",
  ]
  for terms in [copy ends, ends.reversed()] {
    text = terms.join(", ..., ")
    if not lead.takes_sign {
      expect parse(text, 1000) fails :mixed_terms
    } else if lead.is_clear or (sign, other) != ("-", "") {
      expect parse(text, 1000).size
        == 13 + Int(b) + if sign == "-" { Int(a % 12) } else { -Int(a % 12) }
    } else {
      expect parse(text, 1000) fails :no_step
    }
  }

  stepped = ["-3", "-2", "-1", "{other}{b}"].map(number => "{lead.text}{number}{suffix}")
  answer = refusal("{stepped[..3].join(", ")}, ..., {stepped[3]}")
  expect (answer == "accepted") == lead.takes_sign
}
