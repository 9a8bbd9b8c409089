import ellipses { Cycle, parse }
import ./helpers { describe, expand, lengths, refusal }

test "neighboring stretches share a term, which appears once" {
  text = each("1, 2, ..., 10, 20, ..., 100", "1, 2, ..., 9, 10, 20, ..., 100", "1,2…10,20⋯100")
  expect expand(text) == "1 2 3 4 5 6 7 8 9 10 20 30 40 50 60 70 80 90 100"
  expect describe(text) == "from 1 to 10, add 1 each time; from 10 to 100, add 10 each time"
  expect expand("0 s, 5 s, ..., 30 s, 40 s, ..., 60 s, 90 s, ..., 180 s")
    == "0 s 5 s 10 s 15 s 20 s 25 s 30 s 40 s 50 s 60 s 90 s 120 s 150 s 180 s"
}

test "the first three of four dots are an ellipsis, alone or in a chain" {
  expect expand("0, .25....75") == "0 .25 .5 .75"
  expect expand("0, .25....75, 1.5…3.75") == "0 .25 .5 .75 1.5 2.25 3.0 3.75"
}

test "each stretch is spelled as it would be alone" {
  expect expand("0.00, 0.25, ..., 1.00, 2, ..., 5") == "0.00 0.25 0.50 0.75 1.00 2 3 4 5"
}

test "a chain may be one of several parts" {
  text = "0; 1, 2, ..., 5, 10, ..., 25; 25, ..., 27"
  expect expand(text) == "0 1 2 3 4 5 10 15 20 25 25 26 27"
  expect parse("0; 1, 3, ..., 10, 20, ..., 100", 99) fails :bad_part(2, :bad_chain(:dead_end(1)))
  expect parse("2, 4, ..., 16; 1, 2, ..., 10, 20, ..., 30", 99) fails :bad_part(
    2,
    :bad_chain(:empty_ellipsis(2)),
  )
  expect lengths("1, 2, ..., 10, 20, ..., 80; 3, 9, ..., 81") == [17, 21, 27, 31]
}

test "a chain may go around a cycle whose words have digits" {
  quarters = Cycle("quarters", ["Q1", "Q2", "Q3", "Q4"])
  expect expand("Q3, Q4, ..., Q2, Q1, ..., Q3", [quarters]) == "Q3 Q4 Q1 Q2 Q1 Q4 Q3"
}

test "of choices that give the same terms, the earliest is described" {
  text = "1, 2, 4, ..., 32, 64, 96, ..., 256"
  expect expand(text) == "1 2 4 8 16 32 64 96 128 160 192 224 256"
  expect describe(text) == "from 1 to 32, multiply by 2 each time; from 32 to 256, add 32 each time"
}

test "a chain that can be completed in two ways is ambiguous, whatever the limit" {
  expect lengths("1, 2, ..., 10, 20, ..., 80", each(1000, 13, 0)) == [13, 17]
  expect lengths("1, 2, ..., 4, 8, 16, ..., 64") == [7, 8, 11]
  expect parse("1, 2, ..., 10, 20, ..., 80", 1000) fails :ambiguous([adding, doubling])
    and adding.preview == "1, 2, 3, 4, 5, ..., 10, 20, 30, 40, 50, ..., 80"
    and doubling.preview == "1, 2, 3, 4, 5, ..., 10, 20, 40, 80"
    and doubling.description
      == "from 1 to 10, add 1 each time; from 10 to 80, multiply by 2 each time"
}

test "choices that only differ in spelling are ambiguous" {
  expect parse("0.0, 0.5, ..., 1.5, 2, 2.5, ..., 4", 99) fails :ambiguous([early, late])
    and early.preview == "0.0, 0.5, 1.0, 1.5, 2, 2.5, 3, 3.5, 4"
    and late.preview == "0.0, 0.5, 1, 1.5, 2, 2.5, 3, 3.5, 4"
}

test "the limit counts a shared term once" {
  text = "1, 2, ..., 10, 20, ..., 100"
  expect parse(text, 19).size == 19
  expect parse(text, each(18, 10, 0)) fails :too_long(it) and it.length.to_int() == 19
}

test "a chain that may hide a jump is refused, and a semicolon is suggested" {
  expect parse("A, B, ..., H, J, ..., N", 1000) fails :bad_chain(:no_digit("A"))
  expect parse("1, ..., 12, 14, ..., 20", 1000) fails :bad_chain(:short_start)
  expect parse("1, 2, ..., 10, ..., 100", 1000) fails :bad_chain(:too_close(1))
  expect parse("1, 2, ..., 10, 20, ..., 30", 1000) fails :bad_chain(:empty_ellipsis(2))
  expect parse("1, 2, ..., 10,, 20, ..., 100", 1000) fails :bad_chain(:empty_term)
  text = each(
    "A, B, ..., H, J, ..., N",
    "1, ..., 12, 14, ..., 20",
    "1, 2, ..., 10, ..., 100",
    "1, 2, ..., 10, 20, ..., 30",
    "1, 2, ..., 10,, 20, ..., 100",
  )
  expect refusal(text).contains("semicolon")
}

test "a chain that may hide a jump is refused for that, even if it's ambiguous" {
  expect parse("1, ..., 10, 20, ..., 80", 1000) fails :bad_chain(:short_start)
  expect parse("A, A, ..., A, B, ..., E", 1000) fails :bad_chain(:no_digit("A"))
}

test "a jump that looks like a step is taken as one" {
  expect expand("1, 2, ..., 12, 14, ..., 20") == "1 2 3 4 5 6 7 8 9 10 11 12 14 16 18 20"
}

test "the first ellipsis that no choice gets past is named" {
  (text, number) = each(
    ("1, 2, ..., 10, 20, ..., 105", 2),
    ("101, 102, ..., 112, 201, 202, ..., 212", 2),
    ("1, 3, ..., 10, 20, ..., 100", 1),
    ("1, 3, ..., 10, 20, ..., 100, ..., 200", 1),
    ("1, ..., 12, 14, ..., 21", 2),
    ("..., 10, 20, ..., 100", 1),
    ("1, 2, ..., 10, 20, ...", 2),
  )
  expect parse(text, 1000) fails :bad_chain(:dead_end(found)) and found == number
  expect refusal(text)
    == "no rule gets the list past ellipsis {number}"
      + " (to begin a new stretch anywhere, put a semicolon before it)"
}
