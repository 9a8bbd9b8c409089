import ellipses { parse }
import ./helpers { describe, expand, refusal, texts }

test "a list with no ellipsis is taken as written" {
  expect expand("1, 5.0, auto") == "1 5.0 auto"
  expect describe("1, 5.0, auto") == "the terms as written"
  expect parse("", 0).size == 0
}

test "a term that's a number has its value" {
  expect parse("1, 5.0, auto", 3).terms().map(term => term.number?.to_int()) == [1, 5, none]
}

test "there's no term outside the list" {
  expect parse("a, b", 2).get(each(-1, 2, Int.min_value(), Int.max_value())) is none
}

test "the limit covers written terms too" {
  expect parse("a, b, c", 2) fails :too_long(_)
  expect refusal("a,".repeat(1000) + "a") == "the list has 1001 terms, and the limit is 1000"
}

test "a malformed list is refused in plain words" {
  expect refusal("1,,2") == "the list has an empty term"
  expect refusal("1...5...9")
    == "the list needs two terms between ellipsis 1 and ellipsis 2"
      + " (to begin a new stretch anywhere, put a semicolon before it)"
  expect refusal("..., 9") == "the list needs a term before its ellipsis"
  expect refusal("1, ...") == "the list needs a term after its ellipsis"
}

test "a mistyped ellipsis is shown the three ways to write one" {
  dots = each("···", ". . .", "..")
  expect refusal("1, 3, {dots}, 9")
    == `an ellipsis is written "...", "…" or "⋯", but the list has ` + "\"{dots}\""
}

test "any mistyped ellipsis is quoted, and each way that's shown mends the list" {
  dots = each(".", "·", "・", "‥").repeat(each(2, 3, 4)).char_list().map(dot => "{dot}")
  mistyped = dots.join(each("", " ", "\u{2009}"))
  if mistyped.contains("...") { return }
  list = each("1, 3, 5, #, 9", "0; 1, 3, 5, #, 9")
  pieces = refusal(list.replace("#", mistyped)).split('"').list()
  expect pieces is [_, a, _, b, _, c, _, quoted, ""]
    and quoted == mistyped
    and Set.of([a, b, c]).size == 3
    and [a, b, c].all(way => expand(list.replace("#", way)).ends_with("1 3 5 7 9"))
}

test "typeset dots are a mistyped ellipsis, and a single middle dot isn't" {
  dots = each("···", "· · ·", "・・・", "‥")
  expect parse("1, 3, {dots}, 9", 1000) fails :bad_ellipsis(term) and term == dots
  expect texts(parse("1 N·m, 5 kg·m·s", 1000)) == ["1 N·m", "5 kg·m·s"]
}

test "a mistyped ellipsis is only another term in a list that has a true one" {
  expect parse("1, 2, ..., 5, .., 9", 1000) fails :unknown_term("..")
  expect parse("1, 2, ..., 5, 6, ..., .., 9", 1000) fails :bad_chain(:dead_end(2))
}

test "other look-alikes of an ellipsis are taken as terms" {
  dots = each("．．．", `\ldots`)
  expect expand("1, 2, {dots}, 9") == "1 2 {dots} 9"
}

test "a term prints as it was written" { expect "{try parse("+1.50", 1).get(0)}" == "+1.50" }
