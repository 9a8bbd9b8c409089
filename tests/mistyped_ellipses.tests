// A list with no ellipsis is refused if a term looks like one.
import ellipses { parse }
import ./helpers { expand, refusal, texts }

test "a mistyped ellipsis is quoted, with three ways to write one that each mend the list" {
  (dot, fewest) = each((".", 2), ("·", 2), ("・", 2), ("‥", 1))
  mistyped = List.filled(each(fewest..=4), Text(dot)).join(each("", " ", "\u{2009}"))
  if mistyped.contains("...") { return }
  list = "1, 3, 5, {mistyped}, 9"
  expect parse(list, 1000) fails :bad_ellipsis(term) and term == mistyped

  advice = `an ellipsis is written "...", "…" or "⋯", but the list has ` + "\"{mistyped}\""
  expect refusal(list) == advice and refusal("0; {list}") == "in part 2, {advice}"
  for way in ["...", "…", "⋯"] {
    mended = list.replace(mistyped, way)
    expect expand(mended) == "1 3 5 7 9" and expand("0; {mended}") == "0 1 3 5 7 9"
  }
}

test "a single middle dot is no mistyped ellipsis" {
  expect texts(parse("1 N·m, 5 kg·m·s", 1000)) == ["1 N·m", "5 kg·m·s"]
}

test "a mistyped ellipsis is only another term in a list that has a true one" {
  expect parse("1, 2, ..., 5, .., 9", 1000) fails :unknown_term("..")
  expect parse("1, 2, ..., 5, 6, ..., .., 9", 1000) fails :bad_chain(:dead_end(2))
}

test "a look-alike of an ellipsis that isn't known is taken as a term" {
  dots = each("．．．", `\ldots`)
  expect expand("1, 2, {dots}, 9") == "1 2 {dots} 9"
}
