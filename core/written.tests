test "an ellipsis has several spellings, and needs no commas" {
  text = each(
    "1, 2, ..., 9",
    "1,2,…,9",
    "1, 2, ⋯, 9",
    "1, 2 ... 9",
    "1, 2, ... 9",
    " 1 ,\n2\u{a0},...9\n",
  )
  expect Written.parse(text) == Written { head: ["1", "2"], tail: ["9"] }
}

test "a term keeps the spaces inside it" {
  expect Written.parse("Row 1, ..., Row 8, Row 9")
    == Written { head: ["Row 1"], tail: ["Row 8", "Row 9"] }
}

test "a list with no ellipsis is all head" {
  expect Written.parse("red, ../green") == Written { head: ["red", "../green"], tail: [] }
  expect Written.parse(" ") == Written { head: [], tail: [] }
}

test "a malformed list is refused" {
  expect Written.parse(each("1,,2", "1, 2,", ",", "1,, ..., 9", "1, ..., 9,")) fails :empty_term
  expect Written.parse(each("...", "..., 9", ", ..., 9")) fails :no_start
  expect Written.parse(each("1, 2, ...", "1, 2, ...,")) fails :no_end
  expect Written.parse("1, ..., 5, …, 9") fails :several_ellipses
  expect Written.parse("1, 2, .., 9") fails :bad_ellipsis("..")
  expect Written.parse("1, 2, . . ., 9") fails :bad_ellipsis(". . .")
  expect Written.parse("1..9") fails :bad_ellipsis("1..9")
}
