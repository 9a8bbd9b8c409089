fn split(text: Str) -> Written { Written.of(groups_of(text)) }

test "an ellipsis has several spellings, and needs no commas" {
  text = each(
    "1, 2, ..., 9",
    "1,2,…,9",
    "1, 2, ⋯, 9",
    "1, 2 ... 9",
    "1, 2, ... 9",
    " 1 ,\n2\u{a0},...9\n",
  )
  expect split(text) == Written { head: ["1", "2"], tail: ["9"] }
}

test "a term keeps the spaces inside it" {
  expect split("Row 1, ..., Row 8, Row 9") == Written { head: ["Row 1"], tail: ["Row 8", "Row 9"] }
}

test "a list with no ellipsis is all head" {
  expect split("red, ../green") == Written { head: ["red", "../green"], tail: [] }
  expect split(" ") == Written { head: [], tail: [] }
}

test "a malformed list is refused" {
  expect split(each("1,,2", "1, 2,", ",", "1,, ..., 9", "1, ..., 9,")) fails :empty_term
  expect split(each("...", "..., 9", ", ..., 9")) fails :no_start
  expect split(each("1, 2, ...", "1, 2, ...,")) fails :no_end
  expect split("1, 2, .., 9") fails :bad_ellipsis("..")
  expect split("1, 2, . . ., 9") fails :bad_ellipsis(". . .")
  expect split("1..9") fails :bad_ellipsis("1..9")
}

test "a spaced ellipsis is noticed, whatever its spaces" {
  space = each("  ", "\t", "\u{a0}", "\u{2009}", "\u{202f}")
  dots = ".{space}.{space}."
  expect split("1, 3, {dots}, 9") fails :bad_ellipsis(term) and term == dots
}

const middle_dot_pairs: List<Text> = ["·@·", "·@・", "・@·", "・@・"]

test "typeset dots are noticed anywhere in a term, whatever their spaces" {
  space = each("", " ", "  ", "\t", "\u{a0}", "\u{2009}", "\u{202f}", "\u{3000}")
  place = each("#", "3#9", "#/a", "N·m # x")
  for dots in middle_dot_pairs + ["‥"] {
    written = place.replace("#", dots.replace("@", space))
    expect split("1, {written}, 9") fails :bad_ellipsis(term) and term == written
    expect split("{written}, ..., 9") == Written { head: [written], tail: ["9"] }
  }
}

test "middle dots with more than spaces between them are no ellipsis" {
  between = each("m", " m ", "ン", "1", "-", ", ")
  for dots in middle_dot_pairs { expect split(dots.replace("@", between)) succeeds }
}

test "a term keeps a point that touches a one-character ellipsis" {
  expect split(each("2., 3.…6.", "2., 3.⋯6.")) == Written { head: ["2.", "3."], tail: ["6."] }
  expect split(".1….6") == Written { head: [".1"], tail: [".6"] }
}

test "a second ellipsis is noticed on either side, in any spelling" {
  text = "1, {each("...", "…", "⋯")}, 5, {each("...", "…", "⋯")}, 9"
  expect is_chain(groups_of(text)) and groups_of(text) == [["1"], ["5"], ["9"]]
  expect not is_chain(groups_of(each("", "1, 2", "1, …, 5", "1.....5")))
}

test "a chain's ellipses need no commas, and no other comma may be spare" {
  expect groups_of("1,2...5, 6.….8 ,9 ⋯, 12") == [["1", "2"], ["5", "6."], [".8", "9"], ["12"]]
  expect groups_of(each("1......9", "1, ..., ..., 9")) == [["1"], [], ["9"]]
  expect groups_of(
    each(",1...5...9", "1,,...5...9", "1...,,5...9", "1...5,,...9", "1...5...9,")
  ) fails :bad_chain(:empty_term)
}

table Sample | text: Str {
  digit      | "7"
  ordinal    | "3."
  fraction   | ".5"
  spaced     | "Row 1"
  path       | "../a"
  wide       | "第1章"
}

type Samples = List<Sample> where it.size > 0

// The proof says that an accepted list is split rightly, and this that a good list is accepted.
test "terms that are joined come apart again" (before: Samples, after: Samples) {
  head = before.map(sample => Text(sample.text))
  tail = after.map(sample => Text(sample.text))
  comma = each(",", " ,\u{a0}\n")
  gap = each(", ..., ", ",...,", " ... ", "…", ",⋯", "\t⋯ , ")
  expect split(" {head.join(comma)}{gap}{tail.join(comma)} ") == Written { head, tail }
  groups: List<List<Text>> = [head, tail, head]
  expect groups_of(groups.map(group => group.join(comma)).join(gap)) == groups
  expect split(head.join(comma)) == Written { head, tail: [] }
}
