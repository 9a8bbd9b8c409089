// What comes before a label's number is read by its kind of character, in any script.
import ellipses { parse }
import unicode
import ./helpers { outcome }

// These lists tell a word, a closing bracket and a symbol apart, when one is put at the @.
const shapes: List<Text> = [
  "@.1, @.2, @.3, ..., @.50",
  "x@.8, ..., x@.11",
  "@1.8, @1.9, ..., @1.12",
  "@-1, ..., @-3",
]

fn expect_alike(written: Str, model: Str) {
  for shape in shapes {
    expect outcome(shape.replace("@", written))
      == outcome(shape.replace("@", model)).replace(model, written)
  }
}

// Returns both ends of each range of characters in these Unicode categories.
fn samples(categories: [Str]) -> List<Text> {
  categories
    .flat_map(name => unicode.category_ranges(name) else panic("not a category"))
    .map(code => "{Char(u32(code))}")
}

test "any letter or numeral is read as Q is" {
  for letter in samples(["L", "Nl", "No"]) { expect_alike(letter, "Q") }
}

test "a sign that stands for a word is read as one" { expect_alike(each("§", "¶", "№"), "Q") }

test "any closing bracket is read as ] is" {
  for bracket in samples(["Pe"]) { expect_alike(bracket, "]") }
}

test "any symbol or punctuation with no rule of its own is read as $ is" {
  for symbol in samples(["Sc", "Sk", "Sm", "So", "Pc", "Pd", "Pf", "Pi", "Po", "Ps"]) {
    if not "+-.,;…⋯§¶№".contains(symbol) { expect_alike(symbol, "$") }
  }
}

test "any space is read as a plain one is" {
  for space in samples(["Z"]) { expect_alike("={space}", "= ") }
}

test "an accent or an invisible character doesn't change what it follows" {
  base = each("Q", "]", "$")
  for mark in samples(["M", "Cf"]) { expect_alike("{base}{mark}", base) }
}
