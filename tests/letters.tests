import ellipses { parse }
import ./helpers { describe, expand, refusal }

test "letters go either way through the alphabet" {
  expect expand("a, ..., e") == "a b c d e"
  expect expand("Z, X, ..., R") == "Z X V T R"
  expect expand("a, b, d, e, g, ..., k") == "a b d e g h j k"
  expect describe("Z, X, ..., R") == "in the alphabet, go back 2 each time"
  expect parse("a, ..., z", 26).size == 26
}

test "Roman numerals of one letter are letters" {
  expect expand("I, ..., X") == "I J K L M N O P Q R S T U V W X"
}

test "letters aren't multiplied" {
  expect expand("b, c, ..., i") == "b c d e f g h i"
  expect parse("b, c, e, ..., q", 99) fails :no_rule
}

test "the alphabet doesn't wrap around" { expect parse("x, y, ..., c", 99) fails :misses_end(_) }

test "a pattern can't pass through what isn't a letter" {
  expect expand("s, v, u, x, w, ..., y") == "s v u x w z y"
  expect parse(each("t, w, v, y, x, ..., z", "g, d, e, b, c, ..., a"), 99) fails :misses_end(_)
}

test "letters can't be mixed with another case or another kind of term" {
  expect refusal(each("a, b, ..., Z", "a, b, ..., 9"))
    == "the terms aren't all of one kind, or differ in more than one number"
  expect parse("a, b, ..., zz", 99) fails :unknown_term("zz")
}
