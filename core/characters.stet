// Says what kind of character a text begins or ends with, in any script. Accents and invisible
// characters are passed over.
import unicode

pub fn starts_with_letter(text: Str) -> Bool {
  text.chars.first_where(char => not is_mark(char)) is some(char) and unicode.is_letter(char)
}

pub fn ends_in_letter(text: Str) -> Bool {
  last_base_char(text) is some(char) and unicode.is_letter(char)
}

pub fn ends_in_digit(text: Str) -> Bool {
  last_base_char(text) is some(char) and unicode.is_digit(char)
}

pub fn ends_in_word(text: Str) -> Bool { last_base_char(text) is some(char) and is_in_word(char) }

pub fn ends_in_closing_bracket(text: Str) -> Bool {
  last_base_char(text) is some(char) and unicode.category(char) is :close_punctuation
}

pub fn has_word(text: Str) -> Bool { text.chars.any(char => is_in_word(char)) }

// A word is made of letters, numerals and the signs that stand for a word.
fn is_in_word(char: Char) -> Bool {
  unicode.is_letter(char)
    or unicode.category(char) is :decimal_number | :letter_number | :other_number
    or char is '§' | '¶' | '№'
}

fn last_base_char(text: Str) -> Char? {
  var rest = text
  while rest.next_back() is some(char) {
    if not is_mark(char) { return char }
  }

  none
}

fn is_mark(char: Char) -> Bool {
  unicode.category(char) is :nonspacing_mark | :spacing_mark | :enclosing_mark | :format
}
