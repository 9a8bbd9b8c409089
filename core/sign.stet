// Decides whether a dash before a label's number is its sign or a hyphen. A plus is read in the
// same way, except that nobody loses one.
import ./characters { ends_in_digit, ends_in_letter, ends_in_word }

// What a dash means depends on what comes directly before it.
pub table Dash     | can_be_sign: Bool | is_likelier_hyphen: Bool | is_easily_lost: Bool {
  // If the dash of "1-01" could be a sign, the frame "1#" would also cut "112" in two.
  after_digit      | false             | true                     | false
  // "img-01" has a hyphen that "img04" may have lost, though "UTC-2" has a sign.
  after_letter     | true              | true                     | true
  // As in "§-1".
  after_other_word | true              | true                     | false
  // As in "-1°C" and "x=-1".
  elsewhere        | true              | false                    | false
}

pub fn Dash.after(text: Str) -> Dash {
  if not ends_in_word(text) { return :elsewhere }
  if ends_in_digit(text) { return :after_digit }
  if ends_in_letter(text) { :after_letter } else { :after_other_word }
}

pub fn has_sign(number: Str) -> Bool { number.bytes is ['-' | '+', ..] }
