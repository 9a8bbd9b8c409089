// The English endings that make a number an ordinal, as in "21st".
import ./characters { starts_with_letter }

pub table Endings | first: Str | second: Str | third: Str | other: Str {
  lower           | "st"       | "nd"        | "rd"       | "th"
  upper           | "ST"       | "ND"        | "RD"       | "TH"
}

// Each ending has this many bytes.
pub const ending_size = 2

// Returns the right ending for a number as it's written.
pub fn Endings.after(self, number: Str) -> Str {
  claim result.size == ending_size

  match number.bytes {
    [.., '1', _] => @other
    [.., '1'] => @first
    [.., '2'] => @second
    [.., '3'] => @third
    else => @other
  }
}

// Returns the endings that the text after a number shows, if it begins with the right one. The "th"
// of "4threads" is no ending.
pub fn Endings.shown_by(number: Str, rest: Str) -> Endings? {
  for endings in Endings.all {
    if rest.strip_prefix(endings.after(number)) is some(suffix) and not starts_with_letter(suffix) {
      return endings
    }
  }

  none
}
