// A Scale says which term each whole number stands for.
import big { Integer }
import ./cycle { Cycle }
import ./label { Frame }
import ./number { Notation, Number }

pub type Scale = numbers(Numbering) | letters(Case) | words(Cycle)

// A letter's value is its place in the alphabet, from 0.
pub table Case | alphabet: Str {
  lower        | "abcdefghijklmnopqrstuvwxyz"
  upper        | "ABCDEFGHIJKLMNOPQRSTUVWXYZ"
}

// Counts in units of `1 / 10^places`, which is the finest that a written term uses. No rule needs
// finer ones between two written terms, so nothing is ever rounded. A plain number's frame is
// empty.
pub data Numbering {
  places: Size,
  notation: Notation,
  is_whole: Bool,
  has_negatives: Bool,
  is_also_fraction: Bool,
  frame: Frame,
}

// Returns none if the value is off the scale, as one after z is.
pub fn Scale.text(self, value: Integer) -> Text? {
  match self {
    :numbers(numbering) => {
      if value.negative and not numbering.has_negatives { return none }
      numbering.frame.around(numbering.notation.write(Number(value, numbering.places)))
    }
    :letters(case) => "{Char(try case.alphabet.get(try value.to_int()))}"
    :words(cycle) => try cycle.words.get(try value.to_int())
  }
}

// Whether a list that shows no step can be taken to count by one, as "1, ..., 9" does. Nobody means
// that by "0.0, ..., 1.0" or "1e3, ..., 1e6".
pub fn Scale.counts_by_one(self) -> Bool {
  match self {
    :numbers(numbering) => numbering.is_whole
    :letters(_) | :words(_) => true
  }
}
