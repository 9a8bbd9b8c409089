// A Scale says which term each whole number stands for.
import big { Integer }
import ./number { Notation, Number }

pub type Scale = numbers(Numbering)

// Counts in units of `1 / 10^places`, which is the finest that a written term uses. No rule needs
// finer ones between two written terms, so nothing is ever rounded.
pub data Numbering { places: Size, notation: Notation, is_whole: Bool }

pub fn Scale.text(self, value: Integer) -> Text {
  match self {
    :numbers(numbering) => numbering.notation.write(Number(value, numbering.places))
  }
}

// Whether a list that shows no step can be taken to count by one, as "1, ..., 9" does. Nobody means
// that by "0.0, ..., 1.0" or "1e3, ..., 1e6".
pub fn Scale.counts_by_one(self) -> Bool {
  match self {
    :numbers(numbering) => numbering.is_whole
  }
}
