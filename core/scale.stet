// A Scale says which term each whole number stands for.
import big { Integer }
import ./amount { in_finer_units }
import ./cycle { Cycle }
import ./frame { Frame }
import ./label { has_doubtful_sign }
import ./number { Notation, Number }

pub type Scale = numbers(Numbering) | letters(Case) | words(Cycle)

// A letter's value is its place in the alphabet, from 0.
pub table Case | alphabet: Str {
  lower        | "abcdefghijklmnopqrstuvwxyz"
  upper        | "ABCDEFGHIJKLMNOPQRSTUVWXYZ"
}

// Counts in units of `1 / 10^places`, which is the finest that a written term uses. No rule needs
// finer ones between two written terms, so nothing is ever rounded. A plain number's frame is
// empty.
pub data Numbering {
  places: Size,
  notation: Notation,
  is_whole: Bool,
  has_negatives: Bool,
  is_also_fraction: Bool,
  frame: Frame,
}

// Returns none if the value is off the scale, as one after z is.
pub fn Scale.text(self, value: Integer) -> Text? {
  claim (result is not none) == @has(value.value())
  claim if result is some(term) { @means(term, value.value()) }

  match self {
    :numbers(numbering) => {
      if value.sign() < 0 and not numbering.has_negatives { return none }
      number = Number(value, numbering.places)
      digits = numbering.notation.write(number)
      proof in_finer_units(
        digits,
        number.units.value(),
        number.places,
        numbering.places - number.places,
      )
      term = numbering.frame.around(digits)
      term
    }
    :letters(case) => "{Char(try case.alphabet.get(try value.to_int()))}"
    :words(cycle) => try cycle.words.get(try value.to_int())
  }
}

// Whether these two ends can be taken to count by one, as "1, ..., 9" does. Nobody means that by
// "0.0, ..., 1.0" or "1e3, ..., 1e6".
pub fn Scale.counts_by_one(self, first: Str, last: Str) -> Bool {
  match self {
    :numbers(numbering) =>
      numbering.is_whole and not has_doubtful_sign(numbering.frame.prefix, first, last)
    :letters(_) | :words(_) => true
  }
}

// Whether a term has this value.
pub spec fn Scale.has(self, value: Int) -> Bool {
  match self {
    :numbers(numbering) => value >= 0 or numbering.has_negatives
    :letters(_) => 0 <= value < 26
    :words(cycle) => 0 <= value < cycle.words.size
  }
}

// Whether the term stands for exactly this value, however it's spelled.
pub spec fn Scale.means(self, term: [u8], value: Int) -> Bool {
  match self {
    :numbers(numbering) => numbering.frame.holds(term, value, numbering.places)
    :letters(:lower) => 0 <= value < 26 and term.size == 1 and term[0] == 'a' + value
    :letters(:upper) => 0 <= value < 26 and term.size == 1 and term[0] == 'A' + value
    :words(cycle) => 0 <= value < cycle.words.size and term == cycle.words[value]
  }
}

// Whether its terms are numbers, with no label around them.
pub spec fn Scale.is_plain(self) -> Bool {
  self is :numbers(numbering) and numbering.frame.is_empty()
}

pub spec fn Scale.is_also_fraction(self) -> Bool {
  self is :numbers(numbering) and numbering.is_also_fraction
}
