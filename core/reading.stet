// Turns a list's written terms into whole numbers, in each way that they can be read.
import big { Integer }
import ./number { Notation, Numeral }
import ./scale { Case, Numbering, Scale }

// The value of each term on one scale.
pub data Reading { scale: Scale, values: List<Integer> }

pub fn readings(terms: [Text]) -> List<Reading> {
  require not terms.is_empty()

  var found = List<Reading>()
  if as_numbers(terms) is some(reading) { found.push(reading) }
  for case in Case.all {
    if as_letters(terms, case) is some(reading) { found.push(reading) }
  }

  found
}

fn as_numbers(terms: [Text]) -> Reading? {
  var numerals = List<Numeral>()
  for term in terms { numerals.push(try Numeral.parse(term)) }

  places = try numerals.map(numeral => numeral.number.places).max()
  is_whole = numerals.all(numeral => numeral.is_whole())
  Reading {
    scale: :numbers(Numbering { places, notation: Notation.like(numerals), is_whole }),
    values: numerals.map(numeral => numeral.number.units_at(places)),
  }
}

fn as_letters(terms: [Text], case: Case) -> Reading? {
  var values = List<Integer>()
  for term in terms {
    [letter] = term.bytes else return none
    values.push(Integer.from_int(try case.alphabet.bytes.find(letter)))
  }

  Reading { scale: :letters(case), values }
}
