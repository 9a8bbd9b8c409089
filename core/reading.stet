// Turns a list's written terms into whole numbers, in each way that they can be read.
import big { Integer }
import ./amount { amount_of }
import ./cycle { Cycle }
import ./frame { Frame }
import ./label { Labels, find_labels, is_in_other_base }
import ./number { Notation, Numeral }
import ./scale { Case, Numbering, Scale }

// The value of each term on one scale.
pub data Reading { scale: Scale, values: List<Integer> }

pub fn readings(terms: [Text], cycles: [Cycle]) -> List<Reading> {
  require not terms.is_empty()
  claim every reading in result { reading.is_of(terms) }
  claim if every term in terms { amount_of(term) is not none } {
    result.size > 0
      and result[0].scale.is_plain()
      and every reading in result { reading.scale.is_plain() or reading.scale is not :numbers(_) }
  }

  // Letters are read as letters, and words in each of the caller's cycles that has them, but no
  // other.
  claim every case: Case {
    if are_letters(terms, case) {
      any reading in result { reading.scale is :letters(it) and it == case }
    }
  }

  claim every cycle in cycles {
    if every term in terms { cycle.words.has(term) } {
      any reading in result { reading.scale is :words(it) and identical(it, cycle) }
    }
  }

  claim every reading in result {
    if reading.scale is :words(spelled) {
      any cycle in cycles { spelled.is_spelling_of(cycle) }
    }
  }

  numerals = terms.filter_map(term => Numeral.parse(term))
  var found: List<Reading> = if numerals.size == terms.size {
    [as_numbers(Labels { frame: Frame {}, numerals })]
  } else {
    ways = find_labels(terms)
    if is_in_other_base(ways) { [] } else { ways.map(labels => as_numbers(labels)) }
  }

  for case in Case.all {
    if as_letters(terms, case) is some(reading) { found.push(reading) }
  }

  found + cycles.filter_map(cycle => as_words(terms, cycle))
}

fn as_numbers(labels: Labels) -> Reading {
  require not labels.numerals.is_empty()
  claim result.scale is :numbers(numbering) and numbering.frame == labels.frame
  claim every terms: List<Text> {
    if labels.are(terms) { result.is_of(terms) }
  }

  Labels { frame, numerals, is_also_fraction } = labels
  places = numerals.map(numeral => numeral.number.places).max() else never
  numbering = Numbering {
    places,
    notation: Notation.like(numerals),
    is_whole: numerals.all(numeral => numeral.is_whole()),
    // A label only gets a minus sign if a written one has it, so "row-1" never leads to "row--1".
    has_negatives: frame.is_empty() or numerals.any(numeral => numeral.number.units.negative),
    is_also_fraction,
    frame,
  }

  values = numerals.map(numeral => numeral.number.units_at(places))
  prove every term: Text {
    every at, numeral in numerals {
      if frame.holds(term, numeral.number.units.value(), numeral.number.places) {
        frame.holds(term, values[at].value(), places)
      }
    }
  } by {
    number = numeral.number
    frame.in_finer_units(term, number.units.value(), number.places, places - number.places)
  }

  Reading { scale: :numbers(numbering), values }
}

fn as_letters(terms: [Text], case: Case) -> Reading? {
  claim if result is some(reading) {
    reading.is_of(terms) and reading.scale is :letters(it) and it == case
  }

  claim if are_letters(terms, case) { result is not none }

  var values = List<Integer>()
  for term in terms {
    [letter] = term.bytes else return none
    values.push(Integer.from_int(try case.alphabet.bytes.find(letter)))
  }

  Reading { scale: :letters(case), values }
}

fn as_words(terms: [Text], cycle: Cycle) -> Reading? {
  claim if result is some(reading) {
    reading.is_of(terms) and reading.scale is :words(spelled) and spelled.is_spelling_of(cycle)
  }

  claim if every term in terms { cycle.words.has(term) } {
    result is some(reading) and reading.scale is :words(it) and identical(it, cycle)
  }

  spelled = try cycle.spelled_like(terms)
  values = terms.map(
    term => Integer.from_int(spelled.place_of(term) else panic("the cycle has every term"))
  )
  Reading { scale: :words(spelled), values }
}

// Whether each term stands for exactly its value.
pub spec fn Reading.is_of(self, terms: [Text]) -> Bool {
  @values.size == terms.size and every at, term in terms { @scale.means(term, @values[at].value()) }
}

pub spec fn are_letters(terms: [Text], case: Case) -> Bool {
  every term in terms {
    term.size == 1 and if case is :lower { term[0] is 'a'..='z' } else { term[0] is 'A'..='Z' }
  }
}
