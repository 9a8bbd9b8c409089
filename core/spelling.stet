// Two numberings may spell most of a run's numbers alike, and a few differently. This picks numbers
// that show any such difference, given that the run's ends show none.
//
//   What differs              Example        The numbers that show it
//   A frame's fixed text      a1, b1         all, and so the ends
//   A plus sign               7, +7          all positive ones, and so the greater end
//   Zeros before a number     7, 07, .5      the smallest: `for_leading_zeros`
//   Zeros after a fraction    1, 1.0         the roundest: `for_trailing_zeros`
//   An ordinal's ending       21st, 21th     twenty of each roundness: `for_endings`
//   An exponent's spelling    1e1, 1e+01     those beside 1: `for_exponents`
//   Zeros before an exponent  5e9, 5.0e9     the first with few digits: `for_mantissas`
//
// If `Notation` or `Frame` gets another way to differ, it needs a line here, and one in run.tests.
import big { Integer }
import ./arithmetic { power_of_ten }
import ./number { max_exponent }
import ./row { Row }
import ./scale { Numbering }

// Returns the numbers to compare among a row's from 0 to `last`, and perhaps some beyond its ends.
// They're in the units of `ours`.
pub fn telling_numbers(
  row: Row,
  last: Integer,
  ours: Numbering,
  theirs: Numbering,
) -> List<Integer> {
  positive = row.from(Integer.from_int(1))
  padded = unevenly_padded_places(ours, theirs)
  var found = for_leading_zeros(positive) + for_trailing_zeros(positive, last, ours.places, padded)
  if ours.frame.endings is not none and theirs.frame.endings is none {
    found += for_endings(positive, ours)
  }

  if ours.notation.exponent_letter is not none {
    found += for_exponents(positive, ours.places)
      + for_mantissas(positive, last, ours.places, padded)
  }

  found
}

// A number that needs fewer decimal places than this may be padded differently in the two.
fn unevenly_padded_places(ours: Numbering, theirs: Numbering) -> Size {
  // A version's counter keeps the zeros that its fraction drops, so that "v1.10" meets "v1.1".
  if ours.frame != theirs.frame { return ours.places }

  // Otherwise, each pads a number to its notation's places.
  (our_places, their_places) = (ours.notation.places, theirs.notation.places)
  if our_places == their_places { 0 } else { max(our_places, their_places) }
}

// The smallest number has the fewest digits before its point, so it's padded if any is. The one
// before it is taken too, since that may be 0, which has a spelling of its own.
fn for_leading_zeros(positive: Row) -> List<Integer> { positive.beside(positive.first) }

// Each zero at the end of a number's units saves it a decimal place. A number that's too small or
// too large for an exponent is written out, so both ends of the row are searched.
fn for_trailing_zeros(positive: Row, last: Integer, places: Size, padded: Size) -> List<Integer> {
  positive.among_round_ones(
    places - padded + 1,
    places,
    round => [round.first] + round.beside(last),
  )
}

// An ending follows the last digits that are written. A version's fraction drops its zeros, so
// those with each count of dropped zeros are searched as a row of their own.
fn for_endings(positive: Row, numbering: Numbering) -> List<Integer> {
  most_dropped = numbering.places - numbering.notation.places
  first_twenty(positive) + positive.among_round_ones(1, most_dropped, first_twenty)
}

// These have every ending that the row does. An ending depends on the last digit, unless the number
// is a teen. Each last digit that the row ever has comes twice in twenty numbers, and if both of
// those are teens, all with that digit are. If it never changes, the one before goes round in ten.
fn first_twenty(row: Row) -> List<Integer> {
  List.filled_by(20, at => row.first.add(row.gain.mul_int(at)))
}

// The numbers on each side of 1 have the exponents nearest to 0. So they have an exponent if any
// number does, one of them has the shortest, and the greater has a plus sign in it if any does.
fn for_exponents(positive: Row, places: Size) -> List<Integer> {
  positive.beside(power_of_ten(places))
}

// With an exponent, all of a number's digits but the first are decimal places. So it needs fewer
// than `padded` if it has at most that many digits. The search begins where exponents do.
fn for_mantissas(positive: Row, last: Integer, places: Size, padded: Size) -> List<Integer> {
  smallest = power_of_ten(max(places - max_exponent, 0))
  if positive.from(smallest).first_short(last, padded) is some(short) { [short] } else { [] }
}
