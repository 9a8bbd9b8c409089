// Finds the few numbers in an even row at which two ways to spell them would differ, if any do.
//
// Padding only shows on a number that's short of digits, so these are the smallest numbers and the
// roundest. A row may reach 20,000 digits, and the search for round ones drops each zero that it
// finds, so that it works on numbers no longer than the row's first and its gain.
import big { Integer }
import ./arithmetic { power_of_ten, quotient, remainder, zeros_at_end }
import ./number { max_exponent }
import ./scale { Numbering }

// The numbers `first`, `first + gain` and so on, without end.
pub data Row { first: Integer, gain: Integer } where gain.sign() > 0

// Returns the numbers to look at among those from 0 to `last`, and perhaps some beyond the row's
// ends. If any is written with fewer than `padded_places` digits after its point, one of these is.
pub fn Row.landmarks(
  self,
  last: Integer,
  numbering: Numbering,
  padded_places: Size,
) -> List<Integer> {
  places = numbering.places
  positive = @from(Integer.from_int(1))
  var found = positive.beside(positive.first) + positive.round_ones(last, places, padded_places)

  // If any ordinal has an ending that the first hasn't, one of the first twenty does.
  if numbering.frame.endings is not none {
    found += List.filled_by(20, at => positive.first.add(@gain.mul_int(at)))
  }

  if numbering.notation.exponent_letter is not none {
    // Numbers that are too small or too large go without an exponent, so those beside 1 are the
    // likeliest to have one. Theirs are the shortest, too.
    found += positive.beside(power_of_ten(places))
    smallest = power_of_ten(max(places - max_exponent, 0))
    if positive.from(smallest).first_short(last, padded_places) is some(short) { found.push(short) }
  }

  found
}

// Returns the first and the last number with each count of decimal places below `padded_places`.
fn Row.round_ones(self, last: Integer, places: Size, padded_places: Size) -> List<Integer> {
  var found = List<Integer>(), row = self
  if padded_places == 0 { return found }
  for zeros in 1..=places {
    row = row.tenths() else break
    if places - zeros >= padded_places { continue }
    unit = power_of_ten(zeros)
    round = Row { first: row.first.mul(unit), gain: row.gain.mul(unit) }
    found += [round.first] + round.beside(last)
  }

  found
}

// Returns the first number that has at most this many digits, apart from the zeros at its end. It
// gives up soon after `last`.
fn Row.first_short(self, last: Integer, digits: Size) -> Integer? {
  if digits == 0 { return none }
  limit = power_of_ten(digits)

  // A step such as 1e9990 would be slow to take apart one zero at a time.
  common = min(zeros_at_end(@first), zeros_at_end(@gain))
  unit = power_of_ten(common)
  var row = Row { first: quotient(@first, unit), gain: quotient(@gain, unit) }
  for zeros in common..=last.magnitude.bit_length() / 3 {
    if row.first.compare(limit) < 0 { return row.first.mul(power_of_ten(zeros)) }
    row = try row.tenths()
  }

  none
}

// Returns a tenth of each of its multiples of ten, or none if it has none.
fn Row.tenths(self) -> Row? {
  ten = Integer.from_int(10)
  digit = remainder(@first, ten).to_int() else never
  step = remainder(@gain, ten).to_int() else never
  for count in 0..10 {
    if (digit + count * step) % 10 == 0 {
      first = quotient(@first.add(@gain.mul_int(count)), ten)
      return Row { first, gain: quotient(@gain, Integer.from_int(step.gcd(10))) }
    }
  }

  none
}

// Leaves out the numbers below `least`.
fn Row.from(self, least: Integer) -> Row {
  if @first.compare(least) >= 0 { return self }
  Row { first: least.add(remainder(@first.sub(least), @gain)), gain: @gain }
}

// Returns its first number that isn't below `mark`, and what comes one gain before that.
fn Row.beside(self, mark: Integer) -> List<Integer> {
  next = @from(mark).first
  [next.sub(@gain), next]
}
