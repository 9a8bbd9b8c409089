// Finds numbers in an evenly stepped row without going through it.
//
// A row may reach 20,000 digits. So a search for round numbers drops each zero that it finds, and
// works on numbers no longer than the row's first and its gain.
import big { Integer }
import ./arithmetic { power_of_ten, quotient, remainder, zeros_at_end }

// The numbers `first`, `first + gain` and so on, without end.
pub data Row { first: Integer, gain: Integer } where gain.sign() > 0

// Leaves out the numbers below `least`.
pub fn Row.from(self, least: Integer) -> Row {
  if @first.compare(least) >= 0 { return self }
  Row { first: least.add(remainder(@first.sub(least), @gain)), gain: @gain }
}

// Returns its first number that isn't below `mark`, and what comes one gain before that.
pub fn Row.beside(self, mark: Integer) -> List<Integer> {
  next = @from(mark).first
  [next.sub(@gain), next]
}

// For each count of zeros from `fewest` to `most`, picks from the row of its numbers that end in at
// least that many. The numbers have to be positive.
pub fn Row.among_round_ones(
  self,
  fewest: Int,
  most: Int,
  pick: fn(Row) -> List<Integer>,
) -> List<Integer> {
  var found = List<Integer>(), row = self
  if fewest > most { return found }
  for zeros in 1..=most {
    row = row.tenths() else break
    if zeros < fewest { continue }
    unit = power_of_ten(zeros)
    found += pick(Row { first: row.first.mul(unit), gain: row.gain.mul(unit) })
  }

  found
}

// Returns the first number that has at most this many digits, apart from the zeros at its end. It
// gives up soon after `last`. The numbers have to be positive.
//
// If any multiple of a power of ten is short enough without those zeros, the first multiple is. So
// it tries the first for each power in turn, and those only grow.
pub fn Row.first_short(self, last: Integer, digits: Size) -> Integer? {
  if digits == 0 { return none }
  limit = power_of_ten(digits)

  // A step such as 1e9990 would be slow to take apart one zero at a time.
  common = min(zeros_at_end(@first), zeros_at_end(@gain))
  unit = power_of_ten(common)
  var row = Row { first: quotient(@first, unit), gain: quotient(@gain, unit) }

  // Ten is more than 2^3, so each zero takes over three bits. Bits are quicker to count than
  // digits.
  most_zeros = last.magnitude.bit_length() / 3
  for zeros in common..=most_zeros {
    if row.first.compare(limit) < 0 { return row.first.mul(power_of_ten(zeros)) }
    row = try row.tenths()
  }

  none
}

// Returns a tenth of each of its multiples of ten, or none if it has none. Its last digits come
// round again after `10 / gcd(gain, 10)` numbers, so the multiples are that many gains apart.
fn Row.tenths(self) -> Row? {
  ten = Integer.from_int(10)
  digit = remainder(@first, ten).to_int() else never
  step = remainder(@gain, ten).to_int() else never
  for count in 0..10 {
    if (digit + count * step) % 10 == 0 {
      first = quotient(@first.add(@gain.mul_int(count)), ten)
      return Row { first, gain: quotient(@gain, Integer.from_int(step.gcd(10))) }
    }
  }

  none
}
