// Whole numbers that are multiplied by a constant ratio.
import big { Integer, power }

// The ratio is `numerator / denominator`, in lowest terms. It's neither 0 nor 1.
pub type Ratio {
  first: Integer,
  pub readonly numerator: Integer,
  pub readonly denominator: Integer,
} where denominator.sign() > 0

// Returns the rule that starts at `first`, with the ratio that takes `earlier` to `later`. Equal
// values have none, since a step of 0 already describes them.
pub fn Ratio.between(first: Integer, earlier: Integer, later: Integer) -> Ratio? {
  if first.is_zero() or earlier.is_zero() or later.is_zero() or earlier == later { return none }
  common = Integer.from_sign_and_magnitude(earlier.negative, earlier.magnitude.gcd(later.magnitude))
  Ratio {
    first,
    numerator: try divide_exactly(later, common),
    denominator: try divide_exactly(earlier, common),
  }
}

// Returns none if the value isn't whole. If it's whole at two indexes, it is at all between them.
pub fn Ratio.at(self, index: Size) -> Integer? {
  claim if result is some(value) { @has_value(index, value.value()) }

  divide_exactly(@first.mul(@numerator.pow(index)), @denominator.pow(index))
}

fn divide_exactly(dividend: Integer, divisor: Integer) -> Integer? {
  division = try dividend.div_rem_floor(divisor)
  if division.remainder.is_zero() { division.quotient } else { none }
}

// Whether the ratio is -1, so that the values only change sign.
pub fn Ratio.alternates(self) -> Bool { @numerator.magnitude == @denominator.magnitude }

// Returns the index at which the value is `target`, if there is one.
pub fn Ratio.index_of(self, target: Integer) -> Size? {
  require not @alternates()

  // At that index, the numerator's power divides the target, and the denominator's divides the
  // first value. So neither is larger than they are, which keeps this search's numbers small.
  term_bits = max(@first.magnitude.bit_length(), target.magnitude.bit_length())
  ratio_bits = max(@numerator.magnitude.bit_length(), @denominator.magnitude.bit_length())
  direction = @numerator.magnitude.compare(@denominator.magnitude)

  var low = 0, high = term_bits / (ratio_bits - 1)
  while low < high {
    middle = (low + high) / 2
    reached = @first.magnitude.mul(@numerator.magnitude.pow(middle))
    wanted = target.magnitude.mul(@denominator.magnitude.pow(middle))
    if reached.compare(wanted) == -direction { low = middle + 1 } else { high = middle }
  }

  if @at(low) == target { low } else { none }
}

pub spec fn Ratio.has_value(self, index: Int, value: Int) -> Bool {
  value * power(@denominator.value(), index) == @first.value() * power(@numerator.value(), index)
}

// However far along it is, each value is the one before it times exactly the ratio that's
// described.
pub proof fn Ratio.never_drifts(self, index: Int, value: Int, next: Int) {
  require index >= 0, @has_value(index, value), @has_value(index + 1, next)
  claim next * @denominator.value() == value * @numerator.value()
}
