// Whole numbers that are multiplied by a constant ratio.
part proofs/ratio

import big { Integer, Nat, power }
import ./walk { Whole, divides_exactly }

// The ratio is `numerator / denominator`, in lowest terms. It's neither 0 nor 1.
pub type Ratio {
  first: Integer,
  pub readonly numerator: Integer,
  pub readonly denominator: Integer,
} where denominator.sign() > 0
  claim @first.value() != 0
    and @numerator.value() != 0
    and @numerator.value() != @denominator.value()
  claim if gcd_is_right() {
    combine_to(@numerator.magnitude.value(), @denominator.value(), 1)
  }

// Returns the rule that starts at `first`, with the ratio that takes `earlier` to `later`. Equal
// values have none, since a step of 0 already describes them.
pub fn Ratio.between(first: Integer, earlier: Integer, later: Integer) -> Ratio? {
  claim if result is some(ratio) {
    ratio.has_value(0, first.value())
      and later.value() * ratio.denominator.value() == earlier.value() * ratio.numerator.value()
  }

  claim if gcd_is_right() and result is none {
    first.value() == 0
      or earlier.value() == 0
      or later.value() == 0
      or earlier.value() == later.value()
  }

  proof earlier.equals_by_value(later)
  if first.is_zero() or earlier.is_zero() or later.is_zero() or earlier == later { return none }
  common = Integer.from_sign_and_magnitude(earlier.negative, earlier.magnitude.gcd(later.magnitude))
  prove if gcd_is_right() {
    is_gcd(common.magnitude.value(), earlier.magnitude.value(), later.magnitude.value())
  }

  prove if gcd_is_right() {
    is_multiple(later.value(), common.value()) and is_multiple(earlier.value(), common.value())
  } by {
    signed_multiple(later.value(), common.value())
  }

  numerator = try divide_exactly(later, common)
  denominator = try divide_exactly(earlier, common)
  prove if gcd_is_right() {
    combine_to(numerator.magnitude.value(), denominator.magnitude.value(), 1)
  } by {
    reduces(numerator.magnitude.value(), denominator.magnitude.value(), common.magnitude.value())
  }

  Ratio { first, numerator, denominator }
}

// Returns none if the value isn't whole. If it's whole at two indexes, it is at all between them.
pub fn Ratio.at(self, index: Size) -> Integer? {
  claim if result is some(value) { @has_value(index, value.value()) }
  claim every value: Whole {
    if @has_value(index, value.value) { result is some(it) and it.value() == value.value }
  }

  divide_exactly(@first.mul(@numerator.pow(index)), @denominator.pow(index))
}

fn divide_exactly(dividend: Integer, divisor: Integer) -> Integer? {
  claim if result is some(quotient) { quotient.value() * divisor.value() == dividend.value() }
  claim every factor: Whole {
    if divisor.value() != 0 and factor.value * divisor.value() == dividend.value() {
      result is some(quotient) and quotient.value() == factor.value
    }
  }

  division = try dividend.div_rem_floor(divisor)
  if division.remainder.is_zero() { division.quotient } else { none }
}

// Whether the ratio is -1, so that the values only change sign.
pub fn Ratio.alternates(self) -> Bool {
  claim result == (@round() > 0)

  proof @numerator.magnitude.equals_by_value(@denominator.magnitude)
  @numerator.magnitude == @denominator.magnitude
}

// Returns the index at which the value is `target`, if there is one.
pub fn Ratio.index_of(self, target: Integer) -> Size? {
  require not @alternates()
  claim if result is some(index) { index <= 1 << 54 }
  claim every at: Whole {
    if gcd_is_right() and at.value >= 0 and @has_value(at.value, target.value()) {
      result == at.value
    }
  }

  // At that index, the numerator's power divides the target, and the denominator's divides the
  // first value. So neither is larger than they are, which keeps this search's numbers small.
  term_bits = max(@first.magnitude.bit_length(), target.magnitude.bit_length())
  ratio_bits = max(@numerator.magnitude.bit_length(), @denominator.magnitude.bit_length())
  direction = @numerator.magnitude.compare(@denominator.magnitude)

  var low = 0, high = term_bits / (ratio_bits - 1)
  prove every at: Whole {
    if gcd_is_right() and at.value >= 0 and @has_value(at.value, target.value()) {
      at.value <= high
    }
  } by {
    @bounds_index(at.value, target, term_bits, ratio_bits)
  }

  while low < high {
    invariant 0 <= low <= high <= 1 << 54
    invariant every at: Whole {
      if gcd_is_right() and at.value >= 0 and @has_value(at.value, target.value()) {
        low <= at.value <= high
      }
    }

    middle = (low + high) / 2
    reached = @first.magnitude.mul(@numerator.magnitude.pow(middle))
    wanted = target.magnitude.mul(@denominator.magnitude.pow(middle))
    prove every at: Whole {
      if at.value >= 0 and @has_value(at.value, target.value()) {
        (reached.compare(wanted) == -direction) == (middle < at.value)
      }
    } by {
      @compares(at.value, target, middle)
    }

    if reached.compare(wanted) == -direction { low = middle + 1 } else { high = middle }
  }

  value = try @at(low)
  proof value.equals_by_value(target)
  if value == target { low } else { none }
}

pub spec fn Ratio.has_value(self, index: Int, value: Int) -> Bool {
  value * power(@denominator.value(), index) == @first.value() * power(@numerator.value(), index)
}

// However far along it is, each value is the one before it times exactly the ratio that's
// described.
pub proof fn Ratio.never_drifts(self, index: Int, value: Int, next: Int) {
  require index >= 0, @has_value(index, value), @has_value(index + 1, next)
  claim next * @denominator.value() == value * @numerator.value()
}

// After how many terms the values begin again, or 0 if they never do.
pub spec fn Ratio.round(self) -> Int {
  if @numerator.value() == -@denominator.value() { 2 } else { 0 }
}

// `big` only tests its `gcd`, so the claims that need a ratio to be in lowest terms suppose this.
pub spec fn gcd_is_right() -> Bool {
  every a: Nat {
    every b: Nat {
      if a.value() > 0 and b.value() > 0 and a.gcd(b) returns common {
        is_gcd(common.value(), a.value(), b.value())
      }
    }
  }
}

// By Bézout's identity, the greatest common divisor is the one that the two numbers combine to.
spec fn is_gcd(common: Int, a: Int, b: Int) -> Bool {
  common > 0 and is_multiple(a, common) and is_multiple(b, common) and combine_to(b, a, common)
}

spec fn is_multiple(number: Int, divisor: Int) -> Bool {
  any factor: Whole { factor.value * divisor == number }
}

spec fn combine_to(a: Int, b: Int, total: Int) -> Bool {
  any x: Whole {
    any y: Whole { a * x.value + b * y.value == total }
  }
}
