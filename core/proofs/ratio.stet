// Lemmas about ratios, which show that the search for an index can't miss it.
part of ratio

proof fn has_factor(number: Int, divisor: Int, factor: Whole) {
  require factor.value * divisor == number
  claim is_multiple(number, divisor)
}

proof fn signed_multiple(number: Int, divisor: Int) {
  require is_multiple(number.abs(), divisor.abs())
  claim is_multiple(number, divisor)

  prove every factor: Whole {
    if factor.value * divisor.abs() == number.abs() { is_multiple(number, divisor) }
  } by {
    has_factor(number, divisor, Whole {
      value: if (number < 0) == (divisor < 0) { factor.value } else { -factor.value },
    })
  }
}

proof fn reduces(a: Int, b: Int, common: Int) {
  require common > 0, combine_to(a * common, b * common, common)
  claim combine_to(a, b, 1)
}

// The equation in `has_value` holds of the magnitudes too.
proof fn Ratio.has_magnitude(self, index: Int, target: Integer) {
  require @has_value(index, target.value())
  claim target.magnitude.value() > 0
  claim @first.magnitude.value() * power(@numerator.magnitude.value(), index)
    == target.magnitude.value() * power(@denominator.magnitude.value(), index)

  power_of_magnitude(@numerator.value(), index)
}

proof fn power_of_magnitude(base: Int, n: Int) {
  decreases max(n, 0)
  claim power(base, n).abs() == power(base.abs(), n)

  if n > 0 { power_of_magnitude(base, n - 1) }
}

// The values fall short of the target exactly before the index at which they reach it.
proof fn Ratio.compares(self, index: Int, target: Integer, other: Int) {
  spec up = @numerator.magnitude.value()
  spec down = @denominator.magnitude.value()
  spec reached = @first.magnitude.value() * power(up, other)
  spec wanted = target.magnitude.value() * power(down, other)

  require index >= 0, other >= 0, @has_value(index, target.value()), up != down

  claim (other < index) == if up > down { reached < wanted } else { wanted < reached }

  @has_magnitude(index, target)
  if up > down {
    crosses_once(@first.magnitude.value(), up, target.magnitude.value(), down, index, other)
  } else {
    crosses_once(target.magnitude.value(), down, @first.magnitude.value(), up, index, other)
  }
}

proof fn crosses_once(a: Int, fast: Int, b: Int, slow: Int, index: Int, other: Int) {
  require a > 0, b > 0, fast > slow > 0, index >= 0, other >= 0
  require a * power(fast, index) == b * power(slow, index)
  claim (other < index) == (a * power(fast, other) < b * power(slow, other))

  if other < index and a * power(fast, other) >= b * power(slow, other) {
    stays_ahead(a, fast, b, slow, other, index)
  }

  // Once it has caught up, it only gets further ahead.
  if other > index { stays_ahead(a, fast, b, slow, index, other) }
}

proof fn stays_ahead(a: Int, fast: Int, b: Int, slow: Int, from: Int, to: Int) {
  require a > 0, b > 0, fast > slow > 0, 0 <= from < to
  require a * power(fast, from) >= b * power(slow, from)
  decreases to
  claim a * power(fast, to) > b * power(slow, to)

  if from < to - 1 { stays_ahead(a, fast, b, slow, from, to - 1) }
  grows_faster(a * power(fast, to - 1), fast, b * power(slow, to - 1), slow)
}

proof fn grows_faster(a: Int, fast: Int, b: Int, slow: Int) {
  require a >= b > 0, fast > slow > 0
  claim a * fast > b * slow
}

// The index is within the range that `index_of` searches.
proof fn Ratio.bounds_index(self, index: Int, target: Integer, term_bits: Int, ratio_bits: Int) {
  spec up = @numerator.magnitude.value()
  spec down = @denominator.magnitude.value()

  require index >= 0, @has_value(index, target.value()), up != down, combine_to(up, down, 1)
  require term_bits
    == max(big.bit_size(@first.magnitude.value()), big.bit_size(target.magnitude.value()))
  require ratio_bits == max(big.bit_size(up), big.bit_size(down))

  claim ratio_bits > 1 and index <= term_bits / (ratio_bits - 1)

  @has_magnitude(index, target)
  first = @first.magnitude.value()
  last = target.magnitude.value()
  prove every x: Whole {
    every y: Whole {
      if up * x.value + down * y.value == 1 {
        power(up, index) <= last and power(down, index) <= first
      }
    }
  } by {
    // The numerator's power has no factor in common with the denominator's, so it divides `last`.
    power_divides(up, down, x.value, y.value, first, last, index, index)

    // The same holds the other way around.
    power_divides(down, up, y.value, x.value, last, first, index, index)
  }

  prove big.bit_size(max(up, down)) > 1
  bits_of_power(up, index, last)
  bits_of_power(down, index, first)
}

// If `up` shares no factor with `down`, its powers can only come from `last`.
proof fn power_divides(
  up: Int,
  down: Int,
  x: Int,
  y: Int,
  first: Int,
  last: Int,
  ups: Int,
  downs: Int,
) {
  require up > 0, last > 0, ups >= 0, downs >= 0, up * x + down * y == 1
  require first * power(up, ups) == last * power(down, downs)
  decreases ups
  claim power(up, ups) <= last

  if ups > 0 {
    rest = factor_of(up, down, x, y, first * power(up, ups - 1), last, downs)
    power_divides(up, down, x, y, first, rest, ups - 1, downs)
  }
}

// Euclid's lemma: where `up` divides `last` times a power of `down`, this is `last / up`.
spec fn factor_of(up: Int, down: Int, x: Int, y: Int, other: Int, last: Int, downs: Int) -> Int {
  decreases max(downs, 0)
  claim if up * x + down * y == 1 and up * other == last * power(down, downs) {
    up * result == last
  } by {
    euclid_step(up, down, x, y, other, last * power(down, downs - 1))
  }

  if downs <= 0 { return other }
  factor_of(up, down, x, y, last * power(down, downs - 1) * x + other * y, last, downs - 1)
}

proof fn euclid_step(up: Int, down: Int, x: Int, y: Int, other: Int, rest: Int) {
  claim if up * x + down * y == 1 and up * other == rest * down {
    up * (rest * x + other * y) == rest
  }
}

proof fn bits_of_power(base: Int, n: Int, limit: Int) {
  require base > 0, n >= 0, power(base, n) <= limit
  claim (big.bit_size(base) - 1) * n <= big.bit_size(limit)

  bits = big.bit_size(base) - 1
  big.bit_size_lower_bound(base)
  big.bit_size_upper_bound(limit)
  power_of_two_below(bits, base, n)
  if bits * n > big.bit_size(limit) { big.power_of_two_is_monotonic(big.bit_size(limit), bits * n) }
}

proof fn power_of_two_below(bits: Int, base: Int, n: Int) {
  require bits >= 0, n >= 0, power(2, bits) <= base
  decreases n
  claim power(2, bits * n) <= power(base, n)

  if n > 0 {
    power_of_two_below(bits, base, n - 1)
    big.exponents_add(2, bits, bits * (n - 1))
  }
}

pub proof fn Ratio.comes_round(self, index: Int, value: Int) {
  require index >= 0
  claim @has_value(index + @round(), value) == @has_value(index, value)

  if @round() == 0 { return }
  down = @denominator.value()
  prove power(down, index + 2) == power(down, index) * (down * down)
  prove power(-down, index + 2) == power(-down, index) * (down * down)
  cancels(value * power(down, index), @first.value() * power(-down, index), down * down)
}

proof fn cancels(a: Int, b: Int, factor: Int) {
  require factor != 0
  claim (a * factor == b * factor) == (a == b)
}

pub proof fn Ratio.follows_from_first(self, values: [Int], at: Int) {
  require 0 <= at < values.size, @has_value(0, values[0])
  require every index in 1..values.size {
    values[index] * @denominator.value() == values[index - 1] * @numerator.value()
  }

  decreases at
  claim @has_value(at, values[at])

  if at > 0 { @follows_from_first(values, at - 1) }
}
