// What it means for values to repeat their steps. Only claims use this.
import big { Integer }

pub spec fn values_of(integers: [Integer]) -> List<Int> { integers.map(integer => integer.value()) }

// `circle` is the size of a cycle, or 0 for values on a line.
pub spec fn wrap(value: Int, circle: Int) -> Int {
  if circle > 0 { value.floor_mod(circle) } else { value }
}

// Whether each step is the same as the one that's `period` steps before it.
pub spec fn repeats(values: [Int], period: Int, circle: Int) -> Bool {
  period > 0 and every at in period + 1..values.size {
    wrap(values[at] - values[at - 1], circle)
      == wrap(values[at - period] - values[at - period - 1], circle)
  }
}

// Whether that's the shortest pattern in the values, and if it has several steps, is there twice.
pub spec fn shows(values: [Int], period: Int, circle: Int) -> Bool {
  (period == 1 or 2 * period + 1 <= values.size)
    and repeats(values, period, circle)
    and every shorter in 1..period { not repeats(values, shorter, circle) }
}

// Whether every step is this one, apart from those into and out of the value at `slip`. That's what
// dropping or mistyping one term leaves of an evenly stepped list.
pub spec fn is_even_but_for(values: [Int], step: Int, slip: Int, circle: Int) -> Bool {
  every at in 1..values.size {
    at == slip or at == slip + 1 or wrap(values[at] - values[at - 1], circle) == wrap(step, circle)
  }
}

// Each of a pattern's steps is there twice, too far apart for one slip to have made both.
pub proof fn pattern_is_no_slip(values: [Int], period: Int, step: Int, slip: Int, circle: Int) {
  require period > 1, shows(values, period, circle)
  claim not is_even_but_for(values, step, slip, circle)

  if is_even_but_for(values, step, slip, circle) { prove repeats(values, 1, circle) }
}

// A whole number of any size. `every n: Int` would only cover 64 bits.
pub spec data Whole { value: Int }

pub spec fn lists(indexes: [Integer], index: Int) -> Bool {
  any listed in indexes { listed.value() == index }
}

pub spec fn ascends(indexes: [Integer]) -> Bool {
  every later in 0..indexes.size {
    every earlier in 0..later { indexes[earlier].value() < indexes[later].value() }
  }
}

// Dividing a multiple gives back the factor, with nothing left.
pub proof fn divides_exactly(factor: Int, divisor: Int, quotient: Int, remainder: Int) {
  require factor * divisor == quotient * divisor + remainder
  require 0 <= remainder < divisor or divisor < remainder <= 0
  claim quotient == factor and remainder == 0
}

pub proof fn wraps_multiples(value: Int, laps: Int, circle: Int) {
  require circle >= 0
  claim wrap(value + circle * laps, circle) == wrap(value, circle)
}

pub proof fn wraps_sums(a: Int, b: Int, c: Int, d: Int, circle: Int) {
  require wrap(a, circle) == wrap(b, circle), wrap(c, circle) == wrap(d, circle)
  claim wrap(a + c, circle) == wrap(b + d, circle) and wrap(a - c, circle) == wrap(b - d, circle)

  if circle > 0 {
    first = a.floor_div(circle) - b.floor_div(circle)
    second = c.floor_div(circle) - d.floor_div(circle)
    wraps_multiples(b + d, first + second, circle)
    wraps_multiples(b - d, first - second, circle)
  }
}

// Values that are less than a circle apart only wrap to the same place if they're equal.
pub proof fn wraps_apart(a: Int, b: Int, circle: Int) {
  require -circle < a - b < circle, wrap(a, circle) == wrap(b, circle)
  claim a == b
}
