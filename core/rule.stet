// The rules that a list may follow. They work on whole numbers, which a Scale turns into terms.
part proofs/rule

import big { Integer }
import ./ratio { Ratio, gcd_is_right }
import ./steps { Steps }
import ./walk { Whole, ascends, lists }

pub type Rule = steps(Steps) | ratio(Ratio) | around(Steps, CycleSize)

// The steps of `around` wrap, to stay from 0 to one less than this.
pub type CycleSize = Size where it > 0

// How many numbers it takes to state the rule. The fewer, the simpler.
pub fn Rule.complexity(self) -> Size {
  match self {
    :steps(steps) | :around(steps, _) => steps.period()
    :ratio(_) => 1
  }
}

// Returns none where the value isn't a whole number, or is too large for any memory.
pub fn Rule.at(self, index: Integer) -> Integer? {
  claim if index.value() >= 0 and result is some(value) { @has_value(index.value(), value.value()) }
  claim every value: Whole {
    if @reaches(index.value()) and @has_value(index.value(), value.value) {
      result is some(it) and it.value() == value.value
    }
  }

  match self {
    :steps(steps) => steps.at(index)
    :ratio(ratio) => ratio.at(try Size.of(try index.to_int()))
    :around(steps, size) => steps.at(index).div_rem_floor(Integer.from_int(size))?.remainder
  }
}

// Whether the rule gives these values, one after another, from the index `start`.
pub fn Rule.gives(self, start: Integer, values: [Integer]) -> Bool {
  claim if result and start.value() >= 0 { @has_values(start.value(), values) }
  claim if @reaches(start.value() + values.size) and @has_values(start.value(), values) { result }

  for offset, value in values {
    prove every other: Integer {
      if other.value() == value.value() { other == value }
    } by {
      other.equals_by_value(value)
    }

    if @at(start.add_int(offset)) != value { return false }
  }

  true
}

// Returns the indexes from `start` on at which the rule gives `target`, in order. If it does so
// forever, they cover two of its rounds, which is enough to show that.
pub fn Rule.landings(self, target: Integer, start: Size) -> List<Integer> {
  claim every index in result { index.value() >= start }
  claim ascends(result)
  claim every index in result { @reaches(index.value() + (1 << 48)) or start > 1 << 48 }
  claim every at: Whole {
    if gcd_is_right()
        and start <= 1 << 48
        and @is_searched(start, at.value)
        and @has_value(at.value, target.value()) {
      lists(result, at.value)
    }
  }

  indexes: List<Integer> = match self {
    :steps(steps) if steps.is_stationary() => @search(target, start, 2 * steps.period())
    :steps(steps) => steps.indexes_of(target)
    :ratio(ratio) if ratio.alternates() => @search(target, start, 4)
    :ratio(ratio) => if ratio.index_of(target) is some(at) { [Integer.from_int(at)] } else { [] }
    :around(steps, size) => @search(target, start, 2 * size * steps.period())
  }

  indexes.filter(index => index.compare(Integer.from_int(start)) >= 0)
}

// Whether the rule stops the first time that it gets to its end. One that goes around a cycle has
// to, since it gets there again on every lap. But "Mon, Mon, ..., Mon" goes nowhere.
pub fn Rule.stops_at_first_landing(self) -> Bool {
  self is :around(steps, _) and (steps.period() > 1 or not steps.is_stationary())
}

fn Rule.search(self, target: Integer, start: Size, count: Int) -> List<Integer> {
  claim ascends(result) and every index in result { index.value() < start + count }
  claim every at in start..start + count {
    if @reaches(at) and @has_value(at, target.value()) { lists(result, at) }
  }

  var indexes = List<Integer>()
  for at in start..start + count {
    invariant ascends(indexes) and every index in indexes { index.value() < at }

    index = Integer.from_int(at)
    prove every other: Integer {
      if other.value() == target.value() { other == target }
    } by {
      other.equals_by_value(target)
    }

    if @at(index) == target { indexes.push(index) }
  }

  indexes
}

pub spec fn Rule.has_value(self, index: Int, value: Int) -> Bool {
  index >= 0 and match self {
    :steps(steps) => value == steps.value_at(index)
    :ratio(ratio) => ratio.has_value(index, value)
    :around(steps, size) => value == steps.value_at(index).floor_mod(size)
  }
}

pub spec fn Rule.has_values(self, start: Int, values: [Integer]) -> Bool {
  every offset, value in values { @has_value(start + offset, value.value()) }
}

// Whether one move of the rule takes `value`, which is at this index, to `next`.
pub spec fn Rule.leads(self, index: Int, value: Int, next: Int) -> Bool {
  index >= 0 and match self {
    :steps(steps) => next == value + steps.step_at(index)
    :ratio(ratio) => next * ratio.denominator.value() == value * ratio.numerator.value()
    :around(steps, size) => next == (value + steps.step_at(index)).floor_mod(size)
  }
}

pub proof fn Rule.never_drifts(self, index: Int, value: Int, next: Int) {
  require @has_value(index, value), @has_value(index + 1, next)
  claim @leads(index, value, next)

  match self {
    :steps(steps) | :around(steps, _) => steps.never_drifts(index)
    :ratio(ratio) => ratio.never_drifts(index, value, next)
  }
}

// Whether `at` can work out the value at this index.
pub spec fn Rule.reaches(self, index: Int) -> Bool { self is not :ratio(_) or index <= 1 << 56 }

// After how many terms the rule's values begin again, or 0 if they never do.
pub spec fn Rule.round(self) -> Int {
  match self {
    :steps(steps) => steps.round()
    :ratio(ratio) => ratio.round()
    :around(steps, size) => size * steps.period()
  }
}

// Whether `landings` looks at this index.
pub spec fn Rule.is_searched(self, start: Int, index: Int) -> Bool {
  index >= start and (@round() == 0 or index < start + 2 * @round())
}
