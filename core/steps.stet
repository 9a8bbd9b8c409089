// Whole numbers that move by a repeating pattern of steps. A constant step is a pattern of one.
part proofs/steps

import big { Integer }
import ./walk { Whole, ascends, divides_exactly, lists, repeats, shows, values_of }

// A lap is one pass through the pattern. `starts` are the values of the first lap, and each later
// lap's are `gain` more than the last's.
pub type Steps { starts: List<Integer>, gain: Integer } where starts.size > 0

pub fn Steps.constant(first: Integer, step: Integer) -> Steps {
  Steps { starts: [first], gain: step }
}

// Returns the shortest pattern that the values follow. One of several steps has to be there twice
// in full, or a dropped or mistyped term could pass as part of it.
pub fn Steps.infer(values: [Integer]) -> Steps? {
  require values.size >= 2
  claim every period in 1..values.size {
    shows(values_of(values), period, 0) == (result is some(steps) and steps.period() == period)
  }

  claim if result is some(steps) {
    steps.period() < values.size
      and every at in 0..=steps.period() { steps.value_at(at) == values[at].value() }
  }

  steps = List.filled_by(values.size - 1, at => values[at + 1].sub(values[at]))
  period = shortest_period(steps)
  prove every length in 1..values.size {
    repeats(values_of(values), length, 0) == has_period(steps, steps.size, length)
  }

  if period > 1 and 2 * period > steps.size { return none }
  Steps { starts: copy values[..period], gain: values[period].sub(values[0]) }
}

// This is Knuth, Morris and Pratt's table. `borders[at]` is the size of the longest proper prefix
// of `steps[..=at]` that's also its suffix.
fn shortest_period(steps: [Integer]) -> Size {
  require steps.size > 0
  claim is_shortest_period(steps, steps.size, result)

  var borders = List.filled(steps.size, 0), border = 0
  for at in 1..steps.size {
    invariant border == borders[at - 1]
    invariant every done in 0..at {
      is_shortest_period(steps, done + 1, done + 1 - borders[done])
    }

    while border > 0 and steps[at] != steps[border] {
      // The border gives a period of the steps so far, and no shorter one takes in the next step.
      invariant 0 <= border < at and has_period(steps, at, at - border)
      invariant every period in 1..at - border { not has_period(steps, at + 1, period) }

      proof next_period(steps, at, border, borders[border - 1])
      border = borders[border - 1]
    }

    proof steps[at].equals_by_value(steps[border])
    if steps[at] == steps[border] { border += 1 }
    borders[at] = border
  }

  steps.size - border
}

pub fn Steps.period(self) -> Size { @starts.size }

// Returns the step that's taken from a position in the lap.
pub fn Steps.step(self, phase: Size) -> Integer {
  require phase < @starts.size
  claim result.value() == @step_at(phase)

  next = if phase + 1 < @starts.size { @starts[phase + 1] } else { @starts[0].add(@gain) }
  next.sub(@starts[phase])
}

pub fn Steps.at(self, index: Integer) -> Integer {
  claim if index.value() >= 0 { result.value() == @value_at(index.value()) }

  laps = index.div_rem_floor(Integer.from_int(@starts.size)) else never
  phase = laps.remainder.to_int() else never
  @starts[phase].add(@gain.mul(laps.quotient))
}

// Whether every lap has the same values.
pub fn Steps.is_stationary(self) -> Bool { @gain.is_zero() }

// Returns every index at which the value is `target`, in order. A pattern that goes both up and
// down can have several.
pub fn Steps.indexes_of(self, target: Integer) -> List<Integer> {
  require not @is_stationary()
  claim ascends(result)
  claim every at: Whole {
    if at.value >= 0 and @value_at(at.value) == target.value() { lists(result, at.value) }
  }

  var indexes = List<Integer>()
  for phase, start in @starts {
    invariant every index in indexes { index.value() >= 0 and index.value() % @starts.size < phase }
    invariant indexes.all_distinct(index => index.value())
    invariant every at: Whole {
      if at.value >= 0
          and at.value % @starts.size < phase
          and @value_at(at.value) == target.value() {
        lists(indexes, at.value)
      }
    }

    laps = target.sub(start).div_rem_floor(@gain) else never
    prove every at: Whole {
      if at.value >= 0
          and at.value % @starts.size == phase
          and @value_at(at.value) == target.value() {
        laps.remainder.value() == 0 and laps.quotient.value() == at.value / @starts.size
      }
    } by {
      divides_exactly(
        at.value / @starts.size,
        @gain.value(),
        laps.quotient.value(),
        laps.remainder.value(),
      )
    }

    if laps.remainder.is_zero() and laps.quotient.sign() >= 0 {
      proof index_splits(laps.quotient.value(), phase, @starts.size)
      indexes.push(laps.quotient.mul_int(@starts.size).add_int(phase))
    }
  }

  indexes.sort_with((a, b) => a.compare(b) < 0)
  indexes
}

pub spec fn Steps.value_at(self, index: Int) -> Int {
  require index >= 0

  @starts[index % @starts.size].value() + @gain.value() * (index / @starts.size)
}

// The step that's taken from this index, which depends only on its position in the lap.
pub spec fn Steps.step_at(self, index: Int) -> Int {
  require index >= 0

  phase = index % @starts.size
  @value_at(phase + 1) - @value_at(phase)
}

// However far along it is, each value is the one before it plus exactly the step that's described.
pub proof fn Steps.never_drifts(self, index: Int) {
  require index >= 0
  claim @value_at(index + 1) == @value_at(index) + @step(index % @period()).value()
  claim @value_at(index + 1) == @value_at(index) + @step_at(index)
}

pub spec fn Steps.lap_gain(self) -> Int { @gain.value() }

// After how many terms the values begin again, or 0 if they never do.
pub spec fn Steps.round(self) -> Int {
  if @gain.value() == 0 { @starts.size } else { 0 }
}
