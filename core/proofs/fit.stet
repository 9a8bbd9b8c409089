// Lemmas about fits.
part of fit

pub proof fn Fit.never_drifts(self, index: Int, term: [u8], next: [u8]) {
  require @has_term(index, term), @has_term(index + 1, next)
  claim @leads(index, term, next)
  claim if @scale.is_plain() { amount_of(term) is not none and amount_of(next) is not none }

  prove every from: Integer {
    every to: Integer {
      if @rule.has_value(index, from.value())
          and @scale.means(term, from.value())
          and @rule.has_value(index + 1, to.value())
          and @scale.means(next, to.value()) {
        @leads(index, term, next)
      }
    }
  } by {
    @rule.never_drifts(index, from.value(), to.value())
  }
}

pub proof fn Fit.numbers_never_drift(
  self,
  index: Int,
  term: [u8],
  next: [u8],
  a: Number,
  b: Number,
) {
  require @scale.is_plain(), @leads(index, term, next), a.is_spelled(term), b.is_spelled(next)
  claim @leads_numbers(index, a, b)

  :numbers(numbering) = @scale else return
  prove every from: Integer {
    if @scale.means(term, from.value()) { a.equals(from.value(), numbering.places) }
  } by {
    a.equals_its_text(term, from.value(), numbering.places)
  }

  prove every to: Integer {
    if @scale.means(next, to.value()) { b.equals(to.value(), numbering.places) }
  } by {
    // As for `a`.
    b.equals_its_text(next, to.value(), numbering.places)
  }
}

// A rule that ends past the two rounds that are searched also ends in each of those.
proof fn covers_later_rounds(
  fits: [Fit],
  most: Int,
  scale: Scale,
  rule: Rule,
  start: Int,
  tail: [Integer],
  index: Int,
) {
  require 1 <= most <= 2,
    fits.size <= most,
    start >= 0,
    fits.size < 2 or fits[0].length.value() < fits[1].length.value()
  require every at: Whole {
    if rule.is_searched(start, at.value) and ends_at(scale, rule, start, tail, at.value) {
      covers(fits, most, at.value + tail.size)
    }
  }

  require ends_at(scale, rule, start, tail, index)
  decreases index
  claim covers(fits, most, index + tail.size)

  rule.comes_round(0, 0)
  round = rule.round()
  if rule.is_searched(start, index) {} else {
    covers_later_rounds(fits, most, scale, rule, start, tail, index - round)
    covers_later_rounds(fits, most, scale, rule, start, tail, index - 2 * round)
  }
}

// Whether the steps have this period, and make the first lap that the written values show.
spec fn is_shown(steps: Steps, period: Int, head: [Integer], tail: [Integer], circle: Int) -> Bool {
  if head.size == 0 or tail.size == 0 or steps.period() != period { return false }
  if head.size >= 2 {
    return period < head.size and every at in 0..period + 1 {
      wrap(steps.value_at(at), circle) == wrap(head[at].value(), circle)
    }
  }

  step = if tail.size >= 2 {
    tail[1].value() - tail[0].value()
  } else if circle == 0 and tail[0].value() < head[0].value() {
    -1
  } else {
    1
  }

  period == 1
    and wrap(steps.value_at(0), circle) == wrap(head[0].value(), circle)
    and wrap(steps.value_at(1) - steps.value_at(0), circle) == wrap(step, circle)
}

spec fn is_between(ratio: Ratio, head: [Integer], tail: [Integer]) -> Bool {
  pair = if head.size >= 2 { head } else { tail }
  head.size > 0
    and pair.size >= 2
    and ratio.has_value(0, head[0].value())
    and pair[1].value() * ratio.denominator.value() == pair[0].value() * ratio.numerator.value()
}

// Whether the line wraps to the places, by steps that are all within one circle of each other.
spec fn unwinds(line: [Integer], places: [Integer], size: Int) -> Bool {
  back = (size - 1) / 2
  line.size == places.size
    and (every at, place in places { wrap(line[at].value(), size) == wrap(place.value(), size) })
    and every at in 1..line.size {
      -back <= line[at].value() - line[at - 1].value() < size - back
    }
}

proof fn unwinding_shows(line: [Integer], places: [Integer], size: Int, period: Int) {
  require size > 0, unwinds(line, places, size)
  claim shows(values_of(line), period, 0) == shows(values_of(places), period, size)

  unwinding_repeats(line, places, size, period)
}

proof fn unwinding_repeats(line: [Integer], places: [Integer], size: Int, period: Int) {
  require size > 0, unwinds(line, places, size)
  claim repeats(values_of(line), period, 0) == repeats(values_of(places), period, size)

  if period <= 0 { return }
  a = values_of(line)
  b = values_of(places)
  prove every at in period + 1..a.size {
    (a[at] - a[at - 1] == a[at - period] - a[at - period - 1])
      == (wrap(b[at] - b[at - 1], size) == wrap(b[at - period] - b[at - period - 1], size))
  } by {
    walk.wraps_sums(a[at], b[at], a[at - 1], b[at - 1], size)
    walk.wraps_sums(a[at - period], b[at - period], a[at - period - 1], b[at - period - 1], size)
    if wrap(a[at] - a[at - 1], size) == wrap(a[at - period] - a[at - period - 1], size) {
      walk.wraps_apart(a[at] - a[at - 1], a[at - period] - a[at - period - 1], size)
    }
  }
}

proof fn steps_make(
  rule: Rule,
  candidate: Candidate,
  scale: Scale,
  head: [Integer],
  tail: [Integer],
) {
  spec circle = circle_of(scale)

  require candidate.completes(scale, head, tail), candidate.growth is :steps(_)
  require match rule {
    :steps(steps) => circle == 0 and is_shown(steps, candidate.complexity(), head, tail, 0)
    :around(steps, size) =>
      circle == size and is_shown(steps, candidate.complexity(), head, tail, size)
    :ratio(_) => false
  }

  claim makes(rule, candidate, scale)

  :steps(steps) | :around(steps, _) = rule else return
  values = candidate.values
  if head.size == 1 {
    if tail.size >= 2 { has_one_step(values, circle, values.size - tail.size + 1) }

    walk.wraps_sums(
      steps.value_at(1) - steps.value_at(0),
      values[1] - values[0],
      steps.value_at(0),
      values[0],
      circle,
    )
  }

  prove every at in 0..values.size {
    wrap(steps.value_at(at), circle) == wrap(values[at], circle)
  } by {
    follows_first_lap(steps, values, circle, at)
  }
}

proof fn has_one_step(values: [Int], circle: Int, at: Int) {
  require repeats(values, 1, circle), 1 <= at < values.size
  decreases at
  claim wrap(values[at] - values[at - 1], circle) == wrap(values[1] - values[0], circle)

  if at > 1 { has_one_step(values, circle, at - 1) }
}

// Values that repeat their steps are settled by their first lap.
proof fn follows_first_lap(steps: Steps, values: [Int], circle: Int, at: Int) {
  spec period = steps.period()

  require repeats(values, period, circle), period < values.size, 0 <= at < values.size
  require every index in 0..period + 1 {
    wrap(steps.value_at(index), circle) == wrap(values[index], circle)
  }

  decreases at

  claim wrap(steps.value_at(at), circle) == wrap(values[at], circle)

  if at <= period { return }
  back = at - period
  follows_first_lap(steps, values, circle, at - 1)
  follows_first_lap(steps, values, circle, back)
  follows_first_lap(steps, values, circle, back - 1)
  steps.after_laps(back, 1)
  steps.after_laps(back - 1, 1)
  walk.wraps_sums(
    steps.value_at(back),
    values[back],
    steps.value_at(back - 1),
    values[back - 1],
    circle,
  )
  walk.wraps_sums(
    steps.value_at(back) - steps.value_at(back - 1),
    values[at] - values[at - 1],
    steps.value_at(at - 1),
    values[at - 1],
    circle,
  )
}

proof fn ratio_makes(
  rule: Rule,
  candidate: Candidate,
  scale: Scale,
  head: [Integer],
  tail: [Integer],
) {
  require candidate.completes(scale, head, tail), candidate.growth is :ratio(_, _)
  require rule is :ratio(ratio) and is_between(ratio, head, tail)
  claim makes(rule, candidate, scale)

  :ratio(ratio) = rule else return
  :ratio(up, down) = candidate.growth else return
  values = candidate.values
  pair = if head.size >= 2 { 0 } else { values.size - tail.size }
  prove every at in 1..values.size {
    values[at] * ratio.denominator.value() == values[at - 1] * ratio.numerator.value()
  } by {
    same_ratio(
      values[pair],
      values[pair + 1],
      values[at - 1],
      values[at],
      up,
      down,
      ratio.numerator.value(),
      ratio.denominator.value(),
    )
  }

  prove every at in 0..values.size { ratio.has_value(at, values[at]) } by {
    ratio.follows_from_first(values, at)
  }
}

// Two fractions that both take `a` to `b` also agree on what follows `c`.
proof fn same_ratio(
  a: Int,
  b: Int,
  c: Int,
  d: Int,
  up: Int,
  down: Int,
  other_up: Int,
  other_down: Int,
) {
  require a != 0, up != down, b * down == a * up, d * down == c * up, b * other_down == a * other_up
  claim d * other_down == c * other_up
}

proof fn covered_is_found(
  fits: [Fit],
  most: Int,
  candidate: Candidate,
  scale: Scale,
  rule: Rule,
  head: [Integer],
  tail: [Integer],
) {
  require candidate.completes(scale, head, tail), makes(rule, candidate, scale)
  require most == 2 or (most == 1 and rule is :around(_, _)),
    covers(fits, most, candidate.values.size)
  require every fit in fits { identical(fit.rule, rule) and fit.joins(scale, head, tail) }
  require fits.size < 2 or fits[0].length.value() < fits[1].length.value()
  claim is_found(candidate, scale, fits)

  if most == 1 and fits.size == 1 and fits[0].length.value() < candidate.values.size {
    index = fits[0].length.value() - tail.size

    prove candidate.has_tail_at(index, tail)
  }
}
