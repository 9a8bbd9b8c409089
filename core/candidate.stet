// What it means for a rule to fit a list, said of the values themselves and not of any search for
// them. Only claims use this.
import big { Integer }
import ./scale { Scale }
import ./walk { repeats, shows, values_of, wrap }

// A pattern of this many steps, or a ratio's numerator and denominator.
pub spec type Growth = steps(Int) | ratio(Int, Int)

// The values of a whole sequence, of any length, and the kind of rule that they're said to follow.
pub spec data Candidate { values: List<Int>, growth: Growth }

pub spec fn Candidate.complexity(self) -> Int {
  if @growth is :steps(period) { period } else { 1 }
}

// Whether it's a way to complete the written values.
pub spec fn Candidate.completes(self, scale: Scale, head: [Integer], tail: [Integer]) -> Bool {
  head.size > 0
    and tail.size > 0
    and @values.size >= head.size + tail.size
    and (every at, value in head { @values[at] == value.value() })
    and @has_tail_at(@values.size - tail.size, tail)
    and (every value in @values { scale.has(value) })
    and @follows_rule(scale, head, tail)
    // A cycle stops at its first arrival.
    and if scale is :words(_) {
      every index in head.size..@values.size - tail.size { not @has_tail_at(index, tail) }
    }
}

pub spec fn Candidate.has_tail_at(self, index: Int, tail: [Integer]) -> Bool {
  0 <= index <= @values.size - tail.size
    and every at, value in tail { @values[index + at] == value.value() }
}

pub spec fn Candidate.follows_rule(self, scale: Scale, head: [Integer], tail: [Integer]) -> Bool {
  require @values.size >= 2

  circle = circle_of(scale)
  has_only_ends = head.size + tail.size == 2
  match @growth {
    :steps(period) => repeats(@values, period, circle)
      and shows(values_of(head), period, circle)
      and if has_only_ends {
        step = if circle == 0 and @values[@values.size - 1] < @values[0] { -1 } else { 1 }
        wrap(@values[1] - @values[0], circle) == wrap(step, circle)
      }
    :ratio(up, down) => scale is :numbers(_)
      and not has_only_ends
      and up != down
      and (every value in @values { value != 0 })
      and every at in 1..@values.size { @values[at] * down == @values[at - 1] * up }
  }
}

pub spec fn circle_of(scale: Scale) -> Int {
  if scale is :words(cycle) { cycle.words.size } else { 0 }
}

// A claim about every candidate would say nothing if there were none. Here are "2, 4, ..., 8" by
// adding and by doubling.
pub proof fn candidates_exist(scale: Scale, head: [Integer], tail: [Integer]) {
  require scale is :numbers(_), values_of(head) == [2, 4], values_of(tail) == [8]
  claim Candidate { values: [2, 4, 6, 8], growth: :steps(1) }.completes(scale, head, tail)
  claim Candidate { values: [2, 4, 8], growth: :ratio(2, 1) }.completes(scale, head, tail)
}
