// Compares two runs of inferred terms without going through them, since they may have billions.
//
// The terms at the two ends settle whether the runs have the same values. They may still spell some
// of those differently, as 1 and 1.0 or 7 and 07. Padding only shows on a number that's short of
// digits, so the rest of the search is for the smallest numbers and the roundest.
import big { Integer }
import ./fit { Fit }
import ./rule { Rule }

// Enough terms of an even progression to hold two with one more zero at the end, if any has that.
const row_size = 20

// A fit's terms from the index `start` on. An offset counts from there.
pub data Run { fit: read Fit, start: Integer }

// Whether the first `count` terms of the runs have the same texts.
pub fn runs_agree(a: Run, b: Run, count: Integer) -> Bool {
  (p, q) = (a.fit.rule.complexity(), b.fit.rule.complexity())

  // It takes three laps to tell a step from a ratio.
  edge = 3 * (p / p.gcd(q) * q)
  for at in 0..edge {
    (front, back) = (Integer.from_int(at), count.sub_int(at + 1))
    if front.compare(back) > 0 { return true }
    if a.term(front) != b.term(front) or a.term(back) != b.term(back) { return false }
  }

  ends_decide(a.fit, b.fit)
    or (a.landmarks(count) + b.landmarks(count)).all(offset => a.term(offset) == b.term(offset))
}

// Whether fits that agree at both ends of a run must agree between them.
fn ends_decide(a: Fit, b: Fit) -> Bool {
  :numbers(ours) = a.scale else return false
  :numbers(theirs) = b.scale else return false
  (ours.frame == theirs.frame and ours.notation == theirs.notation)
    or (only_moves_point(a.rule)
      and ours.notation.exponent_letter == theirs.notation.exponent_letter)
}

fn only_moves_point(rule: Rule) -> Bool {
  rule is :ratio(ratio) and is_power_of_ten(ratio.numerator) and is_power_of_ten(ratio.denominator)
}

fn is_power_of_ten(number: Integer) -> Bool { number.abs().decimal().trim_end_chars("0") == "1" }

fn Run.term(self, offset: Integer) -> Text? { @fit.term_at(@start.add(offset)) }

fn Run.value(self, offset: Integer) -> Integer {
  @fit.rule.at(@start.add(offset)) else panic("a fit has a value at every index")
}

// Returns offsets at which any difference in spelling would show.
fn Run.landmarks(self, count: Integer) -> List<Integer> {
  if not (@fit.scale is :numbers(_) and @fit.rule is :steps(steps) and not steps.is_stationary()) {
    // The alphabet, a cycle or the size of the text keeps any other run short.
    size = count.to_int() else panic("only steps through numbers go on for long")
    return List.filled_by(size, at => Integer.from_int(at))
  }

  period = @fit.rule.complexity()
  var offsets = List<Integer>()
  for phase in 0..period {
    smallest = @nearest_zero(Integer.from_int(phase), period, count)
    for stride in [period, -period] { offsets.append(@ever_rounder(smallest, stride, count)) }
  }

  offsets
}

// Among the offsets that are whole laps after `first`, returns one beside where the values cross
// zero, or else the end that's nearer to it.
fn Run.nearest_zero(self, first: Integer, period: Size, count: Integer) -> Integer {
  loss = @value(first).sub(@value(first.add_int(period)))
  laps = @value(first).div_rem_floor(loss)?.quotient else panic("the steps go somewhere")
  if laps.negative { return first }
  most = count.sub(first).sub_int(1).div_rem_floor(Integer.from_int(period))?.quotient else never
  first.add((if laps.compare(most) < 0 { laps } else { most }).mul_int(period))
}

// Goes from one offset to an end of the run, and returns a row of the first terms that it meets, a
// row of the first multiples of 10, one of 100 and so on. Where there are no rounder ones, it thins
// out the last row, so that numbers of every length are still met.
fn Run.ever_rounder(self, from: Integer, first_stride: Int, count: Integer) -> List<Integer> {
  var offsets = List<Integer>(), unit = Integer.from_int(10)
  var start = from, stride = Integer.from_int(first_stride)
  loop {
    row = List
      .filled_by(row_size, at => start.add(stride.mul_int(at)))
      .filter(offset => not offset.negative and offset.compare(count) < 0)
    offsets.extend(row)
    if row.size < row_size { return offsets }

    if row.filter(offset => is_multiple(@value(offset), unit)) is [first, second, ..] {
      start = first
      stride = second.sub(first)
      unit = unit.mul_int(10)
    } else {
      stride = stride.mul_int(10)
    }
  }
}

fn is_multiple(number: Integer, unit: Integer) -> Bool {
  number.div_rem_floor(unit) is some(division) and division.remainder.is_zero()
}
