// Compares two runs of inferred terms without going through them, since they may have billions.
//
// The terms at the two ends settle whether the runs have the same values. They may still spell some
// of those differently, as 1 and 1.0 or 7 and 07. So a few more terms are compared, which row.stet
// picks.
import big { Integer }
import ./arithmetic { is_power_of_ten, quotient }
import ./fit { Fit }
import ./row { Row }
import ./rule { Rule }
import ./scale { Numbering, Scale }

// A fit's terms from the index `start` on. An offset counts from there.
pub data Run { fit: read Fit, start: Integer }

// Whether the first `count` terms of the runs have the same texts.
pub fn runs_agree(a: Run, b: Run, count: Integer) -> Bool {
  (p, q) = (a.fit.rule.complexity(), b.fit.rule.complexity())

  // It takes three laps to tell a step from a ratio.
  edge = 3 * (p / p.gcd(q) * q)
  for at in 0..edge {
    (front, back) = (Integer.from_int(at), count.sub_int(at + 1))
    if front.compare(back) > 0 { return true }
    if a.term(front) != b.term(front) or a.term(back) != b.term(back) { return false }
  }

  if ends_decide(a.fit, b.fit) { return true }
  offsets = Set.of(a.landmarks(b.fit, count) + b.landmarks(a.fit, count))
  offsets.all(offset => a.term(offset) == b.term(offset))
}

// Whether fits that agree at both ends of a run must agree between them.
fn ends_decide(a: Fit, b: Fit) -> Bool {
  :numbers(ours) = a.scale else return false
  :numbers(theirs) = b.scale else return false
  ours.frame == theirs.frame and ours.notation == theirs.notation
}

fn only_moves_point(rule: Rule) -> Bool {
  rule is :ratio(ratio)
    and not ratio.alternates()
    and is_power_of_ten(ratio.numerator)
    and is_power_of_ten(ratio.denominator)
}

fn Run.term(self, offset: Integer) -> Text? { @fit.term_at(@start.add(offset)) }

fn Run.value(self, offset: Integer) -> Integer {
  @fit.rule.at(@start.add(offset)) else panic("a fit has a value at every index")
}

// Returns offsets at which any difference in spelling from the other fit would show.
fn Run.landmarks(self, other: Fit, count: Integer) -> List<Integer> {
  if @fit.scale is :numbers(numbering) {
    if only_moves_point(@fit.rule) { return @beside_one(numbering, count) }
    if @fit.rule is :steps(steps) and not steps.is_stationary() {
      return @in_rows(numbering, places_in_doubt(numbering, other.scale), count)
    }
  }

  // The alphabet, a cycle or the size of the text keeps any other run short.
  size = count.to_int() else panic("only steps and powers of ten go on for long")
  List.filled_by(size, at => Integer.from_int(at))
}

// Where only the point moves, only the exponent can differ between the ends. It's shortest near 1.
fn Run.beside_one(self, numbering: Numbering, count: Integer) -> List<Integer> {
  [first, second] = [0, 1].map(at => @value(Integer.from_int(at)).abs().decimal().size) else never
  before = (numbering.places + 1 - first).floor_div(second - first)
  [before, before + 1]
    .map(at => Integer.from_int(at))
    .filter(offset => not offset.negative and offset.compare(count) < 0)
}

// The values that are whole laps apart make a row.
fn Run.in_rows(self, numbering: Numbering, padded_places: Size, count: Integer) -> List<Integer> {
  period = @fit.rule.complexity()
  var offsets = List<Integer>()
  for phase in 0..period {
    start = Integer.from_int(phase)
    first = @value(start)
    gain = @value(start.add_int(period)).sub(first)
    laps = quotient(count.sub_int(phase + 1), Integer.from_int(period))
    last = first.add(gain.mul(laps))

    // Each side of zero is searched from there outward.
    for sign in [1, -1] {
      (near, far) = if gain.sign() == sign { (first, last) } else { (last, first) }
      if far.sign() != sign { continue }
      row = Row { first: near.mul_int(sign), gain: gain.abs() }
      for size in row.landmarks(far.abs(), numbering, padded_places) {
        lap = quotient(size.mul_int(sign).sub(first), gain)
        if not lap.negative and lap.compare(laps) <= 0 {
          offsets.push(start.add(lap.mul_int(period)))
        }
      }
    }
  }

  offsets
}

// Returns a count of decimal places from which on no number is padded on just one of the scales.
fn places_in_doubt(ours: Numbering, other: Scale) -> Size {
  :numbers(theirs) = other else return ours.places
  if ours.frame != theirs.frame { return ours.places }
  (a, b) = (ours.notation.places, theirs.notation.places)
  if a == b { 0 } else { max(a, b) }
}
