// Compares two runs of inferred terms without going through them, since they may have billions.
//
// A few terms at the two ends settle whether the runs have the same values. They may still spell
// some of those differently, as 1 and 1.0 or 7 and 07. spelling.stet lists each way in which they
// can, and the numbers that would show it, and those are compared too.
import big { Integer }
import ./arithmetic { is_power_of_ten, quotient }
import ./fit { Fit }
import ./row { Row }
import ./rule { Rule }
import ./scale { Numbering }
import ./spelling { telling_numbers }

// A fit's terms from the index `start` on. An offset counts from there.
pub data Run { fit: read Fit, start: Integer }

// Whether the first `count` terms of the runs have the same texts.
pub fn runs_agree(a: Run, b: Run, count: Integer) -> Bool {
  for at in 0..edge_size(a.fit.rule, b.fit.rule) {
    (front, back) = (Integer.from_int(at), count.sub_int(at + 1))
    if front.compare(back) > 0 { return true }
    if a.term(front) != b.term(front) or a.term(back) != b.term(back) { return false }
  }

  // The alphabet or a cycle keeps a run short.
  :numbers(ours) = a.fit.scale else return all_terms_agree(a, b, count)
  :numbers(theirs) = b.fit.scale else return all_terms_agree(a, b, count)

  // Nothing but the frame and the notation decides how a number is spelled.
  if ours.frame == theirs.frame and ours.notation == theirs.notation { return true }
  if not (may_go_far(a.fit.rule) and may_go_far(b.fit.rule)) { return all_terms_agree(a, b, count) }
  offsets = Set.of(a.telling_offsets(ours, theirs, count) + b.telling_offsets(theirs, ours, count))
  offsets.all(offset => a.term(offset) == b.term(offset))
}

// Returns how many terms at each end settle the values between them.
//
// A lap is as many terms as it takes both patterns to come round. From lap to lap, each rule adds a
// constant or multiplies by one. Two laps fix that constant, and a third tells a step from a ratio,
// as in 1, 2, 3 and 1, 2, 4. The far end is for a fraction and its counter, which only keep in step
// while the counter has one width. If it has that at both ends, it has it between them.
fn edge_size(a: Rule, b: Rule) -> Int {
  lap = a.complexity() / a.complexity().gcd(b.complexity()) * b.complexity()
  3 * lap
}

fn all_terms_agree(a: Run, b: Run, count: Integer) -> Bool {
  size = count.to_int() else panic("only steps and powers of ten go on for long")
  every at in 0..size { a.term(Integer.from_int(at)) == b.term(Integer.from_int(at)) }
}

// Whether a short text can ask the rule for many terms. One whose values come round again lands
// within two rounds. Any ratio but a power of ten changes a number's digits at each term, so a long
// run has an end with many digits, which no exponent can shorten.
fn may_go_far(rule: Rule) -> Bool {
  match rule {
    :steps(steps) => not steps.is_stationary()
    :ratio(ratio) => not ratio.alternates()
      and is_power_of_ten(ratio.numerator)
      and is_power_of_ten(ratio.denominator)
    :around(_, _) => false
  }
}

fn Run.term(self, offset: Integer) -> Text? { @fit.term_at(@start.add(offset)) }

fn Run.value(self, offset: Integer) -> Integer {
  @fit.rule.at(@start.add(offset)) else panic("a fit has a value at every index")
}

// Returns offsets at which any difference in spelling would show, for a rule that may go far.
fn Run.telling_offsets(self, ours: Numbering, theirs: Numbering, count: Integer) -> List<Integer> {
  if @fit.rule is :ratio(_) { @beside_one(ours, count) } else { @in_rows(ours, theirs, count) }
}

// A power of ten only moves the point, so the ends are the smallest number and the roundest, and
// every mantissa is the same. That leaves the exponent, which shows in the terms on each side of 1.
fn Run.beside_one(self, numbering: Numbering, count: Integer) -> List<Integer> {
  [first, second] = [0, 1].map(at => @exponent(Integer.from_int(at), numbering)) else never

  // The exponent changes by `second - first` at each term. This offset is the last before it
  // passes 0.
  before = (-first).floor_div(second - first)
  [before, before + 1]
    .map(at => Integer.from_int(at))
    .filter(offset => not offset.negative and offset.compare(count) < 0)
}

// Returns the exponent that a term has when there's one digit before its point.
fn Run.exponent(self, offset: Integer, numbering: Numbering) -> Int {
  @value(offset).abs().decimal().size - 1 - numbering.places
}

// The values that are whole laps apart make an evenly stepped row, so a pattern has a row for each
// of its steps.
fn Run.in_rows(self, ours: Numbering, theirs: Numbering, count: Integer) -> List<Integer> {
  period = @fit.rule.complexity()
  var offsets = List<Integer>()
  for phase in 0..period {
    start = Integer.from_int(phase)
    first = @value(start)
    gain = @value(start.add_int(period)).sub(first)
    laps = quotient(count.sub_int(phase + 1), Integer.from_int(period))
    last = first.add(gain.mul(laps))

    // A number's sign doesn't change its digits, so each side of zero is searched from there
    // outward.
    for sign in [1, -1] {
      (near, far) = if gain.sign() == sign { (first, last) } else { (last, first) }
      if far.sign() != sign { continue }
      row = Row { first: near.mul_int(sign), gain: gain.abs() }
      for size in telling_numbers(row, far.abs(), ours, theirs) {
        lap = quotient(size.mul_int(sign).sub(first), gain)
        if not lap.negative and lap.compare(laps) <= 0 {
          offsets.push(start.add(lap.mul_int(period)))
        }
      }
    }
  }

  offsets
}
