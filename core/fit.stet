// Proposes rules for a list, and finds the lengths at which each gives all of the written terms.
part proofs/fit

import big { Integer }
import ./amount { amount_of, spells }
import ./candidate { Candidate, circle_of }
import ./number { Number }
import ./ratio { Ratio, gcd_is_right }
import ./rule { CycleSize, Rule }
import ./scale { Scale }
import ./steps { Steps }
import ./walk { Whole, repeats, shows, values_of, wrap }

// One way to complete a list.
pub data Fit { scale: Scale, rule: Rule, length: Integer }

pub fn Fit.text(self, index: Size) -> Text {
  claim @rule.at(Integer.from_int(index)) is some(value)
    and @rule.has_value(index, value.value())
    and @scale.text(value) == result
  claim @spells(index, result)

  prove every at: Integer {
    if at.value() == index { at == Integer.from_int(index) }
  } by {
    at.equals_by_value(Integer.from_int(index))
  }

  @term_at(Integer.from_int(index)) else panic("a fit has a term at every index")
}

pub fn Fit.term_at(self, index: Integer) -> Text? { @scale.text(try @rule.at(index)) }

// A pattern that goes up and down can leave the scale and come back. Each lap is further along than
// the one before, and the first is written, so only the last needs a look.
fn Fit.stays_on_scale(self) -> Bool {
  claim if not result and @rule.complexity() <= @length.value() {
    @rule is :steps(steps) and any at in 0..@length.value() { not @scale.has(steps.value_at(at)) }
  }

  :steps(steps) = @rule else return true
  for back in 1..=steps.period() {
    if @term_at(@length.sub_int(back)) is none { return false }
  }

  true
}

// Whether this counts the digits after a point just as their reading as a fraction does. Steps do,
// unless they change the counter's width, and as above only the last lap needs a look.
pub fn Fit.repeats_fraction(self) -> Bool {
  claim if result { @scale.is_also_fraction() }

  :steps(steps) = @rule else return false
  if not (@scale is :numbers(numbering) and numbering.is_also_fraction) { return false }
  width = @text(0).size
  for back in 1..=steps.period() {
    if @term_at(@length.sub_int(back))?.size != width { return false }
  }

  true
}

// Returns the rules that the terms before the ellipsis follow.
pub fn rules_for(scale: Scale, head: [Integer], tail: [Integer]) -> List<Rule> {
  require head.size > 0 and tail.size > 0
  claim every rule in result { rule.has_values(0, head) }
  claim every rule in result { is_written_out(rule.complexity(), head, circle_of(scale)) }
  claim every candidate: Candidate {
    if gcd_is_right() and candidate.completes(scale, head, tail) {
      any rule in result { makes(rule, candidate, scale) }
    }
  }

  var rules = List<Rule>()
  if scale is :words(cycle) {
    size = cycle.words.size
    if propose_around(head, tail, size) is some(steps) { rules.push(:around(steps, size)) }
  } else if propose_steps(head, tail) is some(steps) {
    rules.push(:steps(steps))
  }

  prove every candidate: Candidate {
    if candidate.completes(scale, head, tail) and candidate.growth is :steps(_) {
      rules.size > 0 and makes(rules[0], candidate, scale)
    }
  } by {
    if rules.size > 0 { steps_make(rules[0], candidate, scale, head, tail) }
  }

  // Only amounts can be multiplied.
  if scale is :numbers(_) and propose_ratio(head, tail) is some(ratio) { rules.push(:ratio(ratio)) }
  prove every candidate: Candidate {
    if gcd_is_right()
        and candidate.completes(scale, head, tail)
        and candidate.growth is :ratio(_, _) {
      rules.size > 0 and makes(rules[rules.size - 1], candidate, scale)
    }
  } by {
    if rules.size > 0 {
      ratio_makes(rules[rules.size - 1], candidate, scale, head, tail)
    }
  }

  rules.filter(rule => rule.gives(Integer.from_int(0), head))
}

fn propose_steps(head: [Integer], tail: [Integer]) -> Steps? {
  require head.size > 0 and tail.size > 0
  claim if result is some(steps) { is_written_out(steps.period(), head, 0) }
  claim every period: Whole {
    if shows(values_of(head), period.value, 0) {
      result is some(steps) and is_shown(steps, period.value, head, tail, 0)
    }
  }

  if head.size >= 2 { return Steps.infer(head) }
  if tail.size >= 2 { return Steps.constant(head[0], tail[1].sub(tail[0])) }
  Steps.constant(head[0], Integer.from_int(if tail[0].compare(head[0]) < 0 { -1 } else { 1 }))
}

// With no step written, a cycle goes forward, as in "Fri, ..., Mon".
fn propose_around(head: [Integer], tail: [Integer], size: CycleSize) -> Steps? {
  require head.size > 0 and tail.size > 0
  claim if result is some(steps) { is_written_out(steps.period(), head, size) }
  claim every period: Whole {
    if shows(values_of(head), period.value, size) {
      result is some(steps) and is_shown(steps, period.value, head, tail, size)
    }
  }

  if head.size == 1 and tail.size == 1 { return Steps.constant(head[0], Integer.from_int(1)) }
  before = unwound(head, size)
  after = unwound(tail, size)
  prove every period: Whole {
    shows(values_of(before), period.value, 0) == shows(values_of(head), period.value, size)
  } by {
    unwinding_shows(before, head, size, period.value)
  }

  prove if tail.size >= 2 {
    wrap(after[1].value() - after[0].value(), size) == wrap(tail[1].value() - tail[0].value(), size)
  } by {
    walk.wraps_sums(after[1].value(), tail[1].value(), after[0].value(), tail[0].value(), size)
  }

  propose_steps(before, after)
}

// Lays places in a cycle out on a line. Either way around reaches the same words, so each step is
// taken the shorter way, which reads better in a description.
fn unwound(places: [Integer], size: CycleSize) -> List<Integer> {
  claim result.size == places.size and unwinds(result, places, size)

  longest_back = (size - 1) / 2
  var line = List<Integer>()
  for at, place in places {
    invariant unwinds(line, places[..at], size)

    previous = line.last() else place
    step =
      place.sub(previous).add_int(longest_back).div_rem_floor(Integer.from_int(size)) else never
    proof walk.wraps_multiples(place.value(), -step.quotient.value(), size)
    line.push(previous.add(step.remainder).sub_int(longest_back))
  }

  line
}

fn propose_ratio(head: [Integer], tail: [Integer]) -> Ratio? {
  require head.size > 0
  spec pair = if head.size >= 2 { head } else { tail }
  claim if result is some(ratio) { is_between(ratio, head, tail) }
  claim if gcd_is_right() and result is none {
    pair.size < 2
      or head[0].value() == 0
      or pair[0].value() == 0
      or pair[1].value() == 0
      or pair[0].value() == pair[1].value()
  }

  [earlier, later, ..] = (if head.size >= 2 { head } else { tail }) else return none
  Ratio.between(head[0], earlier, later)
}

// Returns the ways in which the rule goes on from the head to end with the tail. It stops at two,
// which is all that it takes to make the list ambiguous.
pub fn fits_of(scale: Scale, rule: Rule, head: [Integer], tail: [Integer]) -> List<Fit> {
  require tail.size > 0
  claim every fit in result { identical(fit.rule, rule) }
  claim if rule.has_values(0, head) {
    every fit in result { fit.joins(scale, head, tail) }
  }

  // No way to end is missed.
  claim every candidate: Candidate {
    if gcd_is_right() and candidate.completes(scale, head, tail) and makes(rule, candidate, scale) {
      is_found(candidate, scale, result)
    }
  }

  most = if rule.stops_at_first_landing() { 1 } else { 2 }
  landings = rule.landings(tail[0], head.size)
  var fits = List<Fit>()
  for done, index in landings {
    invariant fits.size < most
    invariant every fit in fits {
      identical(fit.rule, rule)
        and any landing in landings[..done] { fit.length.value() == landing.value() + tail.size }
    }

    invariant every landing in landings[..done] {
      if rule.complexity() <= head.size and ends_at(scale, rule, head.size, tail, landing.value()) {
        any fit in fits { fit.length.value() == landing.value() + tail.size }
      }
    }

    fit = Fit { scale, rule, length: index.add_int(tail.size) }
    if rule.gives(index, tail) and fit.stays_on_scale() { fits.push(fit) }
    if fits.size == most { break }
  }

  prove every candidate: Candidate {
    if gcd_is_right() and candidate.completes(scale, head, tail) and makes(rule, candidate, scale) {
      is_found(candidate, scale, fits)
    }
  } by {
    covers_later_rounds(fits, most, scale, rule, head.size, tail, candidate.values.size - tail.size)
    covered_is_found(fits, most, candidate, scale, rule, head, tail)
  }

  fits
}

// Whether a rule with this period is constant, or else is the pattern that the head shows.
pub spec fn is_written_out(period: Int, head: [Integer], circle: Int) -> Bool {
  period == 1 or shows(values_of(head), period, circle)
}

// Whether the fit's rule starts with the head's values, and later ends with the tail's.
pub spec fn Fit.joins(self, scale: Scale, head: [Integer], tail: [Integer]) -> Bool {
  identical(@scale, scale)
    and @length.value() >= head.size + tail.size
    and @rule.has_values(0, head)
    and @rule.has_values(@length.value() - tail.size, tail)
}

// Whether the term stands for exactly the rule's value at this index.
pub spec fn Fit.has_term(self, index: Int, term: [u8]) -> Bool {
  any value: Integer {
    @rule.has_value(index, value.value()) and @scale.means(term, value.value())
  }
}

// The same, and it's spelled as the fit infers it.
pub spec fn Fit.spells(self, index: Int, term: Text) -> Bool {
  @has_term(index, term) and every at: Integer {
    if at.value() == index { @term_at(at) == term }
  }
}

// Whether one move of the rule takes what `term` stands for to what `next` does.
pub spec fn Fit.leads(self, index: Int, term: [u8], next: [u8]) -> Bool {
  any from: Integer {
    any to: Integer {
      @scale.means(term, from.value())
        and @scale.means(next, to.value())
        and @rule.leads(index, from.value(), to.value())
    }
  }
}

// The same, for two numbers.
pub spec fn Fit.leads_numbers(self, index: Int, number: Number, next: Number) -> Bool {
  @scale is :numbers(numbering) and any from: Integer {
    any to: Integer {
      number.equals(from.value(), numbering.places)
        and next.equals(to.value(), numbering.places)
        and @rule.leads(index, from.value(), to.value())
    }
  }
}

// Whether the rule can end with the tail at this index, with no term that's off the scale.
pub spec fn ends_at(scale: Scale, rule: Rule, start: Int, tail: [Integer], index: Int) -> Bool {
  index >= start
    and rule.has_values(index, tail)
    and if rule is :steps(steps) {
      every at in 0..index + tail.size { scale.has(steps.value_at(at)) }
    }
}

// Whether one of the fits has this length, or else they're the most that are wanted and all
// shorter.
pub spec fn covers(fits: [Fit], most: Int, length: Int) -> Bool {
  (any fit in fits { fit.length.value() == length })
    or (fits.size == most and every fit in fits { fit.length.value() < length })
}

// Whether the rule gives all of the candidate's values, and counts as just as simple.
pub spec fn makes(rule: Rule, candidate: Candidate, scale: Scale) -> Bool {
  rule.complexity() == candidate.complexity()
    and (rule is :around(_, _)) == (scale is :words(_))
    and every at, value in candidate.values { rule.has_value(at, value) }
}

// Whether the candidate is one of the fits, or else two that are as simple already differ.
pub spec fn is_found(candidate: Candidate, scale: Scale, fits: [Fit]) -> Bool {
  (any fit in fits { fit.is_exactly(candidate, scale) }) or any a in fits {
    any b in fits {
      a.rule.complexity() == candidate.complexity()
        and b.rule.complexity() == candidate.complexity()
        and a.length.value() != b.length.value()
    }
  }
}

pub spec fn Fit.is_exactly(self, candidate: Candidate, scale: Scale) -> Bool {
  identical(@scale, scale)
    and makes(@rule, candidate, scale)
    and @length.value() == candidate.values.size
}
