// Proposes rules for a list, and finds the lengths at which each gives all of the written terms.
import big { Integer }
import ./amount { amount_of, spells }
import ./number { Number }
import ./ratio { Ratio }
import ./rule { CycleSize, Rule }
import ./scale { Scale }
import ./steps { Steps }

// One way to complete a list.
pub data Fit { scale: Scale, rule: Rule, length: Integer }

pub fn Fit.text(self, index: Size) -> Text {
  claim @rule.at(Integer.from_int(index)) is some(value)
    and @rule.has_value(index, value.value())
    and @scale.text(value) == result
  claim @has_term(index, result)

  @term_at(Integer.from_int(index)) else panic("a fit has a term at every index")
}

fn Fit.term_at(self, index: Integer) -> Text? { @scale.text(try @rule.at(index)) }

// A pattern that goes up and down can leave the scale and come back. Each lap is further along than
// the one before, and the first is written, so only the last needs a look.
fn Fit.stays_on_scale(self) -> Bool {
  :steps(steps) = @rule else return true
  for back in 1..=steps.period() {
    if @term_at(@length.sub_int(back)) is none { return false }
  }

  true
}

// Whether this counts the digits after a point just as their reading as a fraction does. Steps do,
// unless they change the counter's width, and as above only the last lap needs a look.
pub fn Fit.repeats_fraction(self) -> Bool {
  :steps(steps) = @rule else return false
  if not (@scale is :numbers(numbering) and numbering.is_also_fraction) { return false }
  width = @text(0).size
  for back in 1..=steps.period() {
    if @term_at(@length.sub_int(back))?.size != width { return false }
  }

  true
}

// Returns the rules that the terms before the ellipsis follow.
pub fn rules_for(scale: Scale, head: [Integer], tail: [Integer]) -> List<Rule> {
  require head.size > 0 and tail.size > 0
  claim every rule in result { rule.has_values(0, head) }

  var rules = List<Rule>()
  if scale is :words(cycle) {
    size = cycle.words.size
    if propose_around(head, tail, size) is some(steps) { rules.push(:around(steps, size)) }
  } else if propose_steps(head, tail) is some(steps) {
    rules.push(:steps(steps))
  }

  // Only amounts can be multiplied.
  if scale is :numbers(_) and propose_ratio(head, tail) is some(ratio) { rules.push(:ratio(ratio)) }
  rules.filter(rule => rule.gives(Integer.from_int(0), head))
}

fn propose_steps(head: [Integer], tail: [Integer]) -> Steps? {
  require head.size > 0 and tail.size > 0

  if head.size >= 2 { return Steps.infer(head) }
  if tail.size >= 2 { return Steps.constant(head[0], tail[1].sub(tail[0])) }
  Steps.constant(head[0], Integer.from_int(if tail[0].compare(head[0]) < 0 { -1 } else { 1 }))
}

// With no step written, a cycle goes forward, as in "Fri, ..., Mon".
fn propose_around(head: [Integer], tail: [Integer], size: CycleSize) -> Steps? {
  require head.size > 0 and tail.size > 0

  if head.size == 1 and tail.size == 1 { return Steps.constant(head[0], Integer.from_int(1)) }
  propose_steps(unwound(head, size), unwound(tail, size))
}

// Lays places in a cycle out on a line. Either way around reaches the same words, so each step is
// taken the shorter way, which reads better in a description.
fn unwound(places: [Integer], size: CycleSize) -> List<Integer> {
  claim result.size == places.size

  longest_back = (size - 1) / 2
  var line = List<Integer>()
  for place in places {
    previous = line.last() else place
    step =
      place.sub(previous).add_int(longest_back).div_rem_floor(Integer.from_int(size)) else never
    line.push(previous.add(step.remainder).sub_int(longest_back))
  }

  line
}

fn propose_ratio(head: [Integer], tail: [Integer]) -> Ratio? {
  require head.size > 0

  [earlier, later, ..] = (if head.size >= 2 { head } else { tail }) else return none
  Ratio.between(head[0], earlier, later)
}

// Returns the ways in which the rule goes on from the head to end with the tail. It stops at two,
// which is all that it takes to make the list ambiguous.
pub fn fits_of(scale: Scale, rule: Rule, head: [Integer], tail: [Integer]) -> List<Fit> {
  require tail.size > 0
  claim if rule.has_values(0, head) {
    every fit in result { fit.joins(scale, head, tail) }
  }

  most = if rule.stops_at_first_landing() { 1 } else { 2 }
  var fits = List<Fit>()
  for index in rule.landings(tail[0], head.size) {
    fit = Fit { scale, rule, length: index.add_int(tail.size) }
    if rule.gives(index, tail) and fit.stays_on_scale() { fits.push(fit) }
    if fits.size == most { break }
  }

  fits
}

// Whether the fit's rule starts with the head's values, and later ends with the tail's.
pub spec fn Fit.joins(self, scale: Scale, head: [Integer], tail: [Integer]) -> Bool {
  identical(@scale, scale)
    and @length.value() >= head.size + tail.size
    and @rule.has_values(0, head)
    and @rule.has_values(@length.value() - tail.size, tail)
}

// Whether the term stands for exactly the rule's value at this index.
pub spec fn Fit.has_term(self, index: Int, term: [u8]) -> Bool {
  any value: Integer {
    @rule.has_value(index, value.value()) and @scale.means(term, value.value())
  }
}

// Whether one move of the rule takes what `term` stands for to what `next` does.
pub spec fn Fit.leads(self, index: Int, term: [u8], next: [u8]) -> Bool {
  any from: Integer {
    any to: Integer {
      @scale.means(term, from.value())
        and @scale.means(next, to.value())
        and @rule.leads(index, from.value(), to.value())
    }
  }
}

// The same, for two numbers.
pub spec fn Fit.leads_numbers(self, index: Int, number: Number, next: Number) -> Bool {
  @scale is :numbers(numbering) and any from: Integer {
    any to: Integer {
      number.equals(from.value(), numbering.places)
        and next.equals(to.value(), numbering.places)
        and @rule.leads(index, from.value(), to.value())
    }
  }
}

pub proof fn Fit.never_drifts(self, index: Int, term: [u8], next: [u8]) {
  require @has_term(index, term), @has_term(index + 1, next)
  claim @leads(index, term, next)
  claim if @scale.is_plain() { amount_of(term) is not none and amount_of(next) is not none }

  prove every from: Integer {
    every to: Integer {
      if @rule.has_value(index, from.value())
          and @scale.means(term, from.value())
          and @rule.has_value(index + 1, to.value())
          and @scale.means(next, to.value()) {
        @leads(index, term, next)
      }
    }
  } by {
    @rule.never_drifts(index, from.value(), to.value())
    @leads_by(index, term, next, from, to)
  }
}

proof fn Fit.leads_by(self, index: Int, term: [u8], next: [u8], from: Integer, to: Integer) {
  require @scale.means(term, from.value()), @scale.means(next, to.value())
  require @rule.leads(index, from.value(), to.value())
  claim @leads(index, term, next)
}

pub proof fn Fit.numbers_never_drift(
  self,
  index: Int,
  term: [u8],
  next: [u8],
  a: Number,
  b: Number,
) {
  require @scale.is_plain(), @leads(index, term, next), a.is_spelled(term), b.is_spelled(next)
  claim @leads_numbers(index, a, b)

  :numbers(numbering) = @scale else return
  prove every from: Integer {
    if @scale.means(term, from.value()) { a.equals(from.value(), numbering.places) }
  } by {
    a.equals_its_text(term, from.value(), numbering.places)
  }

  prove every to: Integer {
    if @scale.means(next, to.value()) { b.equals(to.value(), numbering.places) }
  } by {
    b.equals_its_text(next, to.value(), numbering.places)
  }
}
