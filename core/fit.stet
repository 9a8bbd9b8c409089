// Proposes rules for a list, and finds the lengths at which each gives all of the written terms.
import big { Integer }
import ./ratio { Ratio }
import ./rule { Rule }
import ./scale { Scale }
import ./steps { Steps }

// One way to complete a list.
pub data Fit { scale: Scale, rule: Rule, length: Integer }

pub fn Fit.text(self, index: Size) -> Text {
  value = @rule.at(Integer.from_int(index)) else panic("a value between two whole ones is whole")
  @scale.text(value)
}

// Returns the rules that the terms before the ellipsis follow.
pub fn rules_for(head: [Integer], tail: [Integer]) -> List<Rule> {
  require head.size > 0 and tail.size > 0

  var rules = List<Rule>()
  if propose_steps(head, tail) is some(steps) { rules.push(:steps(steps)) }
  if propose_ratio(head, tail) is some(ratio) { rules.push(:ratio(ratio)) }
  rules.filter(rule => rule.gives(Integer.from_int(0), head))
}

fn propose_steps(head: [Integer], tail: [Integer]) -> Steps? {
  require head.size > 0 and tail.size > 0

  if head.size >= 2 { return Steps.infer(head) }
  if tail.size >= 2 { return Steps.constant(head[0], tail[1].sub(tail[0])) }
  Steps.constant(head[0], Integer.from_int(if tail[0].compare(head[0]) < 0 { -1 } else { 1 }))
}

fn propose_ratio(head: [Integer], tail: [Integer]) -> Ratio? {
  require head.size > 0

  [earlier, later, ..] = (if head.size >= 2 { head } else { tail }) else return none
  Ratio.between(head[0], earlier, later)
}

// Returns the shortest two ways in which the rule goes on from the head to end with the tail. A
// second is all that it takes to make the list ambiguous.
pub fn fits_of(scale: Scale, rule: Rule, head: [Integer], tail: [Integer]) -> List<Fit> {
  require tail.size > 0

  var fits = List<Fit>()
  for index in rule.landings(tail[0], head.size) {
    if rule.gives(index, tail) {
      fits.push(Fit { scale, rule, length: index.add_int(tail.size) })
    }

    if fits.size == 2 { break }
  }

  fits
}
