// Describes a meaning and its rules in plain words.
import big { Integer }
import ./arithmetic { power_of_ten }
import ./number { Number }
import ./ordinal { Endings }
import ./ratio { Ratio }
import ./rule { Rule }
import ./scale { Numbering, Scale }
import ./steps { Steps }
import ./stretch { Meaning, Stretch }

pub fn description_of(meaning: Meaning) -> Text {
  claim if meaning.stretches is [only] and only.fit is some(fit) {
    result == describe(fit.rule, fit.scale, fit.length)
  }

  if meaning.stretches is [only] { return describe_stretch(only) }
  meaning.stretches.map(stretch => describe_with_ends(stretch)).join("; ")
}

fn describe_stretch(stretch: Stretch) -> Text {
  fit = stretch.fit else return "the terms as written"
  describe(fit.rule, fit.scale, fit.length)
}

fn describe_with_ends(stretch: Stretch) -> Text {
  last = stretch.written.tail.last() else return describe_stretch(stretch)
  "from {stretch.written.head[0]} to {last}, {describe_stretch(stretch)}"
}

// `length` is how many terms the rule is said to give.
pub fn describe(rule: Rule, scale: Scale, length: Integer) -> Text {
  action = match rule {
    :steps(steps) | :around(steps, _) => describe_steps(steps, scale)
    :ratio(ratio) => "{describe_ratio(ratio)} each time"
  }

  match scale {
    :numbers(numbering) if numbering.frame.is_empty() => action
    :numbers(numbering) => {
      ending = numbering.frame.endings.map(it => shared_ending(it, rule, numbering, length)) else ""
      "in \"{numbering.frame.prefix}#{ending}{numbering.frame.suffix}\", {action}"
    }
    :letters(_) => "in the alphabet, {action}"
    :words(cycle) => "in {cycle.name}, {action}"
  }
}

// Returns the ordinal ending that all of the terms have, or else "th", as in "nth". Endings come
// round again within 100 laps, on each side of zero.
fn shared_ending(endings: Endings, rule: Rule, numbering: Numbering, length: Integer) -> Text {
  first = ending_at(endings, rule, numbering, Integer.from_int(0))
  for at in 0..100 * rule.complexity() {
    (front, back) = (Integer.from_int(at), length.sub_int(at + 1))
    if first == endings.other or front.compare(back) > 0 { break }
    if [front, back].any(index => ending_at(endings, rule, numbering, index) != first) {
      return endings.other
    }
  }

  first
}

fn ending_at(endings: Endings, rule: Rule, numbering: Numbering, index: Integer) -> Text {
  value = rule.at(index) else panic("the rule gives that many terms")
  endings.after(numbering.notation.write(Number(value, numbering.places)))
}

fn describe_steps(steps: Steps, scale: Scale) -> Text {
  moves = List.filled_by(steps.period(), phase => describe_step(steps.step(phase), scale))
  if moves.size == 1 { "{moves[0]} each time" } else { "{moves.join(", then ")}, and repeat" }
}

fn describe_step(step: Integer, scale: Scale) -> Text {
  match scale {
    :numbers(numbering) =>
      "{if step.negative { "subtract" } else { "add" }} {Number(step.abs(), numbering.places)}"
    :letters(_) | :words(_) => "go {if step.negative { "back" } else { "forward" }} {step.abs()}"
  }
}

fn describe_ratio(ratio: Ratio) -> Text {
  one = Integer.from_int(1)
  if ratio.numerator.abs() == one and ratio.denominator != one {
    return "divide by {ratio.denominator.mul(ratio.numerator)}"
  }

  // If a decimal can express the ratio, it needs no more places than the denominator has bits.
  places = ratio.denominator.magnitude.bit_length()
  division = ratio.numerator.mul(power_of_ten(places)).div_rem_floor(ratio.denominator)
    else panic("a denominator isn't zero")
  if division.remainder.is_zero() { return "multiply by {Number(division.quotient, places)}" }
  "multiply by {ratio.numerator}/{ratio.denominator}"
}
