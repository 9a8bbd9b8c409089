// Describes a rule in plain words.
import big { Integer }
import ./number { Number }
import ./rule { Rule }
import ./scale { Scale }
import ./steps { Steps }

pub fn describe(rule: Rule, scale: Scale) -> Text {
  match rule {
    :steps(steps) => describe_steps(steps, scale)
  }
}

fn describe_steps(steps: Steps, scale: Scale) -> Text {
  moves = List.filled_by(steps.period(), phase => describe_step(steps.step(phase), scale))
  if moves.size == 1 { "{moves[0]} each time" } else { "{moves.join(", then ")}, and repeat" }
}

fn describe_step(step: Integer, scale: Scale) -> Text {
  match scale {
    :numbers(numbering) =>
      "{if step.negative { "subtract" } else { "add" }} {Number(step.abs(), numbering.places)}"
  }
}
