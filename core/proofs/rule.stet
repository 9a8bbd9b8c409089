// Lemmas about rules.
part of rule

pub proof fn Rule.comes_round(self, index: Int, value: Int) {
  require index >= 0
  claim @round() >= 0 and @has_value(index + @round(), value) == @has_value(index, value)

  match self {
    :steps(steps) => steps.after_laps(index, 1)
    :ratio(ratio) => ratio.comes_round(index, value)
    :around(steps, size) => {
      steps.after_laps(index, size)
      walk.wraps_multiples(steps.value_at(index), steps.lap_gain(), size)
    }
  }
}
