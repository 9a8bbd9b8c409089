// Lemmas about rules.
part of rule

pub proof fn Rule.comes_round(self, index: Int, value: Int) {
  require index >= 0
  claim @round() >= 0 and @has_value(index + @round(), value) == @has_value(index, value)

  match self {
    :steps(steps) => steps.after_laps(index, 1)
    :ratio(ratio) => ratio.comes_round(index, value)
    :around(steps, size) => steps.after_laps(index, size)
  }
}

pub proof fn Rule.has_one_value(self, index: Int, value: Int, other: Int) {
  require @has_value(index, value), @has_value(index, other)
  claim value == other
}
