// Lemmas about patterns of steps.
part of steps

// Whether the first `size` steps repeat with this period.
spec fn has_period(steps: [Integer], size: Int, period: Int) -> Bool {
  0 < period
    and size <= steps.size
    and every at in period..size { steps[at].value() == steps[at - period].value() }
}

spec fn is_shortest_period(steps: [Integer], size: Int, period: Int) -> Bool {
  period <= size
    and has_period(steps, size, period)
    and every shorter in 1..period { not has_period(steps, size, shorter) }
}

// If a border can't be extended, the next to try is that border's own longest one.
proof fn next_period(steps: [Integer], at: Int, border: Int, next: Int) {
  require 0 < border < at < steps.size,
    has_period(steps, at, at - border),
    steps[at] != steps[border]
  require is_shortest_period(steps, border, border - next)
  claim has_period(steps, at, at - next)
  claim every period in at - border..at - next { not has_period(steps, at + 1, period) }

  steps[at].equals_by_value(steps[border])
  prove every more in 1..=border {
    has_period(steps, at, at - border + more) == has_period(steps, border, more)
  }

  prove every period in at - border + 1..at - next { not has_period(steps, at, period) }
}

pub proof fn Steps.after_laps(self, index: Int, laps: Int) {
  require index >= 0, laps >= 0
  claim @value_at(index + laps * @period()) == @value_at(index) + laps * @lap_gain()
}
