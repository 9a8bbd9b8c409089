// Lemmas about fits.
part of fit

pub proof fn Fit.never_drifts(self, index: Int, term: [u8], next: [u8]) {
  require @has_term(index, term), @has_term(index + 1, next)
  claim @leads(index, term, next)
  claim if @scale.is_plain() { amount_of(term) is not none and amount_of(next) is not none }

  prove every from: Integer {
    every to: Integer {
      if @rule.has_value(index, from.value())
          and @scale.means(term, from.value())
          and @rule.has_value(index + 1, to.value())
          and @scale.means(next, to.value()) {
        @leads(index, term, next)
      }
    }
  } by {
    @rule.never_drifts(index, from.value(), to.value())
    @leads_by(index, term, next, from, to)
  }
}

proof fn Fit.leads_by(self, index: Int, term: [u8], next: [u8], from: Integer, to: Integer) {
  require @scale.means(term, from.value()), @scale.means(next, to.value())
  require @rule.leads(index, from.value(), to.value())
  claim @leads(index, term, next)
}

pub proof fn Fit.numbers_never_drift(
  self,
  index: Int,
  term: [u8],
  next: [u8],
  a: Number,
  b: Number,
) {
  require @scale.is_plain(), @leads(index, term, next), a.is_spelled(term), b.is_spelled(next)
  claim @leads_numbers(index, a, b)

  :numbers(numbering) = @scale else return
  prove every from: Integer {
    if @scale.means(term, from.value()) { a.equals(from.value(), numbering.places) }
  } by {
    a.equals_its_text(term, from.value(), numbering.places)
  }

  prove every to: Integer {
    if @scale.means(next, to.value()) { b.equals(to.value(), numbering.places) }
  } by {
    b.equals_its_text(next, to.value(), numbering.places)
  }
}

// A rule that ends past the two rounds that are searched also ends in each of those.
proof fn covers_later_rounds(
  fits: [Fit],
  most: Int,
  scale: Scale,
  rule: Rule,
  start: Int,
  tail: [Integer],
  index: Int,
) {
  require 1 <= most <= 2,
    fits.size <= most,
    start >= 0,
    fits.size < 2 or fits[0].length.value() < fits[1].length.value()
  require every at: Whole {
    if rule.is_searched(start, at.value) and ends_at(scale, rule, start, tail, at.value) {
      covers(fits, most, at.value + tail.size)
    }
  }

  require ends_at(scale, rule, start, tail, index)
  decreases index
  claim covers(fits, most, index + tail.size)

  rule.comes_round(0, 0)
  round = rule.round()
  if rule.is_searched(start, index) {
    prove covers(fits, most, Whole { value: index }.value + tail.size)
  } else {
    ends_a_round_earlier(scale, rule, start, tail, index)
    ends_a_round_earlier(scale, rule, start, tail, index - round)
    covers_later_rounds(fits, most, scale, rule, start, tail, index - round)
    covers_later_rounds(fits, most, scale, rule, start, tail, index - 2 * round)
  }
}

proof fn ends_a_round_earlier(scale: Scale, rule: Rule, start: Int, tail: [Integer], index: Int) {
  require ends_at(scale, rule, start, tail, index),
    index - rule.round() >= start >= 0,
    rule.round() > 0
  claim ends_at(scale, rule, start, tail, index - rule.round())

  prove every offset, value in tail {
    rule.has_value(index - rule.round() + offset, value.value())
  } by {
    rule.comes_round(index - rule.round() + offset, value.value())
  }
}
