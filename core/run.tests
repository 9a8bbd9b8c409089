import ./arithmetic { power_of_ten }
import ./cycle { Cycle }
import ./frame { Frame }
import ./infer { all_fits }
import ./number { Notation }
import ./ratio { Ratio }
import ./steps { Steps }
import ./written { Written }

fn agree(a: Fit, b: Fit, count: Int) -> Bool {
  start = Integer.from_int(0)
  runs_agree(Run { fit: a, start }, Run { fit: b, start }, Integer.from_int(count))
}

// Expects the answer that going through the terms gives, at each count where it could change.
fn check(a: Fit, b: Fit, counts: [Int]) {
  most = counts.max() else never
  same = List.filled_by(most, at => a.text(at) == b.text(at)).find(false) else most
  for count in counts {
    expect agree(a, b, count) == (count <= same) and agree(b, a, count) == (count <= same)
  }
}

fn spelled(rule: Rule, places: Size, notation: Notation, frame: Frame = Frame {}) -> Fit {
  numbering = Numbering {
    places,
    notation,
    is_whole: false,
    has_negatives: true,
    is_also_fraction: false,
    frame,
  }

  Fit { scale: :numbers(numbering), rule, length: Integer.from_int(0) }
}

fn stepping(first: Int, step: Int, next_step: Int) -> Rule {
  values = List.filled_by(5, at => first + (at + 1) / 2 * step + at / 2 * next_step)
  :steps(Steps.infer(values.map(value => Integer.from_int(value))) else panic("it's shown twice"))
}

// Each way in which two notations can differ, and still spell most numbers alike.
type Difference =
  | point
  | second_place
  | zero_before_point
  | leading_zero
  | plus_sign
  | mantissa_place
  | exponent_digits
  | exponent_sign

fn Difference.notations(self) -> (Notation, Notation) {
  scientific = Notation { exponent_letter: 'e' }
  match self {
    :point => (Notation { places: 0 }, Notation { places: 1 })
    :second_place => (Notation { places: 1 }, Notation { places: 2 })
    :zero_before_point => (Notation { whole_digits: 0 }, Notation { whole_digits: 1 })
    :leading_zero => (Notation { whole_digits: 1 }, Notation { whole_digits: 2 })
    :plus_sign => (Notation { shows_plus: true }, Notation {})
    :mantissa_place => (scientific, Notation { ..scientific, places: 1 })
    :exponent_digits => (scientific, Notation { ..scientific, exponent_digits: 2 })
    :exponent_sign => (scientific, Notation { ..scientific, exponent_shows_plus: true })
  }
}

test "steps agree just if all of their terms do" (seed: u16, step: i8, other_step: i8) {
  (a, b) = each(Difference.all).notations()
  places = each(0, 3)

  // Most of these cross zero partway through.
  next_step = each(step, other_step)
  rule = stepping(Int(seed) % 7 - Int(seed) % 199 * (Int(step) + next_step), step, next_step)
  check(spelled(rule, places, a), spelled(rule, places, b), [1, 7, 13, 45, 130, 400])
}

test "ratios agree just if all of their terms do" {
  (a, b) = each(Difference.all).notations()
  (up, down) = each((5, 2), (2, 5), (-5, 2), (10, 1), (1, 10), (-10, 1), (2, 1), (3, 2))
  first = Integer.from_int(down).pow(20).mul_int(each(1, 13))
  ratio = try Ratio.between(first, Integer.from_int(down), Integer.from_int(up))
  places = each(0, 10, 11, 25)
  check(spelled(:ratio(ratio), places, a), spelled(:ratio(ratio), places, b), [2, 9, 15, 21])
}

test "a fraction and its counter agree just if all of their terms do" {
  (first, step) = (each(0, 1, 995, 1001, 1005, 9001), each(1, 2, 5, 25))
  fraction = spelled(
    stepping(10_000 + first, step, step),
    4,
    Notation { places: each(1..5) },
    Frame { prefix: "v" },
  )
  counter = spelled(
    stepping(first, step, step),
    0,
    Notation { whole_digits: each(1, 4) },
    Frame { prefix: "v1." },
  )
  check(fraction, counter, [3, 8, 48, 198, 398])
}

fn fit_of(head: [Text], end: Text) -> Fit {
  all_fits(Written { head: copy head, tail: [end] }, [])[0]
}

test "a step and a ratio part at their third term" {
  check(fit_of(["1", "2", "3"], "9"), fit_of(["1", "2", "4"], "64"), [2, 3, 7])
}

test "one term in a trillion is found to be spelled differently" {
  head = [7, 8, 9].map(digit => "0.00000000000{digit}")
  (padded, bare) = (fit_of(head, "2.0"), fit_of(head, "2"))
  expect agree(padded, bare, 999_999_999_993)
  expect not agree(padded, bare, each(999_999_999_994, 1_777_777_777_777))
}

test "a long run of powers of ten isn't gone through" {
  head: List<Text> = ["0.1", "0.01", "0.001"]
  expect agree(fit_of(head, "1e-9999"), fit_of(head, "1.0e-9999"), 9999)
}

test "one odd word in a cycle of numbers is found" {
  words = List.filled_by(100, at => if at == 57 { "x" } else { "{at}" })
  fits = all_fits(Written { head: ["0", "1", "2"], tail: ["99"] }, [Cycle("floors", words)])
  check(fits[0], fits[1], [57, 58, 100])
}

test "steps agree just if all of their terms do, among numbers too small for an exponent" {
  (a, b) = each(Difference.all).notations()
  places = each(10_000, 10_002)
  step = each(1, 7, -25, 100)
  rule = stepping(each(0, 3) - each(5, 40) * step, step, step)
  check(spelled(rule, places, a), spelled(rule, places, b), [7, 13, 45, 70])
}

test "steps agree just if all of their terms do, among numbers too large for an exponent" {
  (a, b) = Difference.mantissa_place.notations()
  step = each(7, 12, 25, -7)
  first = power_of_ten(10_001).add_int(each(1, 2, 5) - step * 8)
  rule: Rule = :steps(Steps.constant(first, Integer.from_int(step)))
  check(spelled(rule, 1, a), spelled(rule, 1, b), [7, 12, 15, 18, 24])
}

// Of 19, 1000002, 1999985 and so on, the first with just one digit before its zeros is 5e3569.
test "the first term that shows its padding is found, however far along it is" {
  (a, b) = Difference.mantissa_place.notations()
  rule = stepping(19, 999_983, 999_983)
  start = Integer.from_int(0)
  (bare, padded) = (spelled(rule, 0, a), spelled(rule, 0, b))
  at = rule.landings(power_of_ten(3569).mul_int(5), 0)[0]
  expect bare.term_at(at) == "5e3569" and padded.term_at(at) == "5.0e3569"
  expect runs_agree(Run { fit: bare, start }, Run { fit: padded, start }, at)
  expect not runs_agree(Run { fit: bare, start }, Run { fit: padded, start }, at.mul_int(2))
}

test "ordinals agree with copied endings just if all of their terms do" (first: i16, step: i8) {
  stride = Int(step) * each(1, 10)
  rule = stepping(first, stride, stride)
  ordinals = spelled(rule, 0, Notation {}, Frame { endings: :lower })
  copied = spelled(rule, 0, Notation {}, Frame { suffix: ordinals.text(0).last_bytes(2) })
  check(ordinals, copied, [7, 13, 45, 130])
}

test "ordinal fractions agree with copied endings just if all of their terms do" {
  step = each(1, 2, 5, 15, 25, 50, 75, 250)
  notation = Notation { places: each(1, 2, 4) }
  for first in 10_000..12_200 by 35 {
    rule = stepping(first, step, step)
    ordinals = spelled(rule, 4, notation, Frame { prefix: "v", endings: :lower })
    copied =
      spelled(rule, 4, notation, Frame { prefix: "v", suffix: ordinals.text(0).last_bytes(2) })
    check(ordinals, copied, [13, 27, 30, 34, 45, 90])
  }
}

test "an exponent with one digit is found among those with two" {
  (a, b) = Difference.exponent_digits.notations()
  zeros = each(1, 4, 19, 20)
  (low, high) = (power_of_ten(0), power_of_ten(zeros))
  rising = try Ratio.between(low, low, high)
  falling = try Ratio.between(power_of_ten(10 * zeros + 40), high, low)
  rule: Rule = :ratio(each(rising, falling))
  places = 5 * zeros + each(10..31)
  check(spelled(rule, places, a), spelled(rule, places, b), [7, 10 + 40 / zeros])
}
