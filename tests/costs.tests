// Each of these would run out of time if choices were tried together, or terms were gone through.
import ellipses { Cycle, parse }
import tasks
import ./helpers { lengths }

// Counts from 10 by ones, with 200 ellipses that each span a trillion, and two choices between
// them.
fn long_chain() -> Text {
  groups = List.filled_by(201, at => [10, 11, 12].map(n => "{at * 1_000_000_000_000 + n}"))
  groups.map(group => group.join(", ")).join(", ..., ")
}

test "two choices of two billion terms are found to agree" {
  text = "1, 2, ..., 1000000000, 1000000001, 1000000002, ..., 2000000000"
  sequence = parse(text, 2_000_000_000)
  expect sequence.size == 2_000_000_000 and sequence.get(1_999_999_998)?.text == "1999999999"
}

test "long choices that read or pad the same terms differently are found to agree" {
  versions = ["100000000001", "100000000002", "999999999999", "1000000000000", "1000000000001"].map(
    digits => "v1.{digits}"
  )
  text = "{versions[..2].join(", ")}, ..., {versions[2..].join(", ")}, ..., v1.2000000000000"
  expect parse(text, 1 << 50).size == 1_900_000_000_000
  expect parse("1, 2, ..., 1000000000, 1000000001.0, 1000000002, ..., 2e9", 1 << 50).size
    == 2_000_000_000
  expect parse("10, 11, ..., 1000000000, 01000000001, 1000000002, ..., 2e9", 1 << 50).size
    == 1_999_999_991
}

test "choices that differ in one term of a trillion are ambiguous" {
  text = "0.5, 0.500000000001, ..., 1.999999999999, 2, 2.000000000001, ..., 2.5"
  expect lengths(text, each(0, 1 << 50)) == [2_000_000_000_001, 2_000_000_000_001]
}

test "any term of 200 long stretches is fetched by its position" {
  sequence = parse(long_chain(), 1 << 50)
  expect sequence.size == 200_000_000_000_003
  for index in [0, 999_999_999_999, 1_000_000_000_000, 123_456_789_012_345, sequence.size - 1] {
    expect sequence.get(index)?.text == "{index + 10}"
  }
}

test "200 stretches are found to be ambiguous, in a few ways or in many" {
  expect lengths("2, 4, ..., 16, 15, ..., {long_chain()}").size == 2
  expect lengths("2, 4, ..., 16, 15, ..., ".repeat(100) + "2").size == 8
  expect lengths("7, 7, 7, ..., ".repeat(200) + "7").size == 8
}

test "any interpretation of 200 long stretches is picked at once" {
  expect parse("2, 4, ..., 16, 15, ..., {long_chain()}", 1 << 50) fails :ambiguous(ways)
    and ways.all(way => {
      sequence = way.sequence()
      sequence.size == way.length.to_int()
        and sequence.get(sequence.size - 4)?.text == "200000000000009"
    })
}

test "a large cycle doesn't slow the stretches that aren't in it" {
  cycle = Cycle("names", List.filled_by(100_000, at => "Name {at}"))
  expect parse(long_chain(), 1000, [cycle]) fails :too_long(_)
}

test "a whole length is reported even if it's too large for an Int" {
  part = "1, ..., {Int.max_value()}"
  expect parse("{part}; {part}; 0", 1 << 56) fails :too_long(it)
    and "{it.length}" == "18446744073709551615"
}

test "a short chain with a far end is refused at once, though its spelling changes on the way" {
  (text, length) = each(
    (".5, .6, ..., .9, 1.0, 1.1, 1.2, 1.3, ..., 1e9999", "{"9".repeat(9999)}6"),
    ("+5, +4, ..., +0, -1, -2, ..., -1e9999", "1{"0".repeat(9998)}6"),
  )
  expect parse(text, 1000) fails :too_long(it) and "{it.length}" == length
}

test "a chain whose spelling changes on the way is accepted with a near end" {
  expect parse(".5, .6, ..., .9, 1.0, 1.1, 1.2, 1.3, ..., 2", 1000).size == 16
}

// A way to write a number. Only an exponent can write a very large or small one in a few bytes.
data Spelling { has_plus: Bool, pads: Bool, has_point: Bool, exponent: Exponent }

type Exponent = if_needed | lower | upper | padded

fn Spelling.write(self, digits: Int, exponent: Int) -> Text {
  sign = if digits < 0 { "-" } else if @has_plus { "+" } else { "" }
  start = "{sign}{if @pads { "0" } else { "" }}{digits.abs()}{if @has_point { ".0" } else { "" }}"
  match @exponent {
    :if_needed if digits == 0 or exponent == 0 => start
    :if_needed | :lower => "{start}e{exponent}"
    :upper => "{start}E{exponent}"
    :padded => "{start}e{if exponent < 0 { "-" } else { "+" }}{exponent.abs().zero_pad(5)}"
  }
}

// Writes two terms, an ellipsis, four terms that could be shared, another ellipsis and the end. Two
// spellings are mixed, so that some choices of shared terms agree and some don't.
fn expect_quick(numbers: [(Int, Int)], spellings: [Spelling; 2], mix: [Bool; 7]) {
  terms = List.filled_by(7, at => spellings[Int(mix[at])].write(numbers[at].0, numbers[at].1))
  text = "{terms[..2].join(", ")}, ..., {terms[2..6].join(", ")}, ..., {terms[6]}"
  limits = tasks.Limits { cpu: :total(1s), memory: 16 << 20 }
  expect tasks.isolated(limits: limits, () => parse(text, 1000) fails :too_long(_) | :ambiguous(_))
}

test "a chain of a few steps is answered in a second, however it's spelled" (
  spellings: [Spelling; 2],
  mix: [Bool; 7],
) {
  (step, exponent, end) = each((1, 0, 1), (-1, 0, 100), (7, -9999, 700), (3, 5000, 3))
  near = [-4, -3, -1, 0, 1, 2].map(count => (count * step, exponent))
  expect_quick(near + [(end * step.sign(), 9999)], spellings, mix)
}

test "a chain of a few ratios is answered in a second, however it's spelled" (
  spellings: [Spelling; 2],
  mix: [Bool; 7],
) {
  (way, sign) = each((1, 1), (-1, 1), (1, -1))
  powers = [-9999, -9998, -9996, -9995, -9994, -9993, 9999]
  expect_quick(powers.map(it => (if it % 2 == 0 { sign } else { 1 }, it * way)), spellings, mix)
}
