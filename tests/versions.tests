// After a name, the digits that follow a point may be a fraction, or count as a version's do. But a
// number such as 0.8 is only a fraction, unless a letter comes directly before it.
import decimal
import ellipses { parse }
import ./helpers { expand, outcome }
import ./model { walk_steps }

test "the part after a point may be a fraction or a counter" {
  expect expand("v1.7, v1.8, ..., v2.1") == "v1.7 v1.8 v1.9 v2.0 v2.1"
  expect expand("v1.7, v1.8, ..., v1.11") == "v1.7 v1.8 v1.9 v1.10 v1.11"
  expect parse("v1.1, v1.2, v1.3, ..., v1.50", 99) fails :ambiguous([decimal, counter])
    and decimal.preview == "v1.1, v1.2, v1.3, v1.4, v1.50"
    and counter.preview == "v1.1, v1.2, v1.3, v1.4, v1.5, v1.6, ..., v1.50"
  expect parse("lr=0.1, ..., lr=0.25", 99) fails :no_step
}

test "the part after a point may be a counter even if the written terms have one width" {
  expect expand("v1.1, v1.2, v1.4, ..., v1.8") == "v1.1 v1.2 v1.4 v1.8"
  expect parse("v1.1, v1.2, ..., v1.8", 99) fails :ambiguous([adding, doubling])
    and adding.description == "in \"v#\", add 0.1 each time"
    and doubling.preview == "v1.1, v1.2, v1.4, v1.8"
  expect parse("v1.3, v1.6, v1.5, v1.8, v1.7, ..., v1.9", 99) fails :ambiguous([decimal, counter])
    and decimal.preview == "v1.3, v1.6, v1.5, v1.8, v1.7, v2.0, v1.9"
    and counter.preview == "v1.3, v1.6, v1.5, v1.8, v1.7, v1.10, v1.9"
}

test "a letter, a whole part or a second point makes a version" {
  stem = each("v0.", "β0.", "e\u{301}0.", "python=3.", "os 10.", "build 1.0.", "build 0.0.")
  expected = [8, 9, 10, 11, 12].map(count => "{stem}{count}").join(" ")
  expect expand("{stem}8, {stem}9, ..., {stem}12") == expected
  expect parse("T=1.1, T=1.2, ..., T=1.95", 1000).size == 95
  expect expand("build 1.0.8, ..., build 1.0.12")
    == "build 1.0.8 build 1.0.9 build 1.0.10 build 1.0.11 build 1.0.12"
}

test "with no name before it, a point is always a decimal point" {
  expect parse(each("1.7, 1.8, ..., 1.11", "1.7x, 1.8x, ..., 1.11x"), 99) fails :misses_end(_)
  expect parse(".7x, .8x, ..., .11x", 99) fails :misses_end(_)
}

test "a labelled fraction isn't counted like a version" {
  text = each(
    "lr=0.1, lr=0.2, ..., lr=0.95",
    "dose 0.5 mg, dose 0.6 mg, ..., dose 0.85 mg",
    "lr=-0.1, lr=-0.2, ..., lr=-0.95",
    "run2_0.1.pt, run2_0.2.pt, ..., run2_0.95.pt",
    "app-0.8, app-0.9, ..., app-0.12",
    "§0.8, §0.9, ..., §0.12",
  )
  expect parse(text, 1000) fails :misses_end(_)
}

test "a labelled fraction has no counter for a rival" {
  expect expand("p=0.0, p=0.15, p=0.30, ..., p=0.75") == "p=0.0 p=0.15 p=0.30 p=0.45 p=0.6 p=0.75"
  expect expand("lr=0.5, lr=0.25, ..., lr=0.125") == "lr=0.5 lr=0.25 lr=0.125"
}

// Returns the outcome of the terms with a label before each, and the label left out of it.
fn unlabelled(label: Str, head: [Text], tail: [Text]) -> Text {
  terms = head.map(term => label + term) + ["..."] + tail.map(term => label + term)
  outcome(terms.join(", ")).replace("in \"lr=#\", ", "").replace("lr=", "")
}

// Tries the terms rising and falling, with the ellipsis in each place.
fn expect_label_changes_nothing(rising: [Text]) {
  for terms in [copy rising, rising.reversed()] {
    for at in 1..terms.size {
      expect unlabelled("lr=", terms[..at], terms[at..]) == unlabelled("", terms[..at], terms[at..])
    }
  }
}

test "a label changes no short list of decimals from 0 to 1" {
  choices = each(
    "0 0.05 0.1 0.125 0.2 0.25 0.4 0.5 0.8 1",
    "0.0 0.1 0.10 0.15 0.2 0.30 0.4 0.75 0.95 1.0",
    ".0 .1 .2 .25 .3 .4 .50 .7 .8 .95",
    "+0.1 +0.2 +0.4 +0.8 +0.95",
    "00.1 00.2 00.4 00.8 00.95",
  )
  var subsets: List<List<Text>> = [[]]
  for choice in choices.words() { subsets += subsets.map(subset => subset + [Text(choice)]) }
  for subset in subsets { expect_label_changes_nothing(subset) }
}

type Thousandths = Int where 0 <= it <= 1000
type Stride = Int where 1 <= it <= 250
type Padding = Int where 0 <= it <= 3

test "a label changes no sweep from 0 to 1" (
  first: Stride,
  step: Stride,
  end: Thousandths,
  padding: Padding,
) {
  values: List<Int> = [first, first + step, first + 2 * step, end]
  expect_label_changes_nothing(values.sorted().map(value => {
    digits = decimal.text(value, 3)
    (digits[..2 + padding] + digits[2 + padding..].trim_end_chars("0")).trim_suffix(".")
  }))
}

test "a fraction and a counter that agree aren't compared term by term" {
  start = "v1.000000000000001, v1.000000000000002"
  expect parse("{start}, ..., v1.999999999999999", 1 << 50).size == 999_999_999_999_999
  expect parse(
    "{start}, v1.000000000000004, v1.000000000000005, v1.000000000000007, ..., v1.999999999999998",
    1 << 50,
  ).size == 666_666_666_666_666
}

test "a fraction and a counter that only differ at the end aren't compared term by term" {
  set_time_limit(10s)
  start = [3, 6, 5, 8, 7].map(digit => "v1.00000000000000{digit}").join(", ")
  expect parse("{start}, ..., v1.999999999999999", each(99, 1 << 50)) fails :ambiguous([_, _])
}

type Step = Int where -3 <= it <= 3
type Offset = Int where 0 <= it <= 5

// Counters near these gain or lose a digit, which is where they part from fractions.
const edges: List<Int> = [0, 100_000_000_000_000, 999_999_999_999_994]

test "a long list of versions is settled without going through it" (
  pattern: [Step; 2],
  first: Offset,
  last: Offset,
) {
  start = edges[each(0..3)] + first
  end = edges[each(0..3)] + last
  counters = walk_steps(start, pattern, none)[..5] + [end]
  if counters.any(counter => counter < 0) { return }
  width = each(0, 15)
  terms = counters.map(counter => "v1.{counter.zero_pad(width)}")
  text = "{terms[..5].join(", ")}, ..., {terms[5]}"
  sequence = parse(text, 1 << 56) catch error {
    expect parse(text, 0) fails refusal and "{refusal}" == "{error}"
    return
  }

  expect parse(text, 0) fails :too_long(it) and it.length.to_int() == sequence.size
}
