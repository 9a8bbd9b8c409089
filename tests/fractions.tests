// In a label, a number such as 0.8 is only a fraction, unless a letter comes directly before it.
import decimal
import ellipses { parse }
import ./helpers { expand, outcome }

test "a labelled fraction isn't counted like a version" {
  text = each(
    "lr=0.1, lr=0.2, ..., lr=0.95",
    "dose 0.5 mg, dose 0.6 mg, ..., dose 0.85 mg",
    "lr=-0.1, lr=-0.2, ..., lr=-0.95",
    "run2_0.1.pt, run2_0.2.pt, ..., run2_0.95.pt",
    "app-0.8, app-0.9, ..., app-0.12",
    "§0.8, §0.9, ..., §0.12",
  )
  expect parse(text, 1000) fails :misses_end(_)
}

test "a labelled fraction has no counter for a rival" {
  expect expand("p=0.0, p=0.15, p=0.30, ..., p=0.75") == "p=0.0 p=0.15 p=0.30 p=0.45 p=0.6 p=0.75"
  expect expand("lr=0.5, lr=0.25, ..., lr=0.125") == "lr=0.5 lr=0.25 lr=0.125"
}

test "a letter, a whole part or a second point still makes a version" {
  stem = each("v0.", "β0.", "e\u{301}0.", "python=3.", "os 10.", "build 1.0.", "build 0.0.")
  expected = [8, 9, 10, 11, 12].map(count => "{stem}{count}").join(" ")
  expect expand("{stem}8, {stem}9, ..., {stem}12") == expected
  expect parse("T=1.1, T=1.2, ..., T=1.95", 1000).size == 95
  expect expand("build 1.0.8, ..., build 1.0.12")
    == "build 1.0.8 build 1.0.9 build 1.0.10 build 1.0.11 build 1.0.12"
}

// Returns the outcome of the terms with a label before each, and the label left out of it.
fn unlabelled(label: Str, head: [Text], tail: [Text]) -> Text {
  terms = head.map(term => label + term) + ["..."] + tail.map(term => label + term)
  outcome(terms.join(", ")).replace("in \"lr=#\", ", "").replace("lr=", "")
}

// Tries the terms rising and falling, with the ellipsis in each place.
fn expect_label_changes_nothing(rising: [Text]) {
  for terms in [copy rising, rising.reversed()] {
    for at in 1..terms.size {
      expect unlabelled("lr=", terms[..at], terms[at..]) == unlabelled("", terms[..at], terms[at..])
    }
  }
}

test "a label changes no short list of decimals from 0 to 1" {
  choices = each(
    "0 0.05 0.1 0.125 0.2 0.25 0.4 0.5 0.8 1",
    "0.0 0.1 0.10 0.15 0.2 0.30 0.4 0.75 0.95 1.0",
    ".0 .1 .2 .25 .3 .4 .50 .7 .8 .95",
    "+0.1 +0.2 +0.4 +0.8 +0.95",
    "00.1 00.2 00.4 00.8 00.95",
  )
  var subsets: List<List<Text>> = [[]]
  for choice in choices.words() { subsets += subsets.map(subset => subset + [Text(choice)]) }
  for subset in subsets { expect_label_changes_nothing(subset) }
}

type Thousandths = Int where 0 <= it <= 1000
type Stride = Int where 1 <= it <= 250
type Padding = Int where 0 <= it <= 3

test "a label changes no sweep from 0 to 1" (
  first: Stride,
  step: Stride,
  end: Thousandths,
  padding: Padding,
) {
  values: List<Int> = [first, first + step, first + 2 * step, end]
  expect_label_changes_nothing(values.sorted().map(value => {
    digits = decimal.text(value, 3)
    (digits[..2 + padding] + digits[2 + padding..].trim_end_chars("0")).trim_suffix(".")
  }))
}
