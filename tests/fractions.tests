// In a label, a number such as 0.8 is only a fraction, unless a letter comes directly before it.
import ellipses { parse }
import ./helpers { expand }

test "a labelled fraction isn't counted like a version" {
  text = each(
    "lr=0.1, lr=0.2, ..., lr=0.95",
    "dose 0.5 mg, dose 0.6 mg, ..., dose 0.85 mg",
    "lr=-0.1, lr=-0.2, ..., lr=-0.95",
    "run2_0.1.pt, run2_0.2.pt, ..., run2_0.95.pt",
    "app-0.8, app-0.9, ..., app-0.12",
    "§0.8, §0.9, ..., §0.12",
  )
  expect parse(text, 1000) fails :misses_end(_)
}

test "a labelled fraction has no counter for a rival" {
  expect expand("p=0.0, p=0.15, p=0.30, ..., p=0.75") == "p=0.0 p=0.15 p=0.30 p=0.45 p=0.6 p=0.75"
  expect expand("lr=0.5, lr=0.25, ..., lr=0.125") == "lr=0.5 lr=0.25 lr=0.125"
}

test "a letter, a whole part or a second point still makes a version" {
  stem = each("v0.", "β0.", "e\u{301}0.", "python=3.", "os 10.", "build 1.0.", "build 0.0.")
  expected = [8, 9, 10, 11, 12].map(count => "{stem}{count}").join(" ")
  expect expand("{stem}8, {stem}9, ..., {stem}12") == expected
  expect parse("T=1.1, T=1.2, ..., T=1.95", 1000).size == 95
  expect expand("build 1.0.8, ..., build 1.0.12")
    == "build 1.0.8 build 1.0.9 build 1.0.10 build 1.0.11 build 1.0.12"
}
