// An inferred exponent is spelled like the written ones.
import ellipses { parse }
import ./helpers { expand }

test "an exponent keeps its padding and its plus sign" {
  expect expand("1e-05, 1e-04, 1e-03, ..., 1e+01") == "1e-05 1e-04 1e-03 1e-02 1e-01 1e+00 1e+01"
  expect expand("1E+03, 2E+03, 3E+03, ..., 6E+03") == "1E+03 2E+03 3E+03 4E+03 5E+03 6E+03"
  expect expand("1e-3, 1e-2, 1e-1, ..., 1e+2") == "1e-3 1e-2 1e-1 1e+0 1e+1 1e+2"
}

test "an exponent is padded to the fewest digits that a written one has" {
  expect expand("1e-12, 1e-11, 1e-10, ..., 1e-07") == "1e-12 1e-11 1e-10 1e-09 1e-08 1e-07"
  expect expand("1e-12, 1e-11, 1e-10, ..., 1e-7") == "1e-12 1e-11 1e-10 1e-9 1e-8 1e-7"
}

test "a written term with no exponent doesn't change how exponents are padded" {
  expect expand("1e-05, 1e-04, 1e-03, ..., 0.1") == "1e-05 1e-04 1e-03 1e-02 0.1"
  expect expand("1e-4, 1e-3, 1e-2, ..., 1") == "1e-4 1e-3 1e-2 1e-1 1"
}

test "a label that looks like a number with an exponent is that number" {
  expect expand("12E1, 12E2, 12E3, ..., 12E5") == "12E1 12E2 12E3 1.2E5 12E5"
}

test "a chain is ambiguous if its choices spell a few exponents differently, far from both ends" {
  text = "1e40, 1e39, ..., 1e032, 1e31, 1e30, ..., 1e-30"
  expect parse(text, 1000) fails :ambiguous([early, late])
    and early.sequence().get(39)?.text == "1e01"
    and late.sequence().get(39)?.text == "1e1"
}

type Width = Int where 1 <= it <= 5
type Power = Int where -120 <= it <= 120

// How a program might print an exponent, as printf's "%+03d" does.
data Format { width: Width, has_plus: Bool }

fn Format.write(self, power: Int) -> Text {
  sign = if power < 0 { "-" } else if @has_plus { "+" } else { "" }
  "{sign}{power.abs().zero_pad(@width)}"
}

test "a sweep's exponents get the padding and the plus sign that the written ones show" (
  first: Power,
  formats: [Format; 4],
  is_mixed: Bool,
) {
  start = each("1e", "-2.50E", "+7e")
  way = each(1, -1, 3)
  powers = List.filled_by(24, at => first + at * way)
  places: List<Int> = [0, 1, 2, 23]
  written = List.filled_by(4, at => formats[at * Int(is_mixed)].write(powers[places[at]]))
  digits = written.map(exponent => Text(exponent.trim_chars(ascii_set("+-"))))
  is_padded = digits.any(it => it.starts_with("0"))
  shown = Format {
    width: if is_padded { digits.map(it => it.size).min() else never } else { 1 },
    has_plus: written.any(exponent => exponent.starts_with("+")),
  }

  terms = written.map(exponent => start + exponent)
  sequence = parse("{terms[..3].join(", ")}, ..., {terms[3]}", 24)
  for at in 3..23 {
    expect sequence.get(at)?.text == start + shown.write(powers[at])
  }
}
