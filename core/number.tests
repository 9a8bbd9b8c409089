fn plain(text: Str) -> Text? { "{(try Numeral.parse(text)).number}" }

// Writes a number in the notation of the examples.
fn like(examples: Str, text: Str) -> Text {
  numerals = examples.words().map(word => Numeral.parse(word) else panic("not a number"))
  Notation.like(numerals).write(Numeral.parse(text)?.number else panic("not a number"))
}

test "a number is read exactly" {
  expect plain("12") == "12" and plain("+12") == "12" and plain("007") == "7"
  expect plain("-0.50") == "-0.5" and plain(".05") == "0.05" and plain("-0.0") == "0"
  expect plain("100.0") == "100" and plain("1e-3") == "0.001" and plain("2.50E+3") == "2500"
  expect plain("0.1000000000000000000000000000001") == "0.1000000000000000000000000000001"
}

test "text that only looks like a number isn't one" {
  text = each("", "-", ".", "5.", "1.2.3", "--1", "-+1", "+-1", "1.-2", "e3", "1e", "1e1.5", "1 0")
  expect Numeral.parse(text) is none
}

test "an exponent can't ask for more memory than any float would" {
  expect plain("1e9999") == "1" + "0".repeat(9999)
  expect plain(each("1e10000", "1e-10000", "1e-9223372036854775808")) is none
}

test "a number converts only to what can hold it" {
  expect Numeral.parse("2.0e1")?.number.to_int() == 20
  expect Numeral.parse(each("2.5", "1e19"))?.number.to_int() is none
  expect Numeral.parse("0.3")?.number.to_float() == 0.3
  expect Numeral.parse("1e999")?.number.to_float() is none
}

test "a new number looks like its examples" {
  expect like("0 0.25 1", "0.50") == "0.5"
  expect like("0.00 0.25 1.00", "0.5") == "0.50"
  expect like("1.0 2.0", "1.125") == "1.125"
  expect like("08 09 100", "7") == "07"
  expect like("-10 10", "-9") == "-9"
  expect like("-1 +1", "2") == "+2" and like("-1 +1", "0") == "0"
  expect like(".1 .2", "0.3") == ".3" and like(".1 .2", "0") == "0.0"
  expect like("1e-3 1", "0.025") == "2.5e-2" and like("1.0E3", "40000") == "4.0E4"
}

test "no notation changes a number" (
  units: Int,
  places: u8,
  shows_plus: Bool,
  whole_digits: u8,
  least_places: u8,
  has_exponent: Bool,
  exponent_shows_plus: Bool,
  exponent_digits: u8,
) {
  number = Number(Integer.from_int(units), places)
  exponent_letter: ExponentLetter? = if has_exponent { 'e' } else { none }
  notation = Notation {
    shows_plus,
    whole_digits,
    places: least_places,
    exponent_letter,
    exponent_shows_plus,
    exponent_digits,
  }

  expect Numeral.parse(notation.write(number))?.number == number
  expect number.units_at(places) == Integer.from_int(units)
}
