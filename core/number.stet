// Exact decimal numbers of any size, and the notations that people write them in.
import big { Integer }
import system

// An exponent lets a few bytes ask for any amount of memory. Four digits cover every format of
// float, and a larger number can still be written out in full.
const max_exponent = 9999

// The number `units / 10^places`. It has no more places than it needs, so `==` compares values.
pub type Number { pub readonly units: Integer, pub readonly places: Size }

pub Number is Equal

pub Number is Shown {
  fn text(self) -> Text { Notation {}.write(self) }
}

// Returns `units / 10^places`.
pub fn Number.new(units: Integer, places: Size) -> Number {
  if places == 0 or units.is_zero() { return Number { units, places: 0 } }
  digits = units.magnitude.decimal()
  spare = min(places, digits.size - digits.trim_end_chars("0").size)
  division = units.div_rem_floor(power_of_ten(spare)) else panic("a power of ten isn't zero")
  Number { units: division.quotient, places: places - spare }
}

// Returns the number as an Int, or none if it isn't whole or doesn't fit.
pub fn Number.to_int(self) -> Int? {
  if @places == 0 { @units.to_int() } else { none }
}

// Returns the nearest float, or none if that would be infinite.
pub fn Number.to_float(self) -> F64? { @units.divide_to_float(power_of_ten(@places)) }

// Returns the number in units of `1 / 10^places`.
internal fn Number.units_at(self, places: Size) -> Integer {
  require places >= @places

  @units.mul(power_of_ten(places - @places))
}

pub fn power_of_ten(exponent: Size) -> Integer { Integer.from_int(10).pow(exponent) }

// How a number is written. A number that needs more digits than these always gets them.
pub data Notation {
  shows_plus: Bool = false,
  whole_digits: Size = 1,
  places: Size = 0,
  exponent_letter: Char? = none,
}

// A number as someone wrote it.
pub data Numeral { number: Number, notation: Notation, is_padded: Bool }

// Reads a number such as 12, -0.50, .5, 007 or 1e-3.
pub fn Numeral.parse(text: Str) -> Numeral? {
  (mantissa, exponent_text) = text.cut_in(ascii_set("eE"))
  exponent = try (exponent_text else "0").to_int()
  if not -max_exponent <= exponent <= max_exponent { return none }

  is_negative = mantissa.starts_with("-")
  shows_plus = mantissa.starts_with("+")
  (whole, after_point) = mantissa.trim_prefix(if is_negative { "-" } else { "+" }).cut('.')
  if after_point == "" { return none }
  fraction = after_point else ""
  magnitude = try big.Nat.parse_decimal("{whole}{fraction}", system.no_limit)

  units = Integer.from_sign_and_magnitude(is_negative, magnitude)
  places = fraction.size - exponent
  Numeral {
    number: if places >= 0 {
      Number(units, places)
    } else {
      Number(units.mul(power_of_ten(-places)), 0)
    },
    notation: Notation {
      shows_plus,
      whole_digits: whole.size,
      places: fraction.size,
      exponent_letter: text.get(mantissa.size).map(letter => Char(letter)),
    },
    is_padded: whole.size > 1 and whole.starts_with("0"),
  }
}

// Whether it's written with no point and no exponent.
pub fn Numeral.is_whole(self) -> Bool {
  @notation.places == 0 and @notation.exponent_letter is none
}

// Returns the notation for more numbers like these. It pads no further than all of them do.
pub fn Notation.like(numerals: [Numeral]) -> Notation {
  require not numerals.is_empty()

  whole_digits = numerals.map(numeral => numeral.notation.whole_digits).min() else never
  is_padded = numerals.any(numeral => numeral.is_padded)
  Notation {
    shows_plus: numerals.any(numeral => numeral.notation.shows_plus),
    whole_digits: if is_padded { whole_digits } else { min(whole_digits, 1) },
    places: numerals.map(numeral => numeral.notation.places).min() else never,
    exponent_letter: numerals[0].notation.exponent_letter,
  }
}

pub fn Notation.write(self, number: Number) -> Text {
  sign = match number.units.sign() {
    -1 => "-"
    1 if @shows_plus => "+"
    else => ""
  }

  digits = number.units.magnitude.decimal()
  if @exponent_letter is some(letter) {
    exponent = digits.size - 1 - number.places
    if exponent.abs() <= max_exponent {
      return "{sign}{@join(digits[..1], digits[1..].trim_end_chars("0"))}{letter}{exponent}"
    }
  }

  padded = digits.pad_start(number.places, '0')
  point = padded.size - number.places
  "{sign}{@join(padded[..point], padded[point..])}"
}

// Pads the digits on each side of the decimal point, and joins them.
fn Notation.join(self, whole: Str, fraction: Str) -> Text {
  before = whole.pad_start(@whole_digits, '0')
  after = fraction.pad_end(@places, '0')
  if after.is_empty() { before } else { "{before}.{after}" }
}
