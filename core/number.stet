// Exact decimal numbers of any size, and the notations that people write them in.
import big { Integer, power }
import system
import ./amount { Amount, amount_of, spells }
import ./arithmetic { power_of_ten }

// An exponent lets a few bytes ask for any amount of memory. Four digits cover every format of
// float, and a larger number can still be written out in full.
pub const max_exponent = 9999

// The number `units / 10^places`. It has no more places than it needs, so `==` compares values.
pub type Number { pub readonly units: Integer, pub readonly places: Size }
  claim @places == 0 or @units.value() % 10 != 0

pub Number is Equal

pub Number is Shown {
  fn text(self) -> Text { Notation {}.write(self) }
}

// Returns `units / 10^places`.
pub fn Number.new(units: Integer, places: Size) -> Number {
  claim result.places <= places
    and result.units.value() * power(10, places - result.places) == units.value()

  if places == 0 or units.is_zero() { return Number { units, places: 0 } }
  digits = units.magnitude.decimal()
  spare = min(places, digits.size - digits.trim_end_chars("0").size)
  spec kept = digits.bytes[..digits.size - spare]
  proof decimal_back(units.magnitude.value())
  proof amount.zeros_after(kept, digits.bytes[kept.size..])
  division = units.div_rem_floor(power_of_ten(spare)) else panic("a power of ten isn't zero")
  spec exact = if units.negative { -value_of_digits(kept, 10) } else { value_of_digits(kept, 10) }
  prove division.quotient.value() == exact
  Number { units: division.quotient, places: places - spare }
}

// Returns the number as an Int, or none if it isn't whole or doesn't fit.
pub fn Number.to_int(self) -> Int? {
  claim if result is some(whole) { whole * power(10, @places) == @units.value() }

  if @places == 0 { @units.to_int() } else { none }
}

// Returns the nearest float, or none if that would be infinite.
pub fn Number.to_float(self) -> F64? { @units.divide_to_float(power_of_ten(@places)) }

// Whether it's at least 1 away from zero.
internal fn Number.has_whole_part(self) -> Bool { @units.abs().compare(power_of_ten(@places)) >= 0 }

// Returns the number in units of `1 / 10^places`.
internal fn Number.units_at(self, places: Size) -> Integer {
  require places >= @places
  claim result.value() == @units.value() * power(10, places - @places)

  @units.mul(power_of_ten(places - @places))
}

// How a number is written. A number that needs more digits than these always gets them.
pub data Notation {
  shows_plus: Bool = false,
  whole_digits: Size = 1,
  places: Size = 0,
  exponent_letter: ExponentLetter? = none,
  exponent_shows_plus: Bool = false,
  exponent_digits: Size = 1,
}

pub type ExponentLetter = Char where it is 'e' | 'E'

// A number as someone wrote it.
pub data Numeral { number: Number, notation: Notation, is_padded: Bool, has_padded_exponent: Bool }

// Reads a number such as 12, -0.50, .5, 007 or 1e-3.
pub fn Numeral.parse(text: Str) -> Numeral? {
  claim (result is not none) == (amount_of(text) is not none)
  claim if result is some(numeral) { numeral.number.is_spelled(text) }

  (mantissa, exponent_text) = text.cut_in(ascii_set("eE"))
  written_exponent = exponent_text else "0"
  exponent = try written_exponent.to_int()
  if not -max_exponent <= exponent <= max_exponent { return none }

  is_negative = mantissa.starts_with("-")
  shows_plus = mantissa.starts_with("+")
  (whole, after_point) = mantissa.trim_prefix(if is_negative { "-" } else { "+" }).cut('.')
  if after_point == "" { return none }
  fraction = after_point else ""
  magnitude = try big.Nat.parse_decimal("{whole}{fraction}", system.no_limit)

  units = Integer.from_sign_and_magnitude(is_negative, magnitude)
  places = fraction.size - exponent
  number = if places >= 0 {
    Number(units, places)
  } else {
    Number(units.mul(power_of_ten(-places)), 0)
  }

  spec written = Amount { digits: units.value(), exponent: -places }
  prove amount.signed_amount(mantissa) == Amount { digits: units.value(), exponent: -fraction.size }
  prove amount_of(text) == written
  prove written.equals(number.units.value(), number.places) by {
    if places >= 0 {
      written.in_finer_units(number.units.value(), number.places, places - number.places)
    }
  }

  exponent_digits = written_exponent.trim_start_chars(ascii_set("+-"))
  Numeral {
    number,
    notation: Notation {
      shows_plus,
      whole_digits: whole.size,
      places: fraction.size,
      exponent_letter: text.get(mantissa.size).map(letter => Char(letter)),
      exponent_shows_plus: written_exponent.starts_with("+"),
      exponent_digits: exponent_digits.size,
    },
    is_padded: has_leading_zero(whole),
    has_padded_exponent: has_leading_zero(exponent_digits),
  }
}

fn has_leading_zero(digits: Str) -> Bool { digits.size > 1 and digits.starts_with("0") }

// Whether it's written with no point and no exponent.
pub fn Numeral.is_whole(self) -> Bool {
  @notation.places == 0 and @notation.exponent_letter is none
}

// Returns the notation for more numbers like these. It pads no further than all of them do.
pub fn Notation.like(numerals: [Numeral]) -> Notation {
  require not numerals.is_empty()

  whole_digits = numerals.map(numeral => numeral.notation.whole_digits).min() else never
  is_padded = numerals.any(numeral => numeral.is_padded)
  Notation {
    shows_plus: numerals.any(numeral => numeral.notation.shows_plus),
    whole_digits: if is_padded { whole_digits } else { min(whole_digits, 1) },
    places: numerals.map(numeral => numeral.notation.places).min() else never,
    exponent_letter: numerals[0].notation.exponent_letter,
    exponent_shows_plus: numerals.any(numeral => numeral.notation.exponent_shows_plus),
    exponent_digits: exponent_padding(numerals),
  }
}

fn exponent_padding(numerals: [Numeral]) -> Size {
  if not numerals.any(numeral => numeral.has_padded_exponent) { return 1 }
  numerals
      .filter(numeral => numeral.notation.exponent_letter is not none)
      .map(numeral => numeral.notation.exponent_digits)
      .min()
    else panic("one has an exponent")
}

pub fn Notation.write(self, number: Number) -> Text {
  claim number.is_spelled(result)

  sign = match number.units.sign() {
    -1 => "-"
    1 if @shows_plus => "+"
    else => ""
  }

  digits = number.units.magnitude.decimal()
  proof decimal_back(number.units.magnitude.value())
  if @exponent_letter is some(letter) {
    exponent = digits.size - 1 - number.places
    if exponent.abs() <= max_exponent {
      fraction = digits[1..].trim_end_chars("0")
      mantissa = @join(digits[..1], fraction)
      written_exponent = @write_exponent(exponent)
      text = "{sign}{mantissa}{letter}{written_exponent}"
      prove number.is_spelled(text) by {
        kept = digits.bytes[..1 + fraction.size]
        units = value_of_digits(kept, 10)
        amount.zeros_after(kept, digits.bytes[kept.size..])
        amount.with_exponent(
          sign,
          mantissa,
          u8(Int(letter)),
          written_exponent,
          exponent,
          units,
          fraction.size,
        )
        amount.in_finer_units(
          text,
          amount.signed(sign, units),
          fraction.size - exponent,
          digits.size - kept.size,
        )
      }

      return text
    }
  }

  padded = digits.pad_start(number.places, '0')
  point = padded.size - number.places
  unsigned = @join(padded[..point], padded[point..])
  proof amount.zeros_before(padded.bytes[..padded.size - digits.size], digits)
  proof amount.with_sign(sign, unsigned, number.units.magnitude.value(), number.places)
  "{sign}{unsigned}"
}

fn Notation.write_exponent(self, exponent: Int) -> Text {
  claim parsed_int(result) == exponent

  sign = if exponent < 0 { "-" } else if @exponent_shows_plus { "+" } else { "" }
  "{sign}{exponent.abs().zero_pad(@exponent_digits)}"
}

// Pads the digits on each side of the decimal point, and joins them.
fn Notation.join(self, whole: Str, fraction: Str) -> Text {
  spec digits = whole + fraction
  claim if digits.size > 0 and amount.are_digits(digits) {
    amount.is_decimal(result, value_of_digits(digits, 10), fraction.size)
  }

  before = whole.pad_start(@whole_digits, '0')
  after = fraction.pad_end(@places, '0')
  proof amount.with_padding(
    before.bytes[..before.size - whole.size],
    whole,
    fraction,
    after.bytes[fraction.size..],
  )
  if after.is_empty() { before } else { "{before}.{after}" }
}

// Whether the text is exactly this number.
pub spec fn Number.is_spelled(self, text: [u8]) -> Bool { spells(text, @units.value(), @places) }

// Whether it's exactly `units / 10^places`.
pub spec fn Number.equals(self, units: Int, places: Int) -> Bool {
  @units.value() * power(10, places) == units * power(10, @places)
}

// A text has only one value.
pub proof fn Number.equals_its_text(self, text: [u8], units: Int, places: Size) {
  require @is_spelled(text), spells(text, units, places)
  claim @equals(units, places)

  amount.in_finer_units(text, @units.value(), @places, places)
  amount.in_finer_units(text, units, places, @places)
}
