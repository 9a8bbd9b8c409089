// What a number's text means. Only claims use this, and it shares no code with number.stet.
import big { power }

// The number `digits * 10^exponent`.
pub spec data Amount { digits: Int, exponent: Int }

// Whether it's exactly `units / 10^places`. A `power` below zero is 1, so one side is scaled.
pub spec fn Amount.equals(self, units: Int, places: Int) -> Bool {
  @digits * power(10, @exponent + places) == units * power(10, -(@exponent + places))
}

// Whether the text is a number, and is exactly `units / 10^places`.
pub spec fn spells(text: [u8], units: Int, places: Int) -> Bool {
  amount_of(text) is some(amount) and amount.equals(units, places)
}

// A number is an optional sign, a decimal, and an optional exponent from -9999 to 9999.
pub spec fn amount_of(text: [u8]) -> Amount? {
  end = text.find_in(ascii_set("eE")) else return signed_amount(text)
  mantissa = try signed_amount(text[..end])
  exponent = try parsed_int(text[end + 1..])
  if not -9999 <= exponent <= 9999 { return none }
  Amount { digits: mantissa.digits, exponent: mantissa.exponent + exponent }
}

pub spec fn signed_amount(text: [u8]) -> Amount? {
  if text.size == 0 or text[0] is not '-' | '+' { return unsigned_amount(text) }
  amount = try unsigned_amount(text[1..])
  if text[0] == '-' { Amount { digits: -amount.digits, exponent: amount.exponent } } else { amount }
}

// A decimal has at least one digit, and if it has a point, a digit after that.
pub spec fn unsigned_amount(text: [u8]) -> Amount? {
  (whole, after_point) = text.cut('.')
  fraction = after_point else ""
  if after_point is not none and fraction.size == 0 { return none }
  digits = whole + fraction
  if digits.size == 0 or not are_digits(digits) { return none }
  Amount { digits: value_of_digits(digits, 10), exponent: -fraction.size }
}

// Whether the text is a decimal with no sign or exponent, and is exactly `units / 10^places`.
pub spec fn is_decimal(text: [u8], units: Int, places: Int) -> Bool {
  unsigned_amount(text) is some(amount) and amount.equals(units, places)
}

pub spec fn signed(sign: [u8], units: Int) -> Int {
  if sign == "-" { -units } else { units }
}

pub spec fn are_digits(text: [u8]) -> Bool {
  every byte in text { '0' <= byte <= '9' }
}

// Counting in finer units doesn't change a number.
pub proof fn Amount.in_finer_units(self, units: Int, places: Int, more: Int) {
  require more >= 0
  decreases more
  claim @equals(units, places) == @equals(units * power(10, more), places + more)

  if more > 0 { @in_finer_units(units, places, more - 1) }
}

pub proof fn in_finer_units(text: [u8], units: Int, places: Int, more: Int) {
  require more >= 0
  claim spells(text, units, places) == spells(text, units * power(10, more), places + more)

  if amount_of(text) is some(amount) { amount.in_finer_units(units, places, more) }
}

pub proof fn zeros_before(zeros: [u8], digits: [u8]) {
  require every byte in zeros { byte == '0' }
  decreases zeros.size + digits.size
  claim value_of_digits(zeros + digits, 10) == value_of_digits(digits, 10)

  if digits.size > 0 {
    zeros_before(zeros, digits[..digits.size - 1])
  } else if zeros.size > 0 {
    zeros_before(zeros[..zeros.size - 1], digits)
  }
}

pub proof fn zeros_after(digits: [u8], zeros: [u8]) {
  require every byte in zeros { byte == '0' }
  decreases zeros.size
  claim value_of_digits(digits + zeros, 10) == value_of_digits(digits, 10) * power(10, zeros.size)

  if zeros.size > 0 { zeros_after(digits, zeros[..zeros.size - 1]) }
}

// Zeros before a decimal and after its fraction don't change it.
pub proof fn with_padding(before: [u8], whole: [u8], fraction: [u8], after: [u8]) {
  require every byte in before { byte == '0' }, every byte in after { byte == '0' }

  spec digits = whole + fraction
  spec text = before
    + whole
    + if fraction.size + after.size == 0 { [] } else { ['.'] + fraction + after }
  claim if digits.size > 0 and are_digits(digits) {
    is_decimal(text, value_of_digits(digits, 10), fraction.size)
  }

  if digits.size == 0 or not are_digits(digits) { return }
  zeros_before(before, digits + after)
  zeros_after(digits, after)
}

pub proof fn with_sign(sign: [u8], decimal: [u8], units: Int, places: Int) {
  require sign == "" or sign == "-" or sign == "+", is_decimal(decimal, units, places)
  claim (sign + decimal).find_in(ascii_set("eE")) is none
  claim spells(sign + decimal, signed(sign, units), places)
}

pub proof fn with_exponent(
  sign: [u8],
  decimal: [u8],
  letter: u8,
  written: [u8],
  exponent: Int,
  units: Int,
  places: Int,
) {
  require sign == "" or sign == "-" or sign == "+", is_decimal(decimal, units, places)
  require letter is 'e' | 'E', parsed_int(written) == exponent, -9999 <= exponent <= 9999

  spec text = sign + decimal + [letter] + written
  claim spells(text, signed(sign, units), places - exponent)

  with_sign(sign, decimal, units, places)
}
