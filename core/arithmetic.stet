// What the package needs of whole numbers, beyond what `big` has.
import big { Integer }

pub fn power_of_ten(exponent: Size) -> Integer { Integer.from_int(10).pow(exponent) }

// The sign doesn't count.
pub fn is_power_of_ten(number: Integer) -> Bool {
  number.abs() == power_of_ten(zeros_at_end(number))
}

pub fn zeros_at_end(number: Integer) -> Size {
  digits = number.decimal()
  digits.size - digits.trim_end_chars("0").size
}

// It rounds down.
pub fn quotient(number: Integer, divisor: Integer) -> Integer {
  number.div_rem_floor(divisor)?.quotient else panic("the divisor isn't zero")
}

pub fn remainder(number: Integer, divisor: Integer) -> Integer {
  number.div_rem_floor(divisor)?.remainder else panic("the divisor isn't zero")
}
