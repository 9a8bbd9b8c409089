// The text that all of a list's labels have around their number, as "img#.png" shows it.
import big { power }
import ./amount { spells }
import ./number { Numeral }
import ./ordinal { Endings, ending_size }
import ./sign { Dash, has_sign }

const letters_and_digits = ascii_set_where(byte => byte.is_letter() or byte.is_digit())

// Only ordinals have `endings`, one of which comes between the number and the suffix.
pub data Frame { prefix: Text = "", endings: Endings? = none, suffix: Text = "" }

pub fn Frame.is_empty(self) -> Bool {
  @prefix.is_empty() and @endings is none and @suffix.is_empty()
}

pub fn Frame.around(self, number: Str) -> Text {
  endings = @endings else return "{@prefix}{number}{@suffix}"
  "{@prefix}{number}{endings.after(number)}{@suffix}"
}

// Returns the term's number, if the term is this frame around one.
pub fn Frame.numeral_in(self, term: Str) -> Numeral? {
  claim if result is some(numeral) { @surrounds(term, numeral) }

  var text = try (try term.strip_prefix(@prefix)).strip_suffix(@suffix)
  if @endings is some(endings) {
    number = try text.slice(0, text.size - ending_size)
    text = try text.strip_suffix(endings.after(number))
  }

  if has_sign(text) and not Dash.after(@prefix).can_be_sign { return none }
  numeral = try Numeral.parse(text)

  // The E in "S1E2" is no exponent.
  if numeral.notation.exponent_letter is not none { return none }
  numeral
}

// Whether the number is in a run of letters and digits that begins with 0x, 0b or 0o.
pub fn Frame.names_base(self) -> Bool {
  run = @prefix[@prefix.trim_end_chars(letters_and_digits).size..]
  run.bytes is ['0', letter, ..] and letter.lower_ascii() is 'x' | 'b' | 'o'
}

// Whether the term is this frame around the numeral's number.
pub spec fn Frame.surrounds(self, term: [u8], numeral: Numeral) -> Bool {
  @middle_of(term) is some(text) and numeral.number.is_spelled(text)
}

// Whether the term is this frame around the number `units / 10^places`.
pub spec fn Frame.holds(self, term: [u8], units: Int, places: Int) -> Bool {
  @middle_of(term) is some(text) and spells(text, units, places)
}

pub proof fn Frame.in_finer_units(self, term: [u8], units: Int, places: Int, more: Int) {
  require more >= 0
  claim @holds(term, units, places) == @holds(term, units * power(10, more), places + more)

  if @middle_of(term) is some(text) { amount.in_finer_units(text, units, places, more) }
}

// Returns the term's number. It leaves out an ordinal's two letters, whichever they are.
pub spec fn Frame.middle_of(self, term: [u8]) -> [u8]? {
  rest = term.size - @suffix.size
  end = rest - if @endings is none { 0 } else { 2 }
  if @prefix.size <= end and term[..@prefix.size] == @prefix and term[rest..] == @suffix {
    term[@prefix.size..end]
  } else {
    none
  }
}
