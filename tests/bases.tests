// Only decimal numbers are counted, so a number that changes after 0x, 0b or 0o is refused.
import ellipses { Cycle, parse }
import ./helpers { expand, refusal, texts }

fn is_refused_for_base(text: Str) -> Bool {
  refusal(text).contains("only decimal numbers are counted")
}

test "a number in another base isn't counted in decimal" {
  text = each(
    "0x08, ..., 0x10",
    "reg_0XFF08, ..., reg_0XFF10",
    "0b00, ..., 0b11",
    "0o6, 0o7, ..., 0o12",
    "0x1, 0x2, 0x4, ..., 0x16",
    "0x1.8, 0x1.9, ..., 0x2.1",
  )
  expect is_refused_for_base(text) and parse(text, 1000) fails :not_decimal
}

test "a label whose letters and digits don't begin with a base is counted" {
  expect expand("10x8, ..., 10x11") == "10x8 10x9 10x10 10x11"
  expect expand("0x8, ..., 2x8") == "0x8 1x8 2x8"
}

test "a number in another base may stay the same, or be in a list with no ellipsis" {
  expect expand("0x1F_run8, ..., 0x1F_run10") == "0x1F_run8 0x1F_run9 0x1F_run10"
  expect expand("run8_0x10, ..., run10_0x10") == "run8_0x10 run9_0x10 run10_0x10"
  expect expand("0x10.1, 0x10.3, ..., 0x10.7") == "0x10.1 0x10.3 0x10.5 0x10.7"
  expect expand("0x08, 0x10") == "0x08 0x10"
}

test "a label with a base isn't blamed for another term" {
  expect parse("{each("0x08", "1.0.0b1")}, ..., last", 1000) fails :unknown_term("last")
}

test "a cycle's words may be in another base, and then have no decimal rival" {
  words = List.filled_by(9, at => "0x{(8 + at).hex(2)}")
  sequence = parse("0x08, ..., 0x10", 1000, [Cycle("registers", words)])
  expect texts(sequence) == words
}

// Whether a run of ASCII letters and digits begins with a base here, and goes on to the end.
fn has_base_at(text: [u8], at: Size) -> Bool {
  is_in_run = text.map(byte => byte.is_letter() or byte.is_digit())
  text[at..] is ['0', 'x' | 'X' | 'b' | 'B' | 'o' | 'O', ..]
    and (at == 0 or not is_in_run[at - 1])
    and not is_in_run[at..].has(false)
}

test "a counter is refused exactly if it's in a run that begins with a base" {
  before = each("", "reg_", "at ", "-", "é", "v1.", "a", "1", "0", "0x1_")
  base = each("0x", "0X", "0b", "0B", "0o", "0O", "0d", "1x", "x")
  for between in ["", "FF", "1e", "z", "_", "F_run", " ", "é", "F-"] {
    prefix = "{before}{base}{between}"
    for suffix in ["", "F", ".bin"] {
      terms = ["08", "09", "10"].map(digits => "{prefix}{digits}{suffix}")
      text = "{terms[0]}, ..., {terms[2]}"
      if any at in 0..prefix.size { has_base_at(prefix, at) } {
        expect is_refused_for_base(text)
      } else {
        expect expand(text) == terms.join(" ")
      }
    }
  }
}
