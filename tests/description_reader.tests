// Follows a description as a person would, to see whether it tells the truth about the terms.
import big { Integer }
import decimal
import ellipses { Cycle }

data Fraction { top: Integer, bottom: Integer }

// Reads a decimal such as -1.5e-3, or a fraction such as 2/3.
fn Fraction.read(text: Str) -> Fraction? {
  if text.cut('/') is (top, some(bottom)) {
    return Fraction {
      top: try Integer.parse_decimal(top),
      bottom: try Integer.parse_decimal(bottom),
    }
  }

  written = try decimal.split(text)
  digits =
    try Integer.parse_decimal("{if written.is_negative { "-" } else { "" }}{written.digits()}")
  ten = Integer.from_int(10)
  Fraction {
    top: digits.mul(ten.pow(max(written.scale(), 0))),
    bottom: ten.pow(max(-written.scale(), 0)),
  }
}

fn Fraction.plus(self, other: Fraction) -> Fraction {
  Fraction {
    top: @top.mul(other.bottom).add(other.top.mul(@bottom)),
    bottom: @bottom.mul(other.bottom),
  }
}

fn Fraction.times(self, other: Fraction) -> Fraction {
  Fraction { top: @top.mul(other.top), bottom: @bottom.mul(other.bottom) }
}

fn Fraction.equals(self, other: Fraction) -> Bool {
  @top.mul(other.bottom) == other.top.mul(@bottom)
}

// Whether a move such as "add 2" leads from one term to the next, where the number is at the #.
fn moves_number(move: Str, frame: Str, term: Str, next: Str) -> Bool? {
  (prefix, suffix) = frame.cut('#')
  from = try Fraction.read(try (try term.strip_prefix(prefix)).strip_suffix(try suffix))
  to = try Fraction.read(try (try next.strip_prefix(prefix)).strip_suffix(try suffix))
  match move.words().list() {
    ["add", n] => from.plus(try Fraction.read(n)).equals(to)
    ["subtract", n] => to.plus(try Fraction.read(n)).equals(from)
    ["multiply", "by", n] => from.times(try Fraction.read(n)).equals(to)
    ["divide", "by", n] => to.times(try Fraction.read(n)).equals(from)
    else => none
  }
}

// The same for a move such as "go back 2", in the alphabet or a cycle.
fn moves_place(move: Str, place: Str, cycles: [Cycle], term: Str, next: Str) -> Bool? {
  distance = match move.words().list() {
    ["go", "forward", n] => try n.to_int()
    ["go", "back", n] => -(try n.to_int())
    else => return none
  }

  if place == "the alphabet" { return next.size == 1 and Int(term[0]) + distance == next[0] }
  words = (try cycles.first_where(cycle => cycle.name == place)).words
  at = try words.find_where(word => word.equals_no_case_ascii(term))
  words[(at + distance).floor_mod(words.size)].equals_no_case_ascii(next)
}

// Whether the description leads from each term to the next.
pub fn leads_through(description: Str, terms: [Text], cycles: [Cycle]) -> Bool {
  (place, action) = match description.strip_prefix("in ")?.cut_text(", ") {
    some((place, some(action))) => (place, action)
    else => ("\"#\"", description)
  }

  moves = if action.strip_suffix(", and repeat") is some(pattern) {
    pattern.split_text(", then ")
  } else {
    [action.strip_suffix(" each time") else return false]
  }

  for at in 1..terms.size {
    move = moves[(at - 1) % moves.size]
    leads = if place.starts_with("\"") {
      moves_number(move, place[1..place.size - 1], terms[at - 1], terms[at])
    } else {
      moves_place(move, place, cycles, terms[at - 1], terms[at])
    }

    if leads != true { return false }
  }

  true
}
