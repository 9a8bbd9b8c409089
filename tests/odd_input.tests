import ellipses { Cycle, Sequence, parse }

table Piece | text: Str {
  zero      | "0"
  one       | "1"
  two       | "2"
  nine      | "9"
  point     | "."
  minus     | "-"
  plus      | "+"
  exponent  | "e"
  letter    | "a"
  accent    | "é"
  space     | " "
}

fn spell(pieces: [Piece]) -> Text { pieces.map(piece => piece.text).join("") }

// Reads the ends of the sequence, or else the refusal and any sequences that can be picked from it.
fn read_some(text: Str, max_length: Size) {
  sequence = parse(text, max_length, [Cycle("mixed", ["a", "1", "é", "e", "0"])]) catch error {
    expect not "{error}".is_empty()
    :ambiguous(ways) = error else return
    for way in ways {
      if way.length.to_int() is some(size) and size <= max_length {
        read_ends(way.sequence(), max_length)
      } else {
        expect way.sequence() fails :too_long(_)
      }
    }

    return
  }

  read_ends(sequence, max_length)
}

fn read_ends(sequence: Sequence, max_length: Size) {
  expect sequence.size <= max_length and not sequence.description().is_empty()
  for at in 0..min(sequence.size, 20) {
    expect sequence.get(at) is not none and sequence.get(sequence.size - 1 - at) is not none
  }
}

test "no text crashes the parser" (text: Text, max_length: Size) { read_some(text, max_length) }

test "no odd terms crash the parser" (head: List<List<Piece>>, end: List<Piece>, max_length: Size) {
  read_some("{head.map(term => spell(term)).join(",")},...,{spell(end)}", max_length)
}

test "no label crashes the parser" (
  prefix: List<Piece>,
  suffix: List<Piece>,
  first: i8,
  step: i8,
  count: u8,
) {
  label = "{spell(prefix)}#{spell(suffix)}"
  terms = [0, 1, Int(count)].map(at => label.replace("#", "{Int(first) + at * step}"))
  read_some("{terms[0]}, {terms[1]}, ..., {terms[2]}", 1 << 56)
}

test "no parts or chains crash the parser" (terms: List<(List<Piece>, u8)>, max_length: Size) {
  separators: List<Text> = [",", "...", ",", "…", ",", ";"]
  text = terms.map(((term, choice)) => spell(term.first_items(2)) + separators[choice % 6]).join("")
  read_some("{text}9", max_length)
}
