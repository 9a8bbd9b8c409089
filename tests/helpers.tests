import ellipses

// Returns a list's terms, with a space between each two.
pub fn expand(text: Str) -> Text {
  ellipses.parse(text, 1000).terms().map(term => term.text).join(" ")
}

pub fn describe(text: Str) -> Text { ellipses.parse(text, 1000).description() }

// Returns the message that a list is refused with.
pub fn refusal(text: Str) -> Text {
  _ = ellipses.parse(text, 1000) catch error { return "{error}" }
  "accepted"
}

// Returns the lengths of an ambiguous list's interpretations, from the shortest.
pub fn lengths(text: Str, max_length: Size = 1000) -> List<Int> {
  _ = ellipses.parse(text, max_length) catch :ambiguous(ways) {
    return ways.filter_map(way => way.length.to_int()).sorted()
  }

  []
}
