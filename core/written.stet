// Splits a list into the terms on each side of its ellipses.
import unicode
import ./error { Error }

const ellipses: List<Text> = ["...", "…", "⋯"]
const typeset_dots: List<Text> = [". .", "··", "· ·", "‥"]

// A list that has no ellipsis is all head.
pub data Written { head: List<Text>, tail: List<Text> }

// The text is one part, and isn't a chain.
pub fn Written.parse(text: Str) -> Written fails Error {
  // No term is lost, changed, added or moved.
  claim if succeeds { result.is_split_of(text) }

  (before, after) = cut_at_ellipsis(text) else {
    head = terms_of(pieces_of(text))
    if head.first_where(term => is_mistyped_ellipsis(term)) is some(term) {
      fail :bad_ellipsis(term)
    }

    return Written { head, tail: [] }
  }

  // A comma beside the ellipsis leaves a blank piece, which is no term.
  left = pieces_of(before)
  right = pieces_of(after)
  head = terms_of(left[..left.size - Int(left[left.size - 1].is_empty())])
  tail = terms_of(right[Int(right[0].is_empty())..])
  if head.is_empty() { fail :no_start }
  if tail.is_empty() { fail :no_end }
  Written { head, tail }
}

pub fn Written.has_ellipsis(self) -> Bool { not @tail.is_empty() }

pub fn Written.terms(self) -> List<Text> { @head + @tail }

pub fn Written.size(self) -> Int { @head.size + @tail.size }

// Whether a part has several ellipses.
pub fn is_chain(text: Str) -> Bool {
  (before, after) = cut_at_ellipsis(text) else return false
  cut_at_ellipsis(before) is not none or cut_at_ellipsis(after) is not none
}

// Returns a part's terms before its first ellipsis, between each two, and after the last. It only
// fails if one is empty.
pub fn groups_of(text: Str) -> List<List<Text>> fails Error {
  var sections: List<Str> = [text]
  for mark in ellipses {
    sections = sections.flat_map(section => section.split_text(mark))
  }

  var groups = List<List<Text>>()
  for at, section in sections {
    var pieces = pieces_of(section)
    if at > 0 and pieces is ["", ..] { _ = pieces.remove(0) }
    if at < sections.size - 1 and pieces is [.., ""] { _ = pieces.pop() }
    groups.push(terms_of(pieces))
  }

  groups
}

// Each spelling is looked for as it is. If "…" became "..." first, "3.…6." would lose a point.
fn cut_at_ellipsis(text: Str) -> (Str, Str)? {
  claim if result is some((before, after)) {
    any mark in ellipses { text == before + mark + after }
  }

  claim if result is none {
    every mark in ellipses { not text.contains(mark) }
  }

  for mark in ellipses {
    if text.cut_text(mark) is (before, some(after)) { return (before, after) }
  }

  none
}

fn pieces_of(text: Str) -> List<Text> {
  claim are_pieces(result, text)

  text.split(',').map(piece => Text(unicode.trim(piece)))
}

fn terms_of(pieces: [Text]) -> List<Text> fails Error {
  claim if succeeds { result == pieces.filter(piece => piece.size > 0) }

  if pieces is [""] { return [] }
  if pieces.any(piece => piece.is_empty()) { fail :empty_term }
  copy pieces
}

// Without this, "1, 2, .., 9" would pass as four terms. The dots of a path's "../" are left alone.
fn is_mistyped_ellipsis(term: Str) -> Bool {
  plain = unicode.words(term).join(" ").replace("・", "·")
  term.replace("../", "/").contains("..") or typeset_dots.any(dots => plain.contains(dots))
}

// Whether the text is the head's terms, an ellipsis and the tail's terms, or else has no ellipsis
// and is all head.
pub spec fn Written.is_split_of(self, text: Str) -> Bool {
  if @tail.is_empty() {
    return are_terms(@head, text) and every mark in ellipses { not text.contains(mark) }
  }

  any before: Text {
    any after: Text {
      (any mark in ellipses { text == before + mark + after })
        and are_terms(@head, before)
        and are_terms(@tail, after)
    }
  }
}

// The terms are all of the pieces that aren't blank, in order.
spec fn are_terms(terms: [Text], text: Str) -> Bool {
  any pieces: List<Text> {
    are_pieces(pieces, text) and terms == pieces.filter(piece => piece.size > 0)
  }
}

// The pieces are what's between the commas, without the spaces around it.
spec fn are_pieces(pieces: [Text], text: Str) -> Bool {
  parts = text.split(',').remaining()
  pieces.size == parts.size and every at, piece in pieces { piece == unicode.trim(parts[at]) }
}
