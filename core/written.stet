// Splits a part into the terms on each side of its ellipses.
import unicode
import ./error { Error }

const ellipses: List<Text> = ["...", "…", "⋯"]
const typeset_dots: List<Text> = [". .", "··", "· ·", "‥"]

// A list that has no ellipsis is all head.
pub data Written { head: List<Text>, tail: List<Text> }

// The groups are those of a part that isn't a chain.
pub fn Written.of(take groups: List<List<Text>>) -> Written {
  require 1 <= groups.size <= 2

  var rest = groups
  head = rest.remove(0)
  Written { head, tail: rest.pop() else [] }
}

pub fn Written.has_ellipsis(self) -> Bool { not @tail.is_empty() }

pub fn Written.terms(self) -> List<Text> { @head + @tail }

pub fn Written.size(self) -> Int { @head.size + @tail.size }

// Returns a part's terms before its first ellipsis, between each two, and after the last. It
// refuses what's plain from the text alone, though chain.stet judges the sizes of a chain's groups.
pub fn groups_of(text: Str) -> List<List<Text>> fails Error {
  // No term is lost, changed, added or moved.
  claim if succeeds and not is_chain(result) { Written.of(result).is_split_of(text) }
  claim if succeeds { result.size > 0 }

  sections = sections_of(text)
  var groups = List<List<Text>>()
  for at, section in sections {
    invariant groups.size == at and every done, group in groups { are_terms(group, sections[done]) }

    terms = terms_of(section, follows_ellipsis: at > 0, precedes_ellipsis: at < sections.size - 1)
      else fail if sections.size > 2 { :bad_chain(:empty_term) } else { :empty_term }
    groups.push(terms)
  }

  if groups is [terms] and terms.first_where(term => is_mistyped_ellipsis(term)) is some(term) {
    fail :bad_ellipsis(term)
  }

  if groups is [[], _] { fail :no_start }
  if groups is [_, []] { fail :no_end }
  groups
}

// Whether the groups are those of a part with several ellipses.
pub fn is_chain(groups: [List<Text>]) -> Bool { groups.size > 2 }

// Returns the text on each side of the ellipses. Each spelling is looked for as it is. If "…"
// became "..." first, "3.…6." would lose a point.
fn sections_of(text: Str) -> List<Str> {
  claim are_sections(result, text, ellipses)

  var sections: List<Str> = [text]
  for at, mark in ellipses {
    invariant are_sections(sections, text, ellipses[..at])

    if text.contains(mark) { sections = split_each(sections, mark) }
  }

  sections
}

fn split_each(sections: [Str], mark: Str) -> List<Str> {
  require mark.size > 0
  claim result.size >= sections.size
  claim if result.size == sections.size {
    every at, section in sections { result[at] == section and section.cut_text(mark).1 is none }
  }

  claim if sections is [only] and result is [before, after] { only == before + mark + after }

  sections.flat_map(section => section.split_text(mark))
}

// Returns none if a term is empty. A blank section just has no terms.
fn terms_of(section: Str, follows_ellipsis: Bool, precedes_ellipsis: Bool) -> List<Text>? {
  claim if result is some(terms) { are_terms(terms, section) }

  var pieces = pieces_of(section)
  spec all = pieces

  // A comma beside an ellipsis leaves a blank piece, which is no term.
  if follows_ellipsis and pieces is ["", ..] { _ = pieces.remove(0) }
  if precedes_ellipsis and pieces is [.., ""] { _ = pieces.pop() }
  if pieces is [""] { pieces.clear() }
  if pieces.any(piece => piece.is_empty()) { return none }
  prove pieces == all.filter(piece => piece.size > 0) by {
    start = Int(follows_ellipsis and all is ["", ..])
    end = start + pieces.size
    filter_none(all[..start], piece => piece.size > 0)
    filter_all(pieces, piece => piece.size > 0)
    filter_none(all[end..], piece => piece.size > 0)
  }

  pieces
}

fn pieces_of(text: Str) -> List<Text> {
  claim are_pieces(result, text)

  text.split(',').map(piece => Text(unicode.trim(piece)))
}

// Without this, "1, 2, .., 9" would pass as four terms. The dots of a path's "../" are left alone.
fn is_mistyped_ellipsis(term: Str) -> Bool {
  plain = unicode.words(term).join(" ").replace("・", "·")
  term.replace("../", "/").contains("..") or typeset_dots.any(dots => plain.contains(dots))
}

// Whether the text is the head's terms, an ellipsis and the tail's terms, or else has no ellipsis
// and is all head.
pub spec fn Written.is_split_of(self, text: Str) -> Bool {
  if @tail.is_empty() {
    return are_terms(@head, text) and every mark in ellipses { not text.contains(mark) }
  }

  any before: Text {
    any after: Text {
      (any mark in ellipses { text == before + mark + after })
        and are_terms(@head, before)
        and are_terms(@tail, after)
    }
  }
}

// One section is the whole text, which has none of the marks. Two are what's around one of them.
spec fn are_sections(sections: [Str], text: Str, marks: [Text]) -> Bool {
  match sections {
    [] => false
    [only] => only == text and every mark in marks { not text.contains(mark) }
    [before, after] => any mark in marks { text == before + mark + after }
    else => true
  }
}

// The terms are all of the pieces that aren't blank, in order.
spec fn are_terms(terms: [Text], text: Str) -> Bool {
  any pieces: List<Text> {
    are_pieces(pieces, text) and terms == pieces.filter(piece => piece.size > 0)
  }
}

// The pieces are what's between the commas, without the spaces around it.
spec fn are_pieces(pieces: [Text], text: Str) -> Bool {
  parts = text.split(',').remaining()
  pieces.size == parts.size and every at, piece in pieces { piece == unicode.trim(parts[at]) }
}
