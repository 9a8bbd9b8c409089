// Splits a list into the terms on each side of its ellipsis.
import unicode
import ./error { Error }

// A list that has no ellipsis is all head.
pub data Written { head: List<Text>, tail: List<Text> }

pub fn Written.parse(text: Str) -> Written fails Error {
  parts = text
    .replace("…", "...")
    .replace("⋯", "...")
    .split_text("...")
    .map(part => Text(unicode.trim(part)))
  match parts {
    [whole] => {
      head = terms_of(whole)
      if head.first_where(term => is_mistyped_ellipsis(term)) is some(term) {
        fail :bad_ellipsis(term)
      }

      Written { head, tail: [] }
    }
    [before, after] => {
      head = terms_of(before.trim_suffix(","))
      tail = terms_of(after.trim_prefix(","))
      if head.is_empty() { fail :no_start }
      if tail.is_empty() { fail :no_end }
      Written { head, tail }
    }
    else => fail :several_ellipses
  }
}

pub fn Written.has_ellipsis(self) -> Bool { not @tail.is_empty() }

pub fn Written.terms(self) -> List<Text> { @head + @tail }

pub fn Written.size(self) -> Int { @head.size + @tail.size }

fn terms_of(text: Str) -> List<Text> fails Error {
  if text.is_empty() { return [] }
  terms = text.split(',').map(term => Text(unicode.trim(term)))
  if terms.any(term => term.is_empty()) { fail :empty_term }
  terms
}

// Without this, "1, 2, .., 9" would pass as four terms. The dots of a path's "../" are left alone.
fn is_mistyped_ellipsis(term: Str) -> Bool {
  term.replace("../", "/").contains("..") or term.contains(". .")
}
