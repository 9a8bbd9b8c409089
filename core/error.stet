// The reasons for refusing a list.
import big { Integer }
import ../ellipses { Interpretation }

pub type Error =
  | empty_term
  // A term looks like a mistyped ellipsis, such as "..".
  | bad_ellipsis(Text)
  | no_start
  | no_end
  // A term isn't of any kind that can be continued.
  | unknown_term(Text)
  | mixed_terms
  // The number that changes in the labels comes after 0x, 0b or 0o.
  | not_decimal
  // Only the two ends are written, and they aren't of a kind that counts by one.
  | no_step
  | no_rule
  // These rules fit the terms before the ellipsis, but don't lead to those after it.
  | misses_end(List<Text>)
  | bad_chain(BadChain)
  // The part with this number, from 1, has no meaning, and would be refused alone for this reason.
  | bad_part(Size, Error)
  | ambiguous(List<Interpretation>)
  | too_long(TooLong)

// Why a part with several ellipses has no meaning. A number is that of an ellipsis in it, from 1.
pub type BadChain =
  | empty_term
  // Fewer than two terms stand between this ellipsis and the next.
  | too_close(Size)
  // No choice of shared terms gets past this ellipsis.
  | dead_end(Size)
  | no_digit(Text)
  // Only one term stands before the first ellipsis.
  | short_start
  // The chain can be completed in one way, in which this ellipsis stands for nothing.
  | empty_ellipsis(Size)

pub BadChain is Shown {
  fn text(self) -> Text {
    match self {
      :empty_term => "the list has an empty term"
      :too_close(number) =>
        "the list needs two terms between ellipsis {number} and ellipsis {number + 1}"
      :dead_end(number) => "no rule gets the list past ellipsis {number}"
      :no_digit(term) =>
        "a list with several ellipses needs a digit in each term, and \"{term}\" has none"
      :short_start => "a list with several ellipses needs two terms before the first"
      :empty_ellipsis(number) => "ellipsis {number} stands for nothing, and may hide a jump"
    }
  }
}

pub data TooLong { length: Integer, max_length: Size }

pub Error is Shown {
  fn text(self) -> Text {
    match self {
      :empty_term => "the list has an empty term"
      :bad_ellipsis(term) =>
        "an ellipsis is written \"...\", \"…\" or \"⋯\", but the list has \"{term}\""
      :no_start => "the list needs a term before its ellipsis"
      :no_end => "the list needs a term after its ellipsis"
      :unknown_term(term) =>
        "\"{term}\" isn't a number, a letter, a numbered label or a word of a cycle"
      :mixed_terms => "the terms aren't all of one kind, or differ in more than one number"
      :not_decimal => "only decimal numbers are counted, and not those after 0x, 0b or 0o"
      :no_step => "the list needs a second term before its ellipsis, to show the step"
      :no_rule =>
        "the terms before the ellipsis follow no rule (a pattern must be written out twice)"
      :misses_end(rules) => "the list doesn't land on its end (tried: {rules.join("; ")})"
      :bad_chain(reason) => "{reason} (to begin a new stretch anywhere, put a semicolon before it)"
      :bad_part(number, reason) => "in part {number}, {reason}"
      :ambiguous(ways) => "the list could be {ways.map(way => "{way}").join(" or ")}"
      :too_long(it) => "the list has {it.length} terms, and the limit is {it.max_length}"
    }
  }
}
