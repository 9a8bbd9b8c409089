// The reasons for refusing a list.
import big { Integer }

pub type Error =
  | empty_term
  // A term looks like a mistyped ellipsis, such as "..".
  | bad_ellipsis(Text)
  | several_ellipses
  | no_start
  | no_end
  | no_rule
  | too_long(TooLong)

pub data TooLong { length: Integer, max_length: Size }

pub Error is Shown {
  fn text(self) -> Text {
    match self {
      :empty_term => "the list has an empty term"
      :bad_ellipsis(term) => "an ellipsis has three dots, but the list has \"{term}\""
      :several_ellipses => "the list has more than one ellipsis"
      :no_start => "the list needs a term before its ellipsis"
      :no_end => "the list needs a term after its ellipsis"
      :no_rule => "no rule fits the terms"
      :too_long(it) => "the list has {it.length} terms, and the limit is {it.max_length}"
    }
  }
}
