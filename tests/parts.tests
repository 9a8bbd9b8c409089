import ellipses { Cycle, parse }
import ./helpers { describe, expand, lengths, refusal, weekdays }

const sweep: Text = "0; 1, 2, 4, ..., 64; inf"

test "a list is its parts' terms in order" {
  expect expand(sweep) == "0 1 2 4 8 16 32 64 inf"
  expect parse(sweep, 9).terms().map(term => term.number?.to_int())
    == [0, 1, 2, 4, 8, 16, 32, 64, none]
  expect expand("1, ..., 3; 3, ..., 1") == "1 2 3 3 2 1"
  expect expand("1, ..., 12; 14, ..., 20") == "1 2 3 4 5 6 7 8 9 10 11 12 14 15 16 17 18 19 20"
}

test "each part has its own kind of term and its own spelling" {
  expect expand("A08, ..., A10;B8, ..., B10; Sat, ..., Mon", [weekdays()])
    == "A08 A09 A10 B8 B9 B10 Sat Sun Mon"
}

test "a semicolon separates parts even if a cycle has it in a word" {
  expect parse("a;b, c", 9, [Cycle("odd", ["a;b", "c"])]).size == 3
}

test "each part is described, with its ends as they're written" {
  expect describe(sweep)
    == "the terms as written; from 1 to 64, multiply by 2 each time; the terms as written"
  expect describe("+0.0, ..., 15, 2e1; a, b")
    == "from +0.0 to 2e1, add 5 each time; the terms as written"
}

test "the limit is on the whole sequence" {
  limit = each(8, 3, 0)
  expect parse(sweep, limit) fails :too_long(it)
    and it.length.to_int() == 9
    and it.max_length == limit
}

test "the first part with no meaning is named, with the reason that it would get alone" {
  expect parse("2, 4, ..., 16; 1, 3, ..., 10", each(1000, 0)) fails :bad_part(2, :misses_end(_))
  expect parse("1, ..., 5; 7, .., 9", 1000) fails :bad_part(2, :bad_ellipsis(".."))
  expect parse("1, ...; ..., 9;", 1000) fails :bad_part(1, :no_end)
  expect refusal("0; 1; 1, 3, ..., 10") == "in part 3, {refusal("1, 3, ..., 10")}"
}

test "a blank part is an empty term" {
  expect parse(each("1, ..., 5;", "1;; 2", "1; \u{a0}\n; 2"), 1000) fails :bad_part(2, :empty_term)
  expect refusal(each(";", "; 1")) == "in part 1, the list has an empty term"
}

test "an ambiguous part gives interpretations of the whole list" {
  expect lengths("0; 2, 4, ..., 16; 3, 9, ..., 81", each(1000, 9, 0)) == [9, 13, 19, 23]
  expect refusal("a, b; 2, 4, ..., 16")
    == "the list could be a, b; 2, 4, 6, 8, 10, ..., 16"
      + " (the terms as written; from 2 to 16, add 2 each time: 10 terms) or a, b; 2, 4, 8, 16"
      + " (the terms as written; from 2 to 16, multiply by 2 each time: 6 terms)"
}

test "interpretations that divide the same terms differently are shown once" {
  expect lengths("7, 7, ..., 7; 7, 7, ..., 7") == [6, 7, 8]
  expect lengths("7, 7, ..., 7; 7; 7, 7, ..., 7") == [7, 8, 9]
  expect lengths("7, 7, ..., 7; 8; 7, 7, ..., 7") == [7, 8, 8, 9]
}

test "eight interpretations are shown if there are more" {
  part: Text = each("2, 4, ..., 16", "7, 7, ..., 7")
  expect lengths(List.filled(200, part).join("; ")).size == 8
}

test "a list with one part and one ellipsis still shows more than eight" {
  cycles = List.filled_by(9, at => Cycle("cycle {at}", ["start", "{at}", "end"]))
  expect parse("start, ..., end", 9, cycles) fails :ambiguous(ways) and ways.size == 9
  expect parse("start, ..., end; 0", 9, cycles) fails :ambiguous(shown) and shown.size == 8
}
