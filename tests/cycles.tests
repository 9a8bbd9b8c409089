import ellipses { BadCycle, Cycle, parse }
import ./helpers { cycle_of, describe, expand, weekdays }

fn cycles() -> List<Cycle> {
  [
    weekdays(),
    cycle_of("workdays", "Mon Tue Wed Thu Fri"),
    cycle_of("months", "Jan Feb Mar Apr May Jun Jul Aug Sep Oct Nov Dec"),
    cycle_of("notes", "C D E F G A B"),
    cycle_of("quarters", "Q1 Q2 Q3 Q4"),
    cycle_of("pitches", "c C d D"),
  ]
}

test "a cycle's words are continued" {
  expect expand("Mon, Wed, ..., Sun", cycles()) == "Mon Wed Fri Sun"
  expect describe("Mon, Wed, ..., Sun", cycles()) == "in weekdays, go forward 2 each time"
  expect expand("Mar, Feb, ..., Nov", cycles()) == "Mar Feb Jan Dec Nov"
  expect describe("Mar, Feb, ..., Nov", cycles()) == "in months, go back 1 each time"
}

test "a cycle wraps, and stops the first time that it gets to its end" {
  expect expand("Nov, ..., Feb", cycles()) == "Nov Dec Jan Feb"
  expect expand("Sat, ..., Sat", cycles()) == "Sat Sun Mon Tue Wed Thu Fri Sat"
  expect expand("Mon, Wed, ..., Sat", cycles()) == "Mon Wed Fri Sun Tue Thu Sat"
  expect expand("Jan, Jul, ..., Jul", cycles()) == "Jan Jul Jan Jul"
  expect expand("Jul, ..., Jan, Apr", cycles()) == "Jul Oct Jan Apr"
}

test "a pattern of steps goes around a cycle" {
  expect expand("Sat, Sun, Sat, Sun, Sat, ..., Sun", cycles()) == "Sat Sun Sat Sun Sat Sun"
  expect expand("Oct, Nov, Jan, Feb, Apr, ..., Aug", cycles()) == "Oct Nov Jan Feb Apr May Jul Aug"
}

test "a pattern in a cycle stops at its first arrival" {
  expect expand("Mon, Mon, Tue, Tue, Wed, ..., Thu", cycles()) == "Mon Mon Tue Tue Wed Wed Thu"
}

test "a cycle doesn't settle two ends that are decimals" {
  stops = cycle_of("f-stops", "f/1.4 f/2 f/2.8 f/4 f/5.6 f/8")
  expect parse("f/1.4, ..., f/8", 99, [stops]) fails :no_step
}

test "a step around a cycle that never gets to the end is refused" {
  expect parse("Jan, Apr, ..., Dec", 99, cycles()) fails :misses_end([
    "in months, go forward 3 each time",
  ])
}

test "a step that goes nowhere in a cycle is ambiguous" {
  expect parse("Jan, Jan, ..., Jan", 99, cycles()) fails :ambiguous([_, _])
}

test "a cycle's words may be written all in lower case or all in upper case" {
  expect expand("nov, ..., feb", cycles()) == "nov dec jan feb"
  expect expand("NOV, ..., FEB", cycles()) == "NOV DEC JAN FEB"
  expect parse("nov, ..., Feb", 99, cycles()) fails :mixed_terms
  expect expand("c, ..., D", cycles()) == "c C d D"
}

test "a cycle's other case follows no one language" {
  months = cycle_of("aylar", "Ocak Şubat Mart Nisan Mayıs")
  expect parse("MART, ..., MAYIS", 1000, [months]).get(1)?.text == "NISAN"
}

test "two cycles are only ambiguous where they differ" {
  expect expand("Tue, ..., Fri", cycles()) == "Tue Wed Thu Fri"
  expect parse("Thu, ..., Mon", 99, cycles()) fails :ambiguous([week, work])
    and week.preview == "Thu, Fri, Sat, Sun, Mon"
    and work.preview == "Thu, Fri, Mon"

  // These have the same length, so only their words tell them apart.
  colors = [cycle_of("warm", "black red white"), cycle_of("cool", "black blue white")]
  expect parse("black, ..., white", each(1, 3), colors) fails :ambiguous([_, _])
}

test "the limit hides no interpretation" {
  colors = [
    cycle_of("warm", "black red white"),
    cycle_of("cool", "black blue white"),
    cycle_of("plain", "black white"),
  ]
  expect parse("black, ..., white", 1, colors) fails :ambiguous([_, _, _])
}

test "a cycle competes with letters and labels" {
  expect expand("E, F, ..., B", cycles()) == "E F G A B"
  expect expand("Q3, Q4, ..., Q2", cycles()) == "Q3 Q4 Q1 Q2"
  expect expand("Q1, ..., Q4", cycles()) == "Q1 Q2 Q3 Q4"
  expect parse(each("G, ..., B", "Q4, ..., Q2"), 99, cycles()) fails :ambiguous([_, _])
}

test "a cycle of ordinals has no priority over ordinal labels" {
  places = cycle_of("places", "1st 2nd 3rd 4th")
  expect parse("4th, ..., 2nd", 1000, [places]) fails :ambiguous([down, around])
    and down.preview == "4th, 3rd, 2nd"
    and around.preview == "4th, 1st, 2nd"
}

test "a word that's in no cycle is named" {
  expect parse("Mon, Wde, ..., Sun", 99, cycles()) fails :unknown_term("Wde")
  expect parse("Mon, Wed, ..., Sun", 99) fails :unknown_term("Mon")
}

test "a cycle needs words that can be told apart" {
  expect cycle_of("none", "") fails :no_words
  expect cycle_of("initials", "M T W T F S S") fails :repeated_word("T")
}

test "a bad cycle is refused in plain words" {
  expect "{BadCycle.no_words}" == "a cycle needs at least one word"
  expect "{BadCycle.repeated_word("T")}" == "the cycle has \"T\" more than once"
}
