import ellipses { Cycle, Interpretation, parse }
import ./helpers { picks, spell, ways_of, weekdays }

test "each interpretation gives its own sequence, as often as it's asked" {
  ways = ways_of("10, 20, ..., 80")
  adding = ways[0].sequence()
  expect spell(adding) == "10 20 30 40 50 60 70 80" and adding.description() == "add 10 each time"
  doubling = ways[1].sequence()
  expect spell(doubling) == "10 20 40 80" and doubling.description() == "multiply by 2 each time"
  expect spell(ways[0].sequence()) == "10 20 30 40 50 60 70 80"
  expect spell(adding) == "10 20 30 40 50 60 70 80"
  expect parse("10, 20, ..., 80", 1000) fails :ambiguous(again) and again == ways
}

test "an interpretation can be kept without the rest, while other lists are parsed" {
  var kept = List<Interpretation>()
  for end in [8, 16, 32] { kept.push(ways_of("1, 2, ..., {end}")[1]) }
  expect kept.map(way => spell(way.sequence())) == ["1 2 4 8", "1 2 4 8 16", "1 2 4 8 16 32"]
}

test "an interpretation outlives the cycle that its list was parsed with" {
  ways = ways_of("Mon, Mon, ..., Mon", cycles: [weekdays()])
  expect spell(ways[1].sequence()) == "Mon Mon Mon Mon"
}

test "picked terms have their usual spellings and numbers" {
  decimals = ways_of("0.10, 0.20, ..., 0.80")[1].sequence()
  expect spell(decimals) == "0.10 0.20 0.40 0.80"
  expect decimals.get(2)?.number is some(number) and number == parse("0.4", 1).get(0)?.number
  images = ways_of("img02.png, img04.png, ..., img16.png")[0].sequence()
  expect images.size == 8 and images.get(8) is none
  expect images.get(5) is some(term) and term.text == "img12.png" and term.number is none
  expect picks("1, 2.0, ..., 8e0") == ["1 2.0 3 4 5 6 7 8e0", "1 2.0 4 8e0"]
}

test "an interpretation keeps its own reading of the terms" {
  expect picks("x=1.2, x=1.4, ..., x=1.8") == ["x=1.2 x=1.4 x=1.6 x=1.8", "x=1.2 x=1.4 x=1.8"]
}

test "interpretations with the same description give their own lengths" {
  expect ways_of("1, 1, 2, 2, 3, ..., 4") is [short, long] and short.description == long.description
  expect picks("1, 1, 2, 2, 3, ..., 4") == ["1 1 2 2 3 3 4", "1 1 2 2 3 3 4 4"]
  expect picks("Mon, Mon, ..., Mon", [weekdays()]) == ["Mon Mon Mon", "Mon Mon Mon Mon"]
}

test "interpretations that look alike give their own terms" {
  cycles = ["x", "y"].map(word => Cycle("route", ["go", "p", "q", "r", word, "stop"]))
  expect parse("go, ..., stop", 6, cycles) fails :ambiguous([first, second])
    and "{first}" == "{second}"
    and first != second
    and spell(first.sequence()) == "go p q r x stop"
    and spell(second.sequence()) == "go p q r y stop"
}

test "a chain's interpretation can be picked" {
  sequence = ways_of("1, 2, ..., 10, 20, ..., 80")[1].sequence()
  expect spell(sequence) == "1 2 3 4 5 6 7 8 9 10 20 40 80"
  expect sequence.description()
    == "from 1 to 10, add 1 each time; from 10 to 80, multiply by 2 each time"
}

test "a chain's interpretation in which an ellipsis stands for nothing can be picked" {
  expect picks("1, 2, ..., 4, 8, 16, ..., 64").has("1 2 4 8 16 32 64")
}

test "a pick may have a jump that a chain with one meaning is refused for" {
  expect picks("1, 2, ..., 8, 20, ..., 32") == ["1 2 3 4 5 6 7 8 20 32", "1 2 4 8 20 32"]
  expect parse("1, 2, ..., 9, 20, ..., 31", 1000) fails :bad_chain(:empty_ellipsis(2))
}

test "an interpretation of a list with parts can be picked" {
  text = "0; 2, 4, ..., 16; 3, 9, ..., 81"
  expect ways_of(text).map(way => way.sequence().size) == [23, 13, 19, 9]
  expect picks(text)[1] == "0 2 4 6 8 10 12 14 16 3 9 27 81"
  expect picks(text)[3] == "0 2 4 8 16 3 9 27 81"
}

test "a long interpretation gives its sequence at once" {
  ways = ways_of("1, 2, ..., 1073741824", 2_000_000_000)
  adding = ways[0].sequence()
  expect adding.size == 1_073_741_824 and adding.get(adding.size - 2)?.text == "1073741823"
  doubling = ways[1].sequence()
  expect doubling.size == 31 and doubling.get(29)?.text == "536870912"
}

test "picking doesn't get around the limit" {
  (text, long, short) = each(
    ("10, 20, ..., 80", 8, 4),
    ("1, 2, ..., 10, 20, ..., 80", 17, 13),
    ("0; 10, 20, ..., 80; inf", 10, 6),
  )
  expect ways_of(text, long)[0].sequence().size == long
  limit = each(long - 1, short)
  ways = ways_of(text, limit)
  expect ways[0].sequence() fails :too_long(it)
    and it.length.to_int() == long
    and it.max_length == limit
  expect ways[1].sequence().size == short
  expect ways_of(text, each(short - 1, 0)).all(way => way.sequence() fails :too_long(_))
}

test "a length that's too large for an Int is refused when it's picked" {
  ways = ways_of("1, 2, ..., 18446744073709551616", 1 << 56)
  expect ways[0].sequence() fails :too_long(it) and it.length == ways[0].length
  expect ways[1].sequence().size == 65
}

test "interpretations and refusals can be compared, whatever their limits" {
  ways = ways_of("10, 20, ..., 80")
  expect ways == ways_of("10,20…80", 0) and ways[0] != ways[1]
  expect ways_of("2, 4, ..., 16")[1] != ways_of("2, 4, ..., 16.0")[1]
  expect parse("10, 20, ..., 80", 0) fails error and error == :ambiguous(ways)
}
