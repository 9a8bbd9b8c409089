// A dash or a plus before a label's number may be its sign, or part of the label.
import ellipses { Cycle, parse }
import ./helpers { expand }

test "an end that has lost its hyphen after a digit is of another kind" {
  text = each(
    "Room 1-01, ..., Room 112",
    "1-10, ..., 100",
    "2027-01, ..., 202712",
    "1.2-1, ..., 1.25",
    "1+1, ..., 15",
    "1+1, ..., 1-3",
    "Room 1-01, ..., Room 102, Room 103",
  )
  expect parse(text, 1000) fails :mixed_terms
}

test "a hyphen after a digit is copied" {
  expect parse("Room 1-01, ..., Room 1-12", 1000).terms().map(term => term.text)
    == List.filled_by(12, at => "Room 1-{(at + 1).zero_pad(2)}")
}

test "a cycle of ranges has no label for a rival" {
  sizes = Cycle("sizes", ["1-9", "10-49", "50-99", "100"])
  expect parse("1-9, ..., 100", 1000, [sizes]).terms().map(term => term.text) == sizes.words
}

test "two ends need a step if one may have lost its hyphen after a letter" {
  text = each(
    "img-01.png, ..., img04.png",
    "img-00.png, ..., img04.png",
    "row1, ..., row-5",
    "UTC-2, ..., UTC2",
  )
  expect parse(text, 1000) fails :no_step
}

test "a step, a second sign or a gap before the dash settles what it is" {
  expect expand("UTC-2, UTC-1, ..., UTC2") == "UTC-2 UTC-1 UTC0 UTC1 UTC2"
  expect expand("UTC-2, ..., UTC+2") == "UTC-2 UTC-1 UTC0 UTC+1 UTC+2"
  expect expand("x=-2, ..., x=2") == "x=-2 x=-1 x=0 x=1 x=2"
  expect expand("Floor -1, ..., Floor 2") == "Floor -1 Floor 0 Floor 1 Floor 2"
  expect expand("img-01.png, ..., img-04.png") == "img-01.png img-02.png img-03.png img-04.png"
}

test "a sign after a point doesn't make a decimal count by one" {
  expect parse(".-2, ..., .223", 1000) fails :no_step
  expect parse(".223, ..., .-2", 1000) fails :mixed_terms
  expect expand("log.-1, ..., log.1") == "log.-1 log.0 log.1"
}
