// Each search is compared with going through the row.
type Start = Int where 1 <= it <= 3000
type Gain = Int where 1 <= it <= 300

const row_size = 2000

fn row_of(first: Int, gain: Int) -> Row {
  Row { first: Integer.from_int(first), gain: Integer.from_int(gain) }
}

fn numbers_of(first: Int, gain: Int) -> List<Int> {
  List.filled_by(row_size, at => first + at * gain)
}

test "the numbers beside a mark are the first that isn't below it and the one before" (
  first: Start,
  gain: Gain,
  mark: u8,
) {
  next = try numbers_of(first - 1500, gain).first_where(number => number >= mark)
  expect row_of(first - 1500, gain).beside(Integer.from_int(mark)).map(it => it.to_int())
    == [next - gain, next]
}

test "the round numbers of a row make a row for each count of zeros" (first: Start, gain: Gain) {
  numbers = numbers_of(first, gain)
  last = numbers[row_size - 1]
  fewest = each(1, 3)
  found = row_of(first, gain)
    .among_round_ones(fewest, 5, round => [round.first] + round.beside(Integer.from_int(last)))
    .map(it => it.to_int())
  for zeros in fewest..=5 {
    round = numbers.filter(number => number % Int(10).pow(zeros) == 0)
    expect round.is_empty() or (found.has(round.first()) and found.has(round.last()))
  }
}

test "the first number with few digits before its zeros is found" (first: Start, gain: Gain) {
  numbers = numbers_of(first, gain)
  last = numbers[row_size - 1]
  digits = each(0..4)
  found = row_of(first, gain).first_short(Integer.from_int(last), digits)?.to_int()
  if numbers.first_where(it => "{it}".trim_end_chars("0").size <= digits) is some(short) {
    expect found == short
  } else {
    expect (found else last + 1) > last
  }
}
