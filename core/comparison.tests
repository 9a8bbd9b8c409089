import ./choice { completions }
import ./written { groups_of }

// Returns the meaning of these lists as parts. None of them is ambiguous.
fn joined(lists: List<Text>) -> Meaning {
  Meaning { stretches: lists.flat_map(text => completions(Written.of(groups_of(text)), [], false)) }
}

test "meanings agree if their terms do, wherever their stretches end" {
  cut = each(2..=8)
  whole = joined([each("1, ..., 10", "1, 2, 3, ..., 9, 10", "1, 2, 3, 4, 5, 6, 7, 8, 9, 10")])
  expect meanings_agree(whole, joined(["1, ..., {cut}", "{cut + 1}, ..., 10"]))
  expect not meanings_agree(whole, joined(["1, ..., {cut}", "{cut}, ..., 9"]))
  expect not meanings_agree(whole, joined(["1, ..., {cut}"]))
  expect not meanings_agree(joined(["1, ..., {cut}"]), whole)
}

test "the same number in another spelling is another term" {
  expect not meanings_agree(joined(["1, ..., 9"]), joined(["1, ..., 4", "5.0", "6, ..., 9"]))
}

test "long meanings aren't gone through" {
  (middle, end) = ("5".repeat(30), "9".repeat(30))
  whole = joined(["1, ..., {end}"])
  expect meanings_agree(whole, joined(["1, ..., {middle}", "{middle[1..]}6, ..., {end}"]))
  expect not meanings_agree(whole, joined(["1, ..., {middle}", "{end}, ..., {middle[1..]}6"]))
}
