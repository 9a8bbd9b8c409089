import big { Integer }
import ellipses { parse }
import ./helpers { describe, expand, refusal, texts }

test "a constant ratio is continued" {
  expect expand("1, 2, 4, ..., 1024") == "1 2 4 8 16 32 64 128 256 512 1024"
  expect expand("8, 4, 2, ..., 0.125") == "8 4 2 1 0.5 0.25 0.125"
  expect expand("1, 1.1, 1.21, ..., 1.61051") == "1 1.1 1.21 1.331 1.4641 1.61051"
  expect expand("-1, 2, -4, ..., 32") == "-1 2 -4 8 -16 32"
  expect expand("81, 54, ..., 16") == "81 54 36 24 16"
  expect expand("1, ..., 27, 81") == "1 3 9 27 81"
  expect expand("1e-5, 1e-4, 1e-3, ..., 1e1") == "1e-5 1e-4 1e-3 1e-2 1e-1 1e0 1e1"
}

test "a ratio is described in its plainest form" {
  expect describe("1, 2, 4, ..., 1024") == "multiply by 2 each time"
  expect describe("-8, -12, ..., -27") == "multiply by 1.5 each time"
  expect describe("27, -9, ..., -1") == "divide by -3 each time"
  expect describe("81, 54, ..., 16") == "multiply by 2/3 each time"
}

test "a ratio has to land exactly" {
  expect refusal("1, 2, 4, ..., 1000")
    == "the list doesn't land on its end (tried: multiply by 2 each time)"
  expect parse(
    each("1, 2, 4, ..., -8", "8, 4, 2, ..., 0", "9, 3, 1, ..., 0.333333", "4, 8, 16, ..., 2"),
    99,
  ) fails :misses_end(_)
}

test "zero is never multiplied, or multiplied by" {
  expect expand("0, ..., 2, 4") == "0 2 4"
  expect parse(each("5, 0, ..., 0", "0, 5, ..., 1"), 99) fails :misses_end(_)
}

test "a step and a ratio that both fit are both shown" {
  expect parse("2, 4, ..., 64", 99) fails :ambiguous([adding, doubling])
    and "{adding}" == "2, 4, 6, 8, 10, ..., 64 (add 2 each time: 32 terms)"
    and "{doubling}" == "2, 4, 8, 16, 32, 64 (multiply by 2 each time: 6 terms)"
  expect parse(each("1, 2, ..., 4", "0.1, 1, ..., 100", "4, ..., 2, 1"), 9999) fails :ambiguous(_)
}

test "the endpoint can tell a step from a ratio" {
  expect describe("2, 4, ..., 62") == "add 2 each time"
  expect describe("4, 6, ..., 13.5") == "multiply by 1.5 each time"
}

test "the limit doesn't settle an ambiguous list" {
  expect parse("1, 2, ..., 1024", each(0, 11, 1024)) fails :ambiguous([_, _])
  huge = Integer.from_int(2).pow(200)
  expect parse("1, 2, ..., {huge}", 999) fails :ambiguous([adding, _]) and adding.length == huge
}

test "a ratio of -1 doesn't say where it stops" {
  expect parse(each("1, -1, 1, ..., -1", "1, -1, ..., 1"), 99) fails :ambiguous([_, _])
  expect expand("1, -1, ..., -5") == "1 -1 -3 -5"
}

test "a ratio is followed far beyond an Int or a float" {
  powers = parse("1, 3, 9, ..., {Integer.from_int(3).pow(20_000)}", 20_001)
  expect powers.size == 20_001
  expect powers.get(12_345)?.number?.units == Integer.from_int(3).pow(12_345)
  expect parse("1e-9999, 1e-9998, 1e-9997, ..., 1e9999", 99_999).get(9999)?.text == "1e0"
}

// The proof that a ratio is found supposes that `big` puts it in lowest terms.
test "a ratio is found among large terms with a large common factor" (
  seed: u64,
  up: u32,
  down: u32,
  size: u8,
) {
  if up == 0 or down == 0 or up == down { return }
  factor = big.Nat.from_u64(seed).to_integer().add_int(1).pow(size % 16)
  terms = List.filled_by(
    12,
    at => "{factor.mul(Integer.from_int(up).pow(at)).mul(Integer.from_int(down).pow(11 - at))}",
  )
  expect texts(parse("{terms[..3].join(", ")}, ..., {terms[11]}", 12)) == terms
}
