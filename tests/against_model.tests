// Compares the parser with the slow model, on every short list and on generated longer ones.
import decimal
import ellipses { Cycle, parse }
import ./helpers { cycle_of, texts, words }
import ./model { Amount, Kind, check, walk_steps }

const lower: Text = "abcdefghijklmnopqrstuvwxyz"
const upper: Text = "ABCDEFGHIJKLMNOPQRSTUVWXYZ"

// Returns every list of this size whose items are among the choices.
fn all_lists<T: Copy>(choices: [T], size: Int) -> List<List<T>> {
  if size == 0 { return [[]] }
  all_lists(choices, size - 1).flat_map(list => choices.map(choice => list + [choice]))
}

// Checks every short list of these terms. A pattern takes five before the ellipsis, and there are
// too many of those to check any that show none.
fn check_all(choices: [Text], kinds: [Kind]) {
  (head_size, tail_size) = each((1, 1), (1, 2), (2, 1), (2, 2), (3, 1), (4, 1), (5, 1))
  for head in all_lists(choices, head_size) {
    if head_size == 5 and not kinds.any(kind => kind.sees_pattern(head)) { continue }
    for tail in all_lists(choices, tail_size) { check(head, tail, kinds) }
  }
}

// Numbers and labels, whole or in hundredths.
fn amounts() -> List<Amount> {
  [
    Amount {},
    Amount { places: 2 },
    Amount { prefix: "run ", suffix: ".log" },
    Amount { suffix: " mm", places: 2 },
  ]
}

fn terms_for(values: [Int], amount: Amount) -> List<Text> {
  values.map(value => "{amount.prefix}{decimal.text(value, amount.places)}{amount.suffix}")
}

test "every short list of numbers or labels agrees with the model" {
  set_time_limit(120s)
  amount = amounts()[each(0..4)]
  check_all(terms_for([-2, -1, 0, 1, 2, 4, 8], amount), [:amount(amount)])
}

test "every short list of decimals with different places agrees with the model" {
  set_time_limit(120s)
  amount = Amount { prefix: each("", "$"), places: 2 }
  terms = words("0 0.25 0.5 0.50 1 1.0 2").map(digits => "{amount.prefix}{digits}")
  check_all(terms, [:amount(amount)])
}

test "every short list of letters agrees with the model" {
  set_time_limit(120s)
  check_all(words(each("a b c d e g z", "A T V W Y Z y")), [:letter(lower), :letter(upper)])
}

test "every short list of a cycle's words agrees with the model" {
  set_time_limit(120s)
  trees = words("ash elm fir oak yew")[..each(1, 2, 4, 5)]
  check_all(trees, [:word(Cycle("trees", trees))])
}

test "every short list that two cycles share agrees with the model" {
  set_time_limit(120s)
  other =
    each("ash elm fir oak", "ash box fir oak yew", "yew oak fir elm ash", "ash fir yew elm oak")
  check_all(words("ash elm fir oak yew"), [
    :word(cycle_of("trees", "ash elm fir oak yew")),
    :word(cycle_of("woods", other)),
  ])
}

test "every short list that a cycle shares with the alphabet agrees with the model" {
  set_time_limit(120s)
  check_all(words("A B C E G H"), [:letter(upper), :word(cycle_of("notes", "C D E F G A B"))])
}

test "every short list that a cycle shares with numbers or labels agrees with the model" {
  set_time_limit(120s)
  prefix = each("", "Q")
  terms = terms_for([1, 2, 3, 4, 5], Amount { prefix })
  check_all(terms, [:amount(Amount { prefix }), :word(Cycle("quarters", terms[..4]))])
}

// After a name, the digits that follow a point are a fraction or a counter.
fn version_kinds() -> List<Kind> {
  [:amount(Amount { prefix: "v", places: 2 }), :amount(Amount { prefix: "v1." })]
}

test "every short list of versions agrees with the model" {
  set_time_limit(120s)
  choices = each("v1.1 v1.2 v1.4 v1.8 v1.10 v1.16 v1.20", "v1.0 v1.1 v1.3 v1.4 v1.6 v1.9 v1.12")
  check_all(words(choices), version_kinds())
}

type Step = Int where -3 <= it <= 3
type Count = Int where 1 <= it <= 8
type HeadSize = Int where 1 <= it <= 12
type Gap = Int where 0 <= it <= 12

test "a walk with a gap in it agrees with the model" (
  first: i8,
  pattern: [Step; 3],
  period: Count,
  head_size: HeadSize,
  gap: Gap,
  tail_size: Count,
) {
  walk = walk_steps(first, pattern[..1 + period % 3], none)
  head = walk[..head_size]
  tail = walk[head_size + gap..][..tail_size]
  for amount in amounts() {
    check(terms_for(head, amount), terms_for(tail, amount), [:amount(amount)])
  }
}

type Minor = Int where 0 <= it <= 20

test "a walk through versions agrees with the model" (
  first: Minor,
  pattern: [Step; 3],
  period: Count,
  head_size: HeadSize,
  gap: Gap,
  tail_size: Count,
) {
  walk = walk_steps(first, pattern[..1 + period % 3], none)
  values = walk[..head_size] + walk[head_size + gap..][..tail_size]
  if values.any(value => not 0 <= value < 100) { return }
  terms = values.map(value => "v1.{value}")
  check(terms[..head_size], terms[head_size..], version_kinds())
}

test "a walk through letters and cycles agrees with the model" (
  first: u8,
  pattern: [Step; 3],
  period: Count,
  head_size: HeadSize,
  gap: Gap,
  tail_size: Count,
) {
  size = each(7, 26)
  walk = walk_steps(first % size, pattern[..1 + period % 3], size).map(at => "{Char(upper[at])}")
  kinds: List<Kind> = [
    :letter(upper),
    :word(cycle_of("notes", "C D E F G A B")),
    :word(cycle_of("fifths", "F C G D A E B")),
  ]
  check(walk[..head_size], walk[head_size + gap..][..tail_size], kinds)
}

test "powers with a gap in them are restored" (up: Step, down: Count, head_size: Count, gap: Gap) {
  if up == 0 or up.abs() == down { return }
  size = 3 + head_size % 3 + gap % 6 + 1
  terms = List.filled_by(size, at => "{up.pow(at) * down.pow(size - 1 - at)}")
  text = "{terms[..3 + head_size % 3].join(", ")}, ..., {terms[size - 1]}"
  expect texts(parse(text, size)) == terms
}
