# ellipses

A Stet package that parses lists like `1, 2, 4, ..., 1024` or `Mon, Wed, ..., Sun`. It infers the
step from the written terms, and refuses a list that could continue in two ways, until you pick one. A
list may have several stretches, as in `0; 1, 2, 4, ..., 64; inf` or `1, 2, ..., 10, 20, ..., 100`.

Add it to your project with `stet add PATH/TO/THIS/FOLDER local/ellipses`, and then:

```stet
import local/ellipses { Cycle, parse }

fn main() {
  rates = parse("0.1, 0.2, ..., 0.5", max_length: 100)
  Console.print("{rates.size} terms: {rates.description()}")  // 5 terms: add 0.1 each time
  for term in rates.terms() { Console.print(term.text) }

  weekdays = Cycle("weekdays", ["Mon", "Tue", "Wed", "Thu", "Fri", "Sat", "Sun"])
  days = parse("Mon, Wed, ..., Sun", max_length: 100, cycles: [weekdays])
  Console.print(days.terms().map(day => day.text).join(" "))  // Mon Wed Fri Sun

  _ = parse("2, 4, ..., 64", max_length: 100) catch :ambiguous(ways) {
    // 2, 4, 6, 8, 10, ..., 64 (add 2 each time: 32 terms)
    // 2, 4, 8, 16, 32, 64 (multiply by 2 each time: 6 terms)
    for way in ways { Console.print("{way}") }

    picked = ways[1].sequence()
    Console.print(picked.terms().map(term => term.text).join(" "))  // 2 4 8 16 32 64
  }
}
```

A `Sequence` has `size`, `description()`, `get(index)` and `terms()`, and works out a term only when
it's asked for. A `Term` has its `text`. If that's a number, it also has an exact `number`, with
`to_int()` and `to_float()`. Every refusal prints as a plain sentence, and core/error.stet lists them.
demo/main.stet expands the lists that you give it, and `stet build demo/main.stet -o tmp/demo` builds it.

An ambiguous list gives no sequence until you pick one. Each `Interpretation` in its refusal has a
`preview`, a `description` and a `length`, and `sequence()` gives the sequence that those show. You can
keep one and ask later, and ask as often as you like. The limit that you gave `parse` still holds, so
an interpretation that's longer is shown, but its `sequence()` fails with `:too_long`.

## What it reads

| List | Terms |
|-|-|
| `0.00, 0.25, ..., 1.00` | 0.00, 0.25, 0.50, 0.75, 1.00 |
| `1e-4, 1e-3, 1e-2, ..., 1` | 1e-4, 1e-3, 1e-2, 1e-1, 1 |
| `1e-03, 1e-02, 1e-01, ..., 1e+01` | 1e-03, 1e-02, 1e-01, 1e+00, 1e+01 |
| `1, 2, 4, 5, 7, ..., 11` | 1, 2, 4, 5, 7, 8, 10, 11 |
| `0, ..., 15, 20` | 0, 5, 10, 15, 20 |
| `Z, X, ..., R` | Z, X, V, T, R |
| `img08.png, ..., img11.png` | img08.png, img09.png, img10.png, img11.png |
| `20th Ave, ..., 23rd Ave` | 20th Ave, 21st Ave, 22nd Ave, 23rd Ave |
| `Sat, ..., Tue` | Sat, Sun, Mon, Tue, if you pass that cycle |
| `1, 5, auto` | 1, 5, auto |
| `0; 1, 2, 4, ..., 16; inf` | 0, 1, 2, 4, 8, 16, inf |
| `1, 2, ..., 5, 10, ..., 25` | 1, 2, 3, 4, 5, 10, 15, 20, 25 |

- The rules are a constant step, a constant ratio and a repeating pattern of steps. The first two are
  equally simple, and a pattern is less so. Only numbers and labels have ratios.
- A pattern has to be written out twice before the ellipsis, which takes five terms for two steps and
  seven for three. So `1, 2, 4, 5, 7` shows one, and `1, 2, 4, 5` follows no rule.
  Steps and ratios need fewer, so `10, 20, 40, ..., 80` doubles, even if you only left out 30.
- If any written exponent has a leading zero, inferred ones are padded to the fewest digits that a written
  one has. If any has a plus sign, inferred ones of 0 or more get one. Terms with no exponent don't count.
- In a label, a number with one point and a whole part of 0 is only a fraction, as in `lr=0.8`, unless
  a letter comes directly before it, as in `v0.8`. Any other decimal after a name may also count like a
  version. So `T=1.1, T=1.2, ..., T=1.95` still counts, and has 95 terms, with `T=1.10` after `T=1.9`.
- Labels are ordinals if every written one has its right ending (st, nd, rd or th) directly after the
  whole number that changes, with no letter after it, all in lower case or all in upper case. Each
  inferred term then gets its own. **Only English endings are known.** Any other is copied, so
  `18th, ..., 22th` has a `21th`.
- Only decimal numbers are counted. Labels are refused if the number that changes is in a run of ASCII
  letters and digits that begins with `0x`, `0b` or `0o`, in either case, as in `0x08, ..., 0x10`. Such
  terms are fine with no ellipsis, as a cycle's words, and in the part of a label that doesn't change.
- A true minus sign (`−`, U+2212) makes a label, so `−2` has no `number`, and `−2, ..., 2` is refused.
  Write a negative number with `-`.
- With just two ends, a list counts by one. Decimals need a step to be shown.
- A `-` or `+` directly after a digit is never a sign, and a run of digits is never cut in two, so
  `Room 1-01, ..., Room 112` is refused as mixed terms.
- **After a letter, the text can't always tell a hyphen from a minus sign.** Two bare ends need a step if
  one has a `-` directly after a letter and the other has no sign, as in `img-01.png, ..., img04.png` and
  `UTC-2, ..., UTC2`. With a step shown it's a minus sign, so `UTC-2, UTC-1, ..., UTC2` has five terms. A
  lost hyphen then goes unnoticed if the step leads to that end, as in `img-03, img-02, ..., img01`.
- A cycle stops the first time that it gets to the endpoint. The alphabet doesn't wrap.
- Two terms often fit both a step and a ratio, as in `1, 10, ..., 1000`. Write a third to settle it.

### Parts and chains

- A semicolon always separates **parts**. Each is read as a list of its own, and the sequence is their
  terms in order, repeats included.
- A part with several ellipses is a **chain**, with a stretch for each. Neighboring stretches share one
  written term, which may be any between their ellipses but the last. Each stretch means what it would
  alone, and if the results differ, the chain is ambiguous: `1, 2, ..., 10, 20, ..., 80` may go on by
  tens or double.
- A jump, as from room 112 to 201, needs a semicolon. To keep one from passing as a step, a chain needs a
  digit in every term, and two terms before its first ellipsis and between each two. None of its
  ellipses may stand for nothing. **The text can't always tell:** `1, 2, ..., 12, 14, ..., 20` goes on by
  twos. To skip just 13, write `1, ..., 12; 14, ..., 20`.
- The first of several parts that has no meaning gives `:bad_part(number, reason)`, and a chain with none
  gives `:bad_chain(reason)`. After those come `:ambiguous`, with up to eight interpretations, and then
  `:too_long`. Both are about the whole list.
- A description covers each stretch, as in `from 1 to 10, add 1 each time; from 10 to 100, add 10 each
  time`.

### Cost

Parsing takes microseconds for a few written terms, whatever the sequence's length, and 200 stretches
take from 3 to 200 ms with up to five terms between their ellipses, ambiguous or not. Every pair of
neighboring shared terms is tried, so with ten terms that could all be shared, they take 0.4 to 1.5 s.
A chain of a few terms with exponents near ±9999 takes up to about 0.2 s, however they're spelled.
A cycle takes time for each of its words, once when it's made and again for each stretch that's read in
it. Contrived text can take far longer, at least the square of its size (2 KB took 3 s, and 4 KB took
8 s), so give text from strangers a limit on size and on time.

## What's proved

These hold for every call that returns. proved.stet joins them up, from `parse` to the terms.

A *stretch* is the terms around one ellipsis, or a part that has none. A *fit* is a way to fill in an
ellipsis that the parser found: a rule, and a length at which it lands on the end.

Of any list:
- **The limit holds.** A sequence never has more than `max_length` terms, even if you picked it. A list
  with one meaning, or a pick, is only refused for being longer, and the refusal gives its whole length.
  A list that's refused as ambiguous is so at every limit, with the same interpretations.
- **A sequence is its stretches' terms,** in order, with a shared term once. Each stretch keeps its
  written terms as they're spelled. It follows one of the simplest fits that those terms have as a list
  of their own, and has exactly that rule's value at every position.
- **A list that's found to be ambiguous gives no sequence until you pick one.** That one has the length
  and the description that you were shown, and comes from the same stretches as its preview.
- **A semicolon changes no meaning.** A list with parts has one meaning exactly when no part is blank
  and each has one meaning alone. Its stretches are then theirs, in order. A refusal for a part names
  the first that has no meaning, with the reason that it would get alone.
- **A chain loses no written term.** It has a stretch for each ellipsis. Each begins with the term that
  the one before ends with, which is never the last between their ellipses. That goes for each
  interpretation of a list that's one chain, too.

Of a list with no semicolon and at most one ellipsis (only the last point is about picked sequences):
- **Written terms are kept.** A sequence begins with the terms that the text has before its ellipsis,
  and ends with those after it. Splitting at commas only drops the spaces around them.
- **Nothing drifts.** Each term's `text`, the endpoint's included, stands for exactly the rule's value
  at its position. So it's exactly the term before plus the step, or times the ratio, wrapping around
  in a cycle. A term has a `number` exactly when its text is one, and with that text's exact value.
  `terms()` gives what `get` does, in order.
- **A slip isn't a pattern.** A sequence only follows a pattern that's written out twice before the
  ellipsis. Evenly stepped terms with one dropped or mistyped never pass as one.
- **No rule is missed.** Suppose that a constant step, a constant ratio or the pattern that's written
  out can complete the list, at any length. Then any sequence that you get either has those values or
  follows a simpler rule. So if two of the simplest rules give different values, you get neither.
- **A list that such a rule completes is only refused** as ambiguous, as too long, or as two ends that
  need a step. It's only called ambiguous if two of its simplest fits give different terms.
- **An ambiguous list shows its simplest fits, and nothing else.** One may stand for others with the
  same terms. Each has its true length, and a preview with the written terms and up to three more.
- **A picked sequence has the terms of its preview,** as they're spelled there. It begins with those
  before the preview's ellipsis and ends with those after it, and if there's none, it has no others.

### Where the proofs stop

- **Chains.** A chain's sequence is proved to be one way to complete it. That an ambiguous chain is
  noticed is only tested. So are splitting a chain's text into terms, and which chains are refused.
- **Interpretations of parts or a chain.** It's only tested that a preview has its sequence's terms,
  that the right interpretations are shown, and that they're made of the list's own parts.
- **Descriptions.** An accepted list with one ellipsis and no semicolon is proved to be described from
  the rule that its terms follow. The wording is only tested, and so is the whole description of a
  list with parts or a chain.
- **Readings.** What's said of rules and slips holds for each way in which the parser reads the terms,
  and not for a reading that it doesn't try.
  - Numbers, letters and a cycle's words as given are proved to be read. Finding the number in a label,
    and a cycle's words in another case, are only tested. So is which ending an ordinal gets.
  - `batch16.7z` is read as 16.7, so `batch16.7z, batch32.7z, ..., batch128.7z` adds 16, and doubling
    the 16 is never offered.
  - Terms with two readings, such as versions, can have a slip in one and show a full pattern in the
    other. That pattern counts.
- **Rules that land again and again.** A rule gives at most two fits, so its other lengths aren't shown.
- **"No rule is missed" and the point after it** suppose that `big`'s `gcd` is right, which its package
  only tests. They count in the list's smallest decimal place, and leave out:
  - any rule but counting by one, if just two ends are written, and a ratio of 0
  - a rule that leaves the alphabet, or takes a label below zero when no written one is
  - the reading of `v1.1, v1.2` as a counter, where all the written terms have as many digits after
    the point
  - a cycle's arrivals after its first, which only matter for a step of 0.

## What's only tested

- **Against a slow model,** on every short list from a few terms and on generated longer ones: numbers,
  labels with and without decimals, letters and cycles, and lists that can be read in several ways (two
  cycles, a cycle and the alphabet or numbers, a fraction and a counter).
- **Parts and chains, against a model** that writes out every choice of shared terms: which chains are
  accepted, refused or ambiguous, which choice is described, and the interpretations that are shown.
- That picking each interpretation gives the terms that those models have for it.
- That comparing two long stretches by a few of their terms gives what comparing all of them would.
- That `lr=` before decimals that rise or fall between 0 and 1 changes no value and no refusal.
- Which labels are refused for being in another base.
- That ordinals are counted as other labels are, and that each gets its right ending.
- When a `-` or a `+` is a sign, and that swapping two bare ends doesn't change whether they're refused.
- That a letter, a bracket, a symbol or a space before a label's number is read alike in any script.
- **That descriptions are true.** A reader follows each one through the terms, for all of the model's
  sequences, interpretations and refusals, and for generated steps and ratios.
- That well-formed text gets through the splitting, what's a mistyped ellipsis, which pairs of ends
  need a step, the padding and style of inferred terms, `to_float()`, and the words of messages.
- That parsing ends, that it's lazy, that a short chain is answered within a second, and that no text
  causes a panic.

## What's checked at run time

Indexes and sums that aren't proved safe, and that each inferred term exists: it's a whole count of the
list's smallest decimal place, and isn't past z or a label's zero. A failed check panics.
