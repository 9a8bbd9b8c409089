# ellipses

This Stet package fills in lists like `1, 2, 4, ..., 1024` or `Mon, Wed, ..., Sun`. It's for programs
that let people set up a parameter sweep, a chart's ticks or a run of labels by writing the first few
values and the last. It works out the rule from the written terms, and never rounds. If a list could
continue in two ways, it shows you both and doesn't guess.

## Getting started

In your project, run `stet add PATH/TO/THIS/FOLDER local/ellipses`. Then put this in src/main.stet, and
run `stet run`. The comments show what it prints.

```stet
import local/ellipses { Cycle, parse }

fn main() {
  rates = parse("0.1, 0.2, ..., 0.5", max_length: 100)
  Console.print(rates.terms().map(rate => rate.text).join(" "))  // 0.1 0.2 0.3 0.4 0.5
  Console.print("{rates.size} terms: {rates.description()}")  // 5 terms: add 0.1 each time

  weekdays = Cycle("weekdays", ["Mon", "Tue", "Wed", "Thu", "Fri", "Sat", "Sun"])
  days = parse("Mon, Wed, ..., Sun", max_length: 100, cycles: [weekdays])
  Console.print(days.terms().map(day => day.text).join(" "))  // Mon Wed Fri Sun

  _ = parse("2, 4, ..., 64", max_length: 100) catch :ambiguous(ways) {
    Console.print("{ways[0]}")  // 2, 4, 6, 8, 10, ..., 64 (add 2 each time: 32 terms)
    Console.print("{ways[1]}")  // 2, 4, 8, 16, 32, 64 (multiply by 2 each time: 6 terms)

    picked = ways[1].sequence()
    Console.print(picked.terms().map(term => term.text).join(" "))  // 2 4 8 16 32 64
  }
}
```

To try a list without writing a program, run `stet run demo/main.stet -- "1, 2, 4, ..., 64"` in this
folder.

`parse` returns a `Sequence`, which has `size`, `description()`, `get(index)` and `terms()`. It works out
a term only when you ask for it. A `Term` has its `text`. If that's a number, the term also has an exact
`number`, with `to_int()` and `to_float()`.

`parse` fails if the list has no rule, is ambiguous, or has more than `max_length` terms. Every refusal
prints as a plain sentence, and core/error.stet lists them.

## Everyday lists

| List | Terms |
|-|-|
| `1, ..., 5` | 1, 2, 3, 4, 5 |
| `0.00, 0.25, ..., 1.00` | 0.00, 0.25, 0.50, 0.75, 1.00 |
| `0, ..., 15, 20` | 0, 5, 10, 15, 20 |
| `1e-4, 1e-3, 1e-2, ..., 1` | 1e-4, 1e-3, 1e-2, 1e-1, 1 |
| `1, 2, 4, 5, 7, ..., 11` | 1, 2, 4, 5, 7, 8, 10, 11 |
| `Z, X, ..., R` | Z, X, V, T, R |
| `img08.png, ..., img11.png` | img08.png, img09.png, img10.png, img11.png |
| `20th Ave, ..., 23rd Ave` | 20th Ave, 21st Ave, 22nd Ave, 23rd Ave |
| `Sat, ..., Tue` | Sat, Sun, Mon, Tue, if you pass that cycle |
| `1, 5, auto` | 1, 5, auto |

- The terms may be numbers, letters, labels with a number in them, or the words of a cycle that you pass.
- The rule may be a constant step, a constant ratio or a repeating pattern of steps. Only numbers and
  labels have ratios.
- With just two ends, a list counts by one. Decimals need a step to be shown.
- A pattern has to be written out twice before the ellipsis, which takes five terms for two steps and
  seven for three. So `1, 2, 4, 5, 7` shows one, and `1, 2, 4, 5` follows no rule.
- A cycle stops the first time that it gets to the endpoint. The alphabet doesn't wrap.

### When a list is ambiguous

The simplest rule wins. A step and a ratio are equally simple, and a pattern is less so. Two terms often
allow both a step and a ratio, as in `1, 10, ..., 1000`. You can write a third term to settle it, or pick
one of the interpretations in the refusal.

Each `Interpretation` has a `preview`, a `description` and a `length`, and `sequence()` gives the sequence
that those show. You can keep one and ask later, and ask as often as you like. The limit that you gave
`parse` still holds, so an interpretation that's longer is shown, but its `sequence()` fails with
`:too_long`.

### Lists that change their rule

| List | Terms |
|-|-|
| `0; 1, 2, 4, ..., 16; inf` | 0, 1, 2, 4, 8, 16, inf |
| `1, 2, ..., 5, 10, ..., 25` | 1, 2, 3, 4, 5, 10, 15, 20, 25 |

A semicolon always separates **parts**. Each is read as a list of its own, and the sequence is their terms
in order, repeats included. Use one for a jump, as from room 112 to room 201.

A part with several ellipses is a **chain**. The terms around each ellipsis are a **stretch**, which means
what it would alone. Neighboring stretches share one written term, which may be any between their ellipses
but the last. If those choices give different results, the chain is ambiguous, so
`1, 2, ..., 10, 20, ..., 80` may go on by tens or double.

To keep a jump from passing as a step, a chain needs a digit in every term, and two terms before its first
ellipsis and between each two. A chain with one meaning is also refused if an ellipsis stands for nothing.

A description covers each stretch, as in `from 1 to 10, add 1 each time; from 10 to 100, add 10 each time`.

The first of several parts that has no meaning gives `:bad_part(number, reason)`, and a chain with none
gives `:bad_chain(reason)`. After those come `:ambiguous` and then `:too_long`, which are both about the
whole list.

## Rarer cases and limits

### Mistakes that aren't noticed

- A step or a ratio needs few terms, so `10, 20, 40, ..., 80` doubles, even if you only left out 30.
- A jump in a chain can look like a step, so `1, 2, ..., 12, 14, ..., 20` goes on by twos. To skip just 13,
  write `1, ..., 12; 14, ..., 20`.
- In a chain that you pick, an ellipsis may stand for nothing. `1, 2, ..., 8, 20, ..., 32` is ambiguous,
  and both of its interpretations end with 8, 20, 32.
- An ellipsis is `...`, `…` or `⋯`. A few look-alikes, such as `..` and `···`, are refused. Others, such as
  `．．．` and `\ldots`, are taken as terms, so `1, 2, ．．．, 9` has four.
- Roman numerals aren't known, so `I, ..., X` is the sixteen letters from I to X.
- A label that looks like a number is one. `12E1` is 120, so `12E1, 12E2, 12E3, ..., 12E5` has `1.2E5`.

### Interpretations that aren't shown

A list with parts or a chain shows at most eight interpretations. A rule that lands on the endpoint again
and again shows only its two shortest sequences. Interpretations that aren't shown can't be picked, and
nothing says that there are more.

### Numbers

- If any written exponent has a leading zero, inferred ones are padded to the fewest digits that a written
  one has. If any has a plus sign, inferred ones of 0 or more get one. Terms with no exponent don't count.
  So `1e-03, 1e-02, 1e-01, ..., 1e+01` has `1e+00`.
- A true minus sign (`−`, U+2212) makes a label, so `−2` has no `number`, and `−2, ..., 2` is refused.
  Write a negative number with `-`.
- Only decimal numbers are counted. Labels are refused if the number that changes is in a run of ASCII
  letters and digits that begins with `0x`, `0b` or `0o`, in either case, as in `0x08, ..., 0x10`. Such
  terms are fine with no ellipsis, as a cycle's words, and in the part of a label that doesn't change.

### Points in labels

- A number with one point and a whole part of 0 is only a fraction, as in `lr=0.8`, unless a letter comes
  directly before it, as in `v0.8`. Any other decimal after a name may also count like a version. So
  `T=1.1, T=1.2, ..., T=1.95` has 95 terms, with `T=1.10` after `T=1.9`.
- `batch16.7z` has the number 16.7, so `batch16.7z, batch32.7z, ..., batch128.7z` adds 16, and doubling the
  16 is never offered.
- A version's terms may have a slip as a counter and show a full pattern as fractions, or the other way
  around. That pattern counts, as it does for any terms that can be understood in two ways.

### Dashes in labels

- A `-` or `+` directly after a digit is never a sign, and a run of digits is never cut in two, so
  `Room 1-01, ..., Room 112` is refused as mixed terms.
- After a letter, the text can't always tell a hyphen from a minus sign. Two bare ends need a step if one
  has a `-` directly after a letter and the other has no sign, as in `img-01.png, ..., img04.png` and
  `UTC-2, ..., UTC2`. With a step shown it's a minus sign, so `UTC-2, UTC-1, ..., UTC2` has five terms. A
  lost hyphen then goes unnoticed if the step leads to that end, as in `img-03, img-02, ..., img01`.

### Languages

- Labels are ordinals if every written one has its right ending (st, nd, rd or th) directly after the
  whole number that changes, with no letter after it, all in lower case or all in upper case. Each
  inferred term then gets its own. Only English endings are known. Any other is copied, so
  `18th, ..., 22th` has a `21th`.
- You may write a cycle's words all in lower case or all in upper case. That other case follows no one
  language, so the Turkish `Nisan` becomes `NISAN`, and not `NİSAN`.

### Time and memory

Parsing takes microseconds for a few written terms, whatever the sequence's length. Put a limit on the size
of text from strangers, and on the time and memory that parsing it may take, since some lists cost more:

- A chain of 200 stretches takes from 3 to 200 ms with up to five terms between its ellipses, ambiguous or
  not. Every pair of neighboring shared terms is tried, so with ten terms that could all be shared, it
  takes 0.4 to 1.5 s.
- A chain of a few terms with exponents near ±9999 takes up to about 0.2 s, however they're spelled.
- A cycle takes time for each of its words, once when it's made and again for each stretch that uses it.
  Many stretches in a large cycle cost memory as well as time. In one of 86,400 words, 200 stretches took
  5 s and 1.8 GB.
- The time for contrived text grows at least with the square of its size. One such list of 2 KB took 3 s,
  and one of 4 KB took 19 s.

## What's proved

The compiler proves these for every call that returns. proved.stet states them about `parse` and the terms
that it gives. A part with no ellipsis counts as a stretch here.

These hold for any list:
- **The limit holds.** A sequence never has more than `max_length` terms, even if you picked it. A list
  with one meaning, or a pick, is only refused for being longer, and the refusal gives its whole length.
  A list that's refused as ambiguous is so at every limit, with the same interpretations.
- **A sequence is its stretches' terms,** in order, with a shared term once. Each stretch keeps its
  written terms as they're spelled. It follows one of the simplest rules that the parser finds for those
  terms as a list of their own, and has exactly that rule's value at every position.
- **A list that's found to be ambiguous gives no sequence until you pick one.** That one has the length
  and the description that you were shown, and comes from the same stretches as its preview.
- **A semicolon changes no meaning.** A list with parts has one meaning exactly when no part is blank
  and each has one meaning alone. Its stretches are then theirs, in order. A refusal for a part names
  the first that has no meaning, with the reason that it would get alone.
- **A chain loses no written term.** It has a stretch for each ellipsis. Each begins with the term that
  the one before ends with, which is never the last between their ellipses. That also goes for each
  interpretation of a list that's one chain.

These hold for a list with no semicolon and at most one ellipsis. Only the last is about a sequence that
you picked.
- **Written terms are kept.** A sequence begins with the terms that the text has before its ellipsis,
  and ends with those after it. Splitting at commas only drops the spaces around them.
- **Nothing drifts.** Each term's `text`, the endpoint's included, stands for exactly the rule's value
  at its position. So it's exactly the term before plus the step, or times the ratio, wrapping around
  in a cycle. A term has a `number` exactly when its text is one, and with that text's exact value.
  `terms()` gives what `get` does, in order.
- **A slip isn't a pattern.** A sequence only follows a pattern that's written out twice before the
  ellipsis. Evenly stepped terms with one dropped or mistyped never pass as one.
- **No rule is missed.** Suppose that a constant step, a constant ratio or the pattern that's written
  out can complete the list, at any length. Then any sequence that you get either has those values or
  follows a simpler rule. So if two of the simplest rules give different values, you get neither.
- **A list that such a rule completes is only refused** as ambiguous, as too long, or as two ends that
  need a step. It's only called ambiguous if the simplest rules complete it with different terms.
- **An ambiguous list shows the simplest ways that were found to complete it, and nothing else.** Ways
  with the same terms are shown once. Each has its true length, and a preview with the written terms and
  up to three more.
- **A picked sequence has the terms of its preview,** as they're spelled there. It begins with those
  before the preview's ellipsis and ends with those after it, and if there's none, it has no others.

### Where the proofs stop

- A chain's sequence is proved to be one way to complete it. It's only tested that an ambiguous chain is
  noticed, that a chain's text is split into the right terms, and that the right chains are refused.
- For a list with parts or a chain, it's only tested that the right interpretations are shown, that
  they're made of the list's own parts, and that each preview has its sequence's terms.
- An accepted list with one ellipsis and no semicolon is proved to be described from the rule that its
  terms follow. The wording is only tested, and so is the whole description of parts or a chain.
- What's proved of rules and slips holds for each kind of term that the parser takes yours to be, such as
  fractions or a version's counter, and not for a kind that it doesn't try. It's proved to recognize
  numbers, letters and a cycle's words as you gave them. Finding the number in a label, recognizing a
  cycle's words in another case, and choosing an ordinal's ending are only tested.
- "No rule is missed" and the point after it suppose that the package `big` finds greatest common divisors
  correctly, which it only tests. They count in the list's smallest decimal place, and don't cover:
  - a ratio of 0, or any rule but counting by one if just two ends are written
  - a rule that leaves the alphabet, or takes a label below zero when no written one is
  - counting `v1.1, v1.2` like a version, where all the written terms have as many digits after the point
  - a cycle's arrivals after its first, which only matter for a step of 0.

The program checks a few things on every call instead, and panics if one is false. Those are the indexes
and sums that aren't proved safe, and that each inferred term exists: it's a whole count of the list's
smallest decimal place, and isn't past z or below a label's zero.

## What's only tested

The tests compare the package with slow, simple versions of it:
- One is run on every short list from a few terms, and on generated longer ones. Those have numbers,
  labels with and without decimals, letters and cycles. They also have terms of two kinds at once: in two
  cycles, in a cycle and the alphabet or the numbers, or both fractions and versions.
- Another writes out every choice of shared terms in parts and chains. It says which chains are accepted,
  refused or ambiguous, which choice is described, and which interpretations are shown.
- Picking each interpretation has to give the terms that those versions have for it.
- Two long stretches are compared by a few of their terms, which has to give the same answer as comparing
  all of them. core/spelling.stet says why it should.

Other tests check that:
- Descriptions are true. A test follows each one through the terms, for the sequences, interpretations
  and refusals of the lists above, and for generated steps and ratios.
- Putting `lr=` before decimals that rise or fall between 0 and 1 changes no value and no refusal.
- The right labels are refused for being in another base.
- Ordinals are counted as other labels are, and each gets its right ending.
- A `-` or a `+` is a sign just where it should be, and swapping two bare ends doesn't change whether
  they're refused.
- A letter, a bracket, a symbol or a space before a label's number is treated alike in any script.
- Well-formed text is split into its terms, mistyped ellipses are noticed, and the right pairs of ends need
  a step.
- Inferred terms have the right padding and style, and `to_float()` and the words of messages are right.
- Parsing ends, a long sequence costs nothing until it's read, a short chain is answered within a second,
  and no text causes a panic.
