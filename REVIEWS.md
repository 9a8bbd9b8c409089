# Reviews

## 2027-01-08, at 6e42913

**No bug found.** Question 1 below is the nearest thing to one.

Tried, through callers that aren't committed:
- README.md's example and `==` on interpretations, from another package. About 240 lists by hand:
  versions, dates, addresses, signs, padding, exponents, odd ellipses and overlapping cycles.
- 20,000 generated chains with mixed spellings, against a separate model that joins every choice of
  single stretches. Every interpretation was picked and compared with its length, description and
  preview. About 230 chains were too long to compare.
- About 40,000 lists built from a known answer, about 100,000 with and without `lr=`, and 400,000 odd
  texts, none of which panicked. The known answer was only missing for the reasons in questions 3 and 7.
- A sequence of 2^56 terms, a limit of 0, 300,000 written terms or parts, 5,000 ambiguous parts,
  exponents of ±9999, and `to_float()` and `to_int()` at their edges.

### For the owner to decide

Each of these was seen, follows from a rule or a gap that's written down, and could hurt a user.

1. **Should a label's whole number be able to double when a point and a digit follow it?**
   `batch16.7z, batch32.7z, ..., batch128.7z` is accepted with eight terms, from `batch48.7z` on by 16.
   With `.zip` it's ambiguous, since doubling fits too. Writing more doesn't help:
   `batch16.7z, batch32.7z, batch64.7z, ..., batch512.7z` is refused as following no rule. The same goes
   for `.1.log` and `.4bit`. You settled that such labels are decimals (16.7) when they need a step, so
   this isn't listed as a bug. If 16 is also a reading, it breaks rules 3 and 5 of NOTES.md.
2. **Should a pick be able to hide a jump?** `1, 2, ..., 9, 20, ..., 31` is refused, because its second
   ellipsis stands for nothing, and the message suggests a semicolon. `1, 2, ..., 8, 20, ..., 32` has the
   same fault, but is called ambiguous, and both picks end 8, 20, 32. Nothing suggests a semicolon.
   NOTES.md allows this, while README.md says that no ellipsis of a chain may stand for nothing.
3. **Should a caller be told that interpretations were left out?** They can't be picked. With a limit of
   1000, `1, 2, ..., 1048576; 2, 4, ..., 16; 2, 4, ..., 16; 2, 4, ..., 16` shows eight of its sixteen,
   and every pick fails as too long. The eight that double in the first part would all fit. And
   `1, 1, 1, 2, 2, 2, 3, ..., 4` offers one 4 or two, but not the three that most people would mean.
4. **Should more look-alikes of an ellipsis be refused?** `1, 2, ．．．, 9` is accepted as four terms, and
   so are the same with `。。。`, `⋅⋅⋅` (U+22C5), `⋮` and `\ldots`.
5. **Should a sweep with a mistyped end still count as a version?** `lr0.1, lr0.2, ..., lr0.75` gives 75
   terms, with `lr0.10` after `lr0.9`, as README.md's `T=1.95` does. The other way around, the equation
   numbers `(1.1), (1.2), ..., (1.30)` give three terms and not 30.
6. **Should large input be refused, or cost less?** A chain with two runs of consecutive numbers between
   its ellipses took 0.8 s with 100 in each, 6 s with 200, and 38 s with 400 (4.3 KB), where README.md's
   example of 4 KB took 8 s. And 200 parts of 120 terms, in a cycle of 86,400 words, took 7 to 9 s and
   1.9 GB to parse. README.md warns of that time, but not of the memory.
7. **Should a label's ban on negative numbers settle an ambiguity?** `5, 3, 4, 2, 3, ..., 0` is
   ambiguous, and with `x=` before each term it's accepted, since the longer way passes -1.
8. **Should an inferred zero get a plus sign?** `-02:00, ..., +02:00` has `00:00` between `-01:00` and
   `+01:00`. A test expects that of `UTC0`, but NOTES.md says "a plus sign if any has one".

## 2027-01-08, a second review, at 6d747d1

**Two bugs found.** Both show in the demo, with its limit of 1000.

### Bugs

1. **A hyphen between two digits is read as a minus sign, and the endpoint's number is cut in two.**
   - **Input:** `Room 1-01, ..., Room 112`, where the end has lost its hyphen.
   - **Right answer:** a refusal as mixed terms, which `Room 112, ..., Room 1-01` gets. NOTES.md says that
     labels differ in exactly one number, and the rest is copied. The first end has two numbers, 1 and
     01, and the second has one, 112.
   - **What it did:** it gave 14 terms with no warning, `Room 1-01, Room 100, Room 101` and so on, described
     as `in "Room 1#", add 1 each time`.
   - **More of the same:** `1-10, ..., 100` gives `1-10, 1-09, 1-08` down to `1-01, 100`, also as "add 1",
     while `1-10, ..., 200` is refused. `2027-01, ..., 202712` has a `202700`, `1.2-1, ..., 1.25` goes on
     with `1.20`, and `1+1, ..., 15` has five terms. It can spoil a list with no slip, too: with the cycle
     `1-9, 10-49, 50-99, 100`, the list `1-9, ..., 100` is called ambiguous, against `1-9, 1-8, 1-7, ...`.
2. **A chain of under 50 bytes can take minutes, and nearly 900 MB, to be refused as too long.**
   - **Input:** `.5, .6, ..., .9, 1.0, 1.1, 1.2, 1.3, ..., 1e9999`, which is 48 bytes.
   - **Right answer:** the same refusal, at once. Rules 6 and 11 of NOTES.md say that a long sequence costs
     nothing until it's read, and the exponent is one that NOTES.md allows.
   - **What it did:** it took 246 s and 887 MB. Without `1.2, 1.3` it took 65 s, and that list took 0.01 s
     when it was written with `0.5`, `0.6` and `0.9`. `+5, +4, ..., +0, -1, -2, ..., -1e9999` took 37 s.
   - **Who meets it:** it takes a huge end (`1e308` took 0.04 s, and `1e3000` took 4 s), so the harm is to
     a form that takes text from strangers. You let contrived text be as slow as README.md says, but that's
     3 s for 2 KB, and no usable limit on size keeps these out.

### What was tried

Through callers that aren't committed, with nothing else found:
- 20,000 generated chains of patterns, versions, signed labels, and the words of six overlapping cycles
  with digits, against a model that joins every choice of single stretches. Each pick's terms and
  description were compared.
- 200,000 pairs of odd labels as two ends, in both orders. Those that were accepted in only one order
  were like bug 1, or had a sign directly after a point, as `.-2, ..., .223` has.
- About 60 lists by hand: labels with exponents, signs and fractions, and cycles of one word, with an
  empty word, with points in their words, and in Turkish.
- Reading every term of long lists (a million inferred, 200,000 written, a cycle of 86,400), patterns of
  5,000 steps, and 200 stretches in nine spellings, which took at most 0.3 s.
- 2,000 tasks picking from the same eight interpretations.

### For the owner to decide

These are numbered on from the first review's, which are still open.

9. **Should a hyphen after a word be a minus sign when only one end has it?** `img-01.png, ..., img04.png`
   gives six terms, with `img00.png` and `img01.png`, and `row1, ..., row-5` counts down through `row0`.
   That's likelier a slip than meant, but `UTC-2, ..., UTC2` has the same shape, so it isn't part of bug 1.
10. **Should Roman numerals be noticed?** `I, ..., X` gives the 16 letters from I to X, with no warning.
11. **Should a label that looks like an exponent be a number?** The seats `12E1, 12E2, 12E3, ..., 12E9`
    go on with `1.2E5`, and not `12E4`. There are nine terms either way, so the length doesn't show it.
12. **Should a cycle's other case be the caller's to give?** With the Turkish months, `OCAK, ..., MAYIS`
    has `NISAN` for `NİSAN`, and a written `NİSAN` is refused as unknown.
13. **Should the ticket's second for 200 stretches hold in a large cycle?** In the 1,440 minutes of a day,
    they took 0.13 s with two terms between their ellipses, and 1.6 s with five.
