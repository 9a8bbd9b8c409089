# Reviews

## 2027-01-08, at 6e42913

**No bug found.** Question 1 below is the nearest thing to one.

Tried, through callers that aren't committed:
- README.md's example and `==` on interpretations, from another package. About 240 lists by hand:
  versions, dates, addresses, signs, padding, exponents, odd ellipses and overlapping cycles.
- 20,000 generated chains with mixed spellings, against a separate model that joins every choice of
  single stretches. Every interpretation was picked and compared with its length, description and
  preview. About 230 chains were too long to compare.
- About 40,000 lists built from a known answer, about 100,000 with and without `lr=`, and 400,000 odd
  texts, none of which panicked. The known answer was only missing for the reasons in questions 3 and 7.
- A sequence of 2^56 terms, a limit of 0, 300,000 written terms or parts, 5,000 ambiguous parts,
  exponents of ±9999, and `to_float()` and `to_int()` at their edges.

### For the owner to decide

Each of these was seen, follows from a rule or a gap that's written down, and could hurt a user.

1. **Should a label's whole number be able to double when a point and a digit follow it?**
   `batch16.7z, batch32.7z, ..., batch128.7z` is accepted with eight terms, from `batch48.7z` on by 16.
   With `.zip` it's ambiguous, since doubling fits too. Writing more doesn't help:
   `batch16.7z, batch32.7z, batch64.7z, ..., batch512.7z` is refused as following no rule. The same goes
   for `.1.log` and `.4bit`. You settled that such labels are decimals (16.7) when they need a step, so
   this isn't listed as a bug. If 16 is also a reading, it breaks rules 3 and 5 of NOTES.md.
2. **Should a pick be able to hide a jump?** `1, 2, ..., 9, 20, ..., 31` is refused, because its second
   ellipsis stands for nothing, and the message suggests a semicolon. `1, 2, ..., 8, 20, ..., 32` has the
   same fault, but is called ambiguous, and both picks end 8, 20, 32. Nothing suggests a semicolon.
   NOTES.md allows this, while README.md says that no ellipsis of a chain may stand for nothing.
3. **Should a caller be told that interpretations were left out?** They can't be picked. With a limit of
   1000, `1, 2, ..., 1048576; 2, 4, ..., 16; 2, 4, ..., 16; 2, 4, ..., 16` shows eight of its sixteen,
   and every pick fails as too long. The eight that double in the first part would all fit. And
   `1, 1, 1, 2, 2, 2, 3, ..., 4` offers one 4 or two, but not the three that most people would mean.
4. **Should more look-alikes of an ellipsis be refused?** `1, 2, ．．．, 9` is accepted as four terms, and
   so are the same with `。。。`, `⋅⋅⋅` (U+22C5), `⋮` and `\ldots`.
5. **Should a sweep with a mistyped end still count as a version?** `lr0.1, lr0.2, ..., lr0.75` gives 75
   terms, with `lr0.10` after `lr0.9`, as README.md's `T=1.95` does. The other way around, the equation
   numbers `(1.1), (1.2), ..., (1.30)` give three terms and not 30.
6. **Should large input be refused, or cost less?** A chain with two runs of consecutive numbers between
   its ellipses took 0.8 s with 100 in each, 6 s with 200, and 38 s with 400 (4.3 KB), where README.md's
   example of 4 KB took 8 s. And 200 parts of 120 terms, in a cycle of 86,400 words, took 7 to 9 s and
   1.9 GB to parse. README.md warns of that time, but not of the memory.
7. **Should a label's ban on negative numbers settle an ambiguity?** `5, 3, 4, 2, 3, ..., 0` is
   ambiguous, and with `x=` before each term it's accepted, since the longer way passes -1.
8. **Should an inferred zero get a plus sign?** `-02:00, ..., +02:00` has `00:00` between `-01:00` and
   `+01:00`. A test expects that of `UTC0`, but NOTES.md says "a plus sign if any has one".
