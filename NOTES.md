# Notes

## Open questions
- **Which rules are equally simple?** We count the numbers that a rule needs. A constant step and a
  constant ratio need one each, so `2, 4, ..., 64` is ambiguous. A pattern needs one for each step.
- **May an ellipsis stand for nothing?** We say yes, so `1, 2, ..., 3` is accepted. The price is that
  `1, 2, ..., 4` is ambiguous, since doubling fits it too.
- **When does a cycle stop?** It passes its endpoint on every lap. We stop at the first arrival, or
  the spec's `Mon, Wed, ..., Sun` would be ambiguous.
- **Does `1, ..., 10` show a step?** We take it to count by one, as people do.

## Rules that must always hold
1. Every term that I wrote is in the sequence, in order, and the last one ends it.
2. The terms in between follow the described rule exactly. Nothing is rounded, however long the list.
3. If two equally simple rules fit my list and give different terms, I'm shown both and given neither.
4. I never get more terms than my limit, and my limit never decides what a list means.
5. If one simplest rule fits my list within my limit, I get its sequence.
6. A long sequence costs nothing until I read it, and no text crashes the parser.
