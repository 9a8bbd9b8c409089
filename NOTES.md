# Notes

## Rules that must always hold
1. Every term that I wrote is in the sequence, in order, and the last one ends it.
2. The terms in between follow the described rule exactly. Nothing is rounded, however long the list.
3. If equally simple rules, or a chain's choices of shared terms, complete my list with different terms,
   I'm shown the interpretations, and given no sequence until I pick one.
4. The sequence that I pick is the one that I was shown, with the same length, the same description and
   the terms of its preview.
5. However many stretches I write, and whatever I pick, I never get more terms than my limit. The limit
   never decides what a list means, and a long sequence costs nothing until I read it.
6. If my list has one ellipsis, and one simplest rule fits it within my limit, I get its sequence.
7. No text crashes the parser, and a chain of a few short terms is answered within a second, however its
   numbers are spelled and however far off its end is.
8. If I drop or mistype one term of an evenly stepped list, it never passes as a pattern, in the
   reading in which it was even.
9. If my plain decimals lie between 0 and 1, and only rise or only fall, putting `lr=` before each
   doesn't change which values I get, or whether I'm refused.
10. Putting a semicolon between two lists that aren't blank never changes what either means.
11. With no cycles, swapping two bare ends never changes whether they're refused.

## Other rules
These are the ones that neither SPEC.md nor README.md gives.

### Splitting the text
- The commas beside an ellipsis are optional. In a longer run of dots, the first three are the ellipsis.
- A comma always separates terms, so `1,000` is two of them. Spaces around a term are dropped.
- A blank list has no terms, but a blank part is refused as an empty term.
- A list with no ellipsis is refused if a term has what looks like a mistyped one: `‥`, or two points or
  two middle dots (`·` or `・`) with nothing or only spaces of any kind between them. A path's `../` doesn't
  count. The refusal shows the three ways to write an ellipsis, and quotes the term.

### Finding the rule
- The rule comes from the terms before the ellipsis. If there's only one, the first two after it give
  the step or the ratio.
- A pattern with fewer steps is simpler. Only the shortest that the terms show is tried, so that a longer
  one can't hide a mistyped endpoint.
- Outside a chain, an ellipsis may stand for nothing, so `1, 2, ..., 3` is accepted, and `1, 2, ..., 4`
  is ambiguous, since doubling fits it too.
- Outside a cycle, a rule that lands on the endpoint twice is ambiguous, as in `1, 1, 2, 2, 3, ..., 4`.
  So is a step of 0 in a cycle.
- Nothing is multiplied by 0, so `5, 0, ..., 0` is refused.
- Two bare ends need a step if they can be read as decimals, as `part1.7z, ..., part4.7z` and
  `.-2, ..., .223` can. Being a cycle's words doesn't let them off, nor ends that may have lost a hyphen.

### Numbers and labels
- Inferred numbers get the padding and the decimal places that all of the written ones have, and an
  exponent if the first has one. Positive ones get a plus sign if any written one has it.
- An exponent runs from -9999 to 9999, since a few bytes could otherwise ask for any amount of memory.
  A term with a larger one counts as a label. A number that's written out in full has no limit.
- Labels differ in exactly one number, and in its ending if they're ordinals. The rest is copied. A label
  only gets a negative number if a written one has one.
- An ordinal may have a sign or padding, or be a version's counter, as in `v1.21st`, and then that
  version's fraction gets the same endings. Other decimals aren't ordinals.
- A description of ordinals has the ending that all of their terms share, or else `th`, as in `"#th Ave"`.
- Where the digits after a point may be a fraction or a counter, the endpoint decides. Otherwise the list
  is ambiguous, as `x=1.2, x=1.4, ..., x=1.8` is, since doubling the counter fits it too.
- `.8`, `00.8` and `-0.8` have a whole part of 0, as `0.8` does. `app-0.8`, `log.0.8` and `§0.8` are only
  fractions.
- A point just before a label's digits is part of its number, as in `$.50`, unless it ends a word or a
  bracket, as in `log.1` and `(a).1`.
- A letter or a digit beside a label's number may be of any script, except in the rule for other bases.
  Names and words are made of the letters and numerals of any script, and `§`, `¶` and `№`. Any other
  symbol, such as `€` or an emoji, is read as `$` is.

### Letters and cycles
- Letters are a to z or A to Z, all in one case.
- A cycle has no priority over other cycles, letters, labels or numbers, so with a cycle of `1st` to `4th`,
  `4th, ..., 2nd` is ambiguous. Readings that give the same terms count as one.
- With no step shown, a cycle goes forward. If two of its words differ just in case, they can only be
  written as given. A cycle that's empty or repeats a word is refused when it's made.

### Parts and chains
- Every choice of shared terms counts equally, however simple its rules, and results differ even as `1`
  and `1.0` do. Of choices that give the same terms, the one that's described is the one whose shared terms
  come earliest, from the left.
- A stretch or a part that lands on its end again and again counts as its two shortest sequences.
- A chain is refused, with a message that suggests a semicolon, for the first of these:
  1. It has an empty term.
  2. No choice gets past an ellipsis, or fewer than two terms stand between it and the next. The first
     such ellipsis is named. That covers a chain that begins or ends with an ellipsis.
  3. A term has no digit from 0 to 9.
  4. Only one term stands before its first ellipsis.
  5. It has one meaning, and an ellipsis stands for nothing in that.
- Parts count from 1, and so do the ellipses of each part.
- A part with no ellipsis is described as `the terms as written`.

### Interpretations
- No two interpretations have the same terms. A preview keeps the semicolons, and writes out up to three
  terms for each ellipsis.
- An interpretation gives its sequence without the text or the cycles, and asking one changes nothing
  about the others.
- A list has equal interpretations (`==`) at every limit. Two that look alike but give different terms
  aren't equal.
