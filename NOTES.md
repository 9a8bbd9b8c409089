# Notes

## Open questions
None.

## Rules that must always hold
1. Every term that I wrote is in the sequence, in order, and the last one ends it.
2. The terms in between follow the described rule exactly. Nothing is rounded, however long the list.
3. If two equally simple rules fit my list and give different terms, I'm shown both, and given neither
   until I pick one.
4. I never get more terms than my limit, even by picking, and my limit never decides what a list means.
5. If my list has one ellipsis, and one simplest rule fits it within my limit, I get its sequence.
6. A long sequence costs nothing until I read it, and no text crashes the parser.
7. If I drop or mistype one term of an evenly stepped list, it never passes as a pattern, in the
   reading in which it was even.
8. If my plain decimals lie between 0 and 1, and only rise or only fall, putting `lr=` before each
   doesn't change which values I get, or whether I'm refused.
9. Putting a semicolon between two lists that aren't blank never changes what either means.
10. If my chain can be completed in two ways, I'm given neither until I pick one, whatever my limit.
11. However many stretches I write, I never get more terms than my limit, and long ones cost nothing
    until I read them.
12. The sequence that I get from an interpretation is the one that it showed me, with the same length,
    the same description and the terms of its preview.
13. Until I pick, an ambiguous list gives me no sequence.
14. With no cycles, swapping two bare ends never changes whether they're refused.
15. A chain of a few short terms is answered within a second, however its numbers are spelled and
    however far off its end is.

## Other rules
- An ellipsis is `...`, `…` or `⋯`, and the commas beside it are optional.
  In a longer run of dots, the first three are the ellipsis.
- Outside a chain, an ellipsis may stand for nothing, so `1, 2, ..., 3` is accepted, and `1, 2, ..., 4`
  is ambiguous, since doubling fits it too.
- A comma always separates terms, so `1,000` is two of them. Spaces around a term are dropped.
- A list with no ellipsis is taken as written, within the limit, and a blank one has no terms. It's
  refused if a term has what looks like a mistyped ellipsis: `‥`, or two points or two middle dots (`·`
  or `・`) with nothing or only spaces of any kind between them. A path's `../` is fine, and so is `N·m`.
  The refusal shows the three ways to write an ellipsis, and quotes the term.
- Written terms keep their spelling. Inferred numbers get the padding and the decimal places that all
  of the written ones have, a plus sign if any has one, and an exponent if the first has one.
- An exponent runs from -9999 to 9999, since a few bytes could otherwise ask for any amount of memory.
  A term with a larger one counts as a label. A number that's written out in full has no limit.
- The rule comes from the terms before the ellipsis. If there's only one, the first two after it give
  the step or the ratio.
- A rule is simpler if it needs fewer numbers. A constant step and a constant ratio need one each, so
  `2, 4, ..., 64` is ambiguous. A pattern needs one for each step.
- Two bare ends count by one, unless they can be read as decimals. So `part1.7z, ..., part4.7z` needs a
  step, and so do `.-2, ..., .223` and `f/1.4, ..., f/8`, even with a cycle of f-stops.
- Where a digit or a letter before a sign matters, it may be of any script. Ends that may have lost a
  hyphen after a letter need a step even if they're a cycle's words. After `§` or a bracket, they don't.
- Only the shortest pattern that those terms show is tried, so that a longer one can't hide a mistyped
  endpoint.
- A slip in one reading may be a full pattern in another. `v1.0, v1.5, v1.10, v1.6, v1.20, ..., v1.30`
  may have 6 for 15, but as fractions it shows a pattern twice, and is accepted.
- Outside a cycle, a rule that lands on the endpoint twice is ambiguous, as in `1, 1, 2, 2, 3, ..., 4`,
  and its two shortest sequences are shown. So is a step of 0 in a cycle.
- A cycle stops at its first arrival, also under a pattern, so `Mon, Mon, Tue, Tue, Wed, ..., Thu` has
  one Thu.
- Nothing is multiplied by 0, so `5, 0, ..., 0` is refused.
- Letters are a to z or A to Z, all in one case.
- Labels differ in exactly one number, and in its ending if they're ordinals. The rest is copied. A label
  only gets a negative number if a written one has one.
- An ordinal may have a sign or padding, or be a version's counter, as in `v1.21st`, and then that
  version's fraction gets the same endings. Other decimals aren't ordinals. The letter that mustn't follow
  an ending may be of any script.
- A description of ordinals has the ending that all of their terms share, or else `th`, as in `"#th Ave"`.
- After a name, the digits that follow a point may be a fraction or a counter, so `v1.8, v1.9` can lead
  to `v2.0` or to `v1.10`. The endpoint decides, or else the list is ambiguous, as
  `x=1.2, x=1.4, ..., x=1.8` is, since doubling the counter fits it too.
- With a whole part of 0 they're only a fraction, unless a letter of any script comes directly before
  the number. `.8`, `00.8` and `-0.8` have that whole part too. `app-0.8`, `log.0.8` and `§0.8` are
  only fractions.
- A point just before a label's digits is part of its number, as in `$.50`, unless it ends a word or a
  bracket, as in `log.1` and `(a).1`.
- The rule for other bases is literal, so `1.0.0b1, ..., 1.0.0b4` is refused. A `_` or a point ends the
  run, so `0b0000_0000, ..., 0b0000_0011` and `0x1.8, 0x1.9, ..., 0x1.12` count in decimal.
- `0x08, ..., 0x0F` is refused as mixed terms, and not for its base, since no one run of digits changes.
- Names and words are made of the letters and numerals of any script, and `§`, `¶` and `№`. Any other
  symbol, such as `€` or an emoji, is read as `$` is.
- A cycle has no priority over other cycles, letters, labels or numbers, so with a cycle of `1st` to `4th`,
  `4th, ..., 2nd` is ambiguous. Readings that give the same terms count as one.
- A cycle's words may be written as given, all in lower case or all in upper case, but only as given
  if two of them differ just in case. With no step shown, it goes forward. A cycle that's empty or
  repeats a word is refused when it's made.

### Parts and chains
- A semicolon always separates parts. Each is read as a list of its own, and the sequence is their terms
  in order, repeats included. A blank part is refused as an empty term.
- A part with several ellipses is a chain, with a stretch for each. Neighbors share one written term,
  which may be any between their ellipses but the last, and appears once.
- A stretch means what it would alone, spelling included. Every choice of shared terms counts equally,
  however simple its rules, and the chain is ambiguous if two results differ, even as `1` and `1.0` do.
- A stretch or a part that lands on its end again and again counts as its two shortest sequences.
- A chain is refused, with a message that suggests a semicolon, for the first of these:
  1. It has an empty term.
  2. No choice gets past an ellipsis, or fewer than two terms stand between it and the next. The first
     such ellipsis is named. That covers a chain that begins or ends with an ellipsis.
  3. A term has no digit from 0 to 9.
  4. Only one term stands before its first ellipsis.
  5. It has one meaning, and an ellipsis stands for nothing in that.
- A list is refused for its first part with no meaning, or else as ambiguous, or else as too long. Parts
  count from 1, and so do the ellipses of each part. The last two refusals are about the whole list.
- With parts or a chain, up to eight interpretations are shown, no two with the same terms. A preview
  keeps the semicolons, and writes out up to three terms for each ellipsis.
- With parts or a chain, a description has `from FIRST to LAST, RULE` for each ellipsis and `the terms as
  written` for each part with none, joined by `; `. Of choices that give the same terms, it's of the one
  whose shared terms come earliest, from the left. So is an interpretation's.

### Picking an interpretation
- An interpretation gives its sequence without the text or the cycles, at any time and as often as it's
  asked. Asking one changes nothing about the others.
- It keeps the limit that its list was parsed with, and a longer one is refused as too long when it's
  asked. That's the only refusal, so in a chain that I pick, an ellipsis may stand for nothing.
- A list has equal interpretations (`==`) at every limit. Two that look alike but give different terms
  aren't equal.
