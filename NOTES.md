# Notes

## Open questions about the spec
None.

## Rules that must always hold
1. No real audience that fits my counts falls outside a bound that I'm shown, in people or as a percentage.
2. Each bound comes with a weighted sum of my counts that proves it, and is that sum rounded inward to a whole number. Only `--brief` leaves the sums out. A percentage is worked out from that whole number.
3. No other weighted sum of my counts gives a tighter bound.
4. A bound is only called attainable if I'm shown an audience of whole people that fits every count and meets the bound exactly.
5. If my counts contradict each other, they're named, and no question is answered. If the search for whole people gives up, I'm told that first.
6. Counts that some real audience fits are never called contradictory.
7. A line that can't be read is refused, and never skipped or guessed at.
8. If I carry out a listed study and add its results as counts, whatever they are, the question's new range is no wider than was promised, unless the counts now contradict each other.
9. Each listed promise comes with an upper and a lower sum that prove it, unless I ask for `--brief`. No such pair proves a smaller promise for that study, and no study that's ranked lower or left out promises less.
10. Studies never change a bound, and without `--next` they add nothing to the report.
11. Without `--percent`, a count of the market is a count like any other, and none is needed.
12. Where my questions are answered with `--percent`, only the figures before the evidence and their units differ from the report without it.
13. No audience in my report is nearer to a bound than the one shown under it, so a bound that any of them meets is called attainable.
14. `--brief` prints just what the full report has before its evidence.
15. `--percent` rounds bounds outward, and widths and promises up. One person in three is `at least 33.3%, at most 33.4%`, and `0.0 points wide`.

## Other rules
- A bound that's rounded inward stays as it is, even if whole people may not meet it. It's then unconfirmed.
- Counts that fit fractions of people, and yet no whole ones, are a contradiction. The search for that has a budget. When it gives up, the program warns, answers and exits with 0, though the counts may contradict each other.
- A channel's name is one word of letters, digits, `-`, `_` and other non-ASCII characters, and its case matters. It can't be a word that begins or joins a phrase, such as `not` or `reached`.
- A study's name follows the same rule, so it can't be `reached` either. It may be the same as a channel's.
- The pairs that stand in for missing studies go by their first channel, and then their second, so `a and d` comes before `b and c`.
- Studies are ranked by their promises in whole people, so two that round down to the same number are a tie.
- With `--percent`, a width is the range in people over the market, and not the gap between the two rounded percentages, which may be 0.1 more. That width is what a promise limits.
- With `--percent`, studies are still chosen and ranked in people, so a listed promise may print the same as the width, or as the next promise.
- Counts that only imply the market's size don't give it, such as `reached` with `not reached`, or a `<=` and a `>=` of the same number.
- If the search gives up and there's no market, `--percent` is refused, and the warning isn't printed.
- A channel needn't have a total, and a group may be counted more than once.
- A count may be of any size. Its commas, if it has any, have to separate thousands.
- `not a or b` and `a and only b` are refused until they have parentheses, since people read them in different ways. `not a and b` negates just `a`.
- A phrase can be nested 1,000 deep.
- A line ends with LF or CR LF. Any other line break inside one is refused, even in a comment: a lone CR, a vertical tab, a form feed, U+0085, U+2028 or U+2029.
- Only the first line that can't be read is reported.
- A question that's asked twice in the same words is answered once. Those from `--ask` come after the file's.
- A contradiction names no count that it doesn't need, unless the search gives up on the rest.
- A contradiction that's shown by a negative sum names each count that such a sum needs, even if fewer of them would rule out whole people.
- When there are several contradictions, no count is named in two. So mending one may bring out another.
- The same input always gives the same report.
