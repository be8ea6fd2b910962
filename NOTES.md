# Notes

## Open questions about the spec
None.

## Rules that must always hold
1. No real audience that fits my counts falls outside a bound that I'm shown.
2. Each bound comes with a weighted sum of my counts that proves it, and is that sum rounded inward to a whole number. No other weighted sum gives a tighter bound.
3. A bound is called attainable just when my report shows an audience of whole people that fits every count and meets the bound exactly. No audience in my report is nearer to a bound than the one shown under it.
4. If my counts contradict each other, they're named, and no question is answered. If the search for whole people gives up, I'm told that first.
5. Counts that some real audience fits are never called contradictory.
6. A line that can't be read is refused, and never skipped or guessed at.
7. If I carry out a listed study and add its results as counts, whatever they are, the question's new range is no wider than was promised, unless the counts now contradict each other.
8. Each listed promise comes with an upper and a lower sum that prove it. No such pair proves a smaller promise for that study, and no study that's ranked lower or left out promises less.
9. `--brief` prints just what the full report has before its evidence. Nothing else leaves out a sum or an audience.
10. `--percent` changes only the figures before the evidence, and their units. It works each one out from the whole number of people, and rounds bounds outward, and widths and promises up, so no real audience falls outside a percentage either.

## Other rules
- A channel's or a study's name is one word of letters, digits, `-`, `_` and other non-ASCII characters, and its case matters. It can't be a word that begins or joins a phrase, such as `not` or `reached`. A study may have the same name as a channel.
- A channel needn't have a total, and a group may be counted more than once.
- A count may be of any size. Its commas, if it has any, have to separate thousands.
- `not a or b` and `a and only b` are refused until they have parentheses, since people read them in different ways. `not a and b` negates just `a`.
- A phrase can be nested 1,000 deep.
- A line ends with LF or CR LF. Any other line break inside one is refused, even in a comment: a lone CR, a vertical tab, a form feed, U+0085, U+2028 or U+2029.
- Only the first line that can't be read is reported.
- A question that's asked twice in the same words is answered once. Those from `--ask` come after the file's.
- A contradiction that's shown by a negative sum names each count that such a sum needs, even if fewer of them would rule out whole people.
- Mending one contradiction may bring out another, since a count is named in only one.
- The pairs that stand in for missing studies go by their first channel, and then their second, so `a and d` comes before `b and c`.
- Studies are chosen and ranked by their promises in whole people, so two that round down to the same number are a tie. With `--percent`, a listed promise may therefore print the same as the width, or as the next promise.
- Counts that only imply the market's size don't give it, such as `reached` with `not reached`, or a `<=` and a `>=` of the same number.
- If the search gives up and there's no market, `--percent` is refused, and the warning isn't printed.
- The same input always gives the same report.
