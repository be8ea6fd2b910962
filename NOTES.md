# Notes

## Open questions about the spec
- A bound that's rounded inward may still be out of reach of whole people. The spec wants a weighted sum for every bound, so such a bound stays as it is, and just isn't called attainable.
- Counts can fit fractions of people, and yet no whole ones. That's treated as a contradiction. Deciding it can take exponential time, so the search for it has a budget, and the report says so when that runs out.

## Rules that must always hold
1. No real audience that fits my counts falls outside a bound that I'm shown.
2. Each bound comes with a weighted sum of my counts that proves it, and is that sum rounded inward to a whole number.
3. No other weighted sum of my counts gives a tighter bound.
4. A bound is only called attainable if I'm shown an audience of whole people that fits every count and meets the bound exactly.
5. If my counts contradict each other, they're named, and no question is answered.
6. Counts that some real audience fits are never called contradictory.
7. A line that can't be read is refused, and never skipped or guessed at.
