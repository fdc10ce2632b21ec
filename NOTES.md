# Notes

## Open questions
- **Should a series take fractional values?** SPEC.md only promises exactness for whole numbers, and doesn't say whether others are allowed. For now a value is any Int, and a caller scales a fractional reading first (21.5 degrees as 215 tenths).
- **Do the unfinished sums count against the budget?** For now they don't: the budget counts differences alone. There's at most one such sum at each scale, and the total couldn't be exact without them.
- **Should `overview(0)` give no spans?** For now it panics, even on an empty series, so `overview(synopsis.size)` panics until a value has been added. It could return an empty list instead, but a count of 0 that was a mistake would then hide the whole series without a word.

## Rules that must always hold
1. The overall sum is exactly the sum of what I added, whatever my budget is.
2. If my budget is large enough, I get every value back exactly.
3. No difference that was discarded outweighs one that was kept, once each is squared and divided by the number of values that it spans.
4. The synopsis never keeps more differences than my budget, and discards none while it has room.
5. The squared error that I'm told is the real one: the sum of (value - estimate)² over my whole series.
6. My series can be any length, and no answer depends on a value that I didn't add.
7. The answers agree with each other: a range's sum, or a span of an overview, is the sum of the estimates in it.
8. Beside my budget, the synopsis holds at most one unfinished sum at each scale.
9. No series of Ints makes the synopsis panic, until it's too long to count in an Int. Nor does any question about it, apart from an overview of fewer than one span.
10. My own arithmetic on Fractions gives the exact answer whenever a Fraction can hold it, and never a wrong one.

## Other rules
- Of two details that weigh the same, the one whose middle comes earlier is kept.
- Estimates aren't clamped. With a small budget, one can lie outside the range of the values, or even of an Int.
- In an overview of `count` spans, span `i` starts at `size * i / count`, rounded down. An empty series has no spans.
- `Fraction.round` takes a half to the even number. `Fraction.to_int` is none unless the number is whole and fits in an Int.
- A negative budget, or an overview of fewer than one span, is the caller's mistake: it's refused when the program is built, or else it panics.
