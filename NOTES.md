# Notes

## Open questions
None.

## Rules that must always hold
1. The overall sum is exactly the sum of what I added, whatever my budget is. No change of budget alters it, or the size.
2. If my budget is large enough, I get every value back exactly.
3. No difference that was discarded outweighs one that was kept, once each is squared and divided by the number of values that it spans.
4. The synopsis never keeps more differences than my budget, and discards none while it has room. It also holds at most one unfinished sum at each scale, and those don't count against the budget.
5. The squared error that I'm told is the real one: the sum of (value - estimate)² over my whole series.
6. My series can be any length, and no answer depends on a value that I didn't add.
7. The answers agree with each other: a range's sum, or a span of an overview, is the sum of the estimates in it.
8. My values and my current budget alone decide my answers and my save's bytes, on any machine. It makes no difference how the values were added, what budgets came before, or what saves and restores came between.
9. A change of budget that's refused leaves the synopsis as it was.
10. No values, bytes, question or change of budget make the package crash or hang, then or in any later call. The exceptions are adding to a series that's too long to count in an Int, and asking for an overview of fewer than one span. Restoring takes memory in proportion to the bytes given.
11. Every synopsis can be saved, and its save is never refused, by this release or any later one. That includes one that was restored from false contents, and added to since.
12. A save that's cut short, has bytes after its end or has one byte changed is never accepted.
13. A save takes at most 1,300 bytes, plus 32 for each detail that's kept. For up to ten million values from 0 to 10,000, it takes at most 300, plus 10 for each.
14. The time that saving, restoring or a change of budget takes depends on the details kept, and not on the series' length or on how large the budget is.
15. My own arithmetic on Fractions gives the exact answer whenever a Fraction can hold it, and never a wrong one.
16. My program is released if it relies only on what README.md allows: a claim that a synopsis's method ends or doesn't panic, where that's called proved, or a call that's allowed under `must not panic` or `must terminate`. That holds whatever synopsis and bytes it's given, and whichever of the package's calls its other files make.

## Other rules
- Estimates aren't clamped. With a small budget, one can lie outside the range of the values, or even of an Int.
- `Fraction.to_int` is none unless the number is whole and fits in an Int.
- Bytes that don't begin with the whole mark, even empty ones, are refused as not a saved synopsis. An unknown version is refused as that, whatever follows it.
- A save with a good checksum is still refused as damaged if its numbers break any limit under "What a reader refuses" in FORMAT.md. Apart from the limit on their total weight, each sum and difference is judged by itself, so numbers that only contradict each other may be accepted.
