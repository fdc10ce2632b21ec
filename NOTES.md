# Notes

## Open questions
None.

## Rules that must always hold
1. The overall sum is exactly the sum of what I added, whatever my budget is.
2. If my budget is large enough, I get every value back exactly.
3. No difference that was discarded outweighs one that was kept, once each is squared and divided by the number of values that it spans.
4. The synopsis never keeps more differences than my budget, and discards none while it has room. Unfinished sums don't count against the budget.
5. The squared error that I'm told is the real one: the sum of (value - estimate)² over my whole series.
6. My series can be any length, and no answer depends on a value that I didn't add.
7. The answers agree with each other: a range's sum, or a span of an overview, is the sum of the estimates in it.
8. Beside my budget, the synopsis holds at most one unfinished sum at each scale.
9. No series of Ints makes the synopsis panic, until it's too long to count in an Int. Nor does any question about it, apart from an overview of fewer than one span.
10. My own arithmetic on Fractions gives the exact answer whenever a Fraction can hold it, and never a wrong one.
11. Saving and restoring, at any point and however often, changes no answer that I get then or later.
12. Every synopsis can be saved, and its save is never refused. That includes one that was restored from false contents, and added to since.
13. No bytes make the package crash or hang, in restoring or in any later question, add or save, beyond the limits in rule 9. Restoring takes memory in proportion to the bytes given.
14. A save that's cut short, has bytes after its end or has one byte changed is never accepted.
15. The same budget and values always give the same bytes, on any machine, however they were added and whatever saves and restores came between.
16. A save takes at most 1,300 bytes, plus 32 for each detail that's kept. For up to ten million values from 0 to 10,000, it takes at most 300, plus 10 for each.
17. The time that saving and restoring take depends on the details kept, and not on the series' length.
18. Every later release opens today's saves.
19. After I lower the budget, my answers and my save, then and after more adds, are those of a synopsis that had the lower budget from the start.
20. No change of budget alters the size or the total, or makes the package crash or hang.
21. A change of budget that's refused leaves the synopsis as it was.
22. The time that a change of budget takes depends on the details kept, and not on the series' length or on how large the budget is.
23. Where README.md calls it proved that a synopsis's method ends or doesn't panic, my own program can claim the same of its call, and be released.
24. With the calls that README.md allows under `must not panic` or `must terminate`, my program is released, whatever synopsis and bytes it's given, and whichever of the package's calls its other files make.

## Other rules
- Of two details that weigh the same, the one whose middle comes earlier is kept.
- Estimates aren't clamped. With a small budget, one can lie outside the range of the values, or even of an Int.
- In an overview of `count` spans, span `i` starts at `size * i / count`, rounded down. An empty series has no spans.
- `Fraction.round` takes a half to the even number. `Fraction.to_int` is none unless the number is whole and fits in an Int.
- Starting with a negative budget, or asking for an overview of fewer than one span, is the caller's mistake: it's refused when the program is built, or else it panics.
- Bytes that don't begin with the whole mark, even empty ones, are refused as not a saved synopsis. An unknown version is refused as that, whatever follows it.
- A save whose check is in order is still refused as damaged if it holds more details than the budget, a negative error, an error above 0 while the budget has room, a detail that's repeated, is 0 or has no place in a series of that size, or a sum or difference that no values could have. Each sum and difference is judged by itself, so numbers that only contradict each other may be accepted.
- A save is also damaged if its details are out of order, or if its error, details and sums together weigh more than any series of that size could.
