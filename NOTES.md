# Notes

## Open questions about the spec
None.

## Rules that must always hold
1. Each result is the exact answer, rounded once to the result's scale in the way that I asked for.
2. Among the rows whose operands have results, I'm told the position of every result that doesn't fit its type, and of no other. I never get a wrapped or clamped number.
3. An overflow check is skipped only when no values of the declared types could overflow, in as many rows as any declared limit allows.
4. A result type gives up a whole digit only when it has no fractional digit left to give.
5. A plan's width is the narrowest of one, two and four words that holds every number along the way. A remainder counts as if it could be as large as its smaller operand. A total or an average counts as if every row that its limit allows were in one group.
6. A value with more digits than its type declares never gets into a calculation.
7. A row's result doesn't depend on the other rows, on how I cut them into batches, on the processor or on the number of cores.
8. A number that I get from a chain of plans never rests on a row that had no result.
9. The last plan's lists name every row that lost its result anywhere on the way to it, each once, and no other row. From a tally on, those rows are its groups.
10. A tally lists a group only if it was fed a row with no result, its rounded answer doesn't fit, or it's an average of no rows. Any other group holds the exact answer for its accepted rows, rounded once.
11. That's the same whatever the order of the rows, the batches and the number of cores.
12. No total or average rests on a row that had no result.
13. A refused batch changes nothing, and nor does reading a tally.
14. A tally's memory doesn't grow with its rows, and a batch does no work for groups that it doesn't name.
15. With a single value, each result is the exact answer for its row and that value, in the order that I gave them, rounded once. Rules 2, 8 and 9 hold as if it were a column of copies.
16. A single value never changes, whatever becomes of the results that it came from.
17. Apart from its results, a run with a single value needs no memory that grows with the rows, even if none of them has a result.
18. A refusal for a wrong type names an operand that really has the wrong type, as the kind of operand that it is. If both have, it names the left one.

## Other rules
- Reading text never rounds. A number with more places or whole digits than its type is refused, though zeros at either end don't count.
- Dividing by zero isn't an overflow. Those rows have a list of their own, for remainders too.
- An overflow is judged after rounding. A value that rounds back into its type's range is a result, and one that rounds out of it is an overflow.
- Four words is the most that a plan uses. A padded product or a dividend can need more, but only in a row or a group that has no result, which is listed like any other.
- Words are signed, so one holds magnitudes below 2^63, and two those below 2^127. A declared result type that's wider than the answer needs doesn't widen the plan.
- Two columns are equal if they have the same type, the same values and the same rows without a result, for the same reasons. A column can't be the key of a Map or a Set, and a pattern that takes one apart has to end with `..`.
- A plan may do more than it needs to, though no result changes. It may keep a check that never fires, and a remainder may be wider than it needs.
- There are no negative scales, and no scale is larger than its precision.
- An average is planned like a division, so its width holds the sum with the zeros that the result's places add. Six more places can make it wider than the total of the same column.
- A batch with several faults is refused for the first of these: its type, how many group numbers it has, a missing group, the limit.
- An empty list of group numbers isn't the same as giving none. It's refused, unless the column is empty too.
- A tally may have no groups yet. Then it refuses any row, even with no group numbers, since group 0 is missing. A negative group is always missing.
- A row with no result counts toward the limit, and has to name a group that exists.
- A group that was fed a row with no result is listed for that row's reason, even if its other rows would overflow.
- A single value with no result loses nothing on an empty column, which has no rows to list.
