# Notes

## Open questions about the spec
None.

## Rules that must always hold
A gap is a row, or a tally's group, that has no result. A single value counts as a column of copies, on the side where I gave it.

1. Each result is the exact answer for its row's operands, or its group's accepted rows, rounded once to the result's scale in the way that I asked for. I never get a wrapped or clamped number.
2. A row or a group is a gap exactly when it rests on a gap, its rounded answer doesn't fit its type, or it divides by zero, as an average of no rows does. So no number that I get rests on a gap, however many plans and tallies came between.
3. The results list every gap, each once, and nothing else.
4. A result doesn't depend on any other row or group, on the order of the rows, on how I cut them into batches, on the processor or on the number of cores.
5. An overflow check is skipped only when no values of the declared types could overflow, in as many rows as any declared limit allows.
6. A result type gives up a whole digit only when it has no fractional digit left to give.
7. A plan's width is the narrowest of one, two and four words that holds every number along the way. A remainder counts as if it could be as large as its smaller operand. A total or an average counts as if every row that its limit allows were in one group.
8. A value with more digits than its type declares never gets into a calculation.
9. A refusal for a wrong type names an operand that really has the wrong type, as the kind of operand that it is. If both have, it names the left one.
10. A refused batch changes nothing, and nor does reading a tally.
11. A single value never changes, whatever becomes of the results that it came from.
12. A tally's memory doesn't grow with its rows, and a batch does no work for groups that it doesn't name.
13. Apart from its results, a run with a single value needs no memory that grows with the rows, even if all of them are gaps.

## Other rules
- Reading text never rounds. A number with more places or whole digits than its type is refused, though zeros at either end don't count.
- There are no negative scales, and no scale is larger than its precision.
- Words are signed, so one holds magnitudes below 2^63, and two those below 2^127. A declared result type that's wider than the answer needs doesn't widen the plan.
- A remainder's plan may be wider than it needs, though no result changes.
- An average is planned like a division, so its width holds the sum with the zeros that the result's places add. Six more places can make it wider than the total of the same column.
- Two columns are equal if they have the same type, the same values and the same gaps, for the same reasons. A column can't be the key of a Map or a Set, and a pattern that takes one apart has to end with `..`.
- A batch with several faults is refused for the first of these: its type, how many group numbers it has, a missing group, the limit.
- An empty list of group numbers isn't the same as giving none. It's refused, unless the column is empty too.
- A tally may have no groups yet. Then it refuses any row, even with no group numbers, since group 0 is missing. A negative group is always missing.
- A gap that's fed to a tally counts toward the limit, and has to name a group that exists.
- A single value that's a gap lists nothing on an empty column, which has no rows to list.
