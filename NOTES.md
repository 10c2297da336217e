# Notes

## Open questions about the spec
- **Should a long result keep a few fractional digits?** SPEC.md says that fractional digits are given up before whole ones, and names no floor. So `decimal(38, 10)` times `decimal(38, 10)` is a `decimal(38, 0)`, and `decimal(38, 2)` plus `decimal(38, 2)` is a `decimal(38, 1)`. SQL Server and Spark keep six places of a product or a quotient, at the cost of whole digits. Here 0.01 plus 0.03 is 0.0 at `decimal(38, 2)`, and 1 divided by 3 is 0 at `decimal(38, 10)`. We follow SPEC.md, and a caller who wants the places can declare the result's type.
- **Which operations?** SPEC.md names none. There are add, subtract, multiply, divide and remainder, and converting from one type to another.
- **How many places has a quotient?** SPEC.md doesn't say, and no number is enough for 1/3. We use SQL Server's rule: the dividend's scale plus the divisor's precision plus one, and at least six.
- **Must every row be computed at the plan's width?** SPEC.md has a plan pick one, two or four words from its types, and it still does. We read that as the width that any values can fall back on, so rows with short values are answered by cheaper shortcuts, some of them in floats. The results are the same.
- **Must a plan never do more than it needs to?** SPEC.md says when a check may be skipped, and not that it must be. A check doesn't depend on the rounding, so converting `decimal(4, 2)` to `decimal(3, 1)` by `:down` keeps one that never fires. A remainder is only bounded by its operands, so `decimal(1, 0)` by `decimal(2, 2)` keeps a needless check into `decimal(1, 1)`, and takes two words into `decimal(19, 19)`, where one would do. No result changes. Exact bounds would save a little time, for more code to prove.

## Rules that must always hold
1. Each result is the exact answer, rounded once to the result's scale in the way that I asked for.
2. Among the rows whose operands have results, I'm told the position of every result that doesn't fit its type, and of no other. I never get a wrapped or clamped number.
3. An overflow check is skipped only when no values of the declared types could overflow.
4. A result type gives up a whole digit only when it has no fractional digit left to give.
5. A plan's width is the narrowest of one, two and four words that holds every number along the way. A remainder counts as if it could be as large as its smaller operand.
6. A value with more digits than its type declares never gets into a calculation.
7. My results don't depend on the other rows, on how I cut them into batches, on the processor or on the number of cores.
8. A number that I get from a chain of plans never rests on a row that had no result.
9. The last plan's lists name every row that lost its result anywhere on the way to it, each once, and no other row.

## Other rules
- Reading text never rounds. A number with more places or whole digits than its type is refused, though zeros at either end don't count.
- Dividing by zero isn't an overflow. Those rows have a list of their own, for remainders too.
- An overflow is judged after rounding. A value that rounds back into its type's range is a result, and one that rounds out of it is an overflow.
- Four words is the most that a plan uses. A padded product or a dividend can need more, but only in a row that has no result, which is listed like any other.
- Words are signed, so one holds magnitudes below 2^63, and two those below 2^127. A declared result type that's wider than the answer needs doesn't widen the plan.
- Two columns are equal if they have the same type, the same values and the same rows without a result, for the same reasons. A column can't be the key of a Map or a Set, and a pattern that takes one apart has to end with `..`.
- There are no negative scales, and no scale is larger than its precision.
