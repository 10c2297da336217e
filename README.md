# decimals

Decimal arithmetic on columns of amounts, each with a declared precision (up to 38 digits) and scale. From two types and an operation, a `Plan` works out the result's type, picks arithmetic of one, two or four machine words, and leaves out the overflow check where it can tell from the types that it's needless. Each result is the exact answer, rounded once. An `Aggregation` plans totals and averages in the same way.

Add it with `stet add DIR acme/decimals`, where DIR is this folder. A value is an `i128` that counts units of its last place, so 19.99 is 1999 at scale 2.

```stet
import acme/decimals { Column, DecimalType, Plan }

fn main() {
  money = DecimalType(6, 2)
  rate = DecimalType(5, 4)
  plan = Plan(:multiply, money, rate, :half_even, into: money)

  prices = [money.parse("19.99"), money.parse("9999.99")]
  rates = [rate.parse("1.0825"), rate.parse("1.2")]
  totals = plan.run(Column(money, prices), Column(rate, rates))

  Console.print(money.format(totals.values[0]))
  Console.print("overflowed: {totals.overflowed}")
}
```
```text
21.64
overflowed: [1]
```

demo/main.stet is a longer example. Build it with `stet build demo/main.stet -o tmp/demo`.

| Call | What it does |
|-|-|
| `DecimalType(precision, scale)` | Declares a type. It has `parse`, `format`, `holds` and `largest`. |
| `Column(type, values)` | Borrows a slice, and fails if a value doesn't fit the type. `rows(start, end)` takes a batch of it, and **panics if that isn't within the column,** so shorten the last one as under "Batches". |
| `Plan(operation, left, right, rounding)` | Plans `:add`, `:subtract`, `:multiply`, `:divide` or `:remainder`. Add `into: type` to declare the result's type yourself. |
| `Conversion(source, into, rounding)` | Plans a change of type, like SQL's CAST. It runs on one column. |
| `plan.result_type()`, `width()`, `checks_overflow()` | Say what was planned. |
| `plan.run(left, right)` | Returns `Results`. It fails if a column has the wrong type, or their sizes differ. |
| `plan.run_into(left, right, edit results)` | Does the same in the memory of earlier results, or of a new `Results(type)`. |
| `results.values`, `overflowed`, `divided_by_zero` | A value for each row, and the positions that have no result. **Those rows hold 0, so read the lists.** |
| `results.pick(position).value()` | One row's value, or none if it's listed. Use it to read row by row, since it searches the lists by halves, where `has` would walk them for every row. |
| `results.column()` | The values as an operand for the next plan. A row that has no result stays that way. |

The roundings are std's `Round`: `:half_even`, `:half_up`, `:half_down`, `:up` (away from 0), `:down`, `:ceiling` and `:floor`. A remainder has the dividend's sign.

## Batches
`column.rows(start, end)` is the rows from `start` up to but not including `end`, with positions that count from 0. Like a slice, it stops the program with a panic if that range isn't within the column, which `catch` doesn't handle. So end the last batch at the column's size. This is demo/batches.stet:

```stet
import acme/decimals { Column, DecimalType }

const batch_size = 2

fn main() {
  money = DecimalType(6, 2)
  amounts: List<i128> = [100, 200, 300, 400, 500]
  column = Column(money, amounts)

  for start in 0..column.values.size by batch_size {
    end = min(start + batch_size, column.values.size)  // The last batch may be short.
    batch = column.rows(start, end)
    Console.print(batch.values.map(units => money.format(units)).join(", "))
  }
}
```
```text
1.00, 2.00
3.00, 4.00
5.00
```

## Chains of plans
The column of some results knows which rows have no result, and why. Any plan or conversion that reads such a row, on either side, gives it no result: it holds 0, and is listed for the same reason. So the last plan's lists name every row that lost its result on the way.
- A row is listed once. The left operand's reason comes first, then the right operand's, and only then anything that the plan itself finds.
- A plan lists such rows even if it doesn't divide or can't overflow. `checks_overflow()` only speaks of its own arithmetic.
- `rows(start, end)` keeps them, with positions counted from the batch's start.
- A column of plain values has none. To count them as 0 on purpose, pass `Column(results.declared, results.values)`.

## Totals and averages
A `Tally` adds up any number of batches by group, and can be read at any time. This is demo/by_group.stet:

```stet
import acme/decimals { Aggregation, Column, DecimalType, Plan, Tally }

fn main() {
  (money, quantity) = (DecimalType(6, 2), DecimalType(4, 0))
  times = Plan(:multiply, money, quantity, :half_even, into: money)
  var bills = Tally(Aggregation(:total, money, :half_even, limit: 1000), groups: 2)

  first = times.run(Column(money, [1999, 500, 350]), Column(quantity, [2, 1, 4]))
  bills.feed(first.column(), [0, 1, 0])

  // There's a new customer, and one of customer 1's lines is too large.
  bills.add_groups(1)
  second = times.run(Column(money, [1250, 999_999]), Column(quantity, [3, 2]))
  bills.feed(second.column(), [2, 1])
  print_bills(bills)
}

fn print_bills(bills: Tally) {
  totals = bills.results()
  for customer, lines in bills.counts {
    total = totals.pick(customer).value().map(sum => totals.declared.format(sum)) else "no total"
    Console.print("customer {customer}, {lines.with_noun("line", "lines")}: {total}")
  }
}
```
```text
customer 0, 2 lines: 53.98
customer 1, 2 lines: no total
customer 2, 1 line: 37.50
```

| Call | What it does |
|-|-|
| `Aggregation(aggregate, source, rounding, limit)` | Plans a `:total` or an `:average` of up to `limit` rows, in all groups together. It fails if that's below 1. Like any plan, it takes `into: type`, and has `result_type()`, `width()` and `checks_overflow()`. |
| `Tally(plan, groups)` | Starts a tally with that many groups, numbered from 0. One plan serves any number of them. |
| `tally.feed(column, groups)` | Adds each row to the group whose number has the same position. Leave out `groups` to put every row in group 0. |
| `tally.add_groups(count)`, `clear()` | Add groups after the last one, or forget every row and keep the groups. |
| `tally.results()` | Returns `Results` with a row for each group, and changes nothing. |
| `tally.counts` | Each group's number of rows, including those with no result. |

- A total is the exact sum, and an average is that divided by the count. Each is rounded once, and only then judged for overflow. **A total's derived type can have fewer places than its column,** as the next section shows.
- A group with no rows has a total of 0. Its average is listed as divided by zero.
- A group that was fed a row with no result has none, even if the plan doesn't check for overflow. It's listed as overflowed if any such row had overflowed, and otherwise as divided by zero.
- `feed` fails with a `Refusal`, and changes nothing, if the column has the `:wrong_type`, the rows and the numbers have `:different_sizes`, a row names a `:missing_group`, or the batch would go `:over_limit`. A missing group comes with the first such row's position in the batch.

### When a total gives up places
**A total of a long type can lose its cents, and nothing is listed when it does.** Its derived type makes room for the whole digits of `limit` rows first, however few you feed, and the sum is rounded to the places that are left.

The total of a `decimal(p, s)` keeps all s places exactly when the limit is at most 10^(38 - p), or s is 0. Otherwise it gives up one for each further power of ten that the limit needs, until none is left. So a limit of 1,000 keeps the cents of a `decimal(35, 2)`, and a limit of a billion only those of a `decimal(29, 2)` or a shorter type. With a limit of 1,000, the amounts 19.99 and 0.50 total:

| As amounts of | Derived type | Total |
|-|-|-|
| `decimal(35, 2)` | `decimal(38, 2)` | 20.49 |
| `decimal(36, 2)` | `decimal(38, 1)` | 20.5 |
| `decimal(38, 2)` | `decimal(38, 0)` | 20 |

Later plans use the rounded total, so these amounts' shares of 20 add up to 1.0245. To keep the places, declare the result's type with `into`, and give it at least the column's scale. Then a total is exact, or else it's listed as overflowed. This is demo/long_total.stet:

```stet
import acme/decimals { Aggregation, Column, DecimalType, Tally }

fn main() {
  long = DecimalType(38, 2)
  derived = Aggregation(:total, long, :half_even, limit: 1000)
  declared = Aggregation(:total, long, :half_even, limit: 1000, into: long)

  amounts = [long.parse("19.99"), long.parse("0.50")]
  print_total(derived, amounts)
  print_total(declared, amounts)
  print_total(declared, amounts + [long.largest()])
}

fn print_total(plan: Aggregation, amounts: [i128]) {
  var tally = Tally(plan, groups: 1)
  tally.feed(Column(plan.source(), amounts))
  totals = tally.results()
  total = totals.pick(0).value().map(units => totals.declared.format(units)) else "no total"
  Console.print("{totals.declared}: {total}, overflowed: {totals.overflowed}")
}
```
```text
decimal(38, 0): 20, overflowed: []
decimal(38, 2): 20.49, overflowed: []
decimal(38, 2): no total, overflowed: [0]
```

An average's derived type always keeps its column's places, though it may get fewer than six more.

## One value for every row
A `Single` stands for every row of one operand, in the same plan as for two columns. This is demo/tax_and_shares.stet:

```stet
import acme/decimals { Aggregation, Column, DecimalType, Plan, Results, Single, Tally }

fn main() {
  (money, rate) = (DecimalType(6, 2), DecimalType(5, 4))
  prices = ["30.00", "7.00", "12.50"].map(text => money.parse(text))
  lines = Column(money, prices)

  tax = Single(rate, rate.parse("1.0825"))
  taxed = Plan(:multiply, money, rate, :half_even, into: money).run_single_right(lines, tax)

  var tally = Tally(Aggregation(:total, money, :half_even, limit: 1000), groups: 1)
  tally.feed(lines)
  total = tally.results().pick(0)
  over = Plan(:divide, money, total.declared, :half_even, into: rate)
  shares = over.run_single_right(lines, total)

  for at, price in prices {
    Console.print("{money.format(price)}: {show(taxed, at)} with tax, share {show(shares, at)}")
  }
}

fn show(found: Results, at: Int) -> Text {
  found.pick(at).value().map(units => found.declared.format(units)) else "none"
}
```
```text
30.00: 32.48 with tax, share 0.6061
7.00: 7.58 with tax, share 0.1414
12.50: 13.53 with tax, share 0.2525
```

| Call | What it does |
|-|-|
| `Single(type, units)` | Makes one, and fails with `SingleOutOfRange` if the number doesn't fit the type. |
| `results.pick(position)` | Makes one from a row, even one with no result, and fails with `MissingRow` if there's no such position. It borrows nothing, so the results can be reused. |
| `single.declared`, `value()` | Its type, and its number, which is none if the picked row had no result. |
| `plan.run_single_left(single, column)`, `run_single_right(column, single)` | Return `Results` with a row for each of the column's. They fail with a `Mismatch` if either operand has the wrong type. That's `:wrong_type(planned, given)` for the column, and `:wrong_single_type(planned, given)` for the single value. If both are wrong, it's for the left one. |
| `plan.run_single_left_into(single, column, edit results)`, `run_single_right_into(column, single, edit results)` | Do the same in the memory of earlier results. |

The results are those of a column of copies. So dividing by a single 0 lists every row. **A value picked from a row with no result has none**, and then every row is listed too, as in any chain of plans. Before you take shares of a long type's total, see "When a total gives up places".

## Result types
With p for an operand's precision, s for its scale and w = p - s, a result asks for these digits:

| Operation | Whole | Fractional |
|-|-|-|
| add, subtract | max(w1, w2) + 1 | max(s1, s2) |
| multiply | w1 + w2 | s1 + s2 |
| divide | w1 + s2 | max(6, s1 + p2 + 1) |
| remainder | min(w1, w2) | max(s1, s2) |
| total | w + d, where 10^d is the smallest power of ten that's at least the limit | s |
| average | w | s + 6 |

If that's more than 38, fractional digits go first, all of them if need be. So `decimal(38, 10)` times itself is a `decimal(38, 0)`. To keep the places and be told of overflows instead, pass `into`.

## Speed
A plan's width holds any values of its types, but most values are far shorter. So a plan that rounds, divides or needs four words first tries shortcuts: one or two words, or vectors of floats that hold integers of up to 29 digits exactly. A row that a shortcut isn't sure of is answered at the plan's width, and the results are the same either way.

A column of 2,048 rows or more is checked and run on all idle cores. In batches of 4,096, four cores take about 60% of one core's time and are all kept busy, so set `STET_CORES=1` if CPU time matters more. `run_into` saves allocating, which is about half the time of `run` on a long column.

bench/report.stet takes ten million order lines through five checks and eleven plans. These are nanoseconds for each line, on a shared 2.1 GHz Xeon whose times vary by half:

| | Four cores | One core | One core, without AVX-512 |
|-|-|-|-|
| In batches of 4,096 | 26 | 43 | 59 |
| As whole columns | 52 | 120 | 133 |

bench/main.stet times single plans. These are nanoseconds for each row on one core, at quiet moments:

| Values | Add or multiply | The same, rounded | Divide |
|-|-|-|-|
| Short enough for a shortcut | 0.8 to 2 | 1.5 to 3 | 2.5 to 3 |
| As long as a long type allows | 1 to 2 | 7 to 12 | up to 40 |

The plain version in big integers takes 150 to 400. Checking a column takes 0.8 for each value, and making a plan about 500, once. The vectors need a fused multiply-add, so they'll be slower than this in Wasm, in JavaScript and on x86 processors from before AVX2.

bench/chain.stet times a chain of four cheap plans. If a row in a hundred has no result, it takes about a tenth longer on one core, and a quarter longer on four. `rows` finds a batch's rows without a result by a binary search, and never walks the others. That takes about 35 nanoseconds longer among ten million rows than among ten thousand.

bench/single.stet times a single value beside a column of copies that's ready. On ten million rows it takes 0.8 to 1.1 times as long, or up to 1.25 if every row is listed. In batches of 4,096 it takes up to 1.15 times as long, and in batches of 64 about 80 nanoseconds more for each. Beside its results, a run needs 1,024 copies for each core. If rows have no result, it also keeps the positions of up to half a million rows at a time, which took up to about 12 MB.

bench/totals.stet times tallies. These are nanoseconds for each row on one core, in batches of 1,024 to 8,192:

| The total's width | Adding two such columns | Totalling one | The same, with one group's number on every row |
|-|-|-|-|
| One word | 0.8 | 0.3 | 0.4 |
| Two words | 0.8 to 1 | 0.4 to 0.5 | 0.5 to 0.7 |
| Four words | 0.9 or more | 0.6 | 0.7 to 0.8 |

A long batch for one group is added up on all idle cores, and stays faster than adding. Group numbers are checked on one core, though, so with them it only about keeps up with four cores' adding. A batch of several groups runs on one core, at about 4 for each row, or 15 to 30 among a million groups. Each group keeps a count, a sum in the plan's width and any reason for having no result, and nothing for each row. Reading takes about 25 for each group, in the same long arithmetic at every width.

## What's proved
These rules hold for any types, operation, rounding and values, within the three limits under "Where the proofs stop".

**A run's results.** For every plan and conversion, by `run` or `run_into`:
- A row that has no result in an operand is listed for the same reason. If it has none in both, the left one's reason is given.
- Any other row is in `divided_by_zero` exactly when its divisor is 0, and in `overflowed` exactly when its rounded answer doesn't fit.
- A listed row holds 0, and is listed once. Each list is in rising order.
- Every other row holds the exact answer, rounded once to the result's scale in the way that you asked for.
- So a row's result depends only on its plan and its own operands, whichever width, shortcut or core works it out.

**Columns.**
- `Column(type, values)` accepts a slice exactly when all of its values fit. Every column's values fit its type, including those of `results.column()`.
- A run accepts columns exactly when they have its plan's types and the same size. If `run_into` refuses them, the earlier results are unchanged.

**Chains.**
- In `results.column()`, the rows with no result are exactly those that the results list. A batch keeps those in its range, and a column of plain values has none.
- So in a chain of any length, no number rests on a row that had no result. The last plan lists every row that lost its result, once, and no other row.

**Single values.**
- `Single(type, units)` accepts a number exactly when it fits, and `pick` accepts a position exactly when it exists. A picked value has its row's type, and that row's number or its reason for having none.
- A run accepts a single value and a column exactly when they have its plan's types. If it refuses them, the earlier results are unchanged.
- Its results are those of a column of copies, on the side where you gave the value. So no number rests on a picked row that had no result.

**Refusals.**
- If a plan, a conversion or a tally refuses a type, the failure holds the planned type and that of an operand which doesn't have it. Its case says whether that's a column or a single value. If both operands are wrong, it's the left one.

**Totals and averages.** However you feed a tally, add groups to it and empty it:
- It accepts a batch exactly when the type is right, any group numbers are one to a row, every group exists and the limit has room. A refused batch changes nothing. If it's refused for a missing group, the position is that of the first such row.
- Each count is the number of rows that its group has accepted.
- A group is listed exactly when it was fed a row with no result, is an average of no rows, or has a rounded answer that doesn't fit. It holds 0, and is listed once, for the reason given under "Totals and averages" above.
- Every other group holds the exact answer for its accepted rows, rounded once.
- So no total or average rests on a row that had no result. None depends on the order of the rows, the batches, the cores or another group's rows.

**Plans,** including conversions and aggregations:
- A plan keeps the rounding and the result type that you asked for. An aggregation keeps its limit too, and is refused exactly when that's below 1.
- It skips its overflow check only if no values of its types could overflow. For an aggregation, that's in any number of rows up to its limit.
- A derived type gives up a fractional digit only at 38 digits, and a whole digit only when no fractional one is left. That it starts from the digits in the table under "Result types" is only tested.
- A total's derived type keeps all of its column's places exactly when there are none or the limit is at most 10^(38 - p). An average's always keeps them.
- A plan's own arithmetic can overflow a derived type only if that's `decimal(38, 0)`. An average never overflows its derived type.
- The width is the narrowest that holds a bound worked out from the types, or else four words. No scaled operand, exact answer or divisor is larger than that bound. For an aggregation, it covers the largest sum with any zeros that the result's places add, and the largest divisor.
- The bound can be too large even for four words: `decimal(38, 0)` divided by `decimal(38, 38)` into `decimal(38, 38)` has one of 114 digits. That loses nothing, since four words hold every number of a row that has a result.

### Where the proofs stop
- **They assume that floats follow IEEE 754,** because some shortcuts use floats. arithmetic/ieee.stet states that assumption, which is only tested. The rules on a run's results, chains, picked values and a tally's readings rest on it, and so does the rule that every column's values fit.
- **They're about calls that return.** That planning, checking a column, running and tallying neither panic nor hang is only tested. `rows(start, end)` does panic if its range isn't within the column, and so does a negative number of groups.
- **They're about the source.** They trust the compiler, std and the big integers of `big`, and that std's parallel loops give a plain loop's results.

### Relying on them in your own claims
Put your claim inside `if decimals.floats_follow_ieee() { … }`, as slow/importer.sh does. An outcome is a row's value, or its reason for having none.

| To speak of | Write |
|-|-|
| A column's rows | `column.outcomes()` |
| A single value on every row | `single.outcomes(rows)` |
| A run's results | `results.are(plan.outcomes(left.outcomes(), right.outcomes()))` |
| The rows that a tally has accepted | `tally.accepted()` |
| The rows that a batch adds to those | `batch_of(column.outcomes(), groups)` |
| A tally's reading | `results.are(plan.outcomes(tally.accepted(), tally.counts.size))` |

planning/outcome.stet defines what a row or a group should get, and arithmetic/exact.stet what each rounding means. The claims on what must never happen are in chain_laws.stet, single_laws.stet and tally_laws.stet, in kernels/.

## What's only tested
- The statement of IEEE 754, on zeros, ties, the ends of the range and drawn floats (arithmetic/ieee.tests).
- That built code agrees with a plain version in big integers (tests/model.stet): on awkward values, for all 606,841 pairs of types with an operation drawn for each, on columns of thousands of rows of mixed lengths, and on drawn chains of plans and batches. test/any_machine.sh repeats some of the last two with and without AVX-512, on one, two and three cores. No other kind of processor is tried.
- That built tallies agree with that plain version, over drawn batches, refusals, added groups and emptyings, and on ten million rows. test/any_machine.sh repeats the drawn ones too.
- That built runs with a single value agree with that plain version, on drawn plans, which test/any_machine.sh repeats. On ten million rows they're compared with known answers, and with runs on a column of copies (test/long_single.stet). Their speed and memory are only measured.
- The words of a failure's message, and the numbers in it when a value, a position or columns of different sizes are refused.
- Which fault a refused batch is said to have, and the sizes that come with it.
- That a batch does no work for groups that it doesn't name (test/long_tally.stet). A tally's speed and memory are only measured.
- That the shortcuts answer short values themselves, and that the digits which a result asks for are those in the table above.
- That a plan of any kind keeps its overflow check only if some values overflow when they're rounded `:up`. So another rounding may keep a check that it never needs. A remainder may too, in any rounding.
- Which position `Column(type, values)` names when it fails, and when two columns are equal.
- Reading and writing text.
- That each program on this page prints what's shown below it (test/readme.sh). The demos' tests also read half a million listed rows under a time limit, which a walk of the lists for each row wouldn't meet.
- That a program which imports this package can prove claims that rely on it. slow/importer.sh tries one, which includes a chain of two plans, a tally and a single value. The gate doesn't run that script, so run it after changing a proof.
