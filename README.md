# decimals

This package does exact decimal arithmetic on columns of amounts, as a reporting engine needs. You declare each column's precision (its total digits, up to 38) and its scale (the digits after the point). From two such types and an operation, a plan works out the result's type, picks arithmetic of one, two or four machine words, and leaves out the overflow check if the types make it needless. Each result is the exact answer, rounded once.

## Running a plan
Add the package with `stet add DIR acme/decimals`, where DIR is this folder. A value is an `i128` that counts units of its last place, so 19.99 is 1999 at scale 2. This program multiplies two prices by two rates:

```stet
import acme/decimals { Column, DecimalType, Plan }

fn main() {
  money = DecimalType(6, 2)
  rate = DecimalType(5, 4)
  plan = Plan(:multiply, money, rate, :half_even, into: money)

  prices = [money.parse("19.99"), money.parse("9999.99")]
  rates = [rate.parse("1.0825"), rate.parse("1.2")]
  totals = plan.run(Column(money, prices), Column(rate, rates))

  Console.print(money.format(totals.values[0]))
  Console.print("overflowed: {totals.overflowed}")
}
```
```text
21.64
overflowed: [1]
```

A row that has no result is called a *gap*. Either its rounded answer overflowed the result's type, as the second row's did, or it was divided by zero, which includes taking a remainder. **A gap holds 0 in `values`, so always read the lists `overflowed` and `divided_by_zero`,** or else read each row with `pick`.

| Call | What it does |
|-|-|
| `DecimalType(precision, scale)` | Declares a type. It has `parse`, `format`, `holds` and `largest`. |
| `Column(type, values)` | Borrows a slice, and fails if a value doesn't fit the type. |
| `Plan(operation, left, right, rounding)` | Plans `:add`, `:subtract`, `:multiply`, `:divide` or `:remainder`. Add `into: type` to declare the result's type yourself. |
| `Conversion(source, into, rounding)` | Plans a change of type, like SQL's CAST. It runs on one column. |
| `plan.result_type()`, `width()`, `checks_overflow()` | Say what was planned. |
| `plan.run(left, right)` | Returns `Results`. It fails with a `Mismatch` if a column has the wrong type, or their sizes differ. |
| `plan.run_into(left, right, edit results)` | Does the same in the memory of earlier results, or of a new `Results(type)`. |
| `results.pick(position).value()` | Returns one row's value, or none for a gap. It's much faster than asking the lists with `has` for every row. |
| `results.column()` | Returns the values and their gaps, as an operand for the next plan. |

The roundings are std's `Round`: `:half_even`, `:half_up`, `:half_down`, `:up` (away from 0), `:down`, `:ceiling` and `:floor`. A remainder has the dividend's sign. demo/main.stet is a longer example, which `stet run demo/main.stet` runs.

## Result types
Unless you pass `into`, the result's type is derived. With p for an operand's precision, s for its scale and w = p - s, a result asks for these digits:

| Operation | Whole | Fractional |
|-|-|-|
| add, subtract | max(w1, w2) + 1 | max(s1, s2) |
| multiply | w1 + w2 | s1 + s2 |
| divide | w1 + s2 | max(6, s1 + p2 + 1) |
| remainder | min(w1, w2) | max(s1, s2) |
| total | w + d, where 10^d is the smallest power of ten that's at least its limit on rows | s |
| average | w | s + 6 |

If that's more than 38, fractional digits go first, all of them if need be. So `decimal(38, 10)` times itself is a `decimal(38, 0)`. To keep the places and be told of overflows instead, pass `into`.

## Batches
`column.rows(start, end)` is the rows from `start` up to but not including `end`, with positions that count from 0 again. **It panics if that range isn't within the column, so end the last batch at the column's size.** `catch` doesn't handle a panic. This is demo/batches.stet:

```stet
import acme/decimals { Column, DecimalType }

const batch_size = 2

fn main() {
  money = DecimalType(6, 2)
  amounts: List<i128> = [100, 200, 300, 400, 500]
  column = Column(money, amounts)

  for start in 0..column.values.size by batch_size {
    end = min(start + batch_size, column.values.size)  // The last batch may be short.
    batch = column.rows(start, end)
    Console.print(batch.values.map(units => money.format(units)).join(", "))
  }
}
```
```text
1.00, 2.00
3.00, 4.00
5.00
```

## Chains of plans
A gap in an operand stays a gap in the results, for the same reason, even if that plan doesn't divide and can't overflow. So you only have to read the last plan's lists. If a row has several reasons, the left operand's comes first, then the right operand's, and then the plan's own. To count gaps as 0 on purpose, pass `Column(results.declared, results.values)` in place of `results.column()`.

## Totals and averages
An `Aggregation` plans a total or an average. A `Tally` of it adds up any number of batches by group, and can be read at any time. This is demo/by_group.stet:

```stet
import acme/decimals { Aggregation, Column, DecimalType, Plan, Tally }

fn main() {
  (money, quantity) = (DecimalType(6, 2), DecimalType(4, 0))
  times = Plan(:multiply, money, quantity, :half_even, into: money)
  var bills = Tally(Aggregation(:total, money, :half_even, limit: 1000), groups: 2)

  first = times.run(Column(money, [1999, 500, 350]), Column(quantity, [2, 1, 4]))
  bills.feed(first.column(), [0, 1, 0])

  // There's a new customer, and one of customer 1's lines is too large.
  bills.add_groups(1)
  second = times.run(Column(money, [1250, 999_999]), Column(quantity, [3, 2]))
  bills.feed(second.column(), [2, 1])
  print_bills(bills)
}

fn print_bills(bills: Tally) {
  totals = bills.results()
  for customer, lines in bills.counts {
    total = totals.pick(customer).value().map(sum => totals.declared.format(sum)) else "no total"
    Console.print("customer {customer}, {lines.with_noun("line", "lines")}: {total}")
  }
}
```
```text
customer 0, 2 lines: 53.98
customer 1, 2 lines: no total
customer 2, 1 line: 37.50
```

| Call | What it does |
|-|-|
| `Aggregation(aggregate, source, rounding, limit)` | Plans a `:total` or an `:average` of up to `limit` rows, in all groups together. It fails if that's below 1. Like a plan, it takes `into` and says what was planned. |
| `Tally(plan, groups)` | Starts a tally with that many groups, numbered from 0. |
| `tally.feed(column, groups)` | Adds each row to the group whose number has the same position, or to group 0 if you leave out `groups`. It fails with a `Refusal` for a `:wrong_type`, `:different_sizes`, a `:missing_group` or going `:over_limit`. |
| `tally.add_groups(count)`, `clear()` | Add groups after the last one, or forget every row and keep the groups. |
| `tally.results()`, `counts` | Give `Results` with a row for each group, and each group's number of rows, including gaps. |

A group with no rows has a total of 0, and its average is listed as divided by zero. A group that was fed a gap is a gap too. It's listed as overflowed if any such row had overflowed, and otherwise as divided by zero.

**A total of a long type can lose its cents, and nothing is listed when it does.** Its derived type makes room for the whole digits of `limit` rows, however few you feed. So it keeps all of its places only if the limit is at most 10^(38 - p), and gives up one for each further power of ten. With a limit of 1,000, the amounts 19.99 and 0.50 total:

| As amounts of | Derived type | Total |
|-|-|-|
| `decimal(35, 2)` | `decimal(38, 2)` | 20.49 |
| `decimal(36, 2)` | `decimal(38, 1)` | 20.5 |
| `decimal(38, 2)` | `decimal(38, 0)` | 20 |

Later plans use the rounded total, so these amounts' shares of 20 add up to 1.0245. To keep the places, pass an `into` that has at least the column's scale, as in `Aggregation(:total, long, :half_even, limit: 1000, into: long)`. Then a total is exact, or else it's listed as overflowed. demo/long_total.stet shows both.

## One value for every row
A `Single` stands for every row of one operand, such as a tax rate or a grand total. Make one with `Single(type, units)`, which fails with `SingleOutOfRange` if the number doesn't fit. Or take one with `results.pick(position)`, which fails with `MissingRow` if there's no such row. Then call `plan.run_single_left(single, column)` or `plan.run_single_right(column, single)`, each of which has an `_into` form too. They fail with `:wrong_single_type` if the value has the wrong type.

The results are those of a column of copies. So if you divide by a single 0, or the value was picked from a gap, every row is a gap. demo/tax_and_shares.stet works out a tax and each line's share of a total.

## Speed
On one core, adding or multiplying everyday amounts takes 1 to 3 nanoseconds for each row, and dividing them about 3. Values that fill a long type take up to 40, where plain big integers take 150 to 400. Those figures are from bench/main.stet on a shared 2.1 GHz Xeon. To time your own machine, build a program in bench/ with `stet build`, and run it.

- Make each plan once, work in batches of a few thousand rows, and reuse results with `run_into`. On a long column, allocating is about half the time of `run`.
- Long columns are checked and run on all idle cores. Set `STET_CORES=1` if CPU time matters more than waiting.
- Short values in a long type take shortcuts, which give the same results. Some use vectors of floats, and will be slower in Wasm, in JavaScript and on x86 processors from before AVX2.

## What's proved
These rules hold for any types, operation, rounding and values, within the three limits under "Where the proofs stop".

**Results.**
- A row is a gap exactly when it's one in an operand, its divisor is 0 or its rounded answer doesn't fit, and it's listed for the first of those reasons. It holds 0 and is listed once, and each list is in rising order.
- Every other row holds the exact answer, rounded once in the way that you asked for, whichever width, shortcut or core works it out.
- `results.column()`, its batches and picked values keep their rows' values and gaps, and a run with a single value gives the results of a column of copies. So in a chain of any length, no number rests on a gap.

**What's accepted.**
- A column or a single value is accepted exactly when its numbers fit its type, and `pick` accepts a position exactly when it exists. The values of any results fit their type too.
- A run accepts its operands exactly when they have the plan's types, and two columns have the same size. Otherwise it blames the first operand that has the wrong type, as a column or as a single value, or else it gives the two sizes. Any earlier results are then unchanged.

**Totals and averages,** however you feed a tally, add groups to it and empty it.
- It accepts a batch exactly when the type is right, any group numbers are one to a row, every group exists and the limit has room. A refused batch changes nothing. A wrong type is reported with the planned and the given one, and a missing group with the first such row's position.
- Each count is the number of rows that its group has accepted.
- A group is a gap exactly when it was fed one, is an average of no rows, or has a rounded answer that doesn't fit. It holds 0, and is listed once for the reason given above. Every other group holds the exact answer for its rows, rounded once, whatever their order and batches.

**Plans,** including conversions and aggregations.
- A plan keeps the rounding, the result type and any limit that you asked for. An aggregation is refused exactly when its limit is below 1.
- A plan skips its overflow check only if no values of its types could overflow, in as many rows as any limit allows.
- A derived type gives up a fractional digit only at 38 digits, and a whole digit only when no fractional one is left. A plan's own arithmetic can overflow a derived type only if that's `decimal(38, 0)`, and an average never does.
- A total's derived type keeps all of its column's places exactly when there are none or the limit is at most 10^(38 - p). An average's always keeps them.
- The width is the narrowest that holds a bound on every scaled operand, sum, exact answer and divisor, or else four words. The bound can be too large even for those, but they hold every number of a row that has a result.

### Where the proofs stop
- **They assume that floats follow IEEE 754,** as arithmetic/ieee.stet states it. The rules on results and on a tally's readings rest on that, and so does the rule that every column's values fit.
- **They're about calls that return.** That planning, checking a column, running and tallying neither panic nor hang is only tested. `rows` does panic outside its column, and so does a negative number of groups.
- **They're about the source.** They trust the compiler, std and the big integers of `big`, and that std's parallel loops give a plain loop's results.

### Relying on them in your own claims
Put your claim inside `if decimals.floats_follow_ieee() { … }`, as slow/importer.sh does. An outcome is a row's value, or its reason for being a gap, and planning/outcome.stet defines which each row should get.

| To speak of | Write |
|-|-|
| A column's rows, or a single value on every row | `column.outcomes()`, `single.outcomes(rows)` |
| A run's results | `results.are(plan.outcomes(left.outcomes(), right.outcomes()))` |
| A tally's rows, and those that a batch adds | `tally.accepted()`, `batch_of(column.outcomes(), groups)` |
| A tally's reading | `results.are(plan.outcomes(tally.accepted(), tally.counts.size))` |

## What's only tested
- Tests check the statement of IEEE 754 on zeros, ties, the ends of the range and drawn floats.
- They compare built code with a plain version in big integers (tests/model.stet). That covers all 606,841 pairs of types with an operation drawn for each, and drawn chains, tallies and single values. Some are repeated with and without AVX-512, on one to three cores, but no other kind of processor is tried. Runs and tallies of ten million rows are compared with known answers.
- They check that derived types start from the table above, and that shortcuts answer short values themselves.
- They check that a plan keeps its overflow check only if some values overflow when they're rounded `:up`. So another rounding may keep a check that it never needs, and so may a remainder.
- They cover reading and writing text, when two columns are equal, and the words of each failure. They also cover what's reported for a value that doesn't fit or a position that's missing, and which fault and sizes a refused batch is said to have.
- They check that a batch does no work for groups that it doesn't name, and that the demos read long results in time. Otherwise speed and memory are only measured.
- They check that each program on this page prints what's shown, and that a program which imports the package can prove claims that rely on it.

## The folders
decimals.stet is what a program imports. A file x.tests tests the x.stet beside it, and a file x_proofs.stet holds its lemmas.

| Folder | What it holds |
|-|-|
| types/ | This has `DecimalType`, with reading and writing text. |
| planning/ | This derives a result's type, width and overflow check, and defines each row's outcome. |
| arithmetic/ | This has the long multiplication, division and rounding of single numbers. |
| kernels/ | This has columns, plans, results and tallies, and the loops that run them. The claims on what must never happen are in its files named x_laws.stet. |
| tests/ | These are tests of the package as a user sees it, with the plain version and their helpers. `stet test` runs them. |
| test/ | These are whole programs and shell scripts, for what needs a real build. They're apart from tests/ because `stet test --scripts` runs each file in a folder of this name. |
| slow/ | This has importer.sh, which is too slow for the gate in .ci/run. Run it after you change a proof. |
| demo/, bench/ | These are the examples and the benchmarks. |
| proofs/ | These are searches that `stet prove` has saved. Commit them, and don't edit them. |
