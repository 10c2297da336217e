# decimals

Decimal arithmetic on columns of amounts, each with a declared precision (up to 38 digits) and scale. From two types and an operation, a `Plan` works out the result's type, picks arithmetic of one, two or four machine words, and leaves out the overflow check where it can tell from the types that it's needless. Each result is the exact answer, rounded once.

Add it with `stet add DIR acme/decimals`, where DIR is this folder. A value is an `i128` that counts units of its last place, so 19.99 is 1999 at scale 2.

```stet
import acme/decimals { Column, DecimalType, Plan }

fn main() {
  money = DecimalType(6, 2)
  rate = DecimalType(5, 4)
  plan = Plan(:multiply, money, rate, :half_even, into: money)

  prices = [money.parse("19.99"), money.parse("9999.99")]
  rates = [rate.parse("1.0825"), rate.parse("1.2")]
  totals = plan.run(Column(money, prices), Column(rate, rates))

  Console.print(money.format(totals.values[0]))    // 21.64
  Console.print("overflowed: {totals.overflowed}")  // overflowed: [1]
}
```

demo/main.stet is a longer example. Build it with `stet build demo/main.stet -o tmp/demo`.

| Call | What it does |
|-|-|
| `DecimalType(precision, scale)` | Declares a type. It has `parse`, `format`, `holds` and `largest`. |
| `Column(type, values)` | Borrows a slice, and fails if a value doesn't fit the type. `rows(start, end)` takes a batch of it, whose positions count from 0. |
| `Plan(operation, left, right, rounding)` | Plans `:add`, `:subtract`, `:multiply`, `:divide` or `:remainder`. Add `into: type` to declare the result's type yourself. |
| `Conversion(source, into, rounding)` | Plans a change of type, like SQL's CAST. It runs on one column. |
| `plan.result_type()`, `width()`, `checks_overflow()` | Say what was planned. |
| `plan.run(left, right)` | Returns `Results`. It fails if a column has the wrong type, or their sizes differ. |
| `plan.run_into(left, right, edit results)` | Does the same in the memory of earlier results, or of a new `Results(type)`. |
| `results.values`, `overflowed`, `divided_by_zero` | A value for each row, and the positions that have no result. **Those rows hold 0, so read the lists.** |
| `results.column()` | The values as an operand for the next plan. A row that has no result stays that way. |

The roundings are std's `Round`: `:half_even`, `:half_up`, `:half_down`, `:up` (away from 0), `:down`, `:ceiling` and `:floor`. A remainder has the dividend's sign.

## Chains of plans
The column of some results knows which rows have no result, and why. Any plan or conversion that reads such a row, on either side, gives it no result: it holds 0, and is listed for the same reason. So the last plan's lists name every row that lost its result on the way.
- A row is listed once. The left operand's reason comes first, then the right operand's, and only then anything that the plan itself finds.
- A plan lists such rows even if it doesn't divide or can't overflow. `checks_overflow()` only speaks of its own arithmetic.
- `rows(start, end)` keeps them, with positions counted from the batch's start.
- A column of plain values has none. To count them as 0 on purpose, pass `Column(results.declared, results.values)`.

## Result types
With p for an operand's precision, s for its scale and w = p - s, a result asks for these digits:

| Operation | Whole | Fractional |
|-|-|-|
| add, subtract | max(w1, w2) + 1 | max(s1, s2) |
| multiply | w1 + w2 | s1 + s2 |
| divide | w1 + s2 | max(6, s1 + p2 + 1) |
| remainder | min(w1, w2) | max(s1, s2) |

If that's more than 38, fractional digits go first, all of them if need be. So `decimal(38, 10)` times itself is a `decimal(38, 0)`. To keep the places and be told of overflows instead, pass `into`.

## Speed
A plan's width holds any values of its types, but most values are far shorter. So a plan that rounds, divides or needs four words first tries shortcuts: one or two words, or vectors of floats that hold integers of up to 29 digits exactly. A row that a shortcut isn't sure of is answered at the plan's width, and the results are the same either way.

A column of 2,048 rows or more is checked and run on all idle cores. In batches of 4,096, four cores take about 60% of one core's time and are all kept busy, so set `STET_CORES=1` if CPU time matters more. `run_into` saves allocating, which is about half the time of `run` on a long column.

bench/report.stet takes ten million order lines through five checks and eleven plans. These are nanoseconds for each line, on a shared 2.1 GHz Xeon whose times vary by half:

| | Four cores | One core | One core, without AVX-512 |
|-|-|-|-|
| In batches of 4,096 | 26 | 43 | 59 |
| As whole columns | 52 | 120 | 133 |

bench/main.stet times single plans. These are nanoseconds for each row on one core, at quiet moments:

| Values | Add or multiply | The same, rounded | Divide |
|-|-|-|-|
| Short enough for a shortcut | 0.8 to 2 | 1.5 to 3 | 2.5 to 3 |
| As long as a long type allows | 1 to 2 | 7 to 12 | up to 40 |

The plain version in big integers takes 150 to 400. Checking a column takes 0.8 for each value, and making a plan about 500, once. The vectors need a fused multiply-add, so they'll be slower than this in Wasm, in JavaScript and on x86 processors from before AVX2.

bench/chain.stet times a chain of four cheap plans. If a row in a hundred has no result, it takes about a tenth longer on one core, and a quarter longer on four. `rows` finds a batch's rows without a result by a binary search, and never walks the others. That takes about 35 nanoseconds longer among ten million rows than among ten thousand.

## What's proved
**A run's results.** For any types, operation, rounding and values, if `run` or `run_into` returns:
- A row that an operand has no result for is listed for the same reason, the left operand's first.
- Of the other rows, `overflowed` lists just those whose rounded answer doesn't fit, and `divided_by_zero` just those with a divisor of 0.
- A listed row is in one list, once and in order, and holds 0. Every other row holds the exact answer, rounded once to the result's scale in the mode that was asked for.
- So a row's result depends on nothing but its plan and its own operands.

That covers plans and conversions, the zeros that they add and the digits that they drop, all three widths, every shortcut, the handing over between them and the sharing among cores. planning/outcome.stet says what a row should get, and arithmetic/exact.stet what each rounding means.

**Columns.** `Column(type, values)` accepts exactly the slices whose values all fit. Every column's values fit its type, including those of `results.column()`. A run accepts exactly the columns that match its plan, and if `run_into` refuses them, the results are unchanged.

**Chains.** `results.column()` has just the rows without a result that its results list, a batch has just those in its range, and a column of plain values has none. So along a chain of any length, no number rests on a row that had no result, and the last plan lists every row that lost one, each once, and no other. kernels/chain_laws.stet says so for each link. In a claim of your own, `column.outcomes()` is each row's value or its reason for having none, and a run's results are `plan.outcomes(left.outcomes(), right.outcomes())`.

**Plans.**
- A plan or a conversion keeps the rounding and the result type that were asked for.
- It says that it needs no overflow check only if every exact answer for its declared types is within the result's range.
- A derived type loses a fractional digit only at 38 digits, and a whole digit only when no fractional one is left. While it has a fractional digit or fewer than 38 in all, no answer can overflow it.
- Its width is one word if that holds its bound on the scaled operands, the exact answer and the power of ten that's divided by, or else two if they do, or else four. No values of its types pass that bound.
- The bound can be too large even for four words: `decimal(38, 0)` divided by `decimal(38, 38)` into `decimal(38, 38)` has one of 114 digits. Four words still hold every number of each row that has a result, and any other row is listed.

### Where the proofs stop
- **They assume that floats follow IEEE 754.** The prover can't see that a float's rounding is exact, or read its bits. So arithmetic/ieee.stet states the standard in whole numbers, and the claims on a run's results, on chains, and that every column's values fit, hold if it's true. That statement is only tested. The bounds on the vectors' errors are proved from it. To rely on those claims in one of your own, put it inside `if decimals.floats_follow_ieee() { … }`, as slow/importer.sh does.
- **They're about calls that return.** That a run neither panics nor hangs is only tested.
- **They're about the source.** They trust the compiler, std and the big integers of `big`, and that std's parallel loops give a plain loop's results.

## What's only tested
- The statement of IEEE 754, on zeros, ties, the ends of the range and drawn floats (arithmetic/ieee.tests).
- That built code agrees with a plain version in big integers (tests/model.stet): on awkward values, for all 606,841 pairs of types with an operation drawn for each, on columns of thousands of rows of mixed lengths, and on drawn chains of plans and batches. test/any_machine.sh repeats some of the last two with and without AVX-512, on one, two and three cores. No other kind of processor is tried.
- That the shortcuts answer short values themselves, and that the digits which a result asks for are those in the table above.
- That a plan or a conversion keeps its overflow check only if some values overflow when they're rounded `:up`. So another rounding may keep a check that it never needs. A remainder may too, in any rounding.
- Which position `Column(type, values)` names when it fails, and when two columns are equal.
- Reading and writing text.
- That a program which imports this package can prove claims that rely on it. slow/importer.sh tries one, which includes a chain of two plans. The gate doesn't run that script, so run it after changing a proof.
