# decimals

Decimal arithmetic on columns of amounts, each with a declared precision (up to 38 digits) and scale. From two types and an operation, a `Plan` works out the result's type, picks arithmetic of one, two or four machine words, and leaves out the overflow check if the types make it needless. Each result is the exact answer, rounded once.

Add it with `stet add DIR acme/decimals`, where DIR is this folder. A value is an `i128` that counts units of its last place, so 19.99 is 1999 at scale 2.

```stet
import acme/decimals { Column, DecimalType, Plan }

fn main() {
  money = DecimalType(6, 2)
  rate = DecimalType(5, 4)
  plan = Plan(:multiply, money, rate, :half_even, into: money)

  prices = [money.parse("19.99"), money.parse("9999.99")]
  rates = [rate.parse("1.0825"), rate.parse("1.2")]
  totals = plan.run(Column(money, prices), Column(rate, rates))

  Console.print(money.format(totals.values[0]))    // 21.64
  Console.print("overflowed: {totals.overflowed}")  // overflowed: [1]
}
```

demo/main.stet is a longer example. Build it with `stet build demo/main.stet -o tmp/demo`.

| Call | What it does |
|-|-|
| `DecimalType(precision, scale)` | Declares a type. It has `parse`, `format`, `holds` and `largest`. |
| `Column(type, values)` | Borrows a slice, and fails if a value doesn't fit the type. `rows(start, end)` takes a batch of it. |
| `Plan(operation, left, right, rounding)` | Plans `:add`, `:subtract`, `:multiply`, `:divide` or `:remainder`. Add `into: type` to declare the result's type yourself. |
| `Conversion(source, into, rounding)` | Plans a change of type, like SQL's CAST. It runs on one column. |
| `plan.result_type()`, `width()`, `checks_overflow()` | Say what was planned. |
| `plan.run(left, right)` | Returns `Results`. It fails if a column has the wrong type, or their sizes differ. |
| `plan.run_into(left, right, edit results)` | Does the same in the memory of earlier results, or of a new `Results(type)`. |
| `results.values`, `overflowed`, `divided_by_zero` | A value for each row, and the positions that have no result. **Those rows hold 0, so read the lists.** |
| `results.column()` | The values as an operand for the next plan. The lists aren't carried along. |

The roundings are std's `Round`: `:half_even`, `:half_up`, `:half_down`, `:up` (away from 0), `:down`, `:ceiling` and `:floor`. A remainder has the dividend's sign.

## Result types
With p for an operand's precision, s for its scale and w = p - s, a result asks for these digits:

| Operation | Whole | Fractional |
|-|-|-|
| add, subtract | max(w1, w2) + 1 | max(s1, s2) |
| multiply | w1 + w2 | s1 + s2 |
| divide | w1 + s2 | max(6, s1 + p2 + 1) |
| remainder | min(w1, w2) | max(s1, s2) |

If that's more than 38, fractional digits go first, all of them if need be. So `decimal(38, 10)` times itself is a `decimal(38, 0)`. To keep the places and be told of overflows instead, pass `into`.

## Speed
Nanoseconds for each row on one core of a 2.1 GHz Xeon, in batches of 4,096 with random signs. bench/main.stet measures them.

| Words | Add or multiply | The same, rounded | Divide |
|-|-|-|-|
| One | 1.3 | 3 | 5 |
| Two | 1.3 to 2.3 | 7 to 9 | 16 |
| Four | | 7 to 14 | 17 to 49 |

The plain version in big integers takes 200 to 400. Checking a column takes 0.7 for each value, and making a plan about 500, once.

## What's proved
- A plan or a conversion says that it needs no overflow check only if every exact answer for its declared types is within the result's range.
- A derived type loses a fractional digit only at 38 digits, and a whole digit only when no fractional one is left. While it has a fractional digit or fewer than 38 in all, no answer can overflow it.
- A plan's width is the narrowest signed integer that holds its bound on the scaled operands, the exact answer and the power of ten that's divided by, and no values of its types pass that bound.
- `Column(type, values)` accepts exactly the slices whose values all fit, and `run_into` accepts exactly the columns that match its plan. If it refuses them, the results are unchanged.
- Given a quotient and a remainder, the choice of whether to round up follows each mode's definition.

## What's only tested
That each result is the exact answer rounded once, and that the listed positions are exactly those with no result. That covers the number of zeros that a plan adds or drops, all the arithmetic on rows, and that the loops follow the plan's width and check. They're compared with a plain version in big integers (tests/model.stet), on awkward values, for all 606,841 pairs of types with an operation drawn for each. That `results.column()` fits its type rests on those tests. Reading and writing text is only tested too.
