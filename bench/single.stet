// Times plans with a single value, beside the same plans with a column of copies that's ready.

import decimals { Column, DecimalType, Operation, Plan, Results, Single }
import random
import ./measure { cell, time_each }

const money = DecimalType { precision: 12, scale: 2 }
const rate = DecimalType { precision: 5, scale: 4 }
const long = DecimalType { precision: 38, scale: 10 }

data Case { name: Text, operation: Operation, left: DecimalType, right: DecimalType, units: i128 }

const cases: List<Case> = [
  Case { name: "add", operation: :add, left: money, right: money, units: 250 },
  Case { name: "long sum", operation: :add, left: long, right: long, units: 250 },
  Case { name: "tax", operation: :multiply, left: money, right: rate, units: 10_825 },
  Case { name: "long product", operation: :multiply, left: long, right: long, units: 1 << 40 },
  Case { name: "share", operation: :divide, left: money, right: money, units: 4950 },
  Case { name: "divide by 0", operation: :divide, left: money, right: money, units: 0 },
]

fn time_case(case: Case, size: Size) {
  var rng = random.new(1), out = Results(case.left)
  values = List.filled_by(size, _ => i128(rng.below(20_000_000_000) - 10_000_000_000))
  repeated = List.filled(size, case.units)
  (column, copies) = (Column(case.left, values), Column(case.right, repeated))
  single = Single(case.right, case.units)
  plan = Plan(case.operation, case.left, case.right, :half_even, into: case.left)

  // The two take turns, a round at a time, so that a busy spell slows both.
  calls = (1 << 20).ceil_div(size)
  var with_copies = F64.infinity(), with_single = F64.infinity()
  for _ in 0..25 {
    first = time_each(size, calls, 1, () => plan.run_into(column, copies, edit out))
    second = time_each(size, calls, 1, () => plan.run_single_right_into(column, single, edit out))
    (with_copies, with_single) = (min(with_copies, first), min(with_single, second))
  }

  name = "{case.name}, {size.with_commas()} rows"
  Console.print("{name.pad_end(32)}{cell(with_copies)}{cell(with_single)}")
}

fn main() {
  Console.print("{"ns for each row".pad_end(32)}   copies   single")
  for case in cases {
    for size in [64, 1024, 4096, 65_536, 10_000_000] { time_case(case, size) }
  }
}
