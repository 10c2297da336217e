// Times plans of each width, beside the plain version that the tests use. Rows have random digits
// and signs, and go through in batches that stay in the cache, as they would in an engine.

import decimals { Column, DecimalType, Operation, Plan, Results }
import random { Rng }
import ../tests/model
import ./measure { cell, draw_values, time_each }

const batch_size = 4096
const batches = 500
const rounds = 5

// `digits` is how long the values really are, which is often less than their types allow.
data Case {
  operation: Operation,
  left: (Int, Int),
  right: (Int, Int),
  into: (Int, Int)? = none,
  digits: Int = 38,
}

const cases: List<Case> = [
  Case { operation: :add, left: (12, 2), right: (12, 2) },
  Case { operation: :add, left: (12, 2), right: (6, 4) },
  Case { operation: :multiply, left: (12, 2), right: (6, 4) },
  Case { operation: :multiply, left: (12, 2), right: (6, 4), into: (14, 2) },
  Case { operation: :multiply, left: (12, 2), right: (6, 6), into: (12, 2) },
  Case { operation: :divide, left: (9, 2), right: (5, 0) },
  Case { operation: :remainder, left: (12, 2), right: (6, 4) },
  Case { operation: :add, left: (30, 2), right: (30, 2) },
  Case { operation: :add, left: (30, 2), right: (20, 6) },
  Case { operation: :multiply, left: (18, 2), right: (18, 6) },
  Case { operation: :multiply, left: (18, 2), right: (18, 6), into: (30, 2) },
  Case { operation: :multiply, left: (18, 2), right: (18, 6), into: (30, 2), digits: 8 },
  Case { operation: :divide, left: (18, 2), right: (10, 4) },
  Case { operation: :add, left: (38, 2), right: (38, 2) },
  Case { operation: :add, left: (38, 2), right: (38, 2), digits: 16 },
  Case { operation: :multiply, left: (30, 12), right: (20, 10) },
  Case { operation: :multiply, left: (38, 10), right: (38, 10), into: (38, 10), digits: 16 },
  Case { operation: :divide, left: (38, 10), right: (38, 10), into: (38, 10), digits: 16 },
  Case { operation: :divide, left: (38, 10), right: (38, 10), into: (38, 20) },

  // In these, most of the rows overflow, and then nearly all.
  Case { operation: :multiply, left: (9, 2), right: (5, 4), into: (9, 2) },
  Case { operation: :multiply, left: (20, 2), right: (9, 4), into: (9, 2) },
]

fn time_case(edit rng: Rng, case: Case) {
  (left, right) = (DecimalType(case.left.0, case.left.1), DecimalType(case.right.0, case.right.1))
  into = case.into.map(((precision, scale)) => DecimalType { precision, scale })
  plan = Plan(case.operation, left, right, :half_even, into)
  target = plan.result_type()
  a = draw_values(edit rng, min(case.digits, left.precision), batch_size)
  b = draw_values(edit rng, min(case.digits, right.precision), batch_size)
  (lefts, rights) = (Column(left, a), Column(right, b))

  var out = Results(target), answers = List<model.Answer>()
  planned = time_each(batch_size, batches, rounds, () => plan.run_into(lefts, rights, edit out))
  plain = time_each(batch_size, 1, rounds, () => {
    answers = List.filled_by(
      batch_size,
      at => model.answer(case.operation, left, a[at], right, b[at], target, :half_even),
    )
  })

  for at, answer in answers {
    if answer is :units(units) and units != out.values[at] { panic("row {at} is wrong") }
  }

  name = "{case.operation} {left}, {right} -> {target}".replace("decimal", "")
  lengths = if case.digits < 38 { "{case.digits}" } else { "all" }
  check = if plan.checks_overflow() { "yes" } else { " no" }
  row = "{name.pad_end(42)}{lengths.pad_start(3)}      {plan.width().words}    {check}"
  Console.print("{row}{cell(planned)}{cell(plain)}")
}

fn main() {
  var rng = random.new(1)
  Console.print("{"ns for each row".pad_end(39)}digits  words  check     plan    plain")
  for case in cases { time_case(edit rng, case) }

  declared = DecimalType(38, 10)
  values = draw_values(edit rng, 38, batch_size)
  checking = time_each(batch_size, batches, rounds, () => { _ = Column(declared, values) })
  Console.print("{"checking a column".pad_end(59)}{cell(checking)}")
  plan = Plan(:multiply, declared, declared, :half_even, into: declared)
  short = draw_values(edit rng, 12, batch_size)
  var out = Results(declared)
  for size in [1, 20, 200] {
    tiny = time_each(batch_size, 1, rounds, () => {
      for at in 0..batch_size {
        column = Column(declared, short[at % 1024..][..size])
        plan.run_into(column, column, edit out)
      }
    })

    Console.print(
      "{"checking and multiplying {size.with_noun("row", "rows")}, in all".pad_end(59)}{cell(tiny)}"
    )
  }

  planning =
    time_each(1, batches, rounds, () => { _ = Plan(:multiply, declared, declared, :half_even) })

  Console.print("{"making a plan, once".pad_end(59)}{cell(planning)}")
}
