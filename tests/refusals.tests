// What a user is told when an operand has the wrong type.

import decimals { Column, Conversion, DecimalType, Mismatch, Plan, Single }
import ./helpers { expect_rows, money, one_of_each, rate }

type Operand = column(Column) | single(Single)

// Returns what the refusal says, if there is one. It has to be the same for new results as for
// reused ones, and those have to stay as they were.
fn refusal(plan: Plan, left: Operand, right: Operand) -> Text? {
  said = refusal_of(() => {
    _ = match (left, right) {
      (:column(a), :column(b)) => plan.run(a, b)
      (:single(a), :column(b)) => plan.run_single_left(a, b)
      (:column(a), :single(b)) => plan.run_single_right(a, b)
      (:single(_), :single(_)) => panic("a run needs a column")
    }
  })

  var out = one_of_each(rate)
  expect said == refusal_of(() => match (left, right) {
    (:column(a), :column(b)) => plan.run_into(a, b, edit out)
    (:single(a), :column(b)) => plan.run_single_left_into(a, b, edit out)
    (:column(a), :single(b)) => plan.run_single_right_into(a, b, edit out)
    (:single(_), :single(_)) => panic("a run needs a column")
  })

  if said is not none { expect out.column() == one_of_each(rate).column() }
  said
}

fn refusal_of(run: fn() fails Mismatch) -> Text? {
  run() catch why { return "{why}" }
  none
}

test "a single value of the wrong type is called one, even with no rows or no result" {
  amounts: List<i128> = [100]
  plan = Plan(:add, money, money, :half_even)
  column = Operand.column(Column(money, amounts[..each(1, 0)]))
  (made, earlier) = (Single(rate, 10_825), one_of_each(rate))
  single = Operand.single(each(made, earlier.pick(1), earlier.pick(2)))
  said = "the plan is for a decimal(6, 2), but the single value is a decimal(5, 4)"
  expect refusal(plan, column, single) == said
  expect refusal(plan, single, column) == said
}

test "a column of the wrong type is called one, beside a single value" {
  rates: List<i128> = [10_825]
  plan = Plan(:add, money, money, :half_even)
  (column, single) = (Operand.column(Column(rate, rates)), Operand.single(Single(money, 100)))
  said = "the plan is for a decimal(6, 2), but the column is a decimal(5, 4)"
  expect refusal(plan, column, single) == said
  expect refusal(plan, single, column) == said
}

test "the left operand is named if it's wrong, and otherwise the right one" {
  amounts: List<i128> = [100]
  plan = Plan(:multiply, money, rate, :half_even)
  long = Operand.column(Column(DecimalType(38, 2), amounts))
  single = Operand.single(Single(DecimalType(4, 0), 1))
  expect refusal(plan, long, single)
    == "the plan is for a decimal(6, 2), but the column is a decimal(38, 2)"
  expect refusal(plan, single, long)
    == "the plan is for a decimal(6, 2), but the single value is a decimal(4, 0)"
  expect refusal(plan, :column(Column(money, amounts)), single)
    == "the plan is for a decimal(5, 4), but the single value is a decimal(4, 0)"
}

// The other two differ from money in just the precision, or just the scale.
const few_types: List<DecimalType> = [
  money,
  DecimalType { precision: 7, scale: 2 },
  DecimalType { precision: 6, scale: 3 },
]

test "any refusal for a type describes the first operand that is wrong" {
  amounts: List<i128> = [100]
  plan = Plan(:add, each(few_types), each(few_types), :half_even)
  kinds = each(["column", "column"], ["single value", "column"], ["column", "single value"])
  (planned, given) = ([plan.left, plan.right], [each(few_types), each(few_types)])
  operands = [0, 1].map(side => if kinds[side] == "column" {
    Operand.column(Column(given[side], amounts))
  } else {
    Operand.single(Single(given[side], 100))
  })

  wrong = [0, 1].find_where(side => given[side] != planned[side])
  expect refusal(plan, operands[0], operands[1])
    == wrong.map(at => "the plan is for a {planned[at]}, but the {kinds[at]} is a {given[at]}")
}

test "columns are refused for a type before their sizes" {
  (amounts, rates): (List<i128>, List<i128>) = ([100, 200], [10_825])
  plan = Plan(:add, money, money, :half_even)
  expect refusal(plan, :column(Column(money, amounts)), :column(Column(rate, rates)))
    == "the plan is for a decimal(6, 2), but the column is a decimal(5, 4)"
}

test "a conversion that refuses a column leaves the earlier results as they were" {
  (source, into) = (DecimalType(5, 3), DecimalType(4, 2))
  (values, amounts): (List<i128>, List<i128>) = ([-4, -5, -6, 99_995], [100])
  conversion = Conversion(source, into, :half_even)
  var out = conversion.run(Column(source, values))
  wrong = Column(money, amounts)
  expect refusal_of(() => conversion.run_into(wrong, edit out))
    == "the plan is for a decimal(5, 3), but the column is a decimal(6, 2)"
  expect out.declared == into
  expect_rows(out, [0, 0, -1, 0], overflowed: [3])
}
