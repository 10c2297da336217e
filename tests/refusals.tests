// What a user is told when a plan or a conversion refuses its operands.

import decimals { Column, Conversion, DecimalType, Mismatch, Plan, Single }
import ./helpers { expect_rows, money, one_of_each, rate }

type Operand = column(Column) | single(Single)

// Returns the refusal, if there is one. It has to be the same for new results as for
// reused ones, and those have to stay as they were.
fn refusal(plan: Plan, left: Operand, right: Operand) -> Mismatch? {
  found = refusal_of(() => {
    _ = match (left, right) {
      (:column(a), :column(b)) => plan.run(a, b)
      (:single(a), :column(b)) => plan.run_single_left(a, b)
      (:column(a), :single(b)) => plan.run_single_right(a, b)
      (:single(_), :single(_)) => panic("a run needs a column")
    }
  })

  var out = one_of_each(rate)
  expect found == refusal_of(() => match (left, right) {
    (:column(a), :column(b)) => plan.run_into(a, b, edit out)
    (:single(a), :column(b)) => plan.run_single_left_into(a, b, edit out)
    (:column(a), :single(b)) => plan.run_single_right_into(a, b, edit out)
    (:single(_), :single(_)) => panic("a run needs a column")
  })

  if found is not none { expect out.column() == one_of_each(rate).column() }
  found
}

fn refusal_of(run: fn() fails Mismatch) -> Mismatch? {
  run() catch why { return why }
  none
}

fn message(plan: Plan, left: Operand, right: Operand) -> Text? {
  refusal(plan, left, right).map(why => "{why}")
}

test "a refusal holds the planned type and the given one, even with no rows" {
  values: List<i128> = [1999]
  (plan, wide) = (Plan(:multiply, money, rate, :half_even, into: money), DecimalType(6, 4))
  rows = values[..each(0, 1)]
  (amounts, rates) = (Operand.column(Column(money, rows)), Operand.column(Column(rate, rows)))
  wrong = Operand.single(Single(wide, 10_825))
  expect refusal(plan, rates, rates) == :wrong_type(money, rate)
  expect refusal(plan, amounts, amounts) == :wrong_type(rate, money)
  expect refusal(plan, amounts, wrong) == :wrong_single_type(rate, wide)
  expect refusal(plan, rates, wrong) == :wrong_type(money, rate)
  expect refusal(plan, wrong, amounts) == :wrong_single_type(money, wide)
  expect refusal(plan, :single(Single(money, 1)), amounts) == :wrong_type(rate, money)
}

test "a single value of the wrong type is called one, even with no rows or no result" {
  amounts: List<i128> = [100]
  plan = Plan(:add, money, money, :half_even)
  column = Operand.column(Column(money, amounts[..each(1, 0)]))
  (made, earlier) = (Single(rate, 10_825), one_of_each(rate))
  single = Operand.single(each(made, earlier.pick(1), earlier.pick(2)))
  said = "the plan is for a decimal(6, 2), but the single value is a decimal(5, 4)"
  expect message(plan, column, single) == said
  expect message(plan, single, column) == said
}

test "a column of the wrong type is called one, beside a single value" {
  rates: List<i128> = [10_825]
  plan = Plan(:add, money, money, :half_even)
  (column, single) = (Operand.column(Column(rate, rates)), Operand.single(Single(money, 100)))
  said = "the plan is for a decimal(6, 2), but the column is a decimal(5, 4)"
  expect message(plan, column, single) == said
  expect message(plan, single, column) == said
}

test "the left operand is named if it's wrong, and otherwise the right one" {
  amounts: List<i128> = [100]
  plan = Plan(:multiply, money, rate, :half_even)
  long = Operand.column(Column(DecimalType(38, 2), amounts))
  single = Operand.single(Single(DecimalType(4, 0), 1))
  expect message(plan, long, single)
    == "the plan is for a decimal(6, 2), but the column is a decimal(38, 2)"
  expect message(plan, single, long)
    == "the plan is for a decimal(6, 2), but the single value is a decimal(4, 0)"
  expect message(plan, :column(Column(money, amounts)), single)
    == "the plan is for a decimal(5, 4), but the single value is a decimal(4, 0)"
}

// The other two differ from money in just the precision, or just the scale.
const few_types: List<DecimalType> = [
  money,
  DecimalType { precision: 7, scale: 2 },
  DecimalType { precision: 6, scale: 3 },
]

test "any refusal for a type describes the first operand that is wrong" {
  amounts: List<i128> = [100]
  plan = Plan(:add, each(few_types), each(few_types), :half_even)
  kinds = each(["column", "column"], ["single value", "column"], ["column", "single value"])
  (planned, given) = ([plan.left, plan.right], [each(few_types), each(few_types)])
  operands = [0, 1].map(side => if kinds[side] == "column" {
    Operand.column(Column(given[side], amounts))
  } else {
    Operand.single(Single(given[side], 100))
  })

  wrong = [0, 1].find_where(side => given[side] != planned[side])
  expect message(plan, operands[0], operands[1])
    == wrong.map(at => "the plan is for a {planned[at]}, but the {kinds[at]} is a {given[at]}")
}

test "columns of different sizes are refused" {
  values: List<i128> = [1, 2]
  plan = Plan(:add, money, rate, :down)
  (amounts, rates) = (Column(money, values), Column(rate, values).rows(0, 1))
  expect refusal(plan, :column(amounts), :column(rates)) == :different_sizes(2, 1)
  expect "{Mismatch.different_sizes(2, 1)}" == "the columns have different sizes, 2 and 1"
}

test "columns are refused for a type before their sizes" {
  (amounts, rates): (List<i128>, List<i128>) = ([100, 200], [10_825])
  plan = Plan(:add, money, money, :half_even)
  expect message(plan, :column(Column(money, amounts)), :column(Column(rate, rates)))
    == "the plan is for a decimal(6, 2), but the column is a decimal(5, 4)"
}

test "a conversion that refuses a column leaves the earlier results as they were" {
  (source, into) = (DecimalType(5, 3), DecimalType(4, 2))
  (values, amounts): (List<i128>, List<i128>) = ([-4, -5, -6, 99_995], [100])
  conversion = Conversion(source, into, :half_even)
  var out = conversion.run(Column(source, values))
  wrong = Column(money, amounts)
  expect conversion.run(wrong) fails Mismatch.wrong_type(source, money)
  expect refusal_of(() => conversion.run_into(wrong, edit out)).map(why => "{why}")
    == "the plan is for a decimal(5, 3), but the column is a decimal(6, 2)"
  expect out.declared == into
  expect_rows(out, [0, 0, -1, 0], overflowed: [3])
}
