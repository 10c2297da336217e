// Runs ten million rows with a single value, so that a run takes many rounds.

import decimals { Column, DecimalType, Plan, Results, Single }

const size = 10_000_000
const batch_size = 4096

// Each product is a tie.
fn multiply_ties(rounding: Round, expected: Str) {
  long = DecimalType(38, 10)
  values = List.filled(size, long.parse("1.5"))
  (column, factor) = (Column(long, values), Single(long, long.parse("0.0000000003")))
  (plan, units) = (Plan(:multiply, long, long, rounding, into: long), long.parse(expected))
  var out = plan.run_single_right(column, factor)
  if out.column() != Column(long, List.filled(size, units)) { panic("a product is wrong") }

  products = List.filled(batch_size, units)
  for start in 0..size by batch_size {
    end = min(start + batch_size, size)
    plan.run_single_right_into(column.rows(start, end), factor, edit out)
    if out.column() != Column(long, products[..end - start]) { panic("a batch's product is wrong") }
  }
}

// The column has rows with no result, for both reasons, from start to end. So do the quotients,
// which have to be those of a column of copies.
fn divide_with_gaps() {
  (money, digit) = (DecimalType(8, 2), DecimalType(1, 0))
  dividends = List.filled_by(size, at => i128(if at % 11 == 0 { 99_999_999 } else { at % 1001 }))
  divisors = List.filled_by(size, at => i128(at % 7))
  earlier = Plan(:divide, money, digit, :half_even, into: DecimalType(6, 2))
    .run(Column(money, dividends), Column(digit, divisors))
  (column, declared) = (earlier.column(), earlier.declared)
  plan = Plan(:divide, declared, declared, :half_even, into: DecimalType(3, 2))

  var out = Results(declared)
  for units in [i128(25), 0] {
    repeated = List.filled(size, units)
    (single, copies) = (Single(declared, units), Column(declared, repeated))
    plan.run_single_left_into(single, column, edit out)
    if out.column() != plan.run(copies, column).column() { panic("a single dividend is wrong") }
    plan.run_single_right_into(column, single, edit out)
    if out.column() != plan.run(column, copies).column() { panic("a single divisor is wrong") }
  }

  plan.run_single_left_into(earlier.pick(11), column, edit out)
  if out.overflowed != List.filled_by(size, at => at)
      or not out.divided_by_zero.is_empty()
      or out.values.any(units => units != 0) {
    panic("a row rests on a single value that had no result")
  }
}

fn main() {
  multiply_ties(:half_even, "0.0000000004")
  multiply_ties(:half_up, "0.0000000005")
  divide_with_gaps()
}
