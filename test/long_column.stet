// Runs ten million rows through one call, with an overflow or a divisor of zero in many of them.
// Then it passes those results to a second plan, whole and in batches.

import decimals { Column, DecimalType, Plan, Results }

const size = 10_000_000

// With batches this small, the test would take hours if each one walked the whole lists.
const batch_size = 10

fn main() {
  (widest, short) = (DecimalType(38, 0), DecimalType(8, 2))
  dividends = List.filled_by(size, at => i128(at))
  divisors = List.filled_by(size, at => i128(at % 3))
  plan = Plan(:divide, widest, widest, :half_even, into: short)
  found = plan.run(Column(widest, dividends), Column(widest, divisors))

  var values = List<i128>(), overflowed = List<Int>(), divided_by_zero = List<Int>()
  for at in 0..size {
    cents = if at % 3 == 0 { 0 } else { at * 100 / (at % 3) }
    if at % 3 == 0 { divided_by_zero.push(at) }
    if cents > 99_999_999 { overflowed.push(at) }
    values.push(if cents > 99_999_999 { 0 } else { cents })
  }

  if found.values != values { panic("a value is wrong") }
  if found.overflowed != overflowed { panic("the overflows are wrong") }
  if found.divided_by_zero != divided_by_zero { panic("the divisors of zero are wrong") }

  // This can't overflow and doesn't divide, so all that it lists comes from its operands.
  plus = Plan(:add, short, short, :half_even)
  doubled = plus.run(found.column(), found.column())
  if doubled.values != values.map(cents => 2 * cents) { panic("a chain's value is wrong") }
  if doubled.overflowed != overflowed or doubled.divided_by_zero != divided_by_zero {
    panic("a chain's lists are wrong")
  }

  var out = Results(short), batch_overflowed = List<Int>(), batch_divided = List<Int>()
  for start in 0..size by batch_size {
    batch = found.column().rows(start, start + batch_size)
    plus.run_into(batch, batch, edit out)
    if out.values != doubled.values[start..start + batch_size] { panic("a batch's value is wrong") }
    for at in out.overflowed { batch_overflowed.push(start + at) }
    for at in out.divided_by_zero { batch_divided.push(start + at) }
  }

  if batch_overflowed != overflowed or batch_divided != divided_by_zero {
    panic("a batch's lists are wrong")
  }
}
