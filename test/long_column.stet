// Runs ten million rows through one call, with an overflow or a divisor of zero in many of them.

import decimals { Column, DecimalType, Plan }

const size = 10_000_000

fn main() {
  (widest, short) = (DecimalType(38, 0), DecimalType(8, 2))
  dividends = List.filled_by(size, at => i128(at))
  divisors = List.filled_by(size, at => i128(at % 3))
  plan = Plan(:divide, widest, widest, :half_even, into: short)
  found = plan.run(Column(widest, dividends), Column(widest, divisors))

  var values = List<i128>(), overflowed = List<Int>(), divided_by_zero = List<Int>()
  for at in 0..size {
    cents = if at % 3 == 0 { 0 } else { at * 100 / (at % 3) }
    if at % 3 == 0 { divided_by_zero.push(at) }
    if cents > 99_999_999 { overflowed.push(at) }
    values.push(if cents > 99_999_999 { 0 } else { cents })
  }

  if found.values != values { panic("a value is wrong") }
  if found.overflowed != overflowed { panic("the overflows are wrong") }
  if found.divided_by_zero != divided_by_zero { panic("the divisors of zero are wrong") }
}
