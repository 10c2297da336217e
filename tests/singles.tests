import decimals { Column, DecimalType, MissingRow, Plan, Results, Single, SingleOutOfRange }

const money = DecimalType { precision: 6, scale: 2 }

// Row 0 is 2.50, row 1 overflows, row 2 has a divisor of zero, and row 3 is a real 0.
fn quotients() -> Results {
  dividends: List<i128> = [1000, 999_999, 700, 0]
  divisors: List<i128> = [400, 1, 0, 100]
  Plan(:divide, money, money, :half_even, into: money)
    .run(Column(money, dividends), Column(money, divisors))
}

test "a single value has to fit its type" {
  sign = each(1, -1)
  largest = Single(money, 999_999 * sign)
  expect largest.declared == money and largest.value() == 999_999 * sign
  expect Single(money, 1_000_000 * sign) fails SingleOutOfRange { .. }
  expect Single(money, each(i128.min_value(), i128.max_value())) fails SingleOutOfRange { .. }
  expect "{SingleOutOfRange { units: 1_000_000, declared: money }}"
    == "10000.00 doesn't fit in a decimal(6, 2)"
}

test "a picked row keeps its type, and has no value if it had no result" {
  found = quotients()
  expect found.pick(0).declared == money
  expect found.pick(0).value() == 250 and found.pick(3).value() == 0
  expect found.pick(1).value() is none and found.pick(2).value() is none
}

test "a position that doesn't exist is refused" {
  expect quotients().pick(each(4, -1, Int.max_value(), Int.min_value())) fails MissingRow { .. }
  expect Results(money).pick(0) fails MissingRow { position: 0, rows: 0 }
  expect "{MissingRow { position: 4, rows: 1 }}" == "there is no position 4 in results of 1 row"
}
