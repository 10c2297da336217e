import decimals {
  Aggregation, Column, DecimalType, MissingRow, Plan, Results, Single, SingleOutOfRange, Tally,
}
import random
import ./drawn_single { single_disagreement }
import ./helpers { expect_rows, money, one_of_each, rate }

const prices: List<i128> = [1999, 999_999, -500, 0]

test "a single value has to fit its type" {
  sign = each(1, -1)
  largest = Single(money, 999_999 * sign)
  expect largest.declared == money and largest.value() == 999_999 * sign
  expect Single(money, 1_000_000 * sign) fails SingleOutOfRange { .. }
  expect Single(money, each(i128.min_value(), i128.max_value())) fails SingleOutOfRange { .. }
  expect "{SingleOutOfRange { units: 1_000_000, declared: money }}"
    == "10000.00 doesn't fit in a decimal(6, 2)"
}

test "a picked row keeps its type, and has no value if it had no result" {
  found = one_of_each(money)
  expect found.pick(0).declared == money
  expect found.pick(0).value() == 250 and found.pick(3).value() == 0
  expect found.pick(1).value() is none and found.pick(2).value() is none
}

test "a position that doesn't exist is refused" {
  expect one_of_each(money).pick(each(4, -1, Int.max_value(), Int.min_value())) fails MissingRow {
    ..,
  }

  expect Results(money).pick(0) fails MissingRow { position: 0, rows: 0 }
  expect "{MissingRow { position: 4, rows: 1 }}" == "there is no position 4 in results of 1 row"
}

test "one rate applies to every price" {
  plan = Plan(:multiply, money, rate, :half_even, into: money)
  found = plan.run_single_right(Column(money, prices), Single(rate, 10_825))
  expect_rows(found, [2164, 0, -541, 0], overflowed: [1])
}

test "one plan takes the single value on either side" {
  amounts: List<i128> = [1999, 10_000, 25_050]
  (plan, hundred) = (Plan(:subtract, money, money, :half_even), Single(money, 10_000))
  found = plan.run_single_left(hundred, Column(money, amounts))
  expect found.declared == DecimalType(7, 2)
  expect_rows(found, [8001, 0, -15_050])
  expect_rows(plan.run_single_right(Column(money, amounts), hundred), [-8001, 0, 15_050])
}

test "a divisor of zero is listed, whether it's a row or the single value" {
  amounts: List<i128> = [300, 0, -800]
  (ten, divisors) = (Single(money, 1000), Column(money, amounts))
  over = Plan(:divide, money, money, :half_even, into: money)
  modulo = Plan(:remainder, money, money, :half_even)
  expect_rows(over.run_single_left(ten, divisors), [333, 0, -125], divided_by_zero: [1])
  expect_rows(modulo.run_single_left(ten, divisors), [100, 0, 200], divided_by_zero: [1])

  dividends: List<i128> = [100, 200]
  found = over.run_single_right(Column(money, dividends), Single(money, 0))
  expect_rows(found, [0, 0], divided_by_zero: [0, 1])
}

test "each line gets its share of a picked total" {
  amounts: List<i128> = [3000, 700, 1250]
  var tally = Tally(Aggregation(:total, money, :half_even, limit: 1000), 1)
  tally.feed(Column(money, amounts))
  total = tally.results().pick(0)
  expect total.declared == DecimalType(9, 2) and total.value() == 4950

  plan = Plan(:divide, money, total.declared, :half_even, into: rate)
  expect_rows(plan.run_single_right(Column(money, amounts), total), [6061, 1414, 2525])
}

test "a picked value stays the same when its results are reused" {
  a: List<i128> = [100, 200, 300]
  b: List<i128> = [10, 20, 30]
  var out = Plan(:add, money, money, :half_even).run(Column(money, a), Column(money, b))
  expect out.declared == DecimalType(7, 2)
  expect_rows(out, [110, 220, 330])
  expect out.pick(3) fails MissingRow { position: 3, rows: 3 }
  expect out.pick(-1) fails MissingRow { position: -1, rows: 3 }

  picked = out.pick(1)
  amounts: List<i128> = [500, 600]
  plan = Plan(:add, money, picked.declared, :half_even)
  for _ in 0..2 {
    plan.run_single_right_into(Column(money, amounts), picked, edit out)
    expect out.declared == DecimalType(8, 2)
    expect_rows(out, [720, 820])
  }
}

test "a run on no rows leaves nothing of earlier results" {
  plan = Plan(:multiply, money, rate, :half_even, into: money)
  var out = one_of_each(money)
  plan.run_single_right_into(Column(money, prices[..0]), Single(rate, 10_825), edit out)
  expect_rows(out, [])
}

test "a column of one row is still a column" {
  plan = Plan(:multiply, money, rate, :half_even, into: money)
  rates: List<i128> = [10_825]
  expect plan.run(Column(money, prices), Column(rate, rates)) fails :different_sizes(4, 1)
}

test "a row that had no result gets none from a single value" {
  (earlier, five) = (one_of_each(money), Single(money, 500))
  found =
    Plan(:divide, money, money, :half_even, into: money).run_single_left(five, earlier.column())
  expect_rows(found, [200, 0, 0, 0], overflowed: [1], divided_by_zero: [2, 3])
}

test "a single value with no result gives none to any row, and the left reason comes first" {
  (earlier, plan) = (one_of_each(money), Plan(each(:add, :divide), money, money, :half_even))
  (column, too_large, undefined) = (earlier.column(), earlier.pick(1), earlier.pick(2))
  zeros: List<i128> = [0, 0, 0, 0]
  expect_rows(plan.run_single_left(too_large, column), zeros, overflowed: [0, 1, 2, 3])
  expect_rows(plan.run_single_left(undefined, column), zeros, divided_by_zero: [0, 1, 2, 3])
  expect_rows(plan.run_single_right(column, too_large), zeros, [0, 1, 3], divided_by_zero: [2])
  expect_rows(plan.run_single_right(column, undefined), zeros, [1], divided_by_zero: [0, 2, 3])
  expect_rows(plan.run_single_right(column.rows(0, 0), too_large), [])
}

test "any plan with a single value agrees with the model" (seed: u32, size: u8) {
  var rng = random.new(seed)
  expect single_disagreement(edit rng, size) is none
}

test "a column of several stretches agrees with the model" {
  (size, seed) = (each(1023, 1024, 1025, 3100), each(0..4))
  var rng = random.new(u32(size + 10 * seed))
  expect single_disagreement(edit rng, size) is none
}

// With a single value, the first round ends after 524,288 rows.
test "gaps keep their positions at the ends of a stretch and of a round" {
  set_time_limit(120s)
  (size, zeros) = (524_289, [1023, 1024, 524_287])
  var divisors = List.filled(size, i128(400)), expected = List.filled(size, i128(2500))
  for at in zeros { (divisors[at], expected[at]) = (0, 0) }
  (divisors[524_288], expected[524_288]) = (1, 0)

  (plan, column) = (Plan(:divide, money, money, :half_even, into: money), Column(money, divisors))
  for found in [
    plan.run_single_left(Single(money, 10_000), column),
    plan.run(Column(money, List.filled(size, i128(10_000))), column),
  ] {
    expect found.declared == money
    expect_rows(found, expected, overflowed: [524_288], divided_by_zero: zeros)
  }
}
