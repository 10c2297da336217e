import decimals { Column, Conversion, DecimalType, Operation, Plan, Results }
import random
import ./drawn_chain { chain_disagreement }
import ./helpers { divide, expect_rows, money, rate }

const fives: List<i128> = [500, 500, 500, 500]

// Rows 1 and 3 overflow, and row 2 is a real 0.
fn products() -> Results {
  prices: List<i128> = [1999, 999_999, 1000, 999_999]
  rates: List<i128> = [10_825, 12_000, 0, 15_000]
  Plan(:multiply, money, rate, :half_even, into: money)
    .run(Column(money, prices), Column(rate, rates))
}

// Rows 2 and 3 have a divisor of zero.
fn quotients() -> Results { divide(money, [1000, 300, 700, 100], [400, 200, 0, 0]) }

fn calculate(
  operation: Operation,
  left: Column,
  right: Column,
  into: DecimalType? = none,
) -> Results {
  Plan(operation, left.declared, right.declared, :half_even, into).run(left, right)
}

test "a row that overflowed gets no result from a plan that can't overflow" {
  a = products()
  expect_rows(a, [2164, 0, 0, 0], overflowed: [1, 3])

  plan = Plan(:add, money, money, :half_even)
  found = plan.run(a.column(), Column(money, fives))
  expect not plan.checks_overflow() and found.declared == DecimalType(7, 2)
  expect_rows(found, [2664, 0, 500, 0], overflowed: [1, 3])
}

test "a divisor that overflowed isn't a divisor of zero" {
  a = products()
  found = calculate(:divide, Column(money, fives), a.column(), into: money)
  expect_rows(found, [23, 0, 0, 0], overflowed: [1, 3], divided_by_zero: [2])
}

test "the left operand's reason comes before the right's" {
  (a, b) = (products(), quotients())
  expect_rows(b, [250, 150, 0, 0], divided_by_zero: [2, 3])

  forward = calculate(:subtract, a.column(), b.column())
  backward = calculate(:subtract, b.column(), a.column())
  expect forward.declared == DecimalType(7, 2)
  expect_rows(forward, [1914, 0, 0, 0], overflowed: [1, 3], divided_by_zero: [2])
  expect_rows(backward, [-1914, 0, 0, 0], overflowed: [1], divided_by_zero: [2, 3])
}

test "an operand's reason comes before the plan's own" {
  a = products()
  zeros: List<i128> = [0, 0, 0, 0]
  found = calculate(:remainder, a.column(), Column(money, zeros))
  expect_rows(found, zeros, overflowed: [1, 3], divided_by_zero: [0, 2])
}

test "a row stays without a result through a conversion and the plan after it" {
  b = quotients()
  whole = Conversion(money, DecimalType(3, 0), :half_even).run(b.column())
  expect_rows(whole, [2, 2, 0, 0], divided_by_zero: [2, 3])

  threes: List<i128> = [3, 3, 3, 3]
  found = calculate(:add, whole.column(), Column(DecimalType(1, 0), threes))
  expect found.declared == DecimalType(4, 0)
  expect_rows(found, [5, 5, 0, 0], divided_by_zero: [2, 3])
}

test "a plan's own overflows are listed in order with its operand's" {
  a = products()
  amounts: List<i128> = [999_999, 100, 999_999, 100]
  found = calculate(:add, a.column(), Column(money, amounts), into: money)
  expect_rows(found, [0, 0, 999_999, 0], overflowed: [0, 1, 3])
}

test "a batch keeps its rows that have no result, and counts from its own start" {
  (a, fees) = (products(), Column(money, fives[..2]))
  expect_rows(calculate(:add, a.column().rows(1, 3), fees), [0, 500], overflowed: [0])
  expect_rows(calculate(:add, a.column().rows(1, 4).rows(1, 3), fees), [500, 0], overflowed: [1])
}

test "a column of plain values counts every row, and nothing is left of earlier results" {
  (a, plan) = (products(), Plan(:add, money, money, :half_even))
  var out = plan.run(a.column(), Column(money, fives))
  plan.run_into(Column(a.declared, a.values), Column(money, fives), edit out)
  expect_rows(out, [2664, 500, 500, 500])
}

test "chains of any plans and batches agree with the model" (seed: u32, size: u8) {
  var rng = random.new(seed)
  expect chain_disagreement(edit rng, size) is none
}

test "chains of several parts agree with the model" {
  size = each(2047, 2048, 4100)
  var rng = random.new(u32(size))
  expect chain_disagreement(edit rng, size) is none
}

test "columns are equal if their rows are, wherever they were cut from" {
  (a, b) = (products(), quotients())
  zero: List<i128> = [0]
  expect a.column().rows(1, 2) == a.column().rows(3, 4)
  expect a.column().rows(2, 3) == Column(money, zero)
  expect a.column().rows(1, 2) != Column(money, zero)
  expect b.column().rows(3, 4) != Column(money, zero)
  expect a.column().rows(3, 4) != b.column().rows(3, 4)
  expect a.column().rows(0, 1) != a.column().rows(2, 3)
  expect Column(rate, zero) != Column(money, zero)
}
