#!/bin/sh
# A program whose claims rely on a plan has to prove this package's claims again, and it doesn't get
# the searches that are saved in proofs/. So this adds the package to a new program, and proves that.
# Run it from the project's top after changing a proof. It takes a few minutes with no cache.
set -eu

package=$(pwd)
folder=$(mktemp -d)
trap 'rm -rf "$folder"' EXIT

stet new "$folder/importer" tool empty
cd "$folder/importer"
stet add "$package" acme/decimals

# It relies on what README.md calls proved of plans, conversions, columns, results, chains,
# tallies and single values.
cat > src/main.stet <<'PROGRAM'
import acme/decimals {
  Aggregation, Column, Conversion, DecimalType, Operation, Plan, Results, Single, Tally, batch_of,
  floats_follow_ieee, result_type,
}

fn plan_for(operation: Operation, left: DecimalType, right: DecimalType, rounding: Round) -> Plan {
  claim result.result_type() == result_type(operation, left, right)
  claim result.rounding() == rounding

  Plan(operation, left, right, rounding)
}

fn calculate(plan: Plan, left: Column, right: Column) -> Results {
  claim succeeds
    == (left.declared == plan.left
      and right.declared == plan.right
      and left.values.size == right.values.size)
  claim if succeeds { result.declared == plan.result_type() }
  claim if succeeds and floats_follow_ieee() {
    result.are(plan.outcomes(left.outcomes(), right.outcomes()))
      and result.values.size == left.values.size
  }

  plan.run(left, right)
}

fn convert(source: Column, into: DecimalType, rounding: Round) -> Results {
  claim succeeds and result.declared == into
  claim if succeeds and floats_follow_ieee() {
    result.are(Conversion(source.declared, into, rounding).outcomes(source.outcomes()))
  }

  Conversion(source.declared, into, rounding).run(source)
}

// A chain of two plans. The second reads a batch of the first's results.
fn bill(times: Plan, plus: Plan, prices: Column, rates: Column, fees: Column) -> Results {
  require fees.values.size <= prices.values.size
  spec gross = times.outcomes(prices.outcomes(), rates.outcomes())
  claim if succeeds and floats_follow_ieee() {
    result.are(plus.outcomes(gross[..fees.values.size], fees.outcomes()))
  }

  // A line that overflowed in the first plan is never billed, and the second plan says why.
  claim if succeeds and floats_follow_ieee() {
    every at in 0..fees.values.size {
      if gross[at] is :overflowed { result.values[at] == 0 and result.overflowed.has(at) }
    }
  }

  products = times.run(prices, rates)
  plus.run(products.column().rows(0, fees.values.size), fees)
}

// The totals of two batches are those of all their rows.
fn add_up(plan: Aggregation, first: Column, second: Column, customers: [Int]) -> Results {
  spec rows = batch_of(first.outcomes(), none) + batch_of(second.outcomes(), customers)
  claim if succeeds and floats_follow_ieee() { result.are(plan.outcomes(rows, 2)) }

  var tally = Tally(plan, 1)
  tally.feed(first)
  tally.add_groups(1)
  tally.feed(second, customers)
  prove tally.accepted() == rows
  tally.results()
}

// If the total has no result, no line has a share of it.
fn share_out(plan: Plan, lines: Column, totals: Results) -> Results {
  spec total = totals.column().outcomes().first()
  claim if succeeds and floats_follow_ieee() and total is some(:overflowed) {
    result.values.size == lines.values.size and every units in result.values { units == 0 }
  }

  plan.run_single_right(lines, totals.pick(0))
}

// What's accepted and who's blamed, in an importer's own words.
fn tax(plan: Plan, prices: Column, rate: Single, edit out: Results) {
  claim succeeds == (prices.declared == plan.left and rate.declared == plan.right)
  claim if fails :wrong_single_type(planned, given) {
    prices.declared == plan.left and planned == plan.right and given == rate.declared
  }

  plan.run_single_right_into(prices, rate, edit out)
}

fn are_amounts(declared: DecimalType, values: [i128]) -> Bool {
  claim result == values.all(units => declared.holds(units))

  _ = Column(declared, values) catch _ { return false }
  true
}

fn main() {
  money = DecimalType(6, 2)
  prices = [money.parse("19.99")]
  column = Column(money, prices)
  totals = calculate(plan_for(:add, money, money, :half_even), column, column)
  rounded = convert(totals.column().rows(0, 1), DecimalType(4, 0), :half_even)
  times = Plan(:multiply, money, money, :half_even, into: money)
  billed = bill(times, plan_for(:add, money, money, :half_even), column, column, column)
  sums = add_up(Aggregation(:total, money, :half_even, limit: 2), column, column, [1])
  var shares = share_out(plan_for(:divide, money, sums.declared, :half_even), column, sums)
  tax(times, column, Single(money, 108), edit shares)
  Console.print("{billed.overflowed} {shares.values} {are_amounts(money, rounded.values)}")
}
PROGRAM

stet prove --thorough
