#!/bin/sh
# A program whose claims rely on a plan has to prove this package's claims again, and it doesn't get
# the searches that are saved in proofs/. So this adds the package to a new program, and proves that.
# Run it from the project's top after changing a proof. It takes a few minutes with no cache.
set -eu

package=$(pwd)
folder=$(mktemp -d)
trap 'rm -rf "$folder"' EXIT

stet new "$folder/importer" tool empty
cd "$folder/importer"
stet add "$package" acme/decimals

# It relies on what README.md calls proved of plans, conversions, columns and results.
cat > src/main.stet <<'PROGRAM'
import acme/decimals {
  Column, Conversion, DecimalType, Operation, Plan, Results, floats_follow_ieee, result_type,
}

fn plan_for(operation: Operation, left: DecimalType, right: DecimalType, rounding: Round) -> Plan {
  claim result.result_type() == result_type(operation, left, right)
  claim result.rounding() == rounding

  Plan(operation, left, right, rounding)
}

fn calculate(plan: Plan, left: Column, right: Column) -> Results {
  claim if succeeds { result.declared == plan.result_type() }
  claim if succeeds and floats_follow_ieee() {
    result.are(plan.outcomes(left.outcomes(), right.outcomes()))
      and result.values.size == left.values.size
  }

  plan.run(left, right)
}

fn convert(source: Column, into: DecimalType, rounding: Round) -> Results {
  claim succeeds and result.declared == into
  claim if succeeds and floats_follow_ieee() {
    result.are(Conversion(source.declared, into, rounding).outcomes(source.outcomes()))
  }

  Conversion(source.declared, into, rounding).run(source)
}

fn are_amounts(declared: DecimalType, values: [i128]) -> Bool {
  claim result == values.all(units => declared.holds(units))

  _ = Column(declared, values) catch _ { return false }
  true
}

fn main() {
  money = DecimalType(6, 2)
  prices = [money.parse("19.99")]
  column = Column(money, prices)
  totals = calculate(plan_for(:add, money, money, :half_even), column, column)
  rounded = convert(totals.column().rows(0, 1), DecimalType(4, 0), :half_even)
  Console.print("{are_amounts(money, rounded.values)}")
}
PROGRAM

stet prove --thorough
