#!/bin/sh
# A program whose claims rely on a plan has to prove this package's claims again, and it doesn't get
# the searches that are saved in proofs/. So this adds the package to a new program, and proves that.
# Run it from the project's top after changing a proof. It takes a few minutes with no cache.
set -eu

package=$(pwd)
folder=$(mktemp -d)
trap 'rm -rf "$folder"' EXIT

stet new "$folder/importer" tool empty
cd "$folder/importer"
stet add "$package" acme/decimals

cat > src/main.stet <<'PROGRAM'
import acme/decimals { Column, DecimalType, Plan, Results }

fn calculate(plan: Plan, left: Column, right: Column) -> Results {
  claim if succeeds { result.declared == plan.result_type() }

  plan.run(left, right)
}

fn main() {
  money = DecimalType(6, 2)
  prices = [money.parse("19.99")]
  column = Column(money, prices)
  Console.print("{calculate(Plan(:add, money, money, :half_even), column, column).values}")
}
PROGRAM

stet prove --thorough
