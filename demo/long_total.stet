// README.md's total of a long type, first in its derived type and then in a declared one.

import decimals { Aggregation, Column, DecimalType, Tally }

fn main() {
  long = DecimalType(38, 2)
  derived = Aggregation(:total, long, :half_even, limit: 1000)
  declared = Aggregation(:total, long, :half_even, limit: 1000, into: long)

  amounts = [long.parse("19.99"), long.parse("0.50")]
  print_total(derived, amounts)
  print_total(declared, amounts)
  print_total(declared, amounts + [long.largest()])
}

fn print_total(plan: Aggregation, amounts: [i128]) {
  var tally = Tally(plan, groups: 1)
  tally.feed(Column(plan.source(), amounts))
  totals = tally.results()
  total = totals.pick(0).value().map(units => totals.declared.format(units)) else "no total"
  Console.print("{totals.declared}: {total}, overflowed: {totals.overflowed}")
}
