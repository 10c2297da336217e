// README.md's report by group. It bills three customers from two batches of order lines.

import decimals { Aggregation, Column, DecimalType, Plan, Tally }

fn main() {
  (money, quantity) = (DecimalType(6, 2), DecimalType(4, 0))
  times = Plan(:multiply, money, quantity, :half_even, into: money)
  var bills = Tally(Aggregation(:total, money, :half_even, limit: 1000), groups: 2)

  first = times.run(Column(money, [1999, 500, 350]), Column(quantity, [2, 1, 4]))
  bills.feed(first.column(), [0, 1, 0])

  // There's a new customer, and one of customer 1's lines is too large.
  bills.add_groups(1)
  second = times.run(Column(money, [1250, 999_999]), Column(quantity, [3, 2]))
  bills.feed(second.column(), [2, 1])
  print_bills(bills)
}

fn print_bills(bills: Tally) {
  totals = bills.results()
  for customer, lines in bills.counts {
    total = totals.pick(customer).value().map(sum => totals.declared.format(sum)) else "no total"
    Console.print("customer {customer}, {lines.with_noun("line", "lines")}: {total}")
  }
}
