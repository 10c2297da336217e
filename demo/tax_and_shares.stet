import decimals { Aggregation, Column, DecimalType, Plan, Results, Single, Tally }

fn main() {
  (money, rate) = (DecimalType(6, 2), DecimalType(5, 4))
  prices = ["30.00", "7.00", "12.50"].map(text => money.parse(text))
  lines = Column(money, prices)

  tax = Single(rate, rate.parse("1.0825"))
  taxed = Plan(:multiply, money, rate, :half_even, into: money).run_single_right(lines, tax)

  var tally = Tally(Aggregation(:total, money, :half_even, limit: 1000), groups: 1)
  tally.feed(lines)
  total = tally.results().pick(0)
  over = Plan(:divide, money, total.declared, :half_even, into: rate)
  shares = over.run_single_right(lines, total)

  for at, price in prices {
    Console.print("{money.format(price)}: {show(taxed, at)} with tax, share {show(shares, at)}")
  }
}

fn show(found: Results, at: Int) -> Text {
  found.pick(at).value().map(units => found.declared.format(units)) else "none"
}
