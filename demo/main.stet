// A small report. It prices an order's lines, and shows what becomes of a line that's too large.

import decimals { Column, DecimalType, Plan }

fn describe(name: Str, plan: Plan) {
  check = if plan.checks_overflow() { "checked for overflow" } else { "can't overflow" }
  Console.print(
    "{name}: {plan.result_type()} in {plan.width().words.with_noun("word", "words")}, {check}"
  )
}

fn main() {
  price = DecimalType(9, 4)
  quantity = DecimalType(7, 3)
  money = DecimalType(8, 2)

  // Plans are made from the types alone, before there's any data.
  exact = Plan(:multiply, price, quantity, :half_even)
  billed = Plan(:multiply, price, quantity, :half_even, into: money)
  describe("exact", exact)
  describe("billed", billed)

  lines = [("1.7990", "42.105"), ("0.125", "1"), ("-19.99", "2.5"), ("99999", "9999")]
  print_lines(lines, exact, billed)
}

fn print_lines(lines: [(Str, Str)], exact: Plan, billed: Plan) {
  (price, quantity, money) = (billed.left, billed.right, billed.result_type())
  prices = lines.map(line => price.parse(line.0))
  quantities = lines.map(line => quantity.parse(line.1))

  // A column is checked against its type once, and then any plan can read it.
  (left, right) = (Column(price, prices), Column(quantity, quantities))
  (products, totals) = (exact.run(left, right), billed.run(left, right))
  for at, (price_text, quantity_text) in lines {
    total = totals.pick(at).value().map(units => money.format(units)) else "too large"
    product = products.declared.format(products.values[at])
    Console.print("{price_text} x {quantity_text} = {product}, billed as {total}")
  }
}
