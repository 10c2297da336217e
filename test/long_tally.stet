// Feeds ten million rows to a tally in one batch, and then to a million groups in a million
// batches.

import decimals { Aggregation, Column, DecimalType, Plan, Refusal, Tally }

const size = 10_000_000
const money = DecimalType { precision: 12, scale: 2 }

// With batches this small, the test would take hours if each one did any work for every group.
const batch_size = 10

// The sum of the largest values is too large for one word, and fills the result's type.
fn fill_one_group() {
  values = List.filled(size, money.largest())
  var tally = Tally(Aggregation(:total, money, :half_even, limit: size), 1)
  tally.feed(Column(money, values))
  found = tally.results()
  if found.declared.format(found.values[0]) != "99999999999900000.00" {
    panic("the total is wrong")
  }

  tally.feed(Column(money, values[..1])) catch Refusal.over_limit(0) { return }
  panic("the limit was passed")
}

// Each batch brings a new customer. Its first row is for the one before, and every seventh
// customer's last row has no result.
fn meet_customers() {
  amounts = List.filled_by(size, at => i128(at))
  divisors = List.filled_by(size, at => i128(at % (7 * batch_size) != batch_size - 1))
  lines = Plan(:divide, money, DecimalType(1, 0), :half_even, into: money)
    .run(Column(money, amounts), Column(DecimalType(1, 0), divisors))
  customers = List.filled_by(size, at => max(at - 1, 0) / batch_size)

  plan = Aggregation(:average, money, :half_even, limit: size)
  var tally = Tally(plan, 0)
  for start in 0..size by batch_size {
    tally.add_groups(1)
    tally.feed(lines.column().rows(start, start + batch_size), customers[start..][..batch_size])
  }

  found = tally.results()
  for customer, count in tally.counts {
    first = if customer == 0 { 0 } else { customer * batch_size + 1 }
    last = min((customer + 1) * batch_size, size - 1)
    expected = if customer % 7 == 0 { 0 } else { (first + last) * 500_000 }
    if count != last - first + 1 { panic("a count is wrong") }
    if found.values[customer] != expected { panic("an average is wrong") }
  }

  gaps = List.filled_by(tally.counts.size.ceil_div(7), k => 7 * k)
  if found.divided_by_zero != gaps or not found.overflowed.is_empty() { panic("a list is wrong") }

  var whole = Tally(plan, size / batch_size)
  whole.feed(lines.column(), customers)
  if whole.results().column() != found.column() { panic("the batches made a difference") }
}

fn main() {
  fill_one_group()
  meet_customers()
}
