import system { FakeStdout }

test "a bill that lacks a line has no total, and the others do" {
  var stdout = FakeStdout.new()
  code = with Console = edit stdout { main() }
  expect code == 0
  expect stdout.out.utf8_lossy().lines()
    == ["customer 0, 2 lines: 53.98", "customer 1, 2 lines: no total", "customer 2, 1 line: 37.50"]
}

// A report that searched the lists for each customer would run out of time.
test "a million averages are read in time, though half of the customers have none" {
  set_time_limit(60s)
  (money, half) = (DecimalType(6, 2), 500_000)
  var bills = Tally(Aggregation(:average, money, :half_even, limit: half), groups: 2 * half)
  bills.feed(Column(money, List.filled(half, i128(100))), List.filled_by(half, k => 2 * k))

  var stdout = FakeStdout.new()
  with Console = edit stdout { print_bills(bills) }
  printed = stdout.out.utf8_lossy()
  expect printed.count(", 1 line: 1.00000000\n") == half
  expect printed.count(", 0 lines: no total\n") == half
}
