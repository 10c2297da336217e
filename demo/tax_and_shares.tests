import system { FakeStdout }

test "each line gets its tax and its share" {
  var stdout = FakeStdout.new()
  code = with Console = edit stdout { main() }
  expect code == 0
  expect stdout.out.utf8_lossy().lines() == [
    "30.00: 32.48 with tax, share 0.6061",
    "7.00: 7.58 with tax, share 0.1414",
    "12.50: 13.53 with tax, share 0.2525",
  ]
}

// Searching the list for each row would run out of time.
test "a long column is shown in time, though every row is listed" {
  set_time_limit(60s)
  (money, size) = (DecimalType(6, 2), 500_000)
  shares = Plan(:divide, money, money, :half_even)
    .run_single_right(Column(money, List.filled(size, i128(100))), Single(money, 0))
  for at in 0..size { expect show(shares, at) == "none" }
}
