import system { FakeStdout }

test "the demo bills three lines, and reports the fourth" {
  var stdout = FakeStdout.new()
  code = with Console = edit stdout { main() }
  expect code == 0
  expect stdout.out.utf8_lossy().lines() == [
    "exact: decimal(16, 7) in 1 word, can't overflow",
    "billed: decimal(8, 2) in 1 word, checked for overflow",
    "1.7990 x 42.105 = 75.7468950, billed as 75.75",
    "0.125 x 1 = 0.1250000, billed as 0.12",
    "-19.99 x 2.5 = -49.9750000, billed as -49.98",
    "99999 x 9999 = 999890001.0000000, billed as too large",
  ]
}

// A report that searched the list for each line would run out of time.
test "a long order is billed in time, though every line is too large" {
  set_time_limit(60s)
  (digit, size) = (DecimalType(1, 0), 500_000)
  exact = Plan(:multiply, digit, digit, :half_even)
  billed = Plan(:multiply, digit, digit, :half_even, into: digit)

  var stdout = FakeStdout.new()
  with Console = edit stdout { print_lines(List.filled(size, ("9", "2")), exact, billed) }
  expect stdout.out.utf8_lossy().count("9 x 2 = 18, billed as too large\n") == size
}
