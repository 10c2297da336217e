import system { FakeStdout }

test "the derived type loses the cents, and the declared one keeps them or lists an overflow" {
  var stdout = FakeStdout.new()
  code = with Console = edit stdout { main() }
  expect code == 0
  expect stdout.out.utf8_lossy().lines() == [
    "decimal(38, 0): 20, overflowed: []",
    "decimal(38, 2): 20.49, overflowed: []",
    "decimal(38, 2): no total, overflowed: [0]",
  ]
}
