import system { FakeStdout }

test "each line gets its tax and its share" {
  var stdout = FakeStdout.new()
  code = with Console = edit stdout { main() }
  expect code == 0
  expect stdout.out.utf8_lossy().lines() == [
    "30.00: 32.48 with tax, share 0.6061",
    "7.00: 7.58 with tax, share 0.1414",
    "12.50: 13.53 with tax, share 0.2525",
  ]
}
