import system { FakeStdout }

test "the last batch has the rows that are left" {
  var stdout = FakeStdout.new()
  code = with Console = edit stdout { main() }
  expect code == 0
  expect stdout.out.utf8_lossy().lines() == ["1.00, 2.00", "3.00, 4.00", "5.00"]
}
