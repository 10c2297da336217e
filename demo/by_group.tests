import system { FakeStdout }

test "a bill that lacks a line has no total, and the others do" {
  var stdout = FakeStdout.new()
  code = with Console = edit stdout { main() }
  expect code == 0
  expect stdout.out.utf8_lossy().lines()
    == ["customer 0, 2 lines: 53.98", "customer 1, 2 lines: no total", "customer 2, 1 line: 37.50"]
}
