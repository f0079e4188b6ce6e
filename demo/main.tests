import system { FakeLog, FakeStdout }

test "the demo prices the refit three ways" {
  var stdout = FakeStdout.new()
  code = with Console = edit stdout, Log = FakeLog.new() { main() }
  expect code == 0

  printed = stdout.out.utf8_lossy()
  expect printed.contains("1.00 ..............###........................ 8500 to 9200")
  expect printed.lines().filter(line => line.contains("Over budget")) == [
    "  Over budget: possibility 0.64, certainty 0.00",
    "  Over budget: possibility 0.43, certainty 0.00",
    "  Over budget: possibility 0.79, certainty 0.00",
  ]
}
