import system { FakeLog, FakeStdout }

test "the demo finds three reliable sources, and takes the hum out of every sensor" {
  var stdout = FakeStdout.new()
  code = with Console = edit stdout, Log = FakeLog.new() { main() }
  expect code == 0

  printed = stdout.out.utf8_lossy()
  expect printed.count("reliable, found in 10 of 10 restarts") == 3
  expect printed.contains("Without source 2:")
  expect printed.lines().filter_map(line => line.trim().strip_prefix("its hum fell from "))
    == ["0.60 to 0.01", "0.70 to 0.00", "0.40 to 0.00", "0.90 to 0.00"]
}
