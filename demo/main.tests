import system { FakeLog, FakeStdout }

test "the demo finds the redundant field and the odd house, and refuses an unknown region" {
  var stdout = FakeStdout.new()
  code = with Console = edit stdout, Log = FakeLog.new() { main() }
  printed = stdout.out.utf8_lossy()
  expect code == 0
  expect printed.contains("square_feet         redundant")
  expect printed.contains("The Old Mill has a Cook's distance of 4.77.")
  expect printed.contains("100 square meters in the south: 411 (392 to 430).")
  expect printed.contains(`No price in the west: region "west" was never seen in fitting.`)
}
