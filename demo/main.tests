import system { FakeStdout }

test "the demo records its six boxes, and waits out the slam" {
  var stdout = FakeStdout.new()
  code = with Console = edit stdout { main() }
  expect code == 0
  printed = stdout.out.utf8_lossy()
  expect printed.count("+/-") == haul.size and printed.count("saturated") == 1
  expect printed.count("in all") == 3
}
