import system { FakeStdout }

test "the demo records its seven boxes, waits out the slam, and shows a miss and a correction" {
  var stdout = FakeStdout.new()
  code = with Console = edit stdout { main() }
  expect code == 0
  printed = stdout.out.utf8_lossy()
  expect printed.count("+/-") == haul.size + 1 and printed.count("saturated") == 1
  expect printed.count("in all") == 3
  expect printed.contains("miss 1 (unsettled)") and printed.contains("misses: 1 noted, 0 open")
  expect printed.contains("box 7 is changed from COD to HAD")
}
