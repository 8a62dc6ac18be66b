import system { FakeLog, FakeStdout }

test "the demo finds a quartic whose integer version meets the target" {
  var stdout = FakeStdout.new()
  code = with Console = edit stdout, Log = FakeLog.new() { main() }
  expect code == 0

  printed = stdout.out.utf8_lossy()
  expect printed.contains(
    "degree 3: the error is at least 0.001359\ndegree 4: the error is 0.000108\n"
  )
  expect printed.contains("[2, 25644, 771, -12869, 2835]\ntheir error is 0.000234, which meets")
}
