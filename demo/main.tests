import system { FakeLog, FakeStdout }

test "the tour shows each feature" {
  var stdout = FakeStdout.new()
  code = with Console = edit stdout, Log = FakeLog.new() { main() }
  printed = stdout.out.utf8_lossy()
  expect code == 0
  expect printed.contains(`"an" before "hour": its h is silent`)
  expect printed.contains("An **hourly** dose of vitamin A is a European idea.")
  expect printed.contains("an herbal tea and a SQL query\n  An Herb Garden")
  expect printed.contains("You found an umbrella.\n  You found a unicorn.")
  expect printed.ends_with("Condensing\n  a h…\n  an hour…\n  an u…\n  a uni…\n")
}
