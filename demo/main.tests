import system { FakeLog, FakeStdout }

test "the demo shows what each conversion shifts" {
  var stdout = FakeStdout.new()
  code = with Console = edit stdout, Log = FakeLog.new() { main() }
  expect code == 0
  expect stdout.out.utf8_lossy().lines() == [
    "57.5 days since 1850-01-01 is 1850-02-28 12:00:00",
    "58.5 days since 1850-01-01 is 1850-02-29 12:00:00",
    "59.5 days since 1850-01-01 is 1850-02-30 12:00:00",
    "60.5 days since 1850-01-01 is 1850-03-01 12:00:00",
    "Keeping the labels: 2 of 4 dates shifted",
    "  1850-02-29 became 1850-02-28",
    "  1850-02-30 became 1850-02-28",
    "Keeping the day count: 4 of 4 dates shifted",
    "  1850-02-28 became 1850-02-27",
    "  1850-02-29 became 1850-02-28",
    "  1850-02-30 became 1850-03-01",
    "  1850-03-01 became 1850-03-02",
    "A month after 2000-01-31 is clamped to 2000-02-28",
  ]
}
