import system { FakeLog, FakeStdout }

test "the demo prints its repairs" {
  var stdout = FakeStdout.new()
  code = with Console = edit stdout, Log = FakeLog.new() { main() }
  expect code == 0
  expect stdout.out.utf8_lossy().lines() == [
    "Change damaged from 0 to 5",
    "Change shipped from 60 to 110",
    "Fill damaged with 0",
    "age may be adult or senior, and we choose senior",
    "work may be employed or retired, and we choose retired",
    "  age: senior",
    "  status: widowed",
    "  work: retired",
    "hours may be [0, 20] or [35, 60], and we take the suggestion",
    "  contract: full",
    "  hours: 35",
  ]
}
