import system { FakeLog, FakeStdout }

test "the demo words a digest before and after it's read" {
  var stdout = FakeStdout.new()
  code = with Console = edit stdout, Log = FakeLog.new() { main() }
  expect code == 0
  expect stdout.out.utf8_lossy().lines() == [
    "Di deleted index.md [urgent]",
    "Cy, Bo edited ch1.md",
    "Ann edited ch12.md, ch11.md, ch10.md (+9 more)",
    "",
    "Later:",
    "Ed edited ch1.md",
    "Di deleted index.md [urgent] [seen]",
    "Cy, Bo edited ch1.md [seen]",
    "Ann edited ch12.md, ch11.md, ch10.md (+9 more) [seen]",
  ]
}
