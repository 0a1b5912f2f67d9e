import system { FakeLog, FakeStdout }

test "the demo words a digest before and after it's read" {
  var stdout = FakeStdout.new()
  code = with Console = edit stdout, Log = FakeLog.new() { main() }
  expect code == 0
  expect stdout.out.utf8_lossy().lines() == [
    "Di deleted index.md [urgent]",
    "Cy, Bo edited ch1.md",
    "Ann edited ch12.md, ch11.md, ch10.md (+9 more)",
    "",
    "Later:",
    "Ed edited ch1.md",
    "Di deleted index.md [urgent] [seen]",
    "Cy, Bo edited ch1.md [seen]",
    "Ann edited ch12.md, ch11.md, ch10.md (+9 more) [seen]",
  ]
}

test "the demo words a rest by its number of notices" {
  events = [
    notice("a", 0, "Cy", "edited", "y"),
    notice("b", 1, "Di", "deleted", "z"),
    notice("c", 2, "Ed", "edited", "w"),
  ]

  rest = digests.fold(events, [], max_new_entries: 1)
  expect rest.map(in_words) == ["3 other notices"]
  expect digests.fold(events, [], seen: rest).map(in_words) == ["3 other notices [seen]"]
}
