import ./samples { by_file, on_files }

test "under a limit, a released group takes the line of the day's news" {
  ways = [by_file()]
  var events = on_files("xxxyyzwqq")
  var seen = digests.fold(events[..7], ways, max_new_entries: 1)
  events[5].is_urgent = true
  entries = fold_releasing(events, ways, edit seen, limit: 3)
  expect entries.map(in_words) == ["5 other edits: new", "f: new, urgent", "c b a: new"]
  expect entries[0].members == ["i", "h", "g", "e", "d"] and seen.is_empty()
}
