test "under a limit, a released group takes the line of the day's news" {
  ways = [Way { name: "one file", shared: ["file"], span: 1h }]
  var events = List.filled_by(9, n => {
    traits = Map<Text, Text>.of_pairs([("file", "xxxyyzwqq"[n..n + 1])])
    Event { id: "abcdefghi"[n..n + 1], at: Moment.epoch() + 1m * n, traits }
  })

  var seen = digests.fold(events[..7], ways, max_new_entries: 1)
  events[5].is_urgent = true
  entries = fold_releasing(events, ways, edit seen, limit: 3)
  expect entries.map(in_words) == ["5 other edits: new", "f: new, urgent", "c b a: new"]
  expect entries[0].members == ["i", "h", "g", "e", "d"] and seen.is_empty()
}
