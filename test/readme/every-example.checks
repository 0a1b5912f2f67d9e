// No id or trait has a digit, so the only numbers in a line are those that the wording gave it.
test "a rest is worded as several events, with their number" {
  count = each(2, 3, 4, 12, 26)
  actors = each(1, 2, 26)
  files = each(1, 2, 26)
  letters = "abcdefghijklmnopqrstuvwxyz"
  events = List.filled_by(count, n => {
    (actor, file) = (letters[n % actors..][..1], letters[n % files..][..1])
    traits = Map<Text, Text>.of_pairs([("actor", actor), ("verb", "edited"), ("file", file)])
    digests.Event { id: letters[n..][..1], at: Moment.epoch() + 1m * n, traits }
  })

  var entries = digests.fold(events, [], max_representatives: each(1, 3, 26), max_new_entries: 1)
  if each(false, true) { entries = digests.fold(events, [], seen: entries) }
  expect entries.size == 1 and entries[0].is_rest

  line = in_words(entries[0])
  expect line.words().has("{count}") and not line.contains("alone")
}
