test "a rest of three people's edits isn't worded as one person's" {
  people = Counted { name: "actor", min_values: 2 }
  files = Counted { name: "file", min_values: 2 }
  ways = [
    Way { name: "one file", shared: ["file"], span: 1h, counted: people },
    Way { name: "one person", shared: ["actor"], span: 1h, counted: files },
  ]

  events = [
    edited("a", 0, "Ann", "x"),
    edited("b", 1, "Bo", "x"),
    edited("c", 2, "Cy", "y"),
    edited("d", 3, "Di", "z"),
    edited("e", 4, "Ed", "w"),
  ]

  expect digests.fold(events, ways, max_new_entries: 2).map(in_words)
    == ["3 other edits", "Bo and Ann edited x"]
}
