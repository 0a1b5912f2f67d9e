// Which groups are taken, and the order of the entries.
import digests { Event, Group, Way }
import ./samples {
  by_actor, by_file, contested, details, edited, edits_by_ann, minute, on_files, outline,
}

test "no events make an empty digest" { expect digests.fold([], [by_actor(10m, 2)]).is_empty() }

test "entries come newest first, and the id settles a tie" {
  events = [edited("b", 5, "Ann", "x"), edited("a", 9, "Bo", "y"), edited("c", 5, "Cy", "z")]
  expect outline(digests.fold(events, [])) == "a | c | b"
}

test "one person editing twelve files is one entry" {
  events = List.filled_by(12, n => edited("e{n}", n, "Ann", "file {n}"))
  [entry] = digests.fold(events, [by_file(), by_actor()]) else panic("expected one entry")
  expect entry.group == Group { way: "by actor", shared: Map.of_pairs([("actor", "Ann")]) }
  expect entry.members.size == 12 and entry.earliest == minute(0) and entry.latest == minute(11)
}

test "of two groups of one size, the earlier way's is taken" {
  expect outline(digests.fold(contested(), [by_actor(), by_file()])) == "c | b a"
  expect outline(digests.fold(contested(), [by_file(), by_actor()])) == "c a | b"
}

test "a larger group beats a preferred one" {
  events = contested() + [edited("d", 4, "Cy", "x")]
  expect outline(digests.fold(events, [by_actor(), by_file()])) == "d c a | b"
}

test "a way's minimum doesn't hold back another way's smaller group" {
  events = contested() + [edited("d", 4, "Cy", "x")]
  expect outline(digests.fold(events, [by_file(1h, 4), by_actor()])) == "d | c | b a"
}

test "the span limits a whole group, and not the gaps in it" {
  expect outline(digests.fold(edits_by_ann([0, 10, 20, 30, 40]), [by_actor(10m, 2)]))
    == "40 | 30 20 | 10 0"
}

test "a group is found where events are thickest, and not from the first one on" {
  expect outline(digests.fold(edits_by_ann([0, 9, 11, 12, 30]), [by_actor(10m, 2)]))
    == "30 | 12 11 9 | 0"
}

test "two ways may have one name, and each keeps its own span and minimum" {
  ways = [by_actor(1m, 2), by_actor(1h, 4)]
  expect outline(digests.fold(edits_by_ann([0, 1, 20]), ways)) == "20 | 1 0"
  expect outline(digests.fold(edits_by_ann([0, 1, 20, 40]), ways)) == "40 20 1 0"
}

test "a way whose minimum is 1 makes groups of the events that no larger group took" {
  entries = digests.fold(contested(), [by_file(1h, 1), by_actor()])
  expect outline(entries) == "c a | b"
  expect entries[1].group == Group { way: "by file", shared: Map.of_pairs([("file", "y")]) }
}

test "a way's minimum is 2 unless it's given" {
  ways = [Way { name: "anything", shared: [], span: 1h }]
  expect digests.fold(edits_by_ann([1]), ways)[0].group is none
  expect outline(digests.fold(edits_by_ann([1, 2]), ways)) == "2 1"
}

test "an urgent event stands alone, and doesn't count toward a minimum" {
  var events = edits_by_ann([1, 2, 3])
  events[1].is_urgent = true
  expect outline(digests.fold(events, [by_actor()])) == "3 1 | 2"
  expect outline(digests.fold(events, [by_actor(1h, 3)])) == "3 | 2 | 1"
  expect digests.fold(events, [by_actor(1h, 1)])[1].group is none
}

test "events don't share a trait by both lacking it" {
  events = ["a", "b"].map(id => Event { id, at: minute(0) })
  expect outline(digests.fold(events, [by_actor()])) == "b | a"
  expect outline(digests.fold(events, [Way { name: "anything", shared: [], span: 0s }])) == "b a"
}

test "the values of several traits aren't run together" {
  events = [edited("a", 1, "An", "nx"), edited("b", 2, "Ann", "x"), edited("c", 3, "Ann", "x")]
  expect outline(digests.fold(events, [Way { name: "both", shared: ["actor", "file"], span: 1h }]))
    == "c b | a"
}

test "a trait that a way lists twice is shared once" {
  entries = digests.fold(on_files("xx"), [Way { ..by_file(), shared: ["file", "file"] }])
  expect outline(entries) == "b a" and details(entries[0]) == "b +1, 0 to 1"
  expect entries[0].group == Group { way: "by file", shared: Map.of_pairs([("file", "x")]) }
}

test "the first and last times that there are can be told apart" {
  last = Moment.checked_from_micros(1 << 59) else panic("out of range")
  first = Moment.checked_from_micros(-(1 << 59)) else panic("out of range")
  events = [Event { id: "a", at: first }, Event { id: "b", at: last }]
  expect outline(digests.fold(events, [Way { name: "ever", shared: [], span: last - first }]))
    == "b a"
  expect outline(digests.fold(events, [Way { name: "ever", shared: [], span: last - first - 1us }]))
    == "b | a"
}
