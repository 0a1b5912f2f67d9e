// Entries that the reader has seen, which come back as they were.
import digests
import ./samples {
  as_seen, by_actor, by_file, contested, details, edited, edits_by_ann, on_file, on_files, outline,
  unseen_alone,
}

test "a seen group gains no members, and newcomers make their own" {
  ways = [by_actor()]
  seen = digests.fold(edits_by_ann([1, 2]), ways)
  entries = digests.fold(edits_by_ann([0, 1, 2, 3]), ways, seen)
  expect outline(entries) == "3 0 | seen 2 1"
  expect not entries[0].is_seen and entries[1..] == as_seen(seen)
}

test "a seen single entry isn't drawn into a group" {
  ways = [by_actor()]
  expect outline(
    digests.fold(edits_by_ann([1, 2]), ways, seen: digests.fold(edits_by_ann([1]), ways))
  ) == "2 | seen 1"
}

test "a seen group loses no members to a larger one" {
  ways = [by_actor(), by_file()]
  seen = digests.fold(contested(), ways).filter(entry => entry.group is not none)
  events = contested() + [edited("d", 4, "Cy", "x"), edited("e", 5, "Di", "x")]
  expect outline(digests.fold(events, ways)) == "e d c a | b"
  expect outline(digests.fold(events, ways, seen)) == "e d c | seen b a"
}

test "a seen entry outlasts its events and its way" {
  seen = digests.fold(edits_by_ann([1, 2]), [by_actor()])
  expect digests.fold([], [], seen, max_representatives: 1) == as_seen(seen)
}

test "a seen group keeps its times and its place, though its events have moved" {
  seen = digests.fold(on_files("xx"), [by_file()])
  events = [on_file("a", "x", 20), on_file("b", "x", 21), on_file("c", "x", 5)]
  entries = digests.fold(events, [by_file()], seen)
  expect entries == [unseen_alone(events[2])] + as_seen(seen)
  expect details(entries[1]) == "b +1, 0 to 1"
}

test "a calm event with a seen member's id counts as that member, however it differs" {
  seen = digests.fold(edits_by_ann([1, 2]), [by_actor()])
  expect digests.fold([edited("1", 9000, "Bo", "y")], [], seen) == as_seen(seen)
}
