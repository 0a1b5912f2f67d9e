// Events that turn urgent after the reader has seen them.
import digests { Entry, Event }
import ./samples {
  as_seen, by_actor, by_file, edits_by_ann, on_file, on_files, outline, unseen_alone, urgent,
  with_urgent,
}

test "an event that has become urgent is refused in a seen group, but not in an entry of its own" {
  var events = edits_by_ann([1, 2])
  grouped = digests.fold(events, [by_actor()])
  apart = digests.fold(events, [])
  events[0].is_urgent = true
  expect digests.fold(events, [], seen: grouped) fails :urgent_in_seen_group("1")
  expect outline(digests.fold(events, [], seen: apart)) == "seen 2 | 1"
}

test "a seen single entry is raised when its event becomes urgent, as if it had been left out" {
  var events = edits_by_ann([1])
  seen = digests.fold(events, [])
  events[0].is_urgent = true
  expect digests.fold(events, [], seen) == [Entry { ..seen[0], representatives: events }]
  expect digests.fold(events, []) == [Entry { ..seen[0], representatives: events }]
}

test "an alarm is raised until it's been seen urgent" {
  seen = digests.fold([on_file("a", "x", 0)], [by_file()])
  events = with_urgent(on_files("xxx"), ["a"])
  entries = digests.fold(events, [by_file()], seen)
  expect outline(entries) == "c b | a"
  expect not entries[0].is_seen and entries[1] == unseen_alone(urgent(on_file("a", "x", 0)))

  // Seeing the group doesn't quiet the alarm.
  expect digests.fold(events, [by_file()], seen + [entries[0]])
    == as_seen(entries[..1]) + [entries[1]]

  expect digests.fold(events, [by_file()], seen: entries) == as_seen(entries)
  expect digests.fold(on_files("xxx"), [by_file()], seen: entries) == as_seen(entries)
}

test "an undelivered alarm is lost if it's given as seen, or turns calm before the next call" {
  a = on_file("a", "x", 0)
  seen = digests.fold([a], [by_file()])
  undelivered = digests.fold([urgent(a)], [by_file()], seen)
  expect undelivered == [unseen_alone(urgent(a))]
  expect digests.fold([urgent(a)], [by_file()], seen: undelivered) == as_seen(undelivered)
  expect digests.fold([a], [by_file()], seen) == as_seen(seen)
}

test "a seen group of one is raised with no group, at its event's present time" {
  ways = [by_file(min_size: 1)]
  seen = digests.fold([on_file("a", "x", 0)], ways)
  expect seen[0].group is not none

  (a, b) = (urgent(on_file("a", "x", 9)), on_file("b", "x", 5))
  expect digests.fold([a, b], ways, seen)
    == [unseen_alone(a), Entry { ..unseen_alone(b), group: seen[0].group }]
}

test "a seen single entry isn't raised if its event has only moved, or is gone" {
  seen = digests.fold([on_file("a", "x", 0)], [by_file()])
  expect digests.fold([on_file("a", "x", 9)], [by_file()], seen) == as_seen(seen)
  expect digests.fold([urgent(on_file("b", "x", -1))], [by_file()], seen)
    == as_seen(seen) + [unseen_alone(urgent(on_file("b", "x", -1)))]
}

test "an entry that was seen urgent stays as it was saved, however its event changes" {
  (alarm, moved) = (urgent(on_file("a", "x", 0)), on_file("a", "x", 9))
  seen = digests.fold([alarm], [by_file()])
  event = each(urgent(moved), moved, Event { ..alarm, traits: Map() })
  expect digests.fold([event], [by_file()], seen) == as_seen(seen)
}

test "a seen single entry is raised beside a seen group, unless that has an urgent member too" {
  events = on_files("xx") + [on_file("c", "x", 200)]
  seen = digests.fold(events, [by_file()])
  expect outline(seen) == "c | b a"
  expect digests.fold(with_urgent(events, ["c"]), [by_file()], seen)
    == [unseen_alone(urgent(events[2]))] + as_seen(seen[1..])

  two_alarms = with_urgent(events, ["a", "c"])
  expect digests.fold(two_alarms, [by_file()], seen) fails :urgent_in_seen_group("a")
}

test "of several urgent events in seen groups, the first in the list is named" {
  seen = digests.fold(on_files("xxyy"), [by_file()])
  events = with_urgent(on_files("xxyy"), ["a", "d"])
  expect digests.fold([events[0], events[3]], [by_file()], seen) fails :urgent_in_seen_group("a")
  expect digests.fold([events[3], events[0]], [by_file()], seen) fails :urgent_in_seen_group("d")
}
