// Events that are given more than once.
import digests { Event, Way }
import random
import ./samples { by_file, counting, details, edited, minute, on_file, outline, the_seven, urgent }

test "an event that's given twice counts once, and doesn't stop an alarm" {
  (a, h) = (on_file("a", "x", 0), urgent(on_file("h", "q", 7)))
  entries = digests.fold([a, a] + List.filled(each(1, 2), h), [by_file()])
  expect outline(entries) == "h | a" and entries.all(entry => entry.group is none)
}

test "copies of a seen event that has turned urgent raise it once" {
  a = on_file("a", "x", 0)
  seen = digests.fold([a], [by_file()])
  entries = digests.fold([urgent(a), urgent(a)], [by_file()], seen)
  expect outline(entries) == "a" and entries[0].representatives == [urgent(a)]
}

test "copies count once in a group and in the rest, in whatever order they come" (seed: u32) {
  var events = the_seven() + the_seven() + the_seven(), rng = random.new(seed)
  rng.shuffle(edit events)
  entries = digests.fold(events, [by_file()], max_new_entries: 2)
  expect outline(entries) == "rest g f e d | c b a"
  expect entries.map(details) == ["g f e +1, 3 to 6", "c +2, 0 to 2"]
}

// This is a copy of `edited("a", 0, "Ann", "x")`, which has its actor set first.
fn with_file_first() -> Event {
  Event { id: "a", at: minute(0), traits: Map.of_pairs([("file", "x"), ("actor", "Ann")]) }
}

test "copies whose traits were set in different orders count once in a tally and a minimum" {
  events = [edited("a", 0, "Ann", "x"), with_file_first(), edited("b", 1, "Bo", "x")]
  way = counting("actor", by_file(), min_values: 1)
  entries = digests.fold(events, [way])
  expect outline(entries) == "b a (Bo 1, Ann 1)" and entries[0].tally?.name == "actor"
  expect outline(digests.fold(events, [Way { ..way, min_size: 3 }])) == "b | a"
}

test "an entry shows the first copy, with its traits in the order that they were set" {
  entries = digests.fold([with_file_first(), edited("a", 0, "Ann", "x")], [])
  expect entries[0].representatives[0].traits.keys() == ["file", "actor"]
}

test "an event that differs from its id's copies is refused, wherever it is, and even if seen" {
  a = on_file("a", "x", 0)
  other = each(on_file("a", "x", 1), on_file("a", "y", 0), edited("a", 0, "Ann", "x"), urgent(a))
  var events: List<Event> = [a, a]
  events.insert(each(0..=2), other)

  // It's unseen, seen alone, or seen in a group.
  seen = digests.fold(the_seven()[..each(0..=2)], [by_file()])
  expect digests.fold(events, [by_file()], seen) fails :repeated_event("a")
}

test "the id that's refused is one whose events differ, and not one that has only copies" {
  (a, b) = (on_file("a", "x", 0), on_file("b", "x", 1))
  expect digests.fold([a, a, b, urgent(b)], []) fails :repeated_event("b")
}
