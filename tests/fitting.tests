// The limit on new entries, and the entry that has the rest.
import digests { Entry, EntryLimit, Event, Group, Tally, ValueCount }
import json
import ./samples {
  as_seen, by_file, counting, details, on_file, on_files, outline, read_back, the_seven,
  with_urgent,
}

// Callers have saved the rest in this form. It's that of the seven, with a limit of 3.
const saved_rest = `
  {
    "members": ["g", "f"],
    "representatives": [
      {"id": "g", "at": "1970-01-01T00:06:00.000Z", "traits": {"file": "w"}, "is_urgent": false},
      {"id": "f", "at": "1970-01-01T00:05:00.000Z", "traits": {"file": "z"}, "is_urgent": false}
    ],
    "earliest": "1970-01-01T00:05:00.000Z",
    "latest": "1970-01-01T00:06:00.000Z",
    "is_seen": false,
    "is_rest": true
  }
  `

test "a seen rest comes back as it was saved, with its mark" {
  rest = json.decode<Entry>(saved_rest)
  expect rest.is_rest and json.decode<Entry>(json.encode(rest)) == rest
  expect digests.fold([], [], seen: [rest]) == as_seen([rest])
  expect digests.fold(the_seven(), [by_file()], seen: [rest])
    == as_seen([rest]) + digests.fold(the_seven()[..5], [by_file()])
}

type Damage = group | tally | no_mark | urgent_representative

test "a seen rest that contradicts itself reads back, but is refused" {
  var rest = json.decode<Entry>(saved_rest)
  match each(Damage.all) {
    :group => rest.group = Group { way: "by file", shared: Map.of_pairs([("file", "y")]) }
    // This tally is true of the members, so only the mark is against it.
    :tally => {
      values = ["w", "z"].map(value => ValueCount { value, count: 1 })
      rest.tally = Tally { name: "file", values }
    }
    :no_mark => rest.is_rest = false
    :urgent_representative => rest.representatives[1].is_urgent = true
  }

  seen = read_back([rest])
  expect seen == [rest]
  expect digests.fold([], [by_file()], seen) fails :damaged_seen_entry("g")
}

test "a seen group of one that's marked as the rest is refused" {
  var seen = digests.fold(on_files("x"), [by_file(min_size: 1)])
  seen[0].is_rest = true
  expect digests.fold([], [], seen) fails :damaged_seen_entry("a")
}

test "a seen single entry that's marked as the rest is kept, or raised without the mark" {
  var seen = digests.fold(on_files("x"), [])
  seen[0].is_rest = true
  expect digests.fold(on_files("x"), [], seen) == as_seen(seen)

  alarms = with_urgent(on_files("x"), ["a"])
  expect digests.fold(alarms, [], seen) == digests.fold(alarms, [])
}

test "an event that has become urgent is refused in a seen rest, as in a seen group" {
  seen = [json.decode<Entry>(saved_rest)]
  expect digests.fold(with_urgent(the_seven(), ["f"]), [], seen) fails :urgent_in_seen_group("f")
}

fn fitted(events: [Event], limit: EntryLimit?, seen: [Entry] = []) -> List<Entry> {
  digests.fold(events, [by_file()], seen, max_new_entries: limit)
}

test "a limit that the new entries don't pass changes nothing" {
  whole = digests.fold(the_seven(), [by_file()])
  expect outline(whole) == "g | f | e d | c b a"
  expect fitted(the_seven(), each(none, 4, 5, Int.max_value())) == whole
  expect fitted([], 1).is_empty()
}

test "the largest entries are kept as they were, and one line has the rest" {
  entries = fitted(the_seven(), 3)
  expect outline(entries) == "rest g f | e d | c b a" and details(entries[0]) == "g f +0, 5 to 6"
  expect entries == [json.decode<Entry>(saved_rest)] + fitted(the_seven(), none)[2..]
}

test "groups are gathered into the rest too" {
  two = fitted(the_seven(), 2)
  expect outline(two) == "rest g f e d | c b a" and details(two[0]) == "g f e +1, 3 to 6"

  one = fitted(the_seven(), 1)
  expect outline(one) == "rest g f e d c b a" and details(one[0]) == "g f e +4, 0 to 6"
  expect one[0].group is none
}

test "of two entries of one size, the one that comes first is kept" {
  expect outline(fitted(on_files("xyzw"), 3)) == "d | c | rest b a"

  // The group that ends later comes first, though the other was taken first.
  expect outline(fitted(on_files("zxxyy"), 2)) == "e d | rest c b a"

  at_once = ["b", "d", "a", "c"].map(id => on_file(id, id, 0))
  expect outline(fitted(at_once, 3)) == "d | c | rest b a"
}

test "ids at one time are ordered byte by byte, in the digest and in the rest" {
  events = [("e10", "p"), ("Z", "q"), ("é", "r"), ("a", "s"), ("e9", "t")].map(
    ((id, file)) => on_file(id, file, 0)
  )
  whole = fitted(events, none)
  expect outline(whole) == "é | e9 | e10 | a | Z" and whole.all(entry => entry.group is none)

  entries = fitted(events, 2)
  expect outline(entries) == "é | rest e9 e10 a Z" and details(entries[1]) == "e9 e10 a +1, 0 to 0"
}

test "the rest's members are newest first across their groups, and the newest gives its place" {
  entries = fitted(on_files("xyzzxyz"), 2)
  expect outline(entries) == "g d c | rest f e b a"

  // b and a have the same traits as f and e, so they aren't shown.
  expect details(entries[1]) == "f e +2, 0 to 5"
}

test "the rest has no tally, and is represented as if no trait were counted" {
  var events = on_files("xxxyyz")
  for edit event in events {
    event.traits["actor"] = if event.id == "b" or event.id == "e" { "Bo" } else { "Ann" }
  }

  ways = [counting("actor", by_file(), min_values: 1)]
  entries = digests.fold(events, ways, max_new_entries: 2)
  expect outline(entries) == "rest f e d | c b a (Ann 2, Bo 1)"
  expect details(entries[0]) == "f e d +0, 3 to 5"
  expect entries[0].tally is none and entries[0].other_value_count() is none

  values = [ValueCount { value: "Ann", count: 2 }, ValueCount { value: "Bo", count: 1 }]
  expect entries[1].tally == Tally { name: "actor", values }
  expect details(entries[1]) == "c b +1, 0 to 2, +0 values"
}

test "a group of one keeps its group and its tally, unless it's gathered" {
  ways = [counting("file", by_file(min_size: 1), min_values: 1)]
  entries = digests.fold(on_files("xyz"), ways, max_new_entries: 2)
  expect outline(entries) == "c (z 1) | rest b a"
  expect entries[0].group?.shared == Map<Text, Text>.of_pairs([("file", "z")])
  expect entries[0].tally == Tally { name: "file", values: [ValueCount { value: "z", count: 1 }] }
  expect entries[1].group is none and entries[1].tally is none
}

test "seen entries don't count toward the limit, and aren't gathered" {
  seen = read_back(fitted(the_seven(), 2))
  events = on_files("xxxyyzwzvu")
  entries = fitted(events, 2, seen)
  expect outline(entries) == "j | rest i h | seen rest g f e d | seen c b a"
  expect entries[2..] == as_seen(seen)
  expect outline(fitted(events, 3, seen)) == "j | i | h | seen rest g f e d | seen c b a"
}

test "an urgent event is never gathered, and takes the place of the smallest entry that was kept" {
  events = with_urgent(the_seven(), ["f"])
  expect outline(fitted(events, 3)) == "rest g e d | f | c b a"
  expect outline(fitted(events, 2)) == "rest g e d c b a | f"
}

test "an urgent event that would be kept anyway counts toward the limit like any other" {
  events = with_urgent(on_files("xyzw"), ["d"])
  expect outline(fitted(events, 4)) == "d | c | b | a"
  expect outline(fitted(events, 3)) == "d | c | rest b a"
}

test "urgent events take a digest over its limit, by as few lines as they can" {
  events = on_files("xxyz")
  limit = each(1, 2)
  expect outline(fitted(with_urgent(events, ["a", "d"]), limit)) == "d | rest c b | a"
  expect outline(fitted(with_urgent(events, ["a", "b", "c", "d"]), limit)) == "d | c | b | a"

  // Gathering one entry would save no line.
  two_alarms = with_urgent(events, ["c", "d"])
  expect fitted(two_alarms, limit) == fitted(two_alarms, none)
}

test "a raised entry counts as new and isn't gathered, and one that was seen urgent doesn't count" {
  events = with_urgent(on_files("xyzw"), ["a"])
  expect outline(fitted(events, 3, seen: fitted(on_files("x"), none))) == "d | rest c b | a"
  expect outline(fitted(events, 3, seen: fitted(events[..1], none))) == "d | c | b | seen a"
}
