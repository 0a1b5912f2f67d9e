// Ways that count a trait, and the tallies of their groups.
import digests { Counted, Entry, Event, Way }
import json
import ./samples {
  as_seen, by_actor, by_file, counting, details, edited, on_file, outline, read_back, unseen_alone,
  urgent,
}

fn several_people() -> Way { counting("actor", by_file(), min_values: 2) }

fn several_files() -> Way { counting("file", by_actor(), min_values: 2) }

// Edits of one file, a minute apart, that each have a text of their own.
fn seven_comments() -> List<Event> {
  actors = ["Bo", "Bo", "Di", "Cy", "Ann", "Ann", "Ann"]
  List.filled_by(actors.size, n => {
    var event = edited("abcdefg"[n..n + 1], n, actors[n], "x")
    event.traits["text"] = "comment {n}"
    event
  })
}

test "a tally has the commonest value first, and then the one whose newest member is newer" {
  entries = digests.fold(seven_comments(), [several_people()])
  expect outline(entries) == "g f e d c b a (Ann 3, Bo 2, Cy 1, Di 1)"
  expect entries[0].tally?.name == "actor"
}

test "the id settles a tie between values whose newest members came at one time" {
  events = [edited("b", 0, "Ann", "x"), edited("c", 0, "Bo", "x"), edited("a", 0, "Cy", "x")]
  expect outline(digests.fold(events, [several_people()])) == "c b a (Bo 1, Ann 1, Cy 1)"
}

test "values are compared exactly" {
  events = [edited("a", 0, "Ann", "x"), edited("b", 1, "ann", "x"), edited("c", 2, "Ann ", "x")]
  expect outline(digests.fold(events, [several_people()])) == "c b a (Ann  1, ann 1, Ann 1)"
}

test "an event that lacks the counted trait isn't grouped that way, but may be another" {
  events = seven_comments().map(event => {
    if event.id < "e" { Event { ..event, traits: Map.of_pairs([("file", "x")]) } } else { event }
  })

  way = counting("actor", by_file(), min_values: 1)
  expect outline(digests.fold(events, [way])) == "g f e (Ann 3) | d | c | b | a"

  quick = Way { name: "quick", shared: ["file"], span: 1m }
  expect outline(digests.fold(events, [way, quick])) == "g f e (Ann 3) | d c | b a"
}

test "a counted trait that's also shared has one value in each group" {
  var way = Way { ..counting("actor", by_file(), min_values: 1), shared: ["file", "actor"] }
  expect outline(digests.fold(seven_comments(), [way])) == "g f e (Ann 3) | d | c | b a (Bo 2)"

  way.counted = Counted { name: "actor", min_values: 2 }
  expect outline(digests.fold(seven_comments(), [way])) == "g | f | e | d | c | b | a"
}

test "a seen group of one is raised with no group and no tally" {
  ways = [counting("actor", by_file(min_size: 1), min_values: 1)]
  seen = digests.fold([edited("a", 0, "Ann", "x")], ways)
  expect outline(seen) == "a (Ann 1)" and seen[0].group is not none

  alarm = urgent(edited("a", 0, "Ann", "x"))
  [raised] = digests.fold([alarm], ways, seen) else panic("expected one entry")
  expect not raised.is_seen and raised.group is none and raised.tally is none
}

test "a seen single entry that has a tally and no group is kept, or raised without the tally" {
  ways = [counting("file", by_file(min_size: 1), min_values: 1)]
  var seen = digests.fold([on_file("a", "x", 0)], ways)
  seen[0].group = none
  expect outline(seen) == "a (x 1)"
  expect digests.fold([on_file("a", "x", 0)], ways, seen) == as_seen(seen)

  alarm = urgent(on_file("a", "x", 9))
  expect digests.fold([alarm], ways, seen) == [unseen_alone(alarm)]
}

test "a group with a tally is represented by the newest member of each value" {
  expect details(digests.fold(seven_comments(), [several_people()], max_representatives: 2)[0])
    == "g d +5, 0 to 6, +2 values"
  expect details(digests.fold(seven_comments(), [several_people()], max_representatives: 9)[0])
    == "g d c b +3, 0 to 6, +0 values"
}

test "an entry with no counted trait has no tally, and no count of other values" {
  entries = digests.fold(seven_comments(), [by_file()], max_representatives: 2)
  expect outline(entries) == "g f e d c b a" and details(entries[0]) == "g f +5, 0 to 6"
  expect details(digests.fold(seven_comments()[..1], [several_people()])[0]) == "a +0, 0 to 0"
}

// Callers have saved tallies in this form. It's the seven comments' group, with a limit of 2.
const saved_group = `
  {
    "members": ["g", "f", "e", "d", "c", "b", "a"],
    "representatives": [
      {
        "id": "g",
        "at": "1970-01-01T00:06:00.000Z",
        "traits": {"actor": "Ann", "file": "x", "text": "comment 6"},
        "is_urgent": false
      },
      {
        "id": "d",
        "at": "1970-01-01T00:03:00.000Z",
        "traits": {"actor": "Cy", "file": "x", "text": "comment 3"},
        "is_urgent": false
      }
    ],
    "group": {"way": "one file", "shared": {"file": "x"}},
    "earliest": "1970-01-01T00:00:00.000Z",
    "latest": "1970-01-01T00:06:00.000Z",
    "is_seen": false,
    "tally": {
      "name": "actor",
      "values": [
        {"value": "Ann", "count": 3},
        {"value": "Bo", "count": 2},
        {"value": "Cy", "count": 1},
        {"value": "Di", "count": 1}
      ]
    }
  }
  `

test "a tally is saved with its entry" {
  ways = [Way { ..several_people(), name: "one file" }]
  [group] =
    digests.fold(seven_comments(), ways, max_representatives: 2) else panic("expected one entry")
  expect json.decode<Entry>(json.encode(group)) == group
  expect json.decode<Entry>(saved_group) == group
}

test "a seen tally comes back as saved, even if the ways have changed or it's in another order" {
  var group = json.decode<Entry>(saved_group)
  if each(false, true) and edit group.tally is some(tally) { tally.values.reverse() }
  ways = [Way { ..by_file(), counted: each(none, Counted { name: "text" }) }]
  expect digests.fold(seven_comments(), ways, seen: [group]) == as_seen([group])
  expect digests.fold([], [], seen: [group]) == as_seen([group])
}

type Damage =
  | too_many
  | too_few
  | zero
  | negative
  | overflowing
  | repeated_value
  | shown_value_renamed
  | no_values
  | trait_renamed
  | value_shown_twice

test "a seen entry whose tally contradicts it reads back, but is refused" {
  var entry = json.decode<Entry>(saved_group)
  edit tally = entry.tally else panic("it has a tally")
  match each(Damage.all) {
    :too_many => tally.values[0].count = 4
    :too_few => tally.values[0].count = 2
    :zero => {
      tally.values[1].count = 3
      tally.values[3].count = 0
    }
    :negative => {
      tally.values[0].count = -1
      tally.values[1].count = 6
    }
    // These would add up to 7 if the sum wrapped.
    :overflowing => {
      tally.values[0].count = 8
      tally.values[1].count = Int.max_value()
      tally.values[2].count = Int.max_value()
    }
    :repeated_value => tally.values[3].value = "Bo"
    :shown_value_renamed => tally.values[2].value = "Zed"
    :no_values => tally.values.clear()
    :trait_renamed => tally.name = "author"
    :value_shown_twice => entry.representatives[1].traits["actor"] = "Ann"
  }

  seen = read_back([entry])
  expect seen == [entry]
  expect digests.fold([], [several_people()], seen) fails :damaged_seen_entry("g")
}

test "a seen group of one whose tally is damaged is refused, and not raised" {
  ways = [counting("actor", by_file(min_size: 1), min_values: 1)]
  var seen = digests.fold([edited("a", 0, "Ann", "x")], ways)
  seen[0].representatives[0].traits["actor"] = "Bo"
  alarm = urgent(edited("a", 0, "Ann", "x"))
  expect digests.fold([alarm], ways, seen) fails :damaged_seen_entry("a")
}

// Edits of one file, whose ids are "a", "b" and so on.
fn edits(actors_and_times: [(Str, Int)]) -> List<Event> {
  List.filled_by(actors_and_times.size, n => {
    (actor, at) = actors_and_times[n]
    edited("abcdefg"[n..n + 1], at, actor, "x")
  })
}

test "a candidate with too few values doesn't block a smaller group of its way" {
  events = edits([("Ann", 0), ("Ann", 1), ("Ann", 2), ("Ann", 100), ("Bo", 160)])
  entries = digests.fold(events, [several_people()])
  expect outline(entries) == "e d (Bo 1, Ann 1) | c | b | a"
  expect details(entries[0]) == "e d +0, 100 to 160, +0 values"
}

test "the minimum of values is 1 unless it's given" {
  events = edits([("Ann", 0), ("Ann", 1), ("Ann", 2), ("Ann", 100), ("Bo", 160)])
  entries = digests.fold(events, [Way { ..by_file(), counted: Counted { name: "actor" } }])
  expect outline(entries) == "e d (Bo 1, Ann 1) | c b a (Ann 3)"
  expect details(entries[1]) == "c +2, 0 to 2, +0 values"
}

test "a candidate with too few values doesn't block a smaller group of another way" {
  events = edits([("Ann", 0), ("Ann", 1), ("Ann", 2)]) + [edited("d", 62, "Ann", "y")]
  expect outline(digests.fold(events, [several_people(), several_files()]))
    == "d c (y 1, x 1) | b | a"
}

test "an event that's already taken doesn't help a group to its minimum of values" {
  events = edits([("Ann", 0), ("Ann", 1), ("Bo", 2)])
    + [edited("d", 3, "Bo", "y"), edited("e", 4, "Bo", "z")]
  person_first = digests.fold(events, [several_files(), several_people()])
  expect outline(person_first) == "e d c (z 1, y 1, x 1) | b | a"
  expect person_first[0].tally?.name == "file"

  file_first = digests.fold(events, [several_people(), several_files()])
  expect outline(file_first) == "e d (z 1, y 1) | c b a (Ann 2, Bo 1)"
  expect details(file_first[1]) == "c b +1, 0 to 2, +0 values"
}

test "an urgent event or a missing value doesn't help either, but an empty value does" {
  var events = edits([("Ann", 0), ("Ann", 1), ("Bo", 2), ("", 3)])
  events[2].is_urgent = true
  expect outline(digests.fold(events, [several_people()])) == "d b a (Ann 2,  1) | c"

  _ = events[3].traits.swap_remove("actor")
  expect outline(digests.fold(events, [several_people()])) == "d | c | b | a"
}

test "a seen event doesn't help a group to its minimum of values" {
  seen = [json.decode<Entry>(saved_group)]
  newcomers = [edited("h", 7, "Ed", "x"), edited("i", 8, "Ed", "x")]
  events = seven_comments().first_items(each(0, 7)) + newcomers
  entries = digests.fold(events, [several_people()], seen)
  expect outline(entries) == "i | h | seen g f e d c b a (Ann 3, Bo 2, Cy 1, Di 1)"
  expect entries[2].is_seen and details(entries[2]) == "g d +5, 0 to 6, +2 values"
}

test "the largest group has the most events, and not the most values" {
  events = edits([("Cy", 0), ("Di", 1), ("Bo", 60), ("Ann", 118), ("Ann", 119), ("Ann", 120)])
  expect outline(digests.fold(events, [several_people()]))
    == "f e d c (Ann 3, Bo 1) | b a (Di 1, Cy 1)"
}

test "a minimum of values that nothing could meet makes no groups" {
  entries = digests.fold(seven_comments(), [
    counting("actor", by_file(), min_values: each(5, Int.max_value())),
  ])
  expect outline(entries) == "g | f | e | d | c | b | a"
}
