// Ways that count a trait, and the tallies of their groups.
import digests { Counted, Entry, Event, Tally, Way }
import ../samples { edited, minute }

fn one_file() -> Way {
  Way { name: "one file", shared: ["file"], span: 1h, counted: Counted { name: "actor" } }
}

// Writes each entry's members and any tally, as in "c b (Bo 1, Ann 1) | a".
fn outline(entries: [Entry]) -> Text {
  entries
    .map(entry => {
      members = entry.members.join(" ")
      tally = entry.tally else return members
      "{members} ({tally.values.map(listed => "{listed.value} {listed.count}").join(", ")})"
    })
    .join(" | ")
}

// Edits of one file, a minute apart, that each have a text of their own.
fn seven_comments() -> List<Event> {
  actors = ["Bo", "Bo", "Di", "Cy", "Ann", "Ann", "Ann"]
  List.filled_by(actors.size, n => {
    var event = edited("abcdefg"[n..n + 1], n, actors[n], "x")
    event.traits["text"] = "comment {n}"
    event
  })
}

test "a tally has the commonest value first, and then the one whose newest member is newer" {
  entries = digests.fold(seven_comments(), [one_file()])
  expect outline(entries) == "g f e d c b a (Ann 3, Bo 2, Cy 1, Di 1)"
  expect entries[0].tally?.name == "actor"
}

test "the id settles a tie between values whose newest members came at one time" {
  events = [edited("b", 0, "Ann", "x"), edited("c", 0, "Bo", "x"), edited("a", 0, "Cy", "x")]
  expect outline(digests.fold(events, [one_file()])) == "c b a (Bo 1, Ann 1, Cy 1)"
}

test "values are compared exactly" {
  events = [edited("a", 0, "Ann", "x"), edited("b", 1, "ann", "x"), edited("c", 2, "Ann ", "x")]
  expect outline(digests.fold(events, [one_file()])) == "c b a (Ann  1, ann 1, Ann 1)"
}

test "an event that lacks the counted trait isn't grouped that way, but may be another" {
  events = seven_comments().map(event => {
    if event.id < "e" { Event { ..event, traits: Map.of_pairs([("file", "x")]) } } else { event }
  })

  expect outline(digests.fold(events, [one_file()])) == "g f e (Ann 3) | d | c | b | a"

  quick = Way { name: "quick", shared: ["file"], span: 1m }
  expect outline(digests.fold(events, [one_file(), quick])) == "g f e (Ann 3) | d c | b a"
}

test "a counted trait that's also shared has one value in each group" {
  way = Way { ..one_file(), shared: ["file", "actor"] }
  expect outline(digests.fold(seven_comments(), [way])) == "g f e (Ann 3) | d | c | b a (Bo 2)"
}

test "a seen group of one is raised with no group and no tally" {
  ways = [Way { ..one_file(), min_size: 1 }]
  seen = digests.fold([edited("a", 0, "Ann", "x")], ways)
  expect outline(seen) == "a (Ann 1)" and seen[0].group is not none

  alarm = Event { ..edited("a", 0, "Ann", "x"), is_urgent: true }
  [raised] = digests.fold([alarm], ways, seen) else panic("expected one entry")
  expect not raised.is_seen and raised.group is none and raised.tally is none
}

// Writes an entry's representatives and its counts, as in "g d +5, +2 values".
fn shown(entry: Entry) -> Text {
  events = "{entry.representatives.map(event => event.id).join(" ")} +{entry.other_count()}"
  if entry.other_value_count() is some(count) { "{events}, +{count} values" } else { events }
}

test "a group with a tally is represented by the newest member of each value" {
  expect shown(digests.fold(seven_comments(), [one_file()], max_representatives: 2)[0])
    == "g d +5, +2 values"
  expect shown(digests.fold(seven_comments(), [one_file()], max_representatives: 9)[0])
    == "g d c b +3, +0 values"
}

test "an entry with no counted trait has no tally, and no count of other values" {
  entries =
    digests.fold(seven_comments(), [Way { ..one_file(), counted: none }], max_representatives: 2)
  expect outline(entries) == "g f e d c b a" and shown(entries[0]) == "g f +5"
  expect shown(digests.fold(seven_comments()[..1], [one_file()])[0]) == "a +0"
}
