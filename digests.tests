import json
import ./tests/samples {
  as_seen, by_actor, by_file, details, edited, minute, on_file, on_files, outline, read_back,
  unseen_alone, urgent, with_urgent,
}

test "no events make an empty digest" { expect fold([], [by_actor(10m, 2)]).is_empty() }

test "entries come newest first, and the id settles a tie" {
  events = [edited("b", 5, "Ann", "x"), edited("a", 9, "Bo", "y"), edited("c", 5, "Cy", "z")]
  expect outline(fold(events, [])) == "a | c | b"
}

test "two different events with one id are refused" {
  events = [edited("a", 1, "Ann", "x"), edited("b", 2, "Ann", "x"), edited("a", 3, "Bo", "y")]
  expect fold(events, []) fails :repeated_event("a")
}

test "one person editing twelve files is one entry" {
  events = List.filled_by(12, n => edited("e{n}", n, "Ann", "file {n}"))
  [entry] = fold(events, [by_file(), by_actor()]) else panic("expected one entry")
  expect entry.group == Group { way: "by actor", shared: Map.of_pairs([("actor", "Ann")]) }
  expect entry.members.size == 12 and entry.earliest == minute(0) and entry.latest == minute(11)
}

// Ann edited x and y, and Bo edited x, so either way could take "a".
fn contested() -> List<Event> {
  [edited("a", 1, "Ann", "x"), edited("b", 2, "Ann", "y"), edited("c", 3, "Bo", "x")]
}

test "of two groups of one size, the earlier way's is taken" {
  expect outline(fold(contested(), [by_actor(), by_file()])) == "c | b a"
  expect outline(fold(contested(), [by_file(), by_actor()])) == "c a | b"
}

test "a larger group beats a preferred one" {
  events = contested() + [edited("d", 4, "Cy", "x")]
  expect outline(fold(events, [by_actor(), by_file()])) == "d c a | b"
}

test "a way's minimum doesn't hold back another way's smaller group" {
  events = contested() + [edited("d", 4, "Cy", "x")]
  expect outline(fold(events, [by_file(1h, 4), by_actor()])) == "d | c | b a"
}

fn edits_by_ann(minutes: [Int]) -> List<Event> { minutes.map(at => edited("{at}", at, "Ann", "x")) }

test "the span limits a whole group, and not the gaps in it" {
  expect outline(fold(edits_by_ann([0, 10, 20, 30, 40]), [by_actor(10m, 2)])) == "40 | 30 20 | 10 0"
}

test "a group is found where events are thickest, and not from the first one on" {
  expect outline(fold(edits_by_ann([0, 9, 11, 12, 30]), [by_actor(10m, 2)])) == "30 | 12 11 9 | 0"
}

test "two ways may have one name, and each keeps its own span and minimum" {
  ways = [by_actor(1m, 2), by_actor(1h, 4)]
  expect outline(fold(edits_by_ann([0, 1, 20]), ways)) == "20 | 1 0"
  expect outline(fold(edits_by_ann([0, 1, 20, 40]), ways)) == "40 20 1 0"
}

test "a way whose minimum is 1 makes groups of the events that no larger group took" {
  entries = fold(contested(), [by_file(1h, 1), by_actor()])
  expect outline(entries) == "c a | b"
  expect entries[1].group == Group { way: "by file", shared: Map.of_pairs([("file", "y")]) }
}

test "a way's minimum is 2 unless it's given" {
  ways = [Way { name: "anything", shared: [], span: 1h }]
  expect fold(edits_by_ann([1]), ways)[0].group is none
  expect outline(fold(edits_by_ann([1, 2]), ways)) == "2 1"
}

test "an urgent event stands alone, and doesn't count toward a minimum" {
  var events = edits_by_ann([1, 2, 3])
  events[1].is_urgent = true
  expect outline(fold(events, [by_actor()])) == "3 1 | 2"
  expect outline(fold(events, [by_actor(1h, 3)])) == "3 | 2 | 1"
  expect fold(events, [by_actor(1h, 1)])[1].group is none
}

test "events don't share a trait by both lacking it" {
  events = ["a", "b"].map(id => Event { id, at: minute(0) })
  expect outline(fold(events, [by_actor()])) == "b | a"
  expect outline(fold(events, [Way { name: "anything", shared: [], span: 0s }])) == "b a"
}

test "the values of several traits aren't run together" {
  events = [edited("a", 1, "An", "nx"), edited("b", 2, "Ann", "x"), edited("c", 3, "Ann", "x")]
  expect outline(fold(events, [Way { name: "both", shared: ["actor", "file"], span: 1h }]))
    == "c b | a"
}

test "a trait that a way lists twice is shared once" {
  entries = fold(on_files("xx"), [Way { ..by_file(), shared: ["file", "file"] }])
  expect outline(entries) == "b a" and details(entries[0]) == "b +1, 0 to 1"
  expect entries[0].group == Group { way: "by file", shared: Map.of_pairs([("file", "x")]) }
}

test "the first and last times that there are can be told apart" {
  last = Moment.checked_from_micros(1 << 59) else panic("out of range")
  first = Moment.checked_from_micros(-(1 << 59)) else panic("out of range")
  events = [Event { id: "a", at: first }, Event { id: "b", at: last }]
  expect outline(fold(events, [Way { name: "ever", shared: [], span: last - first }])) == "b a"
  expect outline(fold(events, [Way { name: "ever", shared: [], span: last - first - 1us }]))
    == "b | a"
}

// Folds edits of one file, a minute apart, and writes their entry, as in "Bo Ann +2".
fn shown_actors(actors: [Str], limit: RepresentativeLimit) -> Text {
  events = List.filled_by(actors.size, n => edited("e{n}", n, actors[n], "x"))
  entry = fold(events, [by_file()], max_representatives: limit)[0]
  names = entry.representatives.filter_map(event => event.traits.get("actor"))
  "{names.join(" ")} +{entry.other_count()}"
}

test "an entry shows its newest members, and counts the others" {
  expect shown_actors(["Ann", "Bo", "Cy", "Di", "Ed"], 3) == "Ed Di Cy +2"
  expect shown_actors(["Ann", "Bo"], 1) == "Bo +1"
  expect shown_actors(["Ann", "Bo"], Int.max_value()) == "Bo Ann +0"
  expect shown_actors(["Ann"], 3) == "Ann +0"
}

test "a member that reads like one already shown is counted, and not shown" {
  expect shown_actors(["Bo", "Ann", "Ann", "Ann"], 3) == "Ann Bo +2"
}

test "the order of an event's traits doesn't make it look different" {
  swapped = Map<Text, Text>.of_pairs([("file", "x"), ("actor", "Ann")])
  events = [edited("a", 1, "Ann", "x"), Event { id: "b", at: minute(2), traits: swapped }]
  expect fold(events, [by_file()])[0].representatives == [events[1]]
}

test "a seen group gains no members, and newcomers make their own" {
  ways = [by_actor()]
  seen = fold(edits_by_ann([1, 2]), ways)
  entries = fold(edits_by_ann([0, 1, 2, 3]), ways, seen)
  expect outline(entries) == "3 0 | seen 2 1"
  expect not entries[0].is_seen and entries[1..] == as_seen(seen)
}

test "a seen single entry isn't drawn into a group" {
  ways = [by_actor()]
  expect outline(fold(edits_by_ann([1, 2]), ways, seen: fold(edits_by_ann([1]), ways)))
    == "2 | seen 1"
}

test "a seen group loses no members to a larger one" {
  ways = [by_actor(), by_file()]
  seen = fold(contested(), ways).filter(entry => entry.group is not none)
  events = contested() + [edited("d", 4, "Cy", "x"), edited("e", 5, "Di", "x")]
  expect outline(fold(events, ways)) == "e d c a | b"
  expect outline(fold(events, ways, seen)) == "e d c | seen b a"
}

test "a seen entry outlasts its events and its way" {
  seen = fold(edits_by_ann([1, 2]), [by_actor()])
  expect fold([], [], seen, max_representatives: 1) == as_seen(seen)
}

test "a seen group keeps its times and its place, though its events have moved" {
  seen = fold(on_files("xx"), [by_file()])
  events = [on_file("a", "x", 20), on_file("b", "x", 21), on_file("c", "x", 5)]
  entries = fold(events, [by_file()], seen)
  expect entries == [unseen_alone(events[2])] + as_seen(seen)
  expect details(entries[1]) == "b +1, 0 to 1"
}

test "seen entries that overlap are refused" {
  seen = fold(edits_by_ann([1, 2]), [by_actor()]) + fold(edits_by_ann([2]), [])
  expect fold([], [], seen) fails :repeated_seen_member("2")
}

test "an event that has become urgent is refused in a seen group, but not in an entry of its own" {
  var events = edits_by_ann([1, 2])
  grouped = fold(events, [by_actor()])
  apart = fold(events, [])
  events[0].is_urgent = true
  expect fold(events, [], seen: grouped) fails :urgent_in_seen_group("1")
  expect outline(fold(events, [], seen: apart)) == "seen 2 | 1"
}

test "a seen single entry is raised when its event becomes urgent, as if it had been left out" {
  var events = edits_by_ann([1])
  seen = fold(events, [])
  events[0].is_urgent = true
  expect fold(events, [], seen) == [Entry { ..seen[0], representatives: events }]
  expect fold(events, []) == [Entry { ..seen[0], representatives: events }]
}

test "a calm event with a seen member's id counts as that member, however it differs" {
  seen = fold(edits_by_ann([1, 2]), [by_actor()])
  expect fold([edited("1", 9000, "Bo", "y")], [], seen) == as_seen(seen)
}

test "an entry that's given twice as seen is refused" {
  seen = fold(edits_by_ann([1]), [])
  expect fold([], [], seen + seen) fails :repeated_seen_member("1")
}

test "an alarm is raised until it's been seen urgent" {
  seen = fold([on_file("a", "x", 0)], [by_file()])
  events = with_urgent(on_files("xxx"), ["a"])
  entries = fold(events, [by_file()], seen)
  expect outline(entries) == "c b | a"
  expect not entries[0].is_seen and entries[1] == unseen_alone(urgent(on_file("a", "x", 0)))

  // Seeing the group doesn't quiet the alarm.
  expect fold(events, [by_file()], seen + [entries[0]]) == as_seen(entries[..1]) + [entries[1]]

  expect fold(events, [by_file()], seen: entries) == as_seen(entries)
  expect fold(on_files("xxx"), [by_file()], seen: entries) == as_seen(entries)
}

test "an undelivered alarm is lost if it's given as seen, or turns calm before the next call" {
  a = on_file("a", "x", 0)
  seen = fold([a], [by_file()])
  undelivered = fold([urgent(a)], [by_file()], seen)
  expect undelivered == [unseen_alone(urgent(a))]
  expect fold([urgent(a)], [by_file()], seen: undelivered) == as_seen(undelivered)
  expect fold([a], [by_file()], seen) == as_seen(seen)
}

test "a seen group of one is raised with no group, at its event's present time" {
  ways = [by_file(min_size: 1)]
  seen = fold([on_file("a", "x", 0)], ways)
  expect seen[0].group is not none

  (a, b) = (urgent(on_file("a", "x", 9)), on_file("b", "x", 5))
  expect fold([a, b], ways, seen)
    == [unseen_alone(a), Entry { ..unseen_alone(b), group: seen[0].group }]
}

test "a seen single entry isn't raised if its event has only moved, or is gone" {
  seen = fold([on_file("a", "x", 0)], [by_file()])
  expect fold([on_file("a", "x", 9)], [by_file()], seen) == as_seen(seen)
  expect fold([urgent(on_file("b", "x", -1))], [by_file()], seen)
    == as_seen(seen) + [unseen_alone(urgent(on_file("b", "x", -1)))]
}

test "an entry that was seen urgent stays as it was saved, however its event changes" {
  (alarm, moved) = (urgent(on_file("a", "x", 0)), on_file("a", "x", 9))
  seen = fold([alarm], [by_file()])
  event = each(urgent(moved), moved, Event { ..alarm, traits: Map() })
  expect fold([event], [by_file()], seen) == as_seen(seen)
}

test "a seen single entry is raised beside a seen group, unless that has an urgent member too" {
  events = on_files("xx") + [on_file("c", "x", 200)]
  seen = fold(events, [by_file()])
  expect outline(seen) == "c | b a"
  expect fold(with_urgent(events, ["c"]), [by_file()], seen)
    == [unseen_alone(urgent(events[2]))] + as_seen(seen[1..])
  expect fold(with_urgent(events, ["a", "c"]), [by_file()], seen) fails :urgent_in_seen_group("a")
}

test "an entry that would be raised is still refused if it repeats, overlaps or is damaged" {
  var seen = fold([on_file("a", "x", 0)], [by_file()])
  events = [urgent(on_file("a", "x", 0))]
  expect fold(events, [by_file()], seen + seen) fails :repeated_seen_member("a")
  expect fold(events, [by_file()], seen + fold(events, [by_file()])) fails :repeated_seen_member(
    "a"
  )
  seen[0].earliest = minute(1)
  expect fold(events, [by_file()], seen) fails :damaged_seen_entry("a")
}

test "a seen group whose members were changed in storage is refused" {
  events = on_files("xx")
  saved = json.encode(fold(events, [by_file()]))
  seen = json.decode<List<Entry>>(saved.replace(`"members":["b","a"]`, `"members":["p","q"]`))
  expect seen[0].members == ["p", "q"]
  expect fold(events, [by_file()], seen) fails :damaged_seen_entry("p")
}

type Damage = repeated_representative | swapped_times | no_group | urgent_representative

test "a seen group that contradicts itself reads back, but is refused" {
  var entry = fold(on_files("xx"), [by_file()])[0]
  match each(Damage.all) {
    :repeated_representative => {
      entry = Entry { ..entry, representatives: [on_file("b", "x", 1), on_file("b", "x", 1)] }
    }
    :swapped_times => swap(edit entry.earliest, edit entry.latest)
    :no_group => entry.group = none
    :urgent_representative => entry.representatives[0].is_urgent = true
  }

  seen = read_back([entry])
  expect seen == [entry]
  expect fold([], [by_file()], seen) fails :damaged_seen_entry("b")
}

test "a seen single entry that shows another event is refused" {
  var seen = fold([on_file("a", "x", 0)], [by_file(min_size: each(1, 2))])
  seen[0].representatives[0].id = "b"
  expect fold([], [by_file()], seen) fails :damaged_seen_entry("a")
}

test "a seen entry that's represented by another entry's member is refused" {
  var seen = fold([on_file("a", "x", 0), on_file("b", "x", 1), on_file("c", "x", 200)], [by_file()])
  seen[1].representatives[0].id = "c"
  expect fold([], [by_file()], seen) fails :damaged_seen_entry("b")
}

test "of several urgent events in seen groups, the first in the list is named" {
  seen = fold(on_files("xxyy"), [by_file()])
  events = with_urgent(on_files("xxyy"), ["a", "d"])
  expect fold([events[0], events[3]], [by_file()], seen) fails :urgent_in_seen_group("a")
  expect fold([events[3], events[0]], [by_file()], seen) fails :urgent_in_seen_group("d")
}

test "a repeated event is reported first, then damage, a repeated member and an urgent one" {
  ways = [by_file()]
  [group] = fold(on_files("xx"), ways) else panic("expected one entry")
  p = unseen_alone(on_file("p", "x", 7))
  q = Entry { ..unseen_alone(on_file("q", "x", 8)), earliest: minute(9) }
  events = with_urgent([on_file("a", "x", 0), on_file("r", "x", 5), on_file("r", "x", 6)], ["a"])
  expect fold(events, ways, seen: [group, p, p, q]) fails :repeated_event("r")
  expect fold(events[..2], ways, seen: [group, p, p, q]) fails :damaged_seen_entry("q")
  expect fold(events[..2], ways, seen: [group, p, p]) fails :repeated_seen_member("p")
  expect fold(events[..2], ways, seen: [group, p]) fails :urgent_in_seen_group("a")
}

test "a problem's message names the event, and says what's wrong" {
  expect "{Problem.repeated_event("e7")}" == "more than one event has the id e7"
  expect "{Problem.repeated_seen_member("e7")}" == "the seen entries list event e7 more than once"
  expect "{Problem.urgent_in_seen_group("e7")}"
    == "event e7 is urgent, but a seen entry groups it with others"
  expect "{Problem.damaged_seen_entry("e7")}"
    == "the seen entry that lists event e7 first is damaged"
}

test "entries read back from JSON, to the microsecond" {
  var events = contested()
  events[0].at += 1us
  events[2].is_urgent = true
  seen = fold(events, [by_actor()])
  entries = fold(events, [], seen)
  expect read_back(entries) == entries
}

// Callers have saved entries in this form. If a field that may be missing were renamed, it would be
// dropped from them without a word, and a round trip wouldn't show it.
test "entries that were saved earlier still read back, and are accepted as seen" {
  saved = `
    [
      {
        "members": ["c"],
        "representatives": [{
          "id": "c",
          "at": "1970-01-01T00:03:00.000Z",
          "traits": {"actor": "Bo", "file": "x"},
          "is_urgent": true
        }],
        "earliest": "1970-01-01T00:03:00.000Z",
        "latest": "1970-01-01T00:03:00.000Z",
        "is_seen": true
      },
      {
        "members": ["b", "a"],
        "representatives": [{
          "id": "b",
          "at": "1970-01-01T00:02:00.000Z",
          "traits": {"actor": "Ann", "file": "y"},
          "is_urgent": false
        }],
        "group": {"way": "by actor", "shared": {"actor": "Ann"}},
        "earliest": "1970-01-01T00:01:00.000Z",
        "latest": "1970-01-01T00:02:00.000Z",
        "is_seen": false
      }
    ]
    `

  var events = contested()
  events[2].is_urgent = true
  seen = fold(events[2..], [])
  entries = json.decode<List<Entry>>(saved)
  expect entries == fold(events, [by_actor()], seen, max_representatives: 1)
  expect entries.all(entry => not entry.is_rest)
  expect fold(events, [], seen: entries) == as_seen(entries)
}

test "JSON for an entry with no members is refused" {
  saved = json.encode(fold(edits_by_ann([1]), []))
  expect json.try_decode<List<Entry>>(saved.replace(`"members":["1"]`, `"members":[]`)) is none
}

test "any entries read back from JSON" (entries: List<Entry>) {
  expect read_back(entries) == entries
}

test "entries at the first and last times that there are read back from JSON" {
  at = Moment.checked_from_micros(each(-(1 << 59), 1 << 59)) else panic("out of range")
  entries = fold([Event { id: "a", at }], [])
  expect read_back(entries) == entries
}
