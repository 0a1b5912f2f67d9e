// Calls that are refused for repeats or for damage, and the problem that's reported.
import digests { Entry, Problem }
import json
import ./samples {
  by_actor, by_file, edited, edits_by_ann, minute, on_file, on_files, read_back, unseen_alone,
  urgent, with_urgent,
}

test "two different events with one id are refused" {
  events = [edited("a", 1, "Ann", "x"), edited("b", 2, "Ann", "x"), edited("a", 3, "Bo", "y")]
  expect digests.fold(events, []) fails :repeated_event("a")
}

test "seen entries that overlap are refused" {
  seen = digests.fold(edits_by_ann([1, 2]), [by_actor()]) + digests.fold(edits_by_ann([2]), [])
  expect digests.fold([], [], seen) fails :repeated_seen_member("2")
}

test "an entry that's given twice as seen is refused" {
  seen = digests.fold(edits_by_ann([1]), [])
  expect digests.fold([], [], seen + seen) fails :repeated_seen_member("1")
}

test "an entry that would be raised is still refused if it repeats, overlaps or is damaged" {
  var seen = digests.fold([on_file("a", "x", 0)], [by_file()])
  events = [urgent(on_file("a", "x", 0))]
  expect digests.fold(events, [by_file()], seen + seen) fails :repeated_seen_member("a")
  raised = digests.fold(events, [by_file()])
  expect digests.fold(events, [by_file()], seen + raised) fails :repeated_seen_member("a")
  seen[0].earliest = minute(1)
  expect digests.fold(events, [by_file()], seen) fails :damaged_seen_entry("a")
}

test "a seen group whose members were changed in storage is refused" {
  events = on_files("xx")
  saved = json.encode(digests.fold(events, [by_file()]))
  seen = json.decode<List<Entry>>(saved.replace(`"members":["b","a"]`, `"members":["p","q"]`))
  expect seen[0].members == ["p", "q"]
  expect digests.fold(events, [by_file()], seen) fails :damaged_seen_entry("p")
}

type Damage = repeated_representative | swapped_times | no_group | urgent_representative

test "a seen group that contradicts itself reads back, but is refused" {
  var entry = digests.fold(on_files("xx"), [by_file()])[0]
  match each(Damage.all) {
    :repeated_representative => {
      entry = Entry { ..entry, representatives: [on_file("b", "x", 1), on_file("b", "x", 1)] }
    }
    :swapped_times => swap(edit entry.earliest, edit entry.latest)
    :no_group => entry.group = none
    :urgent_representative => entry.representatives[0].is_urgent = true
  }

  seen = read_back([entry])
  expect seen == [entry]
  expect digests.fold([], [by_file()], seen) fails :damaged_seen_entry("b")
}

test "a seen single entry that shows another event is refused" {
  var seen = digests.fold([on_file("a", "x", 0)], [by_file(min_size: each(1, 2))])
  seen[0].representatives[0].id = "b"
  expect digests.fold([], [by_file()], seen) fails :damaged_seen_entry("a")
}

test "a seen entry that's represented by another entry's member is refused" {
  var seen =
    digests.fold([on_file("a", "x", 0), on_file("b", "x", 1), on_file("c", "x", 200)], [by_file()])
  seen[1].representatives[0].id = "c"
  expect digests.fold([], [by_file()], seen) fails :damaged_seen_entry("b")
}

test "a repeated event is reported first, then damage, a repeated member and an urgent one" {
  ways = [by_file()]
  [group] = digests.fold(on_files("xx"), ways) else panic("expected one entry")
  p = unseen_alone(on_file("p", "x", 7))
  q = Entry { ..unseen_alone(on_file("q", "x", 8)), earliest: minute(9) }
  events = with_urgent([on_file("a", "x", 0), on_file("r", "x", 5), on_file("r", "x", 6)], ["a"])
  expect digests.fold(events, ways, seen: [group, p, p, q]) fails :repeated_event("r")
  expect digests.fold(events[..2], ways, seen: [group, p, p, q]) fails :damaged_seen_entry("q")
  expect digests.fold(events[..2], ways, seen: [group, p, p]) fails :repeated_seen_member("p")
  expect digests.fold(events[..2], ways, seen: [group, p]) fails :urgent_in_seen_group("a")
}

test "a problem's message names the event, and says what's wrong" {
  expect "{Problem.repeated_event("e7")}" == "more than one event has the id e7"
  expect "{Problem.repeated_seen_member("e7")}" == "the seen entries list event e7 more than once"
  expect "{Problem.urgent_in_seen_group("e7")}"
    == "event e7 is urgent, but a seen entry groups it with others"
  expect "{Problem.damaged_seen_entry("e7")}"
    == "the seen entry that lists event e7 first is damaged"
}
