// The limit on new entries, and the entry that has the rest.
import digests { Entry, Event, Group, Tally, ValueCount, Way }
import json
import ../samples { minute }

fn on_file(id: Str, file: Str, at: Int) -> Event {
  Event { id, at: minute(at), traits: Map.of_pairs([("file", file)]) }
}

// Events a minute apart, whose ids are "a", "b" and so on. Each letter of `files` is one's file.
fn on_files(files: Str) -> List<Event> {
  List.filled_by(files.size, n => on_file("abcdefghij"[n..n + 1], files[n..n + 1], n))
}

fn the_seven() -> List<Event> { on_files("xxxyyzw") }

fn one_file() -> Way { Way { name: "one file", shared: ["file"], span: 1h } }

fn with_urgent(take events: List<Event>, ids: [Str]) -> List<Event> {
  for edit event in events { event.is_urgent = ids.has(event.id) }
  events
}

// Callers have saved the rest in this form. It's that of the seven, with a limit of 3.
const saved_rest = `
  {
    "members": ["g", "f"],
    "representatives": [
      {"id": "g", "at": "1970-01-01T00:06:00.000Z", "traits": {"file": "w"}, "is_urgent": false},
      {"id": "f", "at": "1970-01-01T00:05:00.000Z", "traits": {"file": "z"}, "is_urgent": false}
    ],
    "earliest": "1970-01-01T00:05:00.000Z",
    "latest": "1970-01-01T00:06:00.000Z",
    "is_seen": false,
    "is_rest": true
  }
  `

test "a seen rest comes back as it was saved, with its mark" {
  rest = json.decode<Entry>(saved_rest)
  expect rest.is_rest and json.decode<Entry>(json.encode(rest)) == rest
  expect digests.fold([], [], seen: [rest]) == [Entry { ..rest, is_seen: true }]
  expect digests.fold(the_seven(), [one_file()], seen: [rest])
    == [Entry { ..rest, is_seen: true }] + digests.fold(the_seven()[..5], [one_file()])
}

type Damage = group | tally | no_mark | urgent_representative

test "a seen rest that contradicts itself reads back, but is refused" {
  var rest = json.decode<Entry>(saved_rest)
  match each(Damage.all) {
    :group => rest.group = Group { way: "one file", shared: Map.of_pairs([("file", "y")]) }
    // This tally is true of the members, so only the mark is against it.
    :tally => {
      values = ["w", "z"].map(value => ValueCount { value, count: 1 })
      rest.tally = Tally { name: "file", values }
    }
    :no_mark => rest.is_rest = false
    :urgent_representative => rest.representatives[1].is_urgent = true
  }

  seen = json.decode<List<Entry>>(json.encode([rest]))
  expect seen == [rest]
  expect digests.fold([], [one_file()], seen) fails :damaged_seen_entry("g")
}

test "a seen group of one that's marked as the rest is refused" {
  var seen = digests.fold(on_files("x"), [Way { ..one_file(), min_size: 1 }])
  seen[0].is_rest = true
  expect digests.fold([], [], seen) fails :damaged_seen_entry("a")
}

test "a seen single entry that's marked as the rest is kept, or raised without the mark" {
  var seen = digests.fold(on_files("x"), [])
  seen[0].is_rest = true
  expect digests.fold(on_files("x"), [], seen) == [Entry { ..seen[0], is_seen: true }]

  alarms = with_urgent(on_files("x"), ["a"])
  expect digests.fold(alarms, [], seen) == digests.fold(alarms, [])
}

test "an event that has become urgent is refused in a seen rest, as in a seen group" {
  seen = [json.decode<Entry>(saved_rest)]
  expect digests.fold(with_urgent(the_seven(), ["f"]), [], seen) fails :urgent_in_seen_group("f")
}
