// Entries that are saved as JSON, and read back.
import digests { Entry, Event }
import json
import ./samples { as_seen, by_actor, contested, edits_by_ann, read_back }

test "entries read back from JSON, to the microsecond" {
  var events = contested()
  events[0].at += 1us
  events[2].is_urgent = true
  seen = digests.fold(events, [by_actor()])
  entries = digests.fold(events, [], seen)
  expect read_back(entries) == entries
}

// Callers have saved entries in this form. If a field that may be missing were renamed, it would be
// dropped from them without a word, and a round trip wouldn't show it.
test "entries that were saved earlier still read back, and are accepted as seen" {
  saved = `
    [
      {
        "members": ["c"],
        "representatives": [{
          "id": "c",
          "at": "1970-01-01T00:03:00.000Z",
          "traits": {"actor": "Bo", "file": "x"},
          "is_urgent": true
        }],
        "earliest": "1970-01-01T00:03:00.000Z",
        "latest": "1970-01-01T00:03:00.000Z",
        "is_seen": true
      },
      {
        "members": ["b", "a"],
        "representatives": [{
          "id": "b",
          "at": "1970-01-01T00:02:00.000Z",
          "traits": {"actor": "Ann", "file": "y"},
          "is_urgent": false
        }],
        "group": {"way": "by actor", "shared": {"actor": "Ann"}},
        "earliest": "1970-01-01T00:01:00.000Z",
        "latest": "1970-01-01T00:02:00.000Z",
        "is_seen": false
      }
    ]
    `

  var events = contested()
  events[2].is_urgent = true
  seen = digests.fold(events[2..], [])
  entries = json.decode<List<Entry>>(saved)
  expect entries == digests.fold(events, [by_actor()], seen, max_representatives: 1)
  expect entries.all(entry => not entry.is_rest)
  expect digests.fold(events, [], seen: entries) == as_seen(entries)
}

test "JSON for an entry with no members is refused" {
  saved = json.encode(digests.fold(edits_by_ann([1]), []))
  expect json.try_decode<List<Entry>>(saved.replace(`"members":["1"]`, `"members":[]`)) is none
}

test "any entries read back from JSON" (entries: List<Entry>) {
  expect read_back(entries) == entries
}

test "entries at the first and last times that there are read back from JSON" {
  at = Moment.checked_from_micros(each(-(1 << 59), 1 << 59)) else panic("out of range")
  entries = digests.fold([Event { id: "a", at }], [])
  expect read_back(entries) == entries
}
