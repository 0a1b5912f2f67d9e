// Events, ways and helpers for the tests to share.
import digests { Counted, Entry, Event, MinSize, Span, Way }
import json

pub fn minute(n: Int) -> Moment { Moment.epoch() + 1m * n }

pub fn edited(id: Str, at: Int, actor: Str, file: Str) -> Event {
  Event { id, at: minute(at), traits: Map.of_pairs([("actor", actor), ("file", file)]) }
}

pub fn by_actor(span: Span = 1h, min_size: MinSize = 2) -> Way {
  Way { name: "by actor", shared: ["actor"], span, min_size }
}

pub fn by_file(span: Span = 1h, min_size: MinSize = 2) -> Way {
  Way { name: "by file", shared: ["file"], span, min_size }
}

pub fn counting(name: Str, way: Way, min_values: MinSize) -> Way {
  Way { ..way, counted: Counted { name, min_values } }
}

pub fn on_file(id: Str, file: Str, at: Int) -> Event {
  Event { id, at: minute(at), traits: Map.of_pairs([("file", file)]) }
}

// Events a minute apart, whose ids are "a", "b" and so on. Each letter of `files` is one's file.
pub fn on_files(files: Str) -> List<Event> {
  List.filled_by(files.size, n => on_file("abcdefghij"[n..n + 1], files[n..n + 1], n))
}

pub fn the_seven() -> List<Event> { on_files("xxxyyzw") }

// Ann edited x and y, and Bo edited x, so either way could take "a".
pub fn contested() -> List<Event> {
  [edited("a", 1, "Ann", "x"), edited("b", 2, "Ann", "y"), edited("c", 3, "Bo", "x")]
}

// Edits of one file, whose ids are their minutes.
pub fn edits_by_ann(minutes: [Int]) -> List<Event> {
  minutes.map(at => edited("{at}", at, "Ann", "x"))
}

pub fn urgent(event: Event) -> Event { Event { ..event, is_urgent: true } }

// Marks the events that have these ids as urgent.
pub fn with_urgent(events: [Event], ids: [Str]) -> List<Event> {
  events.map(event => if ids.has(event.id) { urgent(event) } else { event })
}

pub fn as_seen(entries: [Entry]) -> List<Entry> {
  entries.map(entry => Entry { ..entry, is_seen: true })
}

pub fn read_back(entries: [Entry]) -> List<Entry> { json.decode<List<Entry>>(json.encode(entries)) }

pub fn unseen_alone(event: Event) -> Entry {
  Entry {
    members: [event.id],
    representatives: [event],
    group: none,
    earliest: event.at,
    latest: event.at,
  }
}

// Writes each entry's marks, members and tally, as in "rest d c | seen b a (Bo 1, Ann 1)".
pub fn outline(entries: [Entry]) -> Text {
  entries
    .map(entry => {
      seen = if entry.is_seen { "seen " } else { "" }
      rest = if entry.is_rest { "rest " } else { "" }
      line = "{seen}{rest}{entry.members.join(" ")}"
      tally = entry.tally else return line
      "{line} ({tally.values.map(listed => "{listed.value} {listed.count}").join(", ")})"
    })
    .join(" | ")
}

// Writes an entry's representatives, its count of others, its minutes and any count of other
// values, as in "g f +2, 3 to 6" or "g d +5, 0 to 6, +2 values".
pub fn details(entry: Entry) -> Text {
  shown = entry.representatives.map(event => event.id).join(" ")
  (from, to) = (entry.earliest.seconds() / 60, entry.latest.seconds() / 60)
  line = "{shown} +{entry.other_count()}, {from} to {to}"
  if entry.other_value_count() is some(count) { "{line}, +{count} values" } else { line }
}
