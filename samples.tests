// Events, ways and helpers for the tests to share.
import ./digests { Entry, Event, MinSize, Span, Way }

pub fn minute(n: Int) -> Moment { Moment.epoch() + 1m * n }

pub fn edited(id: Str, at: Int, actor: Str, file: Str) -> Event {
  Event { id, at: minute(at), traits: Map.of_pairs([("actor", actor), ("file", file)]) }
}

pub fn by_actor(span: Span, min_size: MinSize) -> Way {
  Way { name: "by actor", shared: ["actor"], span, min_size }
}

pub fn by_file(span: Span, min_size: MinSize) -> Way {
  Way { name: "by file", shared: ["file"], span, min_size }
}

pub fn on_file(id: Str, file: Str, at: Int) -> Event {
  Event { id, at: minute(at), traits: Map.of_pairs([("file", file)]) }
}

// Events a minute apart, whose ids are "a", "b" and so on. Each letter of `files` is one's file.
pub fn on_files(files: Str) -> List<Event> {
  List.filled_by(files.size, n => on_file("abcdefghij"[n..n + 1], files[n..n + 1], n))
}

pub fn the_seven() -> List<Event> { on_files("xxxyyzw") }

pub fn with_urgent(take events: List<Event>, ids: [Str]) -> List<Event> {
  for edit event in events { event.is_urgent = ids.has(event.id) }
  events
}

// Writes each entry's marks and members, as in "rest d c | seen b a".
pub fn outline(entries: [Entry]) -> Text {
  entries
    .map(entry => {
      seen = if entry.is_seen { "seen " } else { "" }
      rest = if entry.is_rest { "rest " } else { "" }
      "{seen}{rest}{entry.members.join(" ")}"
    })
    .join(" | ")
}

// Writes an entry's representatives, its count of others and its minutes, as in "g f +2, 3 to 6".
pub fn details(entry: Entry) -> Text {
  shown = entry.representatives.map(event => event.id).join(" ")
  (from, to) = (entry.earliest.seconds() / 60, entry.latest.seconds() / 60)
  "{shown} +{entry.other_count()}, {from} to {to}"
}
