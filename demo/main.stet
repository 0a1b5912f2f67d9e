// Puts a morning's notices into words, and then again once they've been read and more have come.
import digests { Entry, Event, Way }

fn notice(id: Str, minute: Int, actor: Str, verb: Str, file: Str) -> Event {
  Event {
    id,
    at: Moment.epoch() + 1m * minute,
    traits: Map.of_pairs([("actor", actor), ("verb", verb), ("file", file)]),
  }
}

// Lists the values that an entry's representatives have for one trait.
fn listed(entry: Entry, name: Str) -> Text {
  var values = List<Text>()
  for event in entry.representatives {
    values.push_unique(event.traits.get(name) else panic("every notice has a {name}"))
  }

  values.join(", ")
}

fn what_happened(entry: Entry) -> Text {
  // The rest's members may have nothing in common.
  if entry.is_rest {
    return entry.members.size.with_noun("other notice", "other notices")
  }

  words = "{listed(entry, "actor")} {listed(entry, "verb")} {listed(entry, "file")}"
  if entry.other_count() > 0 { "{words} (+{entry.other_count()} more)" } else { words }
}

fn in_words(entry: Entry) -> Text {
  var words = what_happened(entry)
  if entry.representatives[0].is_urgent { words.add(" [urgent]") }
  if entry.is_seen { words.add(" [seen]") }
  words
}

fn main() {
  ways = [
    Way { name: "one file", shared: ["verb", "file"], span: 2h },
    Way { name: "one person", shared: ["verb", "actor"], span: 30m, min_size: 3 },
  ]

  var events = List.filled_by(12, n => notice("edit {n}", n, "Ann", "edited", "ch{n + 1}.md"))
  events.push(notice("bo", 20, "Bo", "edited", "ch1.md"))
  events.push(notice("cy", 45, "Cy", "edited", "ch1.md"))
  events.push(Event { ..notice("alarm", 50, "Di", "deleted", "index.md"), is_urgent: true })

  morning = digests.fold(events, ways)
  for entry in morning { Console.print(in_words(entry)) }

  // Ed's edit would have joined Bo's and Cy's, but that entry has been read.
  Console.print("\nLater:")
  events.push(notice("ed", 70, "Ed", "edited", "ch1.md"))
  for entry in digests.fold(events, ways, seen: morning) { Console.print(in_words(entry)) }
}
