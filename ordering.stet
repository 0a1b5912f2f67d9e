// Puts events and entries in order of time.
part of digests

// The id settles a tie, so that the order in which the events were given makes no difference.
fn oldest_first(take timeline: List<read Event>) -> List<read Event> {
  proved require timeline.all_distinct(event => event.id)
  claim is_permutation(result, timeline) and is_timeline(result)

  timeline.sort_with((a, b) => (a.at, a.id[..]) < (b.at, b.id[..]))
  timeline
}

fn newest_first(take entries: List<Entry>) -> List<Entry> {
  claim is_permutation(result, entries) and is_newest_first(result)

  entries.sort_with(is_newer)
  entries
}

fn is_newer(a: Entry, b: Entry) -> Bool {
  (a.latest, a.members[0][..]) > (b.latest, b.members[0][..])
}

// The claims above, and those of `fold`, are written in these terms.

pub spec fn is_older(a: Event, b: Event) -> Bool { is_before(a.at, a.id, b.at, b.id) }

// Whether one event counts as older than another. The id settles a tie.
pub spec fn is_before(at: Moment, id: Str, other_at: Moment, other_id: Str) -> Bool {
  at < other_at or (at == other_at and id < other_id)
}

pub spec fn is_newest_first(entries: [Entry]) -> Bool {
  opaque
  every later, older in entries {
    every newer in entries[..later] {
      not is_before(newer.latest, newer.members[0], older.latest, older.members[0])
    }
  }
}

spec fn is_timeline(events: [Event]) -> Bool {
  events.all_distinct(event => event.id) and every later, newer in events {
    every earlier in 0..later { is_older(events[earlier], newer) }
  }
}
