// The terms and lemmas that carry what's known of bundles and the timeline over to entries.
part of digests

spec fn is_timeline(events: [Event]) -> Bool {
  events.all_distinct(event => event.id) and every later, newer in events {
    every earlier in 0..later {
      is_before(events[earlier].at, events[earlier].id, newer.at, newer.id)
    }
  }
}

spec fn is_part_of(part: [Event], events: [Event]) -> Bool {
  every member in part {
    any event in events { identical(event, member) }
  }
}

// Ids are unique, so what's true of an entry among some of the events is true among them all.
proof fn other_events_change_nothing(
  entry: Entry,
  timeline: [Event],
  events: [Event],
  ways: [Way],
  limit: Int,
) {
  require events.all_distinct(event => event.id), is_part_of(timeline, events)
  require every id in entry.members {
    any event in timeline { event.id == id }
  }

  require is_eligible(entry, timeline, ways),
    is_represented(entry, timeline, limit),
    is_dated(entry, timeline)
  claim is_eligible(entry, events, ways),
    is_represented(entry, events, limit),
    is_dated(entry, events)

  prove every event in events {
    if entry.members.has(event.id) {
      any other in timeline { identical(other, event) }
    }
  }
}
