// What's known of a whole digest, in terms that carry `fold`'s claims from each step to the next.
part of digests

// Whether a digest meets the rules that are about all of its entries together. `is_true_entry` has
// those about each one.
spec fn is_sound_digest(entries: [Entry], events: [Event], seen: [Entry]) -> Bool {
  lists_each_once(entries, events, seen)
    and urgent_stand_alone(entries, events)
    and shows_every_alarm(entries, events, seen)
    and keeps_seen_entries(entries, events, seen)
    and are_intact(entries)
    and none_shown_twice(entries)
}

// Whether each event is in exactly one entry, and no member is made up.
spec fn lists_each_once(entries: [Entry], events: [Event], seen: [Entry]) -> Bool {
  (every event in events { times_listed(entries, event.id) == 1 }) and every id: Text {
    events.any(event => event.id == id) or times_listed(entries, id) == times_listed(seen, id)
  }
}

spec fn shows_every_alarm(entries: [Entry], events: [Event], seen: [Entry]) -> Bool {
  every event in events {
    if event.is_urgent and not was_seen_urgent(event.id, seen) {
      any entry in entries { is_new_and_alone(entry, event) }
    }
  }
}

// Whether each seen entry comes back as it was, or if it hides an alarm, with the same members.
spec fn keeps_seen_entries(entries: [Entry], events: [Event], seen: [Entry]) -> Bool {
  (every entry in seen {
    hides_alarm(entry, events) or entries.has(Entry { ..entry, is_seen: true })
  })
    and every given in seen {
      any entry in entries { entry.members == given.members }
    }
}

spec fn is_true_entry(
  entry: Entry,
  events: [Event],
  ways: [Way],
  seen: [Entry],
  max_representatives: Int,
) -> Bool {
  if entry.is_seen {
    return any given in seen { entry == Entry { ..given, is_seen: true } }
  }

  is_well_made(entry, events, ways, max_representatives)
    or is_rest_of(entry, events, max_representatives)
}

proof fn shown_once(entries: [Entry]) {
  require are_intact(entries), every id: Text { times_listed(entries, id) <= 1 }
  claim none_shown_twice(entries)

  prove every later, entry in entries {
    every earlier in 0..later {
      every id in entry.members { not entries[earlier].members.has(id) }
    }
  } by {
    prove times_listed(entries[..later], id) >= entries[earlier].members.count_of(id)
  }
}
