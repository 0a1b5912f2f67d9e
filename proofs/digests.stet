// What's known of a whole digest, in terms that carry `fold`'s claims from each step to the next.
part of digests

spec fn tells_of_all(entries: [Entry], events: [Event], seen: [Entry]) -> Bool {
  (every event in events { times_listed(entries, event.id) == 1 })
    and (every id: Text {
      events.any(event => event.id == id) or times_listed(entries, id) == times_listed(seen, id)
    })
    and urgent_stand_alone(entries, events)
    and are_intact(entries)
    and none_shown_twice(entries)
    and (every event in events {
      if event.is_urgent and not was_seen_urgent(event.id, seen) {
        any entry in entries { is_new_and_alone(entry, event) }
      }
    })
    and (every entry in seen {
      hides_alarm(entry, events) or entries.has(Entry { ..entry, is_seen: true })
    })
    and every given in seen {
      any entry in entries { entry.members == given.members }
    }
}

spec fn is_true_entry(
  entry: Entry,
  events: [Event],
  ways: [Way],
  seen: [Entry],
  max_representatives: Int,
) -> Bool {
  if entry.is_seen {
    return any given in seen { entry == Entry { ..given, is_seen: true } }
  }

  is_well_made(entry, events, ways, max_representatives)
    or is_rest_of(entry, events, max_representatives)
}

proof fn shown_once(entries: [Entry]) {
  require are_intact(entries), every id: Text { times_listed(entries, id) <= 1 }
  claim none_shown_twice(entries)

  prove every later, entry in entries {
    every earlier in 0..later {
      every id in entry.members { not entries[earlier].members.has(id) }
    }
  } by {
    prove times_listed(entries[..later], id) >= entries[earlier].members.count_of(id)
  }
}
