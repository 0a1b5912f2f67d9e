// Why raising keeps the seen entries' members, and leaves no alarm unshown.
part of digests

spec fn are_kept_or_raised(entries: [Entry], seen: [Entry], events: [Event]) -> Bool {
  entries.size == seen.size
    and every at, given in seen { is_kept_or_raised(entries[at], given, events) }
}

spec fn is_kept_or_raised(entry: Entry, given: Entry, events: [Event]) -> Bool {
  opaque
  entry.members == given.members
    and if hides_alarm(given, events) {
      any event in events { is_new_and_alone(entry, event) }
    } else {
      identical(entry, Entry { ..given, is_seen: true })
    }
}

proof fn members_are_kept(kept: [Entry], seen: [Entry], events: [Event]) {
  require are_kept_or_raised(kept, seen, events)
  claim every id: Text { times_listed(kept, id) == times_listed(seen, id) }
  claim if urgent_stand_alone(seen, events) { urgent_stand_alone(kept, events) }
  claim if are_intact(seen) { are_intact(kept) }

  if kept.size > 0 { members_are_kept(kept[1..], seen[1..], events) }
}

// An entry that's raised meets every rule for a new one.
proof fn raised_are_like_new(
  kept: [Entry],
  seen: [Entry],
  events: [Event],
  ways: [Way],
  max_representatives: Int,
) {
  require are_kept_or_raised(kept, seen, events),
    events.all_distinct(event => event.id),
    max_representatives >= 1
  claim every entry in kept {
    entry.is_seen or is_well_made(entry, events, ways, max_representatives)
  }
}

// An urgent event is alone in some entry, and if that one is seen, it hides no alarm.
proof fn alarms_are_shown(
  entries: [Entry],
  seen: [Entry],
  events: [Event],
  ways: [Way],
  max_representatives: Int,
) {
  require events.all_distinct(event => event.id),
    are_intact(seen),
    urgent_stand_alone(entries, events)
  require every event in events { times_listed(entries, event.id) == 1 }
  require every entry in entries {
    if entry.is_seen {
      any given in seen {
        entry == Entry { ..given, is_seen: true } and not hides_alarm(given, events)
      }
    } else {
      is_well_made(entry, events, ways, max_representatives)
    }
  }

  claim shows_every_alarm(entries, events, seen)
}
