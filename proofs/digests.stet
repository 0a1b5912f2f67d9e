// The terms and lemmas that carry what's known of bundles and the timeline over to entries.
part of digests

// Ids are unique, so what's true of an entry among some of the events is true among them all.
proof fn other_events_change_nothing(
  entry: Entry,
  timeline: [Event],
  events: [Event],
  ways: [Way],
  limit: Int,
) {
  require events.all_distinct(event => event.id), is_part_of(timeline, events)
  require every id in entry.members {
    any event in timeline { event.id == id }
  }

  require is_eligible(entry, timeline, ways),
    is_represented(entry, timeline, limit),
    shows_newest(entry, timeline, limit),
    is_dated(entry, timeline),
    is_tallied(entry, timeline)
  claim is_eligible(entry, events, ways),
    is_represented(entry, events, limit),
    shows_newest(entry, events, limit),
    is_dated(entry, events),
    is_tallied(entry, events)

  if entry.tally is some(tally) {
    prove entry.members.map(id => value_of(id, tally.name, events))
      == entry.members.map(id => value_of(id, tally.name, timeline))
  }
}

// A tally of the events at some positions is true of their ids, and lists all their values.
proof fn tally_is_of_members(entry: Entry, tally: Tally, positions: [Size], timeline: [Event]) {
  require timeline.all_distinct(event => event.id),
    every position in positions { position < timeline.size }
  require entry.members == positions.reversed().map(position => timeline[position].id)
  require entry.tally is some(made) and identical(made, tally)

  spec values = values_at(positions.reversed(), timeline, tally.name)

  require is_tally_of(tally.values, values), is_in_tally_order(tally.values, values)

  claim is_tallied(entry, timeline)
  claim tally.values.size >= different(values_at(positions, timeline, tally.name)).size

  prove entry.members.map(id => value_of(id, tally.name, timeline)) == values
  prove every value in values_at(positions, timeline, tally.name) { values.has(value) }
  listed_values: [Str] = tally.values.map(listed => listed.value[..])
  pigeonhole(different(values_at(positions, timeline, tally.name)), value => value, listed_values)
}

proof fn each_shows_a_value(tally: Tally, entry: Entry) {
  require fits(tally, entry)
  claim entry.representatives.size
      + tally.values.count(listed => not is_shown(listed.value, tally.name, entry.representatives))
    == tally.values.size

  shown = tally.values.filter(listed => is_shown(listed.value, tally.name, entry.representatives))
  prove shown.all_distinct(listed => listed.value)
  pigeonhole(
    entry.representatives,
    event => event.traits.get(tally.name) else "",
    shown.map(listed => listed.value[..]),
  )
  pigeonhole(
    shown,
    listed => listed.value[..],
    entry.representatives.map(event => event.traits.get(tally.name) else ""),
  )
}

// An id is listed as often as its event's position is.
proof fn ids_are_counted(ids: [Text], positions: [Int], timeline: [Event]) {
  require timeline.all_distinct(event => event.id),
    every position in positions { 0 <= position < timeline.size }
  require ids.size == positions.size,
    every at, id in ids { id == timeline[positions[positions.size - 1 - at]].id }
  claim every position, event in timeline {
    ids.count_of(event.id) == positions.count_of(position)
  } by {
    prove every done in 0..ids.size + 1 {
      ids[..done].count_of(event.id) == positions[ids.size - done..].count_of(position)
    }
  }
}

proof fn listed_as_bundled(entries: [Entry], bundles: [Bundle], id: Text, position: Size) {
  require entries.size == bundles.size
  require every at, bundle in bundles {
    entries[at].members.count_of(id) == bundle.members.count_of(position)
  }

  claim times_listed(entries, id) == grouping.times_bundled(bundles, position)

  if entries.size > 0 { listed_as_bundled(entries[1..], bundles[1..], id, position) }
}

proof fn group_is_allowed(entry: Entry, positions: [Int], way: Way, timeline: [Event]) {
  require positions.size >= way.min_size, entry.members.size == positions.size
  require every position in positions { 0 <= position < timeline.size }
  require every position, event in timeline {
    entry.members.has(event.id) == positions.has(position)
  }

  require every a in positions {
    every b in positions { may_share(timeline[a], timeline[b], way) }
  }

  require counts_as_asked(entry.tally, way)
  require entry.group is some(group)
    and describes(group, way, timeline[positions[positions.size - 1]])
  claim is_grouped_by(entry, way, timeline)
}

spec fn stands_for(entry: Entry, bundle: Bundle, timeline: [Event], ways: [Way]) -> Bool {
  opaque
  not entry.is_seen
    and entry.members.size == bundle.members.size
    and (every position in bundle.members {
      position < timeline.size and entry.members.has(timeline[position].id)
    })
    and entry.earliest == timeline[bundle.members[0]].at
    and entry.members[entry.members.size - 1] == timeline[bundle.members[0]].id
    and if bundle.way is some(way) {
      way < ways.size and is_grouped_by(entry, ways[way], timeline)
    }
}

spec fn outdo_all_groups(entries: [Entry], timeline: [Event], ways: [Way]) -> Bool {
  opaque
  every rival: List<Event> {
    every preference, way in ways {
      if is_possible_group(rival, way, timeline) {
        any entry in entries { prevails(entry, rival, preference, timeline, ways) }
      }
    }
  }
}

spec fn are_at(members: [Event], positions: [Int], timeline: [Event]) -> Bool {
  positions.size == members.size and every at, position in positions {
    0 <= position < timeline.size and identical(timeline[position], members[at])
  }
}

spec fn position_in(timeline: [Event], member: Event) -> Int {
  claim if any event in timeline { identical(event, member) } {
    0 <= result < timeline.size and identical(timeline[result], member)
  }

  timeline.find_where(event => identical(event, member)) else -1
}

proof fn values_are_at(members: [Event], positions: [Int], way: Way, timeline: [Event]) {
  require are_at(members, positions, timeline), has_enough_values(members, way)
  claim is_varied(positions, timeline, way)
}

proof fn displacer_prevails(
  entry: Entry,
  bundle: Bundle,
  rival: [Event],
  positions: [Int],
  preference: Int,
  timeline: [Event],
  ways: [Way],
) {
  require is_timeline(timeline),
    are_at(rival, positions, timeline),
    stands_for(entry, bundle, timeline, ways)
  require grouping.displaces(bundle, positions, preference)
  claim prevails(entry, rival, preference, timeline, ways)
}

proof fn greedy_entries(entries: [Entry], bundles: [Bundle], timeline: [Event], ways: [Way]) {
  require is_timeline(timeline), grouping.is_greedy(bundles, timeline, ways)
  require entries.size == bundles.size,
    every at, bundle in bundles { stands_for(entries[at], bundle, timeline, ways) }
  claim outdo_all_groups(entries, timeline, ways)

  prove every rival: List<Event> {
    every preference, way in ways {
      if is_possible_group(rival, way, timeline) {
        any entry in entries { prevails(entry, rival, preference, timeline, ways) }
      }
    }
  } by {
    placed = Rival { members: rival.map(member => position_in(timeline, member)) }
    values_are_at(rival, placed.members, way, timeline)
    prove every at, bundle in bundles {
      if grouping.displaces(bundle, placed.members, preference) {
        prevails(entries[at], rival, preference, timeline, ways)
      }
    } by {
      displacer_prevails(entries[at], bundle, rival, placed.members, preference, timeline, ways)
    }
  }
}

proof fn prevails_among_all(
  entry: Entry,
  rival: [Event],
  preference: Int,
  timeline: [Event],
  events: [Event],
  ways: [Way],
) {
  require events.all_distinct(event => event.id), is_part_of(timeline, events)
  require every id in entry.members {
    any event in timeline { event.id == id }
  }

  require prevails(entry, rival, preference, timeline, ways)
  claim prevails(entry, rival, preference, events, ways)
}

// A member of a group is in no other entry.
proof fn member_is_not_single(
  entries: [Entry],
  at: Int,
  rival: [Event],
  preference: Int,
  events: [Event],
  ways: [Way],
) {
  require 0 <= at < entries.size, prevails(entries[at], rival, preference, events, ways)
  require every member in rival { times_listed(entries, member.id) == 1 }
  claim not are_all_single(rival, entries)
}

proof fn unseen_groups_are_outdone(
  entries: [Entry],
  made: [Entry],
  timeline: [Event],
  events: [Event],
  ways: [Way],
  seen: [Entry],
) {
  require outdo_all_groups(made, timeline, ways),
    events.all_distinct(event => event.id),
    is_part_of(timeline, events)
  require every event in events {
    times_listed(seen, event.id) > 0 or any other in timeline { identical(other, event) }
  }

  require every entry in made {
    every id in entry.members {
      any event in timeline { event.id == id }
    }
  }

  require every entry in made {
    any other in entries { identical(other, entry) }
  }

  require every event in events { times_listed(entries, event.id) == 1 }
  claim every rival: List<Event> {
    every preference, way in ways {
      if is_possible_group(rival, way, events) and are_unseen(rival, seen) {
        not are_all_single(rival, entries)
          and any entry in entries { prevails(entry, rival, preference, events, ways) }
      }
    }
  } by {
    prove every entry in made {
      if prevails(entry, rival, preference, timeline, ways) {
        prevails(entry, rival, preference, events, ways)
      }
    } by {
      prevails_among_all(entry, rival, preference, timeline, events, ways)
    }

    prove every at, entry in entries {
      if prevails(entry, rival, preference, events, ways) { not are_all_single(rival, entries) }
    } by {
      member_is_not_single(entries, at, rival, preference, events, ways)
    }
  }
}

spec fn are_kept_or_raised(entries: [Entry], seen: [Entry], events: [Event]) -> Bool {
  entries.size == seen.size
    and every at, given in seen { is_kept_or_raised(entries[at], given, events) }
}

spec fn is_kept_or_raised(entry: Entry, given: Entry, events: [Event]) -> Bool {
  opaque
  entry.members == given.members
    and if hides_alarm(given, events) {
      any event in events { is_new_and_alone(entry, event) }
    } else {
      identical(entry, Entry { ..given, is_seen: true })
    }
}

proof fn members_are_kept(kept: [Entry], seen: [Entry], events: [Event]) {
  require are_kept_or_raised(kept, seen, events)
  claim every id: Text { times_listed(kept, id) == times_listed(seen, id) }
  claim if urgent_stand_alone(seen, events) { urgent_stand_alone(kept, events) }
  claim if are_intact(seen) { are_intact(kept) }

  if kept.size > 0 { members_are_kept(kept[1..], seen[1..], events) }
}

// An entry that's raised meets every rule for a new one.
proof fn raised_are_like_new(
  kept: [Entry],
  seen: [Entry],
  events: [Event],
  ways: [Way],
  limit: Int,
) {
  require are_kept_or_raised(kept, seen, events), events.all_distinct(event => event.id), limit >= 1
  claim every entry in kept {
    entry.is_seen
      or (is_eligible(entry, events, ways)
        and is_represented(entry, events, limit)
        and shows_newest(entry, events, limit)
        and is_dated(entry, events)
        and is_tallied(entry, events))
  }
}

proof fn new_entries_are_intact(made: [Entry], events: [Event], ways: [Way], limit: Int) {
  require every entry in made {
    is_eligible(entry, events, ways)
      and is_represented(entry, events, limit)
      and shows_newest(entry, events, limit)
      and is_dated(entry, events)
      and is_tallied(entry, events)
  }

  require events.all_distinct(event => event.id)
  claim are_intact(made)

  prove every entry in made {
    if entry.tally is some(tally) { fits(tally, entry) }
  } by {
    new_tally_fits(entry, events, ways, limit)
  }
}

proof fn new_tally_fits(entry: Entry, events: [Event], ways: [Way], limit: Int) {
  require events.all_distinct(event => event.id),
    is_eligible(entry, events, ways),
    is_represented(entry, events, limit),
    shows_newest(entry, events, limit),
    is_tallied(entry, events)
  claim if entry.tally is some(tally) { fits(tally, entry) }

  if entry.tally is some(tally) {
    values = entry.members.map(id => value_of(id, tally.name, events))
    prove is_tally_of(tally.values, values)
    prove every shown in entry.representatives {
      shown.traits.get(tally.name) == value_of(shown.id, tally.name, events)
    }

    prove every shown in entry.representatives {
      values.has(value_of(shown.id, tally.name, events))
    }
  }
}

// An urgent event is alone in some entry, and if that one is seen, it hides no alarm.
proof fn alarms_are_shown(
  entries: [Entry],
  seen: [Entry],
  events: [Event],
  ways: [Way],
  limit: Int,
) {
  require events.all_distinct(event => event.id),
    are_intact(seen),
    urgent_stand_alone(entries, events)
  require every event in events { times_listed(entries, event.id) == 1 }
  require every entry in entries {
    if entry.is_seen {
      any given in seen {
        entry == Entry { ..given, is_seen: true } and not hides_alarm(given, events)
      }
    } else {
      is_eligible(entry, events, ways)
        and is_represented(entry, events, limit)
        and is_dated(entry, events)
    }
  }

  claim every event in events {
    if event.is_urgent and not was_seen_urgent(event.id, seen) {
      any entry in entries { is_new_and_alone(entry, event) }
    }
  }
}

proof fn shown_once(entries: [Entry]) {
  require are_intact(entries), every id: Text { times_listed(entries, id) <= 1 }
  claim none_shown_twice(entries)

  prove every later, entry in entries {
    every earlier in 0..later {
      every id in entry.members { not entries[earlier].members.has(id) }
    }
  } by {
    prove times_listed(entries[..later], id) >= entries[earlier].members.count_of(id)
  }
}

// The terms below carry `fold`'s claims from the whole digest to the one that's fitted.

spec fn tells_of_all(entries: [Entry], events: [Event], seen: [Entry]) -> Bool {
  (every event in events { times_listed(entries, event.id) == 1 })
    and (every id: Text {
      events.any(event => event.id == id) or times_listed(entries, id) == times_listed(seen, id)
    })
    and urgent_stand_alone(entries, events)
    and are_intact(entries)
    and none_shown_twice(entries)
    and (every event in events {
      if event.is_urgent and not was_seen_urgent(event.id, seen) {
        any entry in entries { is_new_and_alone(entry, event) }
      }
    })
    and (every entry in seen {
      hides_alarm(entry, events) or entries.has(Entry { ..entry, is_seen: true })
    })
    and every given in seen {
      any entry in entries { entry.members == given.members }
    }
}

spec fn is_true_entry(
  entry: Entry,
  events: [Event],
  ways: [Way],
  seen: [Entry],
  limit: Int,
) -> Bool {
  if entry.is_seen {
    return any given in seen { entry == Entry { ..given, is_seen: true } }
  }

  (is_eligible(entry, events, ways)
      or (entry.is_rest and entry.group is none and entry.tally is none))
    and has_known_members(entry, events)
    and is_represented(entry, events, limit)
    and shows_newest(entry, events, limit)
    and is_tallied(entry, events)
    and is_dated(entry, events)
}

spec fn is_greedy(entries: [Entry], events: [Event], ways: [Way], seen: [Entry]) -> Bool {
  every rival: List<Event> {
    every preference, way in ways {
      if is_possible_group(rival, way, events) and are_unseen(rival, seen) {
        not are_all_single(rival, entries)
          and any entry in entries { prevails(entry, rival, preference, events, ways) }
      }
    }
  }
}
