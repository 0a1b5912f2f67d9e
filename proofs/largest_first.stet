// Why no group that could have been made is better than the entries that took its members.
part of digests

spec fn stands_for(entry: Entry, bundle: Bundle, timeline: [Event], ways: [Way]) -> Bool {
  opaque
  not entry.is_seen
    and entry.members.size == bundle.members.size
    and (every position in bundle.members {
      position < timeline.size and entry.members.has(timeline[position].id)
    })
    and entry.earliest == timeline[bundle.members[0]].at
    and entry.members[entry.members.size - 1] == timeline[bundle.members[0]].id
    and if bundle.way is some(way) {
      way < ways.size and is_grouped_by(entry, ways[way], timeline)
    }
}

spec fn outdo_all_groups(entries: [Entry], timeline: [Event], ways: [Way]) -> Bool {
  opaque
  every rival: List<Event> {
    every preference, way in ways {
      if is_possible_group(rival, way, timeline) {
        any entry in entries { prevails(entry, rival, preference, timeline, ways) }
      }
    }
  }
}

spec fn is_greedy(entries: [Entry], events: [Event], ways: [Way], seen: [Entry]) -> Bool {
  every rival: List<Event> {
    every preference in 0..ways.size { is_outdone(rival, preference, entries, events, ways, seen) }
  }
}

// Whether a rival, if its way could have made it from unseen events, lost a member to a group
// that's at least as good. `preference` is the position of that way.
spec fn is_outdone(
  rival: [Event],
  preference: Int,
  entries: [Entry],
  events: [Event],
  ways: [Way],
  seen: [Entry],
) -> Bool {
  if ways.get(preference) is some(way)
      and is_possible_group(rival, way, events)
      and are_unseen(rival, seen) {
    not are_all_single(rival, entries)
      and any entry in entries { prevails(entry, rival, preference, events, ways) }
  }
}

spec fn are_at(members: [Event], positions: [Int], timeline: [Event]) -> Bool {
  positions.size == members.size and every at, position in positions {
    0 <= position < timeline.size and identical(timeline[position], members[at])
  }
}

spec fn position_in(timeline: [Event], member: Event) -> Int {
  claim if any event in timeline { identical(event, member) } {
    0 <= result < timeline.size and identical(timeline[result], member)
  }

  timeline.find_where(event => identical(event, member)) else -1
}

proof fn values_are_at(members: [Event], positions: [Int], way: Way, timeline: [Event]) {
  require are_at(members, positions, timeline), has_enough_values(members, way)
  claim is_varied(positions, timeline, way)
}

proof fn displacer_prevails(
  entry: Entry,
  bundle: Bundle,
  rival: [Event],
  positions: [Int],
  preference: Int,
  timeline: [Event],
  ways: [Way],
) {
  require is_timeline(timeline),
    are_at(rival, positions, timeline),
    stands_for(entry, bundle, timeline, ways)
  require grouping.displaces(bundle, positions, preference)
  claim prevails(entry, rival, preference, timeline, ways)
}

proof fn greedy_entries(entries: [Entry], bundles: [Bundle], timeline: [Event], ways: [Way]) {
  require is_timeline(timeline), grouping.is_greedy(bundles, timeline, ways)
  require entries.size == bundles.size,
    every at, bundle in bundles { stands_for(entries[at], bundle, timeline, ways) }
  claim outdo_all_groups(entries, timeline, ways)

  prove every rival: List<Event> {
    every preference, way in ways {
      if is_possible_group(rival, way, timeline) {
        any entry in entries { prevails(entry, rival, preference, timeline, ways) }
      }
    }
  } by {
    placed = Rival { members: rival.map(member => position_in(timeline, member)) }
    values_are_at(rival, placed.members, way, timeline)
    prove every at, bundle in bundles {
      if grouping.displaces(bundle, placed.members, preference) {
        prevails(entries[at], rival, preference, timeline, ways)
      }
    } by {
      displacer_prevails(entries[at], bundle, rival, placed.members, preference, timeline, ways)
    }
  }
}

proof fn prevails_among_all(
  entry: Entry,
  rival: [Event],
  preference: Int,
  timeline: [Event],
  events: [Event],
  ways: [Way],
) {
  require events.all_distinct(event => event.id), is_part_of(timeline, events)
  require has_known_members(entry, timeline)
  require prevails(entry, rival, preference, timeline, ways)
  claim prevails(entry, rival, preference, events, ways)
}

// A member of a group is in no other entry.
proof fn member_is_not_single(
  entries: [Entry],
  at: Int,
  rival: [Event],
  preference: Int,
  events: [Event],
  ways: [Way],
) {
  require 0 <= at < entries.size, prevails(entries[at], rival, preference, events, ways)
  require every member in rival { times_listed(entries, member.id) == 1 }
  claim not are_all_single(rival, entries)
}

proof fn unseen_groups_are_outdone(
  entries: [Entry],
  made: [Entry],
  timeline: [Event],
  events: [Event],
  ways: [Way],
  seen: [Entry],
) {
  require outdo_all_groups(made, timeline, ways),
    events.all_distinct(event => event.id),
    is_part_of(timeline, events)
  require every event in events {
    times_listed(seen, event.id) > 0 or any other in timeline { identical(other, event) }
  }

  require every entry in made { has_known_members(entry, timeline) }
  require every entry in made {
    any other in entries { identical(other, entry) }
  }

  require every event in events { times_listed(entries, event.id) == 1 }
  claim is_greedy(entries, events, ways, seen)

  prove every rival: List<Event> {
    every preference in 0..ways.size { is_outdone(rival, preference, entries, events, ways, seen) }
  } by {
    prove every entry in made {
      if prevails(entry, rival, preference, timeline, ways) {
        prevails(entry, rival, preference, events, ways)
      }
    } by {
      prevails_among_all(entry, rival, preference, timeline, events, ways)
    }

    prove every at, entry in entries {
      if prevails(entry, rival, preference, events, ways) { not are_all_single(rival, entries) }
    } by {
      member_is_not_single(entries, at, rival, preference, events, ways)
    }
  }
}
