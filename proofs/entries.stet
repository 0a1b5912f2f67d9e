// The lemmas that carry what's known of bundles and the timeline over to new entries.
part of digests

proof fn members_are_dated(entry: Entry, positions: [Size], timeline: [Event]) {
  require is_timeline(timeline), are_descending(positions, timeline.size), positions.size > 0
  require entry.members == positions.map(position => timeline[position].id)
  require entry.latest == timeline[positions[0]].at,
    entry.earliest == timeline[positions[positions.size - 1]].at
  claim is_dated(entry, timeline)
}

// An id is listed as often as its event's position is.
proof fn ids_are_counted(ids: [Text], positions: [Int], timeline: [Event]) {
  require timeline.all_distinct(event => event.id),
    every position in positions { 0 <= position < timeline.size }
  require ids.size == positions.size,
    every at, id in ids { id == timeline[positions[positions.size - 1 - at]].id }
  claim every position, event in timeline {
    ids.count_of(event.id) == positions.count_of(position)
  } by {
    prove every done in 0..ids.size + 1 {
      ids[..done].count_of(event.id) == positions[ids.size - done..].count_of(position)
    }
  }
}

proof fn listed_as_bundled(entries: [Entry], bundles: [Bundle], id: Text, position: Size) {
  require entries.size == bundles.size
  require every at, bundle in bundles {
    entries[at].members.count_of(id) == bundle.members.count_of(position)
  }

  claim times_listed(entries, id) == grouping.times_bundled(bundles, position)

  if entries.size > 0 { listed_as_bundled(entries[1..], bundles[1..], id, position) }
}

proof fn group_is_allowed(entry: Entry, positions: [Int], way: Way, timeline: [Event]) {
  require positions.size >= way.min_size, entry.members.size == positions.size
  require every position in positions { 0 <= position < timeline.size }
  require every position, event in timeline {
    entry.members.has(event.id) == positions.has(position)
  }

  require every a in positions {
    every b in positions { may_share(timeline[a], timeline[b], way) }
  }

  require counts_as_asked(entry.tally, way)
  require entry.group is some(group)
    and describes(group, way, timeline[positions[positions.size - 1]])
  claim is_grouped_by(entry, way, timeline)
}

// Ids are unique, so what's true of an entry among some of the events is true among them all.
proof fn other_events_change_nothing(
  entry: Entry,
  timeline: [Event],
  events: [Event],
  ways: [Way],
  max_representatives: Int,
) {
  require events.all_distinct(event => event.id), is_part_of(timeline, events)
  require is_well_made(entry, timeline, ways, max_representatives)
  claim is_well_made(entry, events, ways, max_representatives)

  if entry.tally is some(tally) {
    prove entry.members.map(id => value_of(id, tally.name, events))
      == entry.members.map(id => value_of(id, tally.name, timeline))
  }
}

proof fn new_entries_are_intact(
  made: [Entry],
  events: [Event],
  ways: [Way],
  max_representatives: Int,
) {
  require every entry in made { is_well_made(entry, events, ways, max_representatives) }
  require events.all_distinct(event => event.id)
  claim are_intact(made)

  prove every entry in made {
    if entry.tally is some(tally) { fits(tally, entry) }
  } by {
    new_tally_fits(entry, events, ways, max_representatives)
  }
}
