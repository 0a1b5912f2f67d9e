// Why a new entry's tally is true of its members, and agrees with its representatives.
part of digests

// A tally of the events at some positions is true of their ids.
proof fn tally_is_of_members(entry: Entry, tally: Tally, positions: [Size], timeline: [Event]) {
  require timeline.all_distinct(event => event.id),
    every position in positions { position < timeline.size }
  require entry.members == positions.map(position => timeline[position].id)
  require entry.tally is some(made) and identical(made, tally)

  spec values = values_at(positions, timeline, tally.name)

  require is_tally_of(tally.values, values), is_in_tally_order(tally.values, values)

  claim is_tallied(entry, timeline)

  prove entry.members.map(id => value_of(id, tally.name, timeline)) == values
}

proof fn tally_has_each_value(tally: Tally, positions: [Size], timeline: [Event]) {
  spec values = values_at(positions.reversed(), timeline, tally.name)

  require is_tally_of(tally.values, values)

  claim tally.values.size >= different(values_at(positions, timeline, tally.name)).size

  prove every value in values_at(positions, timeline, tally.name) { values.has(value) }
  listed_values: [Str] = tally.values.map(listed => listed.value[..])
  pigeonhole(different(values_at(positions, timeline, tally.name)), value => value, listed_values)
}

proof fn new_tally_fits(entry: Entry, events: [Event], ways: [Way], max_representatives: Int) {
  require events.all_distinct(event => event.id),
    is_well_made(entry, events, ways, max_representatives)
  claim if entry.tally is some(tally) { fits(tally, entry) }

  if entry.tally is some(tally) {
    values = entry.members.map(id => value_of(id, tally.name, events))
    prove is_tally_of(tally.values, values)

    // A representative is a copy of a member, so its value is one of those that were tallied.
    prove every shown in entry.representatives {
      shown.traits.get(tally.name) == value_of(shown.id, tally.name, events)
    }

    prove every shown in entry.representatives {
      values.has(value_of(shown.id, tally.name, events))
    }
  }
}

proof fn each_shows_a_value(tally: Tally, entry: Entry) {
  require fits(tally, entry)
  claim entry.representatives.size
      + tally.values.count(listed => not is_shown(listed.value, tally.name, entry.representatives))
    == tally.values.size

  shown = tally.values.filter(listed => is_shown(listed.value, tally.name, entry.representatives))
  prove shown.all_distinct(listed => listed.value)
  pigeonhole(
    entry.representatives,
    event => event.traits.get(tally.name) else "",
    shown.map(listed => listed.value[..]),
  )
  pigeonhole(
    shown,
    listed => listed.value[..],
    entry.representatives.map(event => event.traits.get(tally.name) else ""),
  )
}
