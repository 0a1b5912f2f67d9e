// Counts how many of a group's members have each value of a trait.
import ./digests { Event, Tally, ValueCount }

// Tallies the members, which come newest first.
internal fn tally_of(events: [read Event], members: [Size], name: Str) -> Tally {
  var counts = Map<Str, Int>()
  for position in members { counts.increment(counted_value(events[position], name)) }

  // The map has the value with the newest member first, and the sort keeps that order for a tie.
  var values = counts.map((value, count) => ValueCount { value, count })
  values.sort_by_int(listed => -listed.count)
  Tally { name, values }
}

internal fn counted_value(event: Event, name: Str) -> Str {
  event.traits.get(name) else panic("only an event that has the counted trait is grouped")
}
