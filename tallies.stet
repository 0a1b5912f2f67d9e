// Counts how many of a group's members have each value of a trait.
import ./digests { Entry, Event, Tally, ValueCount }

// Tallies the members, which come newest first.
internal fn tally_of(events: [read Event], members: [Size], name: Str) -> Tally {
  var counts = Map<Str, Int>()
  for position in members { counts.increment(counted_value(events[position], name)) }

  // The map has the value with the newest member first, and the sort keeps that order for a tie.
  var values = counts.map((value, count) => ValueCount { value, count })
  values.sort_by_int(listed => -listed.count)
  Tally { name, values }
}

// Whether a tally can't be that of this entry. The order of its values doesn't matter.
internal fn contradicts(tally: Tally, entry: Entry) -> Bool {
  // Counting down can't overflow, however large a damaged number is.
  var uncounted = entry.members.size, unshown = Set<Str>()
  for listed in tally.values {
    if listed.count < 1 or listed.count > uncounted or unshown.has(listed.value) { return true }
    uncounted -= listed.count
    unshown.add(listed.value)
  }

  if uncounted > 0 { return true }

  // Each representative has to use up a value.
  for event in entry.representatives {
    value = event.traits.get(tally.name) else return true
    if not unshown.swap_remove(value) { return true }
  }

  false
}

internal fn counted_value(event: Event, name: Str) -> Str {
  event.traits.get(name) else panic("only an event that has the counted trait is grouped")
}
