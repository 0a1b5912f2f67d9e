// Counts how many of a group's members have each value of a trait.
import ./digests {
  Entry, Event, Tally, ValueCount, comes_first, first_at, fits, is_in_tally_order, is_shown,
  is_tally_of,
}

// Tallies the members, which come newest first.
internal fn tally_of(events: [read Event], members: [Size], name: Str) -> Tally {
  proved require every position in members {
    position < events.size and events[position].traits.has(name)
  }

  claim never panics
  claim result.name == name and is_tally_of(result.values, values_at(members, events, name))
  claim is_in_tally_order(result.values, values_at(members, events, name))

  spec all_values = values_at(members, events, name)
  var counts = Map<Str, Int>()
  for at, position in members {
    invariant every value: Str {
      (counts.get(value) else 0) == all_values[..at].count_of(value)
    }

    invariant every _, count in counts { count >= 1 }
    invariant counts.values().sum() == at
    invariant every value, _ in counts { first_at(value, all_values) < at }
    invariant every later, entry in counts.entry_list() {
      every earlier in 0..later {
        comes_first(counts.entry_list()[earlier].key, entry.key, all_values)
      }
    }

    prove counts.has(all_values[at]) or first_at(all_values[at], all_values) == at
    counts.increment(counted_value(events[position], name))
  }

  // The map has the value with the newest member first, and the sort keeps that order for a tie.
  var values = counts.map((value, count) => ValueCount { value, count })
  prove every value in all_values { counts.has(value) }
  prove every value in all_values {
    any listed in values { listed.value == value }
  }

  prove is_tally_of(values, all_values)
  values.sort_with((a, b) => a.count > b.count)
  Tally { name, values }
}

// Whether a tally can't be that of this entry. The order of its values doesn't matter.
internal fn contradicts(tally: Tally, entry: Entry) -> Bool {
  claim never panics
  claim result == not fits(tally, entry)

  // Counting down can't overflow, however large a damaged number is.
  var uncounted = entry.members.size, unshown = Set<Str>()
  for at, listed in tally.values {
    invariant uncounted == entry.members.size - tally.values[..at].sum(other => other.count)
      and uncounted >= 0
    invariant every other in tally.values[..at] { other.count >= 1 }
    invariant tally.values[..at].all_distinct(other => other.value)
    invariant every value: Str {
      unshown.has(value) == any other in tally.values[..at] { other.value == value }
    }

    prove if fits(tally, entry) {
      tally.values[at + 1..].sum(other => other.count) >= 0 and listed.count <= uncounted
    }

    if listed.count < 1 or listed.count > uncounted or unshown.has(listed.value) { return true }
    uncounted -= listed.count
    unshown.add(listed.value)
  }

  if uncounted > 0 { return true }

  // Each representative has to use up a value.
  for at, event in entry.representatives {
    invariant every value: Str {
      unshown.has(value)
        == ((any listed in tally.values { listed.value == value })
          and not is_shown(value, tally.name, entry.representatives[..at]))
    }

    invariant entry.representatives[..at].all_distinct(shown => shown.traits.get(tally.name))
    invariant every shown in entry.representatives[..at] {
      any listed in tally.values { shown.traits.get(tally.name) == listed.value }
    }

    value = event.traits.get(tally.name) else return true
    if not unshown.swap_remove(value) { return true }
  }

  false
}

internal fn counted_value(event: Event, name: Str) -> Str {
  proved require event.traits.has(name)

  event.traits.get(name) else panic("only an event that has the counted trait is grouped")
}

// The claims above are written in these terms.

pub spec fn values_at(positions: [Int], events: [Event], name: Str) -> [Str] {
  positions.map(position => events.get(position)?.traits.get(name) else "")
}
