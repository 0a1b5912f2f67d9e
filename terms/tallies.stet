// The terms that say when a tally is true. The code that makes and checks one is in tallies.stet.
part of digests

// Whether any tally that an entry has is true of its members, and in order.
pub spec fn is_tallied(entry: Entry, events: [Event]) -> Bool {
  opaque
  tally = entry.tally else return true
  values = entry.members.map(id => value_of(id, tally.name, events))
  is_tally_of(tally.values, values) and is_in_tally_order(tally.values, values)
}

// By `may_share`, a member of a group is never without its counted trait.
pub spec fn value_of(id: Str, name: Str, events: [Event]) -> Str {
  events.first_where(event => event.id == id)?.traits.get(name) else ""
}

pub spec fn is_tally_of(tally: [ValueCount], values: [Str]) -> Bool {
  opaque
  tally.all_distinct(listed => listed.value)
    and tally.sum(listed => listed.count) == values.size
    and (every listed in tally {
      listed.count >= 1 and listed.count == values.count_of(listed.value)
    })
    and every value in values {
      any listed in tally { listed.value == value }
    }
}

// `values` has each member's value, newest first.
pub spec fn is_in_tally_order(tally: [ValueCount], values: [Str]) -> Bool {
  opaque
  every later, b in tally {
    every a in tally[..later] {
      a.count > b.count or (a.count == b.count and comes_first(a.value, b.value, values))
    }
  }
}

pub spec fn comes_first(a: Str, b: Str, values: [Str]) -> Bool {
  first_at(a, values) < first_at(b, values)
}

pub spec fn first_at(value: Str, values: [Str]) -> Int { values.find(value) else values.size }

// Whether a tally could be that of an entry, whatever the events are.
pub spec fn fits(tally: Tally, entry: Entry) -> Bool {
  opaque
  (every listed in tally.values { listed.count >= 1 })
    and tally.values.sum(listed => listed.count) == entry.members.size
    and tally.values.all_distinct(listed => listed.value)
    and entry.representatives.all_distinct(shown => shown.traits.get(tally.name))
    and every shown in entry.representatives {
      any listed in tally.values { shown.traits.get(tally.name) == listed.value }
    }
}

pub spec fn is_shown(value: Str, name: Str, representatives: [Event]) -> Bool {
  any shown in representatives { shown.traits.get(name) == value }
}
