// The terms that say which groups a way allows, and which of two is taken first. The code that
// chooses them is in grouping.stet.
part of digests

// Whether a way allows two events in one group. It subtracts microseconds, since importers can't
// assume a claim that rests on a `proved require` that subtracts Moments.
pub spec fn may_share(a: Event, b: Event, way: Way) -> Bool {
  not a.is_urgent
    and not b.is_urgent
    and (a.at.micros() - b.at.micros()).abs() <= way.span.micros()
    and (if way.counted is some(counted) {
      a.traits.has(counted.name) and b.traits.has(counted.name)
    })
    and every name in way.shared {
      a.traits.has(name) and a.traits.get(name) == b.traits.get(name)
    }
}

// Whether a way would allow these, out of all the events, as a group.
pub spec fn is_possible_group(members: [Event], way: Way, events: [Event]) -> Bool {
  opaque
  members.size >= way.min_size
    and members.all_distinct(member => member.id)
    and is_part_of(members, events)
    and has_enough_values(members, way)
    and every a in members {
      every b in members { may_share(a, b, way) }
    }
}

pub spec fn has_enough_values(members: [Event], way: Way) -> Bool {
  opaque
  if way.counted is some(counted) {
    different(members.map(member => member.traits.get(counted.name) else "")).size
      >= counted.min_values
  }
}

// Returns each of the values once.
pub spec fn different(values: [Str]) -> [Str] {
  opaque

  claim result.all_distinct(value => value)
  claim every value: Str { result.has(value) == values.has(value) }

  last = values.last() else return []
  before = different(values[..values.size - 1])
  if before.has(last) { before } else { before + [last] }
}

// Whether a new group has one of a rival's members, and had as good a right to it. `preference` is
// the position of the rival's way.
pub spec fn prevails(
  entry: Entry,
  rival: [Event],
  preference: Int,
  events: [Event],
  ways: [Way],
) -> Bool {
  opaque
  not entry.is_seen
    and (any member in rival { entry.members.has(member.id) })
    and any chosen, way in ways {
      is_grouped_by(entry, way, events) and ranks_as_high(entry, chosen, rival, preference)
    }
}

// The larger group ranks higher, then the one whose way comes first, then the one that starts
// first.
pub spec fn ranks_as_high(entry: Entry, chosen: Int, rival: [Event], preference: Int) -> Bool {
  if entry.members.size != rival.size { return entry.members.size > rival.size }
  if chosen != preference { return chosen < preference }
  every member in rival {
    not is_before(member.at, member.id, entry.earliest, entry.members[entry.members.size - 1])
  }
}
