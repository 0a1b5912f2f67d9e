// Why what's true of a digest of the first copies is true of all the events.
part of digests

spec fn first_copies(events: [Event]) -> [Event] {
  opaque

  claim result.all_distinct(event => event.id) and is_part_of(result, events)
  claim every event in events {
    any first in result { first.id == event.id }
  }

  last = events.last() else return []
  before = first_copies(events[..events.size - 1])
  if before.any(event => event.id == last.id) { before } else { before + [last] }
}

// Whether `distinct` has just one copy of each of the events.
spec fn has_one_of_each(distinct: [Event], events: [Event]) -> Bool {
  distinct.all_distinct(event => event.id)
    and is_part_of(distinct, events)
    and every event in events {
      any first in distinct { first == event }
    }
}

// If any event differs from an earlier one with its id, returns the id of the first that does.
spec fn first_disputed(events: [Event]) -> Str {
  opaque
  last = events.last() else return ""
  before = events[..events.size - 1]
  if repeats_are_exact(before) { last.id } else { first_disputed(before) }
}

proof fn dispute_is_first(events: [Event], at: Int) {
  require 0 <= at < events.size, repeats_are_exact(events[..at])
  require any earlier in events[..at] { earlier.id == events[at].id and earlier != events[at] }
  claim first_disputed(events) == events[at].id

  if at < events.size - 1 { dispute_is_first(events[..events.size - 1], at) }
}

proof fn copy_makes_no_dispute(events: [Event], copy_at: Int) {
  require 0 <= copy_at < events.size, events[..copy_at].has(events[copy_at])
  claim repeats_are_exact(events) == repeats_are_exact(events.without(copy_at))

  prove every event in events { events.without(copy_at).has(event) }
  prove is_part_of(events.without(copy_at), events)
}

proof fn later_copy_is_dropped(events: [Event], copy_at: Int) {
  require 0 <= copy_at < events.size, events[..copy_at].has(events[copy_at])
  claim identical(first_copies(events), first_copies(events.without(copy_at)))
  claim repeats_are_exact(events)
    or first_disputed(events) == first_disputed(events.without(copy_at))

  before = events[..events.size - 1]
  copy_makes_no_dispute(events, copy_at)
  if copy_at < before.size { later_copy_is_dropped(before, copy_at) }
}

proof fn copies_change_no_entry(
  entry: Entry,
  distinct: [Event],
  events: [Event],
  ways: [Way],
  seen: [Entry],
  max_representatives: Int,
) {
  require has_one_of_each(distinct, events),
    is_true_entry(entry, distinct, ways, seen, max_representatives)
  claim is_true_entry(entry, events, ways, seen, max_representatives)

  if not entry.is_seen {
    copies_are_accounted_for(entry, distinct, events, max_representatives)
    copies_have_one_tally(entry, distinct, events)
    prove is_dated(entry, events)
    prove every way in ways {
      if is_grouped_by(entry, way, distinct) { is_grouped_by(entry, way, events) }
    } by {
      copies_are_grouped_alike(entry, way, distinct, events)
    }
  }
}

proof fn copies_are_accounted_for(
  entry: Entry,
  distinct: [Event],
  events: [Event],
  max_representatives: Int,
) {
  require has_one_of_each(distinct, events), shows_newest(entry, distinct, max_representatives)
  claim shows_newest(entry, events, max_representatives)

  counted: Str? = entry.tally?.name
  prove every event in events {
    every first in distinct {
      if first == event
          and is_accounted_for(first, entry.representatives, counted, max_representatives) {
        is_accounted_for(event, entry.representatives, counted, max_representatives)
      }
    }
  }
}

proof fn copies_have_one_tally(entry: Entry, distinct: [Event], events: [Event]) {
  require has_one_of_each(distinct, events), is_tallied(entry, distinct)
  claim is_tallied(entry, events)

  if entry.tally is some(tally) {
    prove every id in entry.members {
      value_of(id, tally.name, events) == value_of(id, tally.name, distinct)
    }
  }
}

proof fn copies_are_grouped_alike(entry: Entry, way: Way, distinct: [Event], events: [Event]) {
  require has_one_of_each(distinct, events), is_grouped_by(entry, way, distinct)
  claim is_grouped_by(entry, way, events)
}

proof fn copies_change_no_entries(
  entries: [Entry],
  distinct: [Event],
  events: [Event],
  ways: [Way],
  seen: [Entry],
  max_representatives: Int,
) {
  require has_one_of_each(distinct, events)
  require every entry in entries {
    is_true_entry(entry, distinct, ways, seen, max_representatives)
  }

  claim every entry in entries {
    is_true_entry(entry, events, ways, seen, max_representatives)
  } by {
    copies_change_no_entry(entry, distinct, events, ways, seen, max_representatives)
  }
}

spec fn first_copy(event: Event, distinct: [Event]) -> Event {
  claim result == event
  claim if distinct.has(event) {
    any first in distinct { identical(first, result) }
  }

  distinct.first_where(first => first == event) else event
}

// A rival may have later copies, but the same group of first copies is as good.
proof fn first_copies_are_possible(
  firsts: [Event],
  rival: [Event],
  way: Way,
  distinct: [Event],
  events: [Event],
) {
  require has_one_of_each(distinct, events), is_possible_group(rival, way, events)
  require identical(firsts, rival.map(member => first_copy(member, distinct)))
  claim is_possible_group(firsts, way, distinct)
  claim firsts.size == rival.size and every at, member in rival { firsts[at] == member }

  prove firsts.size == rival.size and every at, member in rival { firsts[at] == member }
  prove every at, a in firsts {
    every other, b in firsts { may_share(a, b, way) }
  } by {
    prove may_share(rival[at], rival[other], way)
  }

  if way.counted is some(counted) {
    prove firsts.map(member => member.traits.get(counted.name) else "")
      == rival.map(member => member.traits.get(counted.name) else "")
  }
}

proof fn prevails_over_copies(
  entry: Entry,
  firsts: [Event],
  rival: [Event],
  preference: Int,
  distinct: [Event],
  events: [Event],
  ways: [Way],
) {
  require has_one_of_each(distinct, events), prevails(entry, firsts, preference, distinct, ways)
  require firsts.size == rival.size and every at, member in rival { firsts[at] == member }
  claim prevails(entry, rival, preference, events, ways)

  prove every way in ways {
    if is_grouped_by(entry, way, distinct) { is_grouped_by(entry, way, events) }
  } by {
    copies_are_grouped_alike(entry, way, distinct, events)
  }
}

proof fn copies_make_no_rival(
  entries: [Entry],
  distinct: [Event],
  events: [Event],
  ways: [Way],
  seen: [Entry],
) {
  require has_one_of_each(distinct, events), is_greedy(entries, distinct, ways, seen)
  claim is_greedy(entries, events, ways, seen)

  prove every rival: List<Event> {
    every preference in 0..ways.size { is_outdone(rival, preference, entries, events, ways, seen) }
  } by {
    firsts: List<Event> = rival.map(member => first_copy(member, distinct))
    if is_possible_group(rival, ways[preference], events) {
      first_copies_are_possible(firsts, rival, ways[preference], distinct, events)
      prove every entry in entries {
        if prevails(entry, firsts, preference, distinct, ways) {
          prevails(entry, rival, preference, events, ways)
        }
      } by {
        prevails_over_copies(entry, firsts, rival, preference, distinct, events, ways)
      }
    }
  }
}
