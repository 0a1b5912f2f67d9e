// Checks the events and the seen entries. Every `Problem` that refuses a call comes from here.
part of digests

// Returns the first copy of each event. Entries name their members by id, so it fails if two events
// share an id and differ.
fn without_copies(events: [Event]) -> List<read Event> fails Problem {
  claim succeeds == repeats_are_exact(events)
  claim if fails problem {
    problem is :repeated_event(id) and is_disputed(id, events) and id == first_disputed(events)
  }

  claim if succeeds {
    are_same(result, first_copies(events)) and has_one_of_each(result, events)
  }

  var firsts = Map<Str, read Event>()
  for at, event in events {
    invariant are_same(firsts.values(), first_copies(events[..at]))
    invariant every id, first in firsts { first.id == id }
    invariant every earlier in events[..at] {
      firsts.get(earlier.id) is some(first) and first == earlier
    }

    if firsts.get(event.id) is some(first) {
      proof if first != event { dispute_is_first(events, at) }
      if first != event { fail :repeated_event(event.id) }
    } else {
      firsts[event.id] = event
    }
  }

  firsts.values()
}

fn check_intact(seen: [Entry]) fails Problem {
  if seen.first_where(is_damaged) is some(entry) { fail :damaged_seen_entry(entry.members[0]) }
}

// Whether an entry contradicts itself, as one may that was changed in the caller's storage.
fn is_damaged(entry: Entry) -> Bool {
  claim result == not is_intact(entry)

  if entry.earliest > entry.latest { return true }
  if entry.tally is some(tally) and contradicts(tally, entry) { return true }
  if entry.is_rest and (entry.group is not none or entry.tally is not none) { return true }
  if entry.members.size > 1 {
    if entry.group is none and not entry.is_rest { return true }
    if entry.representatives.any(event => event.is_urgent) { return true }
  }

  // Each representative has to use up a member.
  var unshown = Set<Str>()
  for member in entry.members { unshown.add(member) }
  for event in entry.representatives {
    if not unshown.swap_remove(event.id) { return true }
  }

  false
}

// Returns the events that no seen entry holds. A seen entry's members are fixed, so it fails if
// keeping them would tell of an event twice, or hide an urgent one.
fn unseen(events: [read Event], seen: [Entry]) -> List<read Event> fails Problem {
  claim succeeds == can_keep(seen, events)
  claim if fails problem { is_true_of(problem, events, seen) }
  claim if succeeds {
    are_same(result, events.filter(event => times_listed(seen, event.id) == 0))
  }

  sizes = entry_sizes(seen)
  var fresh = List<read Event>()
  for at, event in events {
    invariant urgent_stand_alone(seen, events[..at])
    invariant are_same(fresh, events[..at].filter(other => times_listed(seen, other.id) == 0))

    if sizes.get(event.id) is some(size) {
      if event.is_urgent and size > 1 { fail :urgent_in_seen_group(event.id) }
    } else {
      fresh.push(event)
    }
  }

  fresh
}

// Returns the size of the entry that each member is in.
fn entry_sizes(seen: [Entry]) -> Map<Str, Size> fails Problem {
  claim succeeds == every id: Text { times_listed(seen, id) <= 1 }
  claim if fails problem {
    problem is :repeated_seen_member(id) and times_listed(seen, id) > 1
  }

  claim if succeeds {
    every id: Text { times_listed(seen, id) == Int(result.has(id)) }
  }

  claim if succeeds {
    every entry in seen {
      every id in entry.members { result.get(id) == entry.members.size }
    }
  }

  var sizes = Map<Str, Size>()
  for done, entry in seen {
    for at, member in entry.members {
      invariant every id: Text {
        times_listed(seen[..done], id) + entry.members[..at].count_of(id) == Int(sizes.has(id))
      }

      invariant every earlier in seen[..done] {
        every id in earlier.members { sizes.get(id) == earlier.members.size }
      }

      invariant every id in entry.members[..at] { sizes.get(id) == entry.members.size }

      prove entry.members.count_of(member) > entry.members[..at].count_of(member)
      prove times_listed(seen, member)
        >= times_listed(seen[..done], member) + entry.members.count_of(member)
      if sizes.has(member) { fail :repeated_seen_member(member) }
      sizes[member] = entry.members.size
    }
  }

  sizes
}

// The claims above, and those of `fold`, are written in these terms.

pub spec fn is_true_of(problem: Problem, events: [Event], seen: [Entry]) -> Bool {
  match problem {
    :repeated_event(id) => is_disputed(id, events)
    :repeated_seen_member(id) => times_listed(seen, id) > 1
    :urgent_in_seen_group(id) => (any event in events { event.id == id and event.is_urgent })
      and any entry in seen { entry.members.has(id) and entry.members.size > 1 }
    :damaged_seen_entry(id) => any entry in seen { entry.members[0] == id and not is_intact(entry) }
  }
}

pub spec fn repeats_are_exact(events: [Event]) -> Bool {
  every a in events {
    every b in events { a.id != b.id or a == b }
  }
}

// Whether two events have this id, and differ. `==` ignores the order in which traits were set.
pub spec fn is_disputed(id: Str, events: [Event]) -> Bool {
  any a in events {
    any b in events { a.id == id and b.id == id and a != b }
  }
}

pub spec fn are_intact(entries: [Entry]) -> Bool {
  every entry in entries { is_intact(entry) }
}

// Whether an entry agrees with itself, whatever the events are.
pub spec fn is_intact(entry: Entry) -> Bool {
  (every shown in entry.representatives { entry.members.has(shown.id) })
    and entry.representatives.all_distinct(shown => shown.id)
    and entry.earliest <= entry.latest
    and (if entry.tally is some(tally) { fits(tally, entry) })
    and (if entry.is_rest { entry.group is none and entry.tally is none })
    and if entry.members.size > 1 {
      (entry.group is not none or entry.is_rest)
        and every shown in entry.representatives { not shown.is_urgent }
    }
}

// Whether the seen entries can stay as they are without breaking another rule.
pub spec fn can_keep(seen: [Entry], events: [Event]) -> Bool {
  urgent_stand_alone(seen, events) and every id: Text { times_listed(seen, id) <= 1 }
}

// `stet test --coverage` runs claims, and gets `identical` wrong if just one of its lists holds
// borrows. Passing them both through here avoids that.
spec fn are_same(a: [Event], b: [Event]) -> Bool { identical(a, b) }
