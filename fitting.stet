// Fits a digest into a limit on its new entries.
part of digests

// Keeps the largest new entries that there's room for, and gathers the others into the rest.
fn fit(
  take whole: List<Entry>,
  events: [read Event],
  max_new_entries: EntryLimit,
  max_representatives: RepresentativeLimit,
) -> List<Entry> {
  proved require can_be_fitted(whole, events)
  claim only_gathers(result, whole)
    and keeps_largest(result, whole)
    and fills(result, whole, max_new_entries)
  claim new_count(result) <= max_new_entries or result.count(is_new_and_calm) <= 1
  claim every id: Text { times_listed(result, id) == times_listed(whole, id) }
  claim every entry in result {
    if is_new_rest(entry) { is_calm_rest(entry, events, max_representatives) }
  }

  claim is_newest_first(result)

  // An urgent event has to stand alone, so each has a line before any calm entry does.
  alarm_count = whole.count(entry => not entry.is_seen and entry.representatives[0].is_urgent)
  room = max(max_new_entries - 1 - alarm_count, 0)
  prove whole.count(can_gather) == whole.count(is_new_and_calm)
  prove alarm_count == new_count(whole) - whole.count(is_new_and_calm)

  // The rest takes a line itself, so it has to replace at least two.
  if whole.count(can_gather) - room < 2 { return whole }

  // Seen and urgent entries are exempt. The others compete for the room.
  var exempt = List<Entry>(), contenders = List<Entry>()
  for at, entry in take whole {
    invariant identical(contenders, (old whole)[..at].filter(is_new_and_calm))
    invariant identical(exempt, (old whole)[..at].filter(other => not is_new_and_calm(other)))

    if can_gather(entry) { contenders.push(entry) } else { exempt.push(entry) }
  }

  contenders.sort_with(is_kept_before)
  prove is_ranked(contenders)
  proof sorting_splits(old whole, exempt, contenders, room)
  gathered = contenders.split_off(room)
  staying = exempt + contenders
  prove gathered.size == (old whole).count(is_new_and_calm) - room and gathered.size >= 2
  prove is_split(old whole, staying, gathered)
  proof gathered_are_calm(old whole, staying, gathered, events)
  timeline = members_of(gathered, events)
  proof some_are_gathered(timeline, gathered, events)
  rest = rest_of(timeline, max_representatives)
  proof rest_has_gathered(rest, gathered, timeline, events, max_representatives)
  spec stayed = staying
  spec made = rest
  entries = newest_first(staying + [rest])
  proof rest_replaces_gathered(entries, old whole, stayed, gathered, made)
  proof lines_are_counted(entries, old whole, stayed, gathered, made)
  entries
}

fn can_gather(entry: Entry) -> Bool { not entry.is_seen and not entry.representatives[0].is_urgent }

fn is_kept_before(a: Entry, b: Entry) -> Bool {
  if a.members.size != b.members.size { a.members.size > b.members.size } else { is_newer(a, b) }
}

// Returns the events that these entries hold, oldest first.
fn members_of(entries: [Entry], events: [read Event]) -> List<read Event> {
  proved require events.all_distinct(event => event.id)
  claim is_timeline(result) and are_members_of(result, entries, events)

  var ids = Set<Str>()
  for done, entry in entries {
    invariant every id: Text { ids.has(id) == is_held(id, entries[..done]) }

    for at, member in entry.members {
      invariant every id: Text {
        ids.has(id) == (is_held(id, entries[..done]) or entry.members[..at].has(id))
      }

      ids.add(member)
    }
  }

  var members = List<read Event>()
  for at, event in events {
    invariant are_same(members, events[..at].filter(other => is_held(other.id, entries)))

    if ids.has(event.id) { members.push(event) }
  }

  oldest_first(members)
}

fn rest_of(timeline: [read Event], max_representatives: RepresentativeLimit) -> Entry {
  proved require is_timeline(timeline), timeline.size > 0
  claim is_rest_of(result, timeline, max_representatives)
  claim every id: Text {
    result.members.count_of(id) == Int(timeline.any(event => event.id == id))
  }

  positions: List<Size> = List.filled_by(timeline.size, n => timeline.size - 1 - n)
  prove every at in 0..timeline.size { positions[timeline.size - 1 - at] == at }
  var rest = assemble(timeline, positions, none, max_representatives)
  rest.is_rest = true

  prove every at, event in timeline { rest.members[timeline.size - 1 - at] == event.id }
  prove rest.members.all_distinct(id => id)
  rest
}

// The claims above, and those of `fold`, are written in these terms.

pub spec fn is_new_rest(entry: Entry) -> Bool { entry.is_rest and not entry.is_seen }

// An urgent event stands alone, so it's the first representative of its entry.
pub spec fn is_new_and_calm(entry: Entry) -> Bool {
  not entry.is_seen and not entry.representatives[0].is_urgent
}

pub spec fn new_count(entries: [Entry]) -> Int { entries.count(entry => not entry.is_seen) }

pub spec fn is_among(entry: Entry, entries: [Entry]) -> Bool {
  any other in entries { identical(other, entry) }
}

// Whether each entry but the new rest is as it is in the whole digest, and each that's missing was
// new and calm, and has all its members in that rest.
pub spec fn only_gathers(fitted: [Entry], whole: [Entry]) -> Bool {
  opaque
  (every entry in fitted { is_new_rest(entry) or is_among(entry, whole) })
    and every entry in whole {
      is_among(entry, fitted)
        or (is_new_and_calm(entry) and any rest in fitted {
          is_new_rest(rest) and every id in entry.members { rest.members.has(id) }
        })
    }
}

// Whether each new, calm entry that's kept is larger than any that's gathered, or is as large and
// doesn't come after it.
pub spec fn keeps_largest(fitted: [Entry], whole: [Entry]) -> Bool {
  opaque
  every kept in fitted {
    every gathered in whole {
      if is_new_and_calm(kept) and not kept.is_rest and not is_among(gathered, fitted) {
        has_first_right(kept, gathered)
      }
    }
  }
}

pub spec fn has_first_right(a: Entry, b: Entry) -> Bool {
  if a.members.size != b.members.size { return a.members.size > b.members.size }
  not is_before(a.latest, a.members[0], b.latest, b.members[0])
}

// Whether a digest that fits is unchanged, and any other fills its lines and has one new rest.
// There are as many lines as the limit, but at least one for each urgent entry and one more.
// `limit` is `fold`'s `max_new_entries`.
pub spec fn fills(fitted: [Entry], whole: [Entry], limit: Int) -> Bool {
  opaque
  lines = max(limit, new_count(whole) - whole.count(is_new_and_calm) + 1)
  if new_count(whole) <= lines { return identical(fitted, whole) }
  new_count(fitted) == lines and fitted.count(is_new_rest) == 1
}

spec fn has_calm_members(entry: Entry, events: [Event]) -> Bool {
  has_known_members(entry, events) and every event in events {
    if entry.members.has(event.id) { not event.is_urgent }
  }
}

spec fn can_be_fitted(whole: [Entry], events: [Event]) -> Bool {
  events.all_distinct(event => event.id)
    and is_newest_first(whole)
    and (every id: Text { times_listed(whole, id) <= 1 })
    and every entry in whole {
      not is_new_rest(entry) and if is_new_and_calm(entry) { has_calm_members(entry, events) }
    }
}
