// Fits a digest into a limit on its new entries.
part of digests

// Keeps the largest new entries that there's room for, and gathers the others into the rest.
fn fit(
  take whole: List<Entry>,
  events: [Event],
  limit: EntryLimit,
  max_representatives: RepresentativeLimit,
) -> List<Entry> {
  // An urgent event has to stand alone, so each has a line before any calm entry does.
  alarm_count = whole.count(entry => not entry.is_seen and entry.representatives[0].is_urgent)
  room = max(limit - 1 - alarm_count, 0)

  // The rest takes a line itself, so it has to replace at least two.
  if whole.count(can_gather) - room < 2 { return whole }

  var kept = List<Entry>(), calm = List<Entry>()
  for entry in take whole {
    if can_gather(entry) { calm.push(entry) } else { kept.push(entry) }
  }

  calm.sort_with(is_kept_before)
  gathered = calm.split_off(room)
  newest_first(kept + calm + [rest_of(members_of(gathered, events), max_representatives)])
}

fn can_gather(entry: Entry) -> Bool { not entry.is_seen and not entry.representatives[0].is_urgent }

fn is_kept_before(a: Entry, b: Entry) -> Bool {
  if a.members.size != b.members.size { a.members.size > b.members.size } else { is_newer(a, b) }
}

// Returns the events that these entries hold, oldest first.
fn members_of(entries: [Entry], events: [Event]) -> List<read Event> {
  var ids = Set<Str>()
  for entry in entries {
    for id in entry.members { ids.add(id) }
  }

  var members = List<read Event>()
  for event in events {
    if ids.has(event.id) { members.push(event) }
  }

  oldest_first(members)
}

fn rest_of(timeline: [read Event], limit: RepresentativeLimit) -> Entry {
  positions: List<Size> = List.filled_by(timeline.size, n => timeline.size - 1 - n)
  Entry {
    members: positions.map(position => timeline[position].id),
    representatives: choose(timeline, positions, none, limit),
    group: none,
    earliest: timeline[0].at,
    latest: timeline[timeline.size - 1].at,
    is_rest: true,
  }
}
