// Makes the new entries, from the bundles that grouping.stet puts the unseen events in.
part of digests

fn new_entries(
  timeline: [read Event],
  ways: [Way],
  max_representatives: RepresentativeLimit,
) -> List<Entry> {
  proved require is_timeline(timeline)
  claim every event in timeline { times_listed(result, event.id) == 1 }
  claim every entry in result {
    not entry.is_seen and is_well_made(entry, timeline, ways, max_representatives)
  }

  claim outdo_all_groups(result, timeline, ways)

  bundles = grouping.bundle_all(timeline, ways)
  entries = bundles.map(bundle => entry_of(bundle, timeline, ways, max_representatives))
  prove every position, event in timeline { times_listed(entries, event.id) == 1 } by {
    listed_as_bundled(entries, bundles, event.id, position)
  }

  proof greedy_entries(entries, bundles, timeline, ways)
  entries
}

fn entry_of(
  bundle: Bundle,
  timeline: [read Event],
  ways: [Way],
  max_representatives: RepresentativeLimit,
) -> Entry {
  proved require is_timeline(timeline), grouping.is_allowed(bundle, timeline, ways)
  claim every position, event in timeline {
    result.members.count_of(event.id) == bundle.members.count_of(position)
  }

  claim not result.is_seen and is_well_made(result, timeline, ways, max_representatives)
  claim stands_for(result, bundle, timeline, ways)

  positions = bundle.members.reversed()
  counted: Str? = if bundle.way is some(way) { ways[way].counted?.name } else { none }
  var entry = assemble(timeline, positions, counted, max_representatives)
  entry.group = bundle.way.map(way => group_of(timeline[positions[0]], ways[way]))

  proof ids_are_counted(entry.members, bundle.members, timeline)
  proof if entry.tally is some(tally) { tally_has_each_value(tally, bundle.members, timeline) }
  proof if bundle.way is some(way) { group_is_allowed(entry, bundle.members, ways[way], timeline) }
  entry
}

// Puts a new entry together from the events at these positions, which come newest first. It has a
// tally if a trait is counted. It's for the caller to give it a group, or mark it as the rest.
fn assemble(
  events: [read Event],
  positions: [Size],
  counted: Str?,
  max_representatives: RepresentativeLimit,
) -> Entry {
  proved require is_timeline(events), positions.size > 0
  proved require are_descending(positions, events.size)
  proved require if counted is some(name) {
    every position in positions { events[position].traits.has(name) }
  }

  claim is_true_to_members(result, events, max_representatives)

  entry = Entry {
    members: positions.map(position => events[position].id),
    representatives: choose(events, positions, counted, max_representatives),
    group: none,
    earliest: events[positions[positions.size - 1]].at,
    latest: events[positions[0]].at,
    tally: counted.map(name => tally_of(events, positions, name)),
  }

  proof members_are_dated(entry, positions, events)
  proof if entry.tally is some(tally) { tally_is_of_members(entry, tally, positions, events) }
  prove shows_newest(entry, events, max_representatives)
  entry
}

fn group_of(member: Event, way: Way) -> Group {
  claim describes(result, way, member)

  var shared = Map<Text, Text>()
  for name in way.shared {
    shared[name] = member.traits.get(name) else panic("a member has all of its way's traits")
  }

  Group { way: way.name, shared }
}

// The claims above, and those of `fold`, are written in these terms.

// Whether an entry meets every rule for a new one that isn't the rest. `fold` claims these one by
// one.
spec fn is_well_made(entry: Entry, events: [Event], ways: [Way], max_representatives: Int) -> Bool {
  is_eligible(entry, events, ways) and is_true_to_members(entry, events, max_representatives)
}

// Whether an entry's members are among the events, and all that it says of them is true.
spec fn is_true_to_members(entry: Entry, events: [Event], max_representatives: Int) -> Bool {
  has_known_members(entry, events)
    and is_represented(entry, events, max_representatives)
    and shows_newest(entry, events, max_representatives)
    and is_dated(entry, events)
    and is_tallied(entry, events)
}

// Whether an entry is one event, or a group that some way allows.
pub spec fn is_eligible(entry: Entry, events: [Event], ways: [Way]) -> Bool {
  if entry.is_rest { return false }
  if entry.group is none { return entry.members.size == 1 and entry.tally is none }
  any way in ways { is_grouped_by(entry, way, events) }
}

// Whether a way allows an entry's members, and the entry says truly why they're together.
pub spec fn is_grouped_by(entry: Entry, way: Way, events: [Event]) -> Bool {
  group = entry.group else return false
  entry.members.size >= way.min_size and counts_as_asked(entry.tally, way) and every a in events {
    if entry.members.has(a.id) {
      describes(group, way, a) and every b in events {
        if entry.members.has(b.id) { may_share(a, b, way) }
      }
    }
  }
}

// Whether there's a tally just if the way counts a trait, and it has enough values of that trait.
pub spec fn counts_as_asked(tally: Tally?, way: Way) -> Bool {
  counted = way.counted else return tally is none
  tally is some(made) and made.name == counted.name and made.values.size >= counted.min_values
}

// Whether a group has the way's name, a member's values of the way's traits, and no other values.
pub spec fn describes(group: Group, way: Way, member: Event) -> Bool {
  group.way == way.name
    and (every name in way.shared { group.shared.get(name) == member.traits.get(name) })
    and every name: Text { group.shared.has(name) == way.shared.has(name) }
}

// Whether an entry's members are newest first, from its `latest` time down to its `earliest`.
pub spec fn is_dated(entry: Entry, events: [Event]) -> Bool {
  opaque
  every at, id in entry.members {
    every event in events {
      if event.id == id {
        entry.earliest <= event.at <= entry.latest
          and (at > 0 or event.at == entry.latest)
          and (at < entry.members.size - 1 or event.at == entry.earliest)
          and every newer in events {
            if at > 0 and newer.id == entry.members[at - 1] { is_older(event, newer) }
          }
      }
    }
  }
}

// Whether these are positions below `end`, from the last down and with none twice.
spec fn are_descending(positions: [Int], end: Int) -> Bool {
  every later, position in positions {
    0 <= position < end and every earlier in 0..later { position < positions[earlier] }
  }
}
