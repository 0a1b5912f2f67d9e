// Folds a list of events into digest entries, by whichever shared traits cover the most.

pub module

import json { Json }
import ./grouping { Bundle }
import ./representatives { choose }

// Something that happened. Its traits are what it may have in common with others, such as
// "actor" = "Ann". Ids, and traits' names and values, are compared exactly as they're spelled.
pub data Event { id: Text, at: Moment, traits: Map<Text, Text> = Map(), is_urgent: Bool = false }

pub type Span = Duration where it >= 0s
pub type MinSize = Int where it >= 1
pub type RepresentativeLimit = Int where it >= 1

// One way that events may be grouped. A group's members have the same value for each trait in
// `shared`, the newest is at most `span` after the oldest, and there are at least `min_size`.
pub data Way { name: Text, shared: List<Text>, span: Span, min_size: MinSize = 2 }

// Why an entry's members are together: the way's name, and their values of its shared traits.
pub data Group { way: Text, shared: Map<Text, Text> }

// One line of a digest.
pub data Entry {
  members: List<Text>,           // These are the events' ids, newest first.
  representatives: List<Event>,  // These are a few of the members, starting with the newest.
  group: Group?,                 // This is none for an event that stands alone.
  earliest: Moment,
  latest: Moment,
  is_seen: Bool = false,
} where 1 <= representatives.size <= members.size

// A caller has to keep seen entries from one digest to the next.
Entry is Json

// Returns how many members aren't among the representatives.
pub fn Entry.other_count(self) -> Size { @members.size - @representatives.size }

// Each of these holds an event's id.
pub type Problem = repeated_event(Text) | repeated_seen_member(Text) | urgent_in_seen_group(Text)

Problem is Shown {
  fn text(self) -> Text {
    match self {
      :repeated_event(id) => "more than one event has the id {id}"
      :repeated_seen_member(id) => "the seen entries list event {id} more than once"
      :urgent_in_seen_group(id) => "event {id} is urgent, but a seen entry groups it with others"
    }
  }
}

// Returns the digest of the events, newest entry first. The events may come in any order, and the
// ways come in order of preference.
//
// `seen` has entries from earlier digests. Each is returned as it was, with `is_seen` set, whether
// or not its members are still among the events.
pub fn fold(
  events: [Event],
  ways: [Way],
  seen: [Entry] = [],
  max_representatives: RepresentativeLimit = 3,
) -> List<Entry> fails Problem {
  check_ids(events)
  timeline = oldest_first(unseen(events, seen))
  bundles = grouping.bundle_all(timeline, ways)
  var entries = bundles.map(bundle => entry_of(bundle, timeline, ways, max_representatives))
  for entry in seen { entries.push(Entry { ..entry, is_seen: true }) }
  entries.sort_with(is_newer)
  entries
}

// Entries name their members by id, so two events with one id couldn't be told apart.
fn check_ids(events: [Event]) fails Problem {
  var ids = Set<Str>()
  for event in events {
    if ids.has(event.id) { fail :repeated_event(event.id) }
    ids.add(event.id)
  }
}

// Returns the events that no seen entry holds. Seen entries can't be changed, so it fails if
// keeping them would tell of an event twice, or hide an urgent one.
fn unseen(events: [Event], seen: [Entry]) -> List<read Event> fails Problem {
  var entry_sizes = Map<Str, Size>()
  for entry in seen {
    for id in entry.members {
      if entry_sizes.has(id) { fail :repeated_seen_member(id) }
      entry_sizes[id] = entry.members.size
    }
  }

  var fresh = List<read Event>()
  for event in events {
    if entry_sizes.get(event.id) is some(size) {
      if event.is_urgent and size > 1 { fail :urgent_in_seen_group(event.id) }
    } else {
      fresh.push(event)
    }
  }

  fresh
}

// The id settles a tie, so that the order in which the events were given makes no difference.
fn oldest_first(take timeline: List<read Event>) -> List<read Event> {
  timeline.sort_with((a, b) => (a.at, a.id[..]) < (b.at, b.id[..]))
  timeline
}

fn entry_of(
  bundle: Bundle,
  timeline: [read Event],
  ways: [Way],
  limit: RepresentativeLimit,
) -> Entry {
  newest_first = bundle.members.reversed()
  newest = timeline[newest_first[0]]
  Entry {
    members: newest_first.map(position => timeline[position].id),
    representatives: choose(timeline, newest_first, limit),
    group: bundle.way.map(way => group_of(newest, ways[way])),
    earliest: timeline[bundle.members[0]].at,
    latest: newest.at,
  }
}

fn group_of(member: Event, way: Way) -> Group {
  var shared = Map<Text, Text>()
  for name in way.shared {
    shared[name] = member.traits.get(name) else panic("a member has all of its way's traits")
  }

  Group { way: way.name, shared }
}

fn is_newer(a: Entry, b: Entry) -> Bool {
  (a.latest, a.members[0][..]) > (b.latest, b.members[0][..])
}

// Whether a way allows two events in one group.
pub spec fn may_share(a: Event, b: Event, way: Way) -> Bool {
  not a.is_urgent
    and not b.is_urgent
    and (a.at - b.at).abs() <= way.span
    and every name in way.shared {
      a.traits.has(name) and a.traits.get(name) == b.traits.get(name)
    }
}
