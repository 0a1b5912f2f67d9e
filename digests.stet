// Folds a list of events into digest entries, by whichever shared traits cover the most.

pub module

import ./grouping { Bundle }
import ./representatives { choose }

// Something that happened. Its traits are what it may have in common with others, such as
// "actor" = "Ann". Ids, and traits' names and values, are compared exactly as they're spelled.
pub data Event { id: Text, at: Moment, traits: Map<Text, Text> = Map(), is_urgent: Bool = false }

pub type Span = Duration where it >= 0s
pub type MinSize = Int where it >= 1
pub type RepresentativeLimit = Int where it >= 1

// One way that events may be grouped. A group's members have the same value for each trait in
// `shared`, the newest is at most `span` after the oldest, and there are at least `min_size`.
pub data Way { name: Text, shared: List<Text>, span: Span, min_size: MinSize = 2 }

// Why an entry's members are together: the way's name, and their values of its shared traits.
pub data Group { way: Text, shared: Map<Text, Text> }

// One line of a digest.
pub data Entry {
  members: List<Text>,           // These are the events' ids, newest first.
  representatives: List<Event>,  // These are a few of the members, starting with the newest.
  group: Group?,                 // This is none for an event that stands alone.
  earliest: Moment,
  latest: Moment,
} where 1 <= representatives.size <= members.size

// Returns how many members aren't among the representatives.
pub fn Entry.other_count(self) -> Size { @members.size - @representatives.size }

pub type Problem = repeated_event(Text)

Problem is Shown {
  fn text(self) -> Text {
    match self {
      :repeated_event(id) => "more than one event has the id {id}"
    }
  }
}

// Returns the digest of the events, newest entry first. The events may come in any order, and the
// ways come in order of preference.
pub fn fold(
  events: [Event],
  ways: [Way],
  max_representatives: RepresentativeLimit = 3,
) -> List<Entry> fails Problem {
  check_ids(events)
  timeline = oldest_first(events)
  bundles = grouping.bundle_all(timeline, ways)
  var entries = bundles.map(bundle => entry_of(bundle, timeline, ways, max_representatives))
  entries.sort_with(is_newer)
  entries
}

// Entries name their members by id, so two events with one id couldn't be told apart.
fn check_ids(events: [Event]) fails Problem {
  var ids = Set<Str>()
  for event in events {
    if ids.has(event.id) { fail :repeated_event(event.id) }
    ids.add(event.id)
  }
}

// The id settles a tie, so that the order in which the events were given makes no difference.
fn oldest_first(events: [Event]) -> List<read Event> {
  var timeline = List<read Event>()
  for event in events { timeline.push(event) }
  timeline.sort_with((a, b) => (a.at, a.id[..]) < (b.at, b.id[..]))
  timeline
}

fn entry_of(
  bundle: Bundle,
  timeline: [read Event],
  ways: [Way],
  limit: RepresentativeLimit,
) -> Entry {
  newest_first = bundle.members.reversed()
  newest = timeline[newest_first[0]]
  Entry {
    members: newest_first.map(position => timeline[position].id),
    representatives: choose(timeline, newest_first, limit),
    group: bundle.way.map(way => group_of(newest, ways[way])),
    earliest: timeline[bundle.members[0]].at,
    latest: newest.at,
  }
}

fn group_of(member: Event, way: Way) -> Group {
  var shared = Map<Text, Text>()
  for name in way.shared {
    shared[name] = member.traits.get(name) else panic("a member has all of its way's traits")
  }

  Group { way: way.name, shared }
}

fn is_newer(a: Entry, b: Entry) -> Bool {
  (a.latest, a.members[0][..]) > (b.latest, b.members[0][..])
}
