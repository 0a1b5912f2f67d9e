// Folds a list of events into digest entries.

pub module

// Something that happened. Its traits are what it may have in common with others, such as
// "actor" = "Ann". Ids, and traits' names and values, are compared exactly as they're spelled.
pub data Event { id: Text, at: Moment, traits: Map<Text, Text> = Map(), is_urgent: Bool = false }

pub type Span = Duration where it >= 0s
pub type MinSize = Int where it >= 1

// One way that events may be grouped. A group's members have the same value for each trait in
// `shared`, the newest is at most `span` after the oldest, and there are at least `min_size`.
pub data Way { name: Text, shared: List<Text>, span: Span, min_size: MinSize = 2 }

// One line of a digest.
pub data Entry {
  members: List<Text>,  // These are the events' ids, newest first.
  earliest: Moment,
  latest: Moment,
} where members.size >= 1

pub type Problem = repeated_event(Text)

Problem is Shown {
  fn text(self) -> Text {
    match self {
      :repeated_event(id) => "more than one event has the id {id}"
    }
  }
}

// Returns the digest of the events, newest entry first. The events may come in any order.
pub fn fold(events: [Event]) -> List<Entry> fails Problem {
  check_ids(events)
  var entries =
    events.map(event => Entry { members: [event.id], earliest: event.at, latest: event.at })

  entries.sort_with(is_newer)
  entries
}

// Entries name their members by id, so two events with one id couldn't be told apart.
fn check_ids(events: [Event]) fails Problem {
  var ids = Set<Str>()
  for event in events {
    if ids.has(event.id) { fail :repeated_event(event.id) }
    ids.add(event.id)
  }
}

fn is_newer(a: Entry, b: Entry) -> Bool {
  (a.latest, a.members[0][..]) > (b.latest, b.members[0][..])
}
