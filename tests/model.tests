// Compares the package with a slow, plain reading of SPEC.md, which calls none of its code.
import digests { Counted, Entry, Event, Tally, ValueCount, Way }
import random
import ./samples { as_seen }

// What's compared of an entry: its way's name, and its members, newest first.
data Line { way: Text?, members: List<Text> }

fn is_eligible(group: [Event], way: Way) -> Bool {
  if way.counted is some(counted) {
    if group.any(event => not event.traits.has(counted.name)) { return false }
    values = Set.of(group.filter_map(event => event.traits.get(counted.name)))
    if values.size < counted.min_values { return false }
  }

  group.size >= way.min_size
    and group.all(
      a => not a.is_urgent and group.all(b => {
        a.at - b.at <= way.span
          and way.shared.all(
            name => a.traits.has(name) and a.traits.get(name) == b.traits.get(name)
          )
      })
    )
}

// `candidates` lists the groups to consider among the events that are left, which are oldest first.
fn plain_digest(
  events: [Event],
  ways: [Way],
  candidates: fn([Event], Way) -> List<List<Event>>,
) -> List<Line> {
  timeline = events.sorted_by(event => (event.at, event.id[..]))
  var left = copy timeline, lines = List<Line>()
  loop {
    var eligible = List<(Int, List<Event>)>()
    for preference, way in ways {
      for group in candidates(left, way) {
        if is_eligible(group, way) { eligible.push((preference, group)) }
      }
    }

    best =
      eligible.min_by(((way, group)) => (-group.size, way, group[0].at, group[0].id[..])) else break
    members = best.1.reversed().map(event => event.id)
    lines.push(Line { way: ways[best.0].name, members })
    left.retain(event => not members.has(event.id))
  }

  for event in left { lines.push(Line { way: none, members: [event.id] }) }
  timeline.reversed().flat_map(event => lines.filter(line => line.members[0] == event.id))
}

fn every_subset(events: [Event], _way: Way) -> List<List<Event>> {
  var subsets: List<List<Event>> = [[]]
  for event in events { subsets.append(subsets.map(subset => subset + [event])) }
  subsets
}

// For inputs that have too many subsets: each event, with all the later ones that could join it.
fn every_stretch(events: [Event], way: Way) -> List<List<Event>> {
  var of_pairs = Way { ..way, min_size: 1 }
  if edit of_pairs.counted is some(counted) { counted.min_values = 1 }
  List.filled_by(
    events.size,
    at => events[at..].filter(event => is_eligible([events[at], event], of_pairs)),
  )
}

fn lines_of(entries: [Entry]) -> List<Line> {
  entries.map(entry => Line { way: entry.group?.way, members: entry.members })
}

const trait_names: List<Text> = ["actor", "file", "verb"]

// There are few values and few times, so that groups overlap and tie.
fn draw_events(edit rng: random.Rng, count: Size) -> List<Event> {
  minutes = 1 + rng.below(2 * count + 1)
  values = 1 + rng.below(4)
  var events = List<Event>()
  for n in 0..count {
    var traits = Map<Text, Text>()
    for name in trait_names {
      if rng.below(8) > 0 { traits[name] = "{rng.below(values)}" }
    }

    at = Moment.epoch() + 1m * rng.below(minutes)
    events.push(Event { id: "e{n}", at, traits, is_urgent: rng.below(8) == 0 })
  }

  rng.shuffle(edit events)
  events
}

fn draw_ways(edit rng: random.Rng) -> List<Way> {
  var ways = List<Way>()
  for n in 0..1 + rng.below(4) {
    var shared = List<Text>()
    for _ in 0..rng.below(3) { shared.push(trait_names[rng.below(trait_names.size)]) }
    var way = Way { name: "way {n}", shared, span: 1m * rng.below(12), min_size: 1 + rng.below(4) }
    if rng.below(2) == 0 {
      name = trait_names[rng.below(trait_names.size)]
      way.counted = Counted { name, min_values: 1 + rng.below(3) }
    }

    ways.push(way)
  }

  ways
}

// Takes up to 20 of the events that Stet drew, and numbers their ids so that none is repeated.
fn with_unique_ids(drawn: [Event]) -> List<Event> {
  List.filled_by(min(drawn.size, 20), n => Event { ..drawn[n], id: "{drawn[n].id} {n}" })
}

// Returns the entries that have been seen, once the reader has read some of the new ones.
fn read_some(edit rng: random.Rng, entries: [Entry], one_in: Int) -> List<Entry> {
  var seen = List<Entry>()
  for entry in entries {
    if entry.is_seen or rng.below(one_in) == 0 { seen.push(entry) }
  }

  seen
}

// Only an event that was seen alone turns urgent, since one in a seen group would be refused.
fn turn_some_urgent(edit rng: random.Rng, edit events: [Event], seen: [Entry]) {
  for edit event in events {
    is_seen_alone = seen.any(entry => entry.members == [event.id])
    if is_seen_alone and rng.below(4) == 0 { event.is_urgent = true }
  }
}

test "a few events fold as they do when every subset is tried" (seed: u32) {
  var rng = random.new(seed)
  count = rng.below(8)
  events = draw_events(edit rng, count)
  ways = draw_ways(edit rng)
  expect lines_of(digests.fold(events, ways)) == plain_digest(events, ways, every_subset)
}

test "more events fold as they do when every stretch is tried" {
  var rng = random.new(each(0..40))
  events = draw_events(edit rng, 50)
  ways = draw_ways(edit rng)
  expect lines_of(digests.fold(events, ways)) == plain_digest(events, ways, every_stretch)
}

test "the order in which events are given makes no difference" (seed: u32) {
  var rng = random.new(seed)
  var events = draw_events(edit rng, 20)
  ways = draw_ways(edit rng)
  before = digests.fold(events, ways)
  rng.shuffle(edit events)
  expect digests.fold(events, ways) == before
}

// The members come newest first.
fn plain_tally(members: [Event], name: Str) -> Tally {
  all_values = members.filter_map(member => member.traits.get(name))
  var values = List<ValueCount>()
  for value in all_values {
    values.push_unique(ValueCount { value, count: all_values.count(other => other == value) })
  }

  values.sort_by(listed => (-listed.count, all_values.find(listed.value) else panic("it's there")))
  Tally { name, values }
}

test "an entry's details are those of its members" (seed: u32) {
  var rng = random.new(seed)
  events = draw_events(edit rng, 30)
  ways = draw_ways(edit rng)
  max_representatives = 1 + rng.below(4)
  for entry in digests.fold(events, ways, max_representatives: max_representatives) {
    members = entry.members.flat_map(id => events.filter(event => event.id == id))
    expect entry.earliest == members.map(member => member.at).min()
    expect entry.latest == members.map(member => member.at).max()

    counted = ways.first_where(way => way.name == entry.group?.way)?.counted?.name
    expect entry.tally == counted.map(name => plain_tally(members, name))

    var unlike = List<Event>()
    for member in members {
      is_repeat = if counted is some(name) {
        unlike.any(other => other.traits.get(name) == member.traits.get(name))
      } else {
        unlike.any(other => other.traits == member.traits)
      }

      if not is_repeat { unlike.push(member) }
    }

    expect entry.representatives == unlike.first_items(max_representatives)
    expect entry.other_count() == members.count(member => not entry.representatives.has(member))
    expect entry.other_value_count() == counted.map(_ => max(unlike.size - max_representatives, 0))

    group = entry.group else continue
    way = ways.first_where(way => way.name == group.way) else panic("no such way")
    expect Set.of(group.shared.keys()) == Set.of(way.shared)
    expect members.all(
      member => group.shared.all((name, value) => member.traits.get(name) == value)
    )
  }
}

test "as events arrive and are read, seen entries stay, and the others fold among themselves" (
  seed: u32,
) {
  var rng = random.new(seed), seen = List<Entry>()
  all_events = draw_events(edit rng, 24)
  ways = draw_ways(edit rng)
  for count in 0..=all_events.size by 6 {
    events = all_events[..count]
    entries = digests.fold(events, ways, seen)
    expect events.all(event => entries.count(entry => entry.members.has(event.id)) == 1)
    expect entries.filter(entry => entry.is_seen) == as_seen(seen)

    unseen = events.filter(event => not seen.any(entry => entry.members.has(event.id)))
    expect lines_of(entries.filter(entry => not entry.is_seen))
      == plain_digest(unseen, ways, every_stretch)

    seen = read_some(edit rng, entries, one_in: 3)
  }
}

// Whether the reader saw this entry's one event calm, and it's now urgent.
fn is_due_again(entry: Entry, events: [Event]) -> Bool {
  [id] = entry.members else return false
  entry.representatives.all(saved => not saved.is_urgent)
    and events.any(event => event.id == id and event.is_urgent)
}

test "as events change and are read, an entry that hides an alarm counts as never seen" (
  seed: u32,
) {
  var rng = random.new(seed), seen = List<Entry>()
  ways = draw_ways(edit rng)
  for _ in 0..6 {
    // The ids are those of the last round, give or take a few, and all else is drawn again.
    count = 8 + rng.below(4)
    events = draw_events(edit rng, count)

    // An urgent member of a seen group is refused, until that group is left out.
    alarms = events.filter(event => event.is_urgent).map(event => event.id)
    usable =
      seen.filter(entry => entry.members.size == 1 or not entry.members.any(id => alarms.has(id)))
    if usable != seen {
      expect digests.fold(events, ways, seen) fails :urgent_in_seen_group(_)
    }

    entries = digests.fold(events, ways, seen: usable)
    standing = usable.filter(entry => not is_due_again(entry, events))
    expect entries == digests.fold(events, ways, seen: standing)
    expect entries.filter(entry => entry.is_seen) == as_seen(standing)

    unseen = events.filter(event => not standing.any(entry => entry.members.has(event.id)))
    expect lines_of(entries.filter(entry => not entry.is_seen))
      == plain_digest(unseen, ways, every_stretch)

    seen = read_some(edit rng, entries, one_in: 2)
  }
}

// Stet draws these itself, so they have odd texts, and times and spans at the ends of their ranges.
test "odd events and ways fold as the model says" (drawn: List<Event>, ways: List<Way>) {
  events = with_unique_ids(drawn)
  expect lines_of(digests.fold(events, ways)) == plain_digest(events, ways, every_stretch)
}

fn is_alarm(entry: Entry, events: [Event]) -> Bool {
  events.any(event => event.is_urgent and entry.members.has(event.id))
}

// Returns the entries that a limit gathers, given the digest without it.
fn plain_gathered(whole: [Entry], events: [Event], max_new_entries: Int) -> List<Entry> {
  var left = whole.filter(entry => not entry.is_seen)
  if left.size <= max_new_entries { return [] }

  // The sort is stable, so of two with as many members, the one that comes first is kept.
  left.sort_by(entry => -entry.members.size)
  if not left[max_new_entries - 1..].any(entry => is_alarm(entry, events)) {
    return left[max_new_entries - 1..]
  }

  // That would swallow an urgent event, so urgent entries take their lines first.
  var lines = left.count(entry => is_alarm(entry, events))
  left.retain(entry => not is_alarm(entry, events))
  while lines < max_new_entries - 1 {
    _ = left.remove(0)
    lines += 1
  }

  if left.size == 1 { [] } else { left }
}

fn plain_fit(
  whole: [Entry],
  events: [Event],
  max_new_entries: Int,
  max_representatives: Int,
) -> List<Entry> {
  gathered = plain_gathered(whole, events, max_new_entries)
  if gathered.is_empty() { return whole }

  members = events
    .filter(event => gathered.any(entry => entry.members.has(event.id)))
    .sorted_by(event => (event.at, event.id[..]))
    .reversed()
  var unlike = List<Event>()
  for member in members {
    if not unlike.any(other => other.traits == member.traits) { unlike.push(member) }
  }

  rest = Entry {
    members: members.map(member => member.id),
    representatives: unlike.first_items(max_representatives),
    group: none,
    earliest: members[members.size - 1].at,
    latest: members[0].at,
    is_rest: true,
  }

  // The rest stands where the entry with its newest member did.
  whole.filter_map(entry => {
    if entry.members[0] == members[0].id { return rest }
    if gathered.has(entry) { none } else { entry }
  })
}

test "as events arrive, turn urgent and are read, a limit gathers what the model says" (seed: u32) {
  var rng = random.new(seed), seen = List<Entry>()
  var all_events = draw_events(edit rng, 32)
  ways = draw_ways(edit rng)

  // Most digests this long would have an urgent event, so half of them start with none.
  if rng.below(2) == 0 {
    for edit event in all_events { event.is_urgent = false }
  }

  for count in 0..=all_events.size by 8 {
    turn_some_urgent(edit rng, edit all_events, seen)
    events = all_events[..count]
    max_representatives = 1 + rng.below(4)
    max_new_entries = 1 + rng.below(8)
    entries = digests.fold(events, ways, seen, max_representatives, max_new_entries)
    expect entries == plain_fit(
      digests.fold(events, ways, seen, max_representatives),
      events,
      max_new_entries,
      max_representatives,
    )
    expect events.all(event => entries.count(entry => entry.members.has(event.id)) == 1)
    expect entries.all(entry => entry.members.size == 1 or not is_alarm(entry, events))

    seen = read_some(edit rng, entries, one_in: 2)
  }
}

test "odd events and ways fit a limit as the model says" (
  drawn: List<Event>,
  ways: List<Way>,
  drawn_limit: u8,
) {
  events = with_unique_ids(drawn)
  max_new_entries = 1 + Int(drawn_limit) % (events.size + 1)
  expect digests.fold(events, ways, max_new_entries: max_new_entries)
    == plain_fit(digests.fold(events, ways), events, max_new_entries, 3)
}

fn is_exact_copy(a: Event, b: Event) -> Bool {
  a.id == b.id
    and a.at == b.at
    and a.is_urgent == b.is_urgent
    and a.traits.size == b.traits.size
    and a.traits.all((name, value) => b.traits.get(name) == value)
}

// Gives some of the events again, each at any place and with its traits set in any order.
fn with_copies(edit rng: random.Rng, events: [Event]) -> List<Event> {
  var given = copy events
  for event in events {
    for _ in 0..rng.below(3) {
      var traits = event.traits.map((name, value) => (name, value))
      rng.shuffle(edit traits)
      given.insert(rng.below(given.size + 1), Event { ..event, traits: Map.of_pairs(traits) })
    }
  }

  given
}

test "as events arrive, turn urgent and are read, copies of them change nothing" (seed: u32) {
  var rng = random.new(seed), seen = List<Entry>()
  var all_events = draw_events(edit rng, 24)
  ways = draw_ways(edit rng)
  for count in 0..=all_events.size by 6 {
    turn_some_urgent(edit rng, edit all_events, seen)
    events = all_events[..count]
    max_new_entries: Int? = if rng.below(2) == 0 { none } else { 1 + rng.below(8) }
    entries = digests.fold(events, ways, seen, max_new_entries: max_new_entries)
    expect digests.fold(with_copies(edit rng, events), ways, seen, max_new_entries: max_new_entries)
      == entries
    seen = entries.filter(entry => entry.is_seen or entry.members.size % 3 != 0)
  }
}

test "events that share an id are refused just if they differ" (seed: u32) {
  var rng = random.new(seed)
  events = draw_events(edit rng, 4)
  ways = draw_ways(edit rng)

  // Taking the time or the traits of another event may leave this one as it was.
  var changed = events[0]
  match rng.below(3) {
    0 => changed.at = events[1].at
    1 => changed.is_urgent = not changed.is_urgent
    else => changed.traits = events[1].traits
  }

  given = with_copies(edit rng, events + [changed])
  if is_exact_copy(changed, events[0]) {
    expect lines_of(digests.fold(given, ways)) == plain_digest(events, ways, every_subset)
  } else {
    expect digests.fold(given, ways) fails :repeated_event(id) and id == changed.id
  }
}

test "odd events count once, however often they're given" (
  drawn: List<Event>,
  ways: List<Way>,
  seed: u32,
) {
  events = with_unique_ids(drawn)
  var rng = random.new(seed)
  expect digests.fold(with_copies(edit rng, events), ways) == digests.fold(events, ways)
}
