// Folds large inputs whose digests are known, in the shapes that would be slowest for a search that
// started again after each group.
import digests { Counted, Entry, EntryLimit, Event, MinSize, RepresentativeLimit, Way }
import random

const event_count = 250_000

// Each shape takes about a second at most, which leaves room for a slow or busy machine. Work that
// grows with the square of the events takes over a minute.
const time_limit = 20s

data WrongDigest { shape: Text }
data TooSlow { shape: Text }

fn edited(n: Int, actor: Int, file: Int) -> Event {
  traits = Map<Text, Text>.of_pairs([("actor", "{actor}"), ("file", "{file}")])
  Event { id: "e{n}", at: Moment.epoch() + 1s * n, traits }
}

fn ways(span: Duration) -> List<Way> {
  [
    Way { name: "by actor", shared: ["actor"], span },
    Way { name: "by file", shared: ["file"], span },
    Way { name: "by both", shared: ["actor", "file"], span },
  ]
}

fn fold_in_time(
  shape: Str,
  events: [Event],
  of_ways: [Way],
  seen: [Entry] = [],
  max_representatives: RepresentativeLimit = 3,
  max_new_entries: EntryLimit? = none,
) -> List<Entry> {
  start = Clock.monotonic()
  entries = digests.fold(events, of_ways, seen, max_representatives, max_new_entries)
  elapsed = Clock.monotonic() - start
  Console.print("{shape}: {entries.size} entries in {elapsed}")
  if elapsed > time_limit { fail TooSlow { shape } }
  entries
}

// Fails unless the events fold into entries that all have `size` members, within the time limit.
fn check(
  shape: Str,
  events: [Event],
  span: Duration,
  size: Int,
  seen: [Entry] = [],
  max_representatives: RepresentativeLimit = 3,
) -> List<Entry> {
  entries = fold_in_time(shape, events, ways(span), seen, max_representatives)
  if entries.size * size != events.size or entries.any(entry => entry.members.size != size) {
    fail WrongDigest { shape }
  }

  entries
}

fn counting(shared: Str, name: Str, span: Duration, min_values: MinSize) -> Way {
  Way { name: "by {shared}", shared: [shared], span, counted: Counted { name, min_values } }
}

// Fails unless there are this many groups, each with these numbers in its tally, and the other
// events stand alone.
fn check_tallies(shape: Str, events: [Event], of_ways: [Way], group_count: Int, counts: [Int]) {
  entries = fold_in_time(shape, events, of_ways)
  tallies = entries.filter_map(entry => entry.tally)
  if tallies.size != group_count
      or tallies.any(tally => tally.values.map(listed => listed.count) != counts)
      or entries.size != group_count + events.size - group_count * counts.sum() {
    fail WrongDigest { shape }
  }
}

fn check_counting() {
  two_people = [counting("file", "actor", 24h, 2)]
  var by_ann = List.filled_by(event_count, n => edited(n, 0, 0))
  check_tallies("one person", by_ann, two_people, 0, [])
  by_ann.push(edited(event_count, 1, 0))
  check_tallies("one person and a latecomer", by_ann, two_people, 1, [86_400, 1])

  // These would be slow if each window's values were listed, even just up to the minimum.
  crowd = List.filled_by(event_count, n => edited(n, n % 50_000, 0))
  check_tallies("one person too few", crowd, [counting("file", "actor", 24h, 50_001)], 0, [])
  check_tallies("pairs of people", crowd, [counting("file", "actor", 1s, 2)], event_count / 2, [
    1, 1,
  ])

  // Every other edit is by one of 250 visitors, who each began in another file. The windows have
  // enough people at first, and fall short as the visitors' own groups are taken.
  visits = List.filled_by(event_count, n => {
    if n % 2 == 0 { edited(n, 0, 0) } else { edited(n, 1 + n / 2 % 250, Int(n < 500)) }
  })

  rivals = [counting("file", "actor", 399s, 2), counting("actor", "file", 1s * event_count, 2)]
  check_tallies("visitors who are taken", visits, rivals, 250, [499, 1])

  // Each of a seen entry's representatives has to be found in its tally.
  everyone = List.filled_by(event_count, n => edited(n, n, 0))
  all_people = [counting("file", "actor", 1s * event_count, event_count)]
  shown = fold_in_time("all counted", everyone, all_people, max_representatives: event_count)
  kept = fold_in_time("all counted and seen", everyone, all_people, seen: shown)
  if kept.size != 1 or kept[0].other_value_count() != 0 {
    fail WrongDigest { shape: "all counted" }
  }
}

// Fails unless the events fit into this many entries, one of which is a rest of this size.
fn check_fit(
  shape: Str,
  events: [Event],
  limit: EntryLimit,
  entry_count: Int,
  rest_size: Int,
  seen: [Entry] = [],
) -> List<Entry> {
  entries = fold_in_time(shape, events, ways(1s), seen, max_new_entries: limit)
  rest_sizes = entries.filter(entry => entry.is_rest).map(entry => entry.members.size)
  if entries.size != entry_count or rest_sizes != [rest_size] { fail WrongDigest { shape } }
  entries
}

fn check_fitting() {
  half = event_count / 2
  var unlike = List.filled_by(event_count, n => edited(n, n, n)), rng = random.new(2)
  rng.shuffle(edit unlike)
  ten = check_fit("ten lines", unlike, 10, 10, event_count - 9)
  _ = check_fit("ten lines, seen", unlike, 1, 10, event_count - 9, seen: ten)
  _ = check_fit("half kept", unlike, half + 1, half + 1, half)

  // No member of this rest differs from the first, so all are looked at for representatives.
  alike = List.filled_by(event_count, n => edited(n, 0, 0))
  _ = check_fit("pairs in one line", alike, 1, 1, event_count)

  for edit event in unlike[..half] { event.is_urgent = true }
  _ = check_fit("half urgent", unlike, 10, half + 1, half)
}

fn check_copies() {
  events = List.filled_by(event_count, n => edited(n, n % 500, n / 500))
  var thrice = events + events + events, rng = random.new(3)
  rng.shuffle(edit thrice)
  if fold_in_time("each three times", thrice, ways(1h)) != digests.fold(events, ways(1h)) {
    fail WrongDigest { shape: "each three times" }
  }

  // Each of one copy's traits has to be found among the other's, which come in the opposite order.
  traits: List<(Text, Text)> = List.filled_by(event_count, n => ("trait {n}", "{n}"))
  wide =
    [traits, traits.reversed()].map(pairs => Event { ..events[0], traits: Map.of_pairs(pairs) })
  if fold_in_time("many traits, twice", wide, ways(1h)).size != 1 {
    fail WrongDigest { shape: "many traits, twice" }
  }
}

fn main() {
  alike = List.filled_by(event_count, n => edited(n, 0, 0))
  _ = check("one group", alike, 1s * event_count, event_count)
  _ = check("wide windows that overlap", alike, 999s, 1000)
  pairs = check("pairs", alike, 1s, 2)
  _ = check("all seen", alike, 1s * event_count, 2, seen: pairs)

  // Each actor's group takes one event from every file's.
  var grid = List.filled_by(event_count, n => edited(n, n % 500, n / 500))
  _ = check("groups that cross", grid, 1s * event_count, 500)

  // The other shapes come oldest first, which would hide a slow sort.
  var rng = random.new(1)
  rng.shuffle(edit grid)
  _ = check("shuffled", grid, 1s * event_count, 500)

  unlike = List.filled_by(event_count, n => edited(n, n, n))
  singles = check("nothing shared", unlike, 1h, 1)

  alarms = unlike.map(event => Event { ..event, is_urgent: true })
  raised = check("all raised", alarms, 1h, 1, seen: singles)
  if raised.any(entry => entry.is_seen) { fail WrongDigest { shape: "all raised" } }

  // Each of a seen entry's representatives has to be found among its members.
  one_file = List.filled_by(event_count, n => edited(n, n, 0))
  shown =
    check("all shown", one_file, 1s * event_count, event_count, max_representatives: event_count)
  _ = check("all shown and seen", one_file, 1s, event_count, seen: shown)

  check_counting()
  check_fitting()
  check_copies()
}
