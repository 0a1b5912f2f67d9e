// Folds large inputs whose digests are known, in the shapes that would be slowest for a search that
// started again after each group.
import digests { Entry, Event, RepresentativeLimit, Way }
import random

const event_count = 250_000

// Each shape takes about a second at most, which leaves room for a slow or busy machine. Work that
// grows with the square of the events takes over a minute.
const time_limit = 20s

data WrongDigest { shape: Text }
data TooSlow { shape: Text }

fn edited(n: Int, actor: Int, file: Int) -> Event {
  traits = Map<Text, Text>.of_pairs([("actor", "{actor}"), ("file", "{file}")])
  Event { id: "e{n}", at: Moment.epoch() + 1s * n, traits }
}

fn ways(span: Duration) -> List<Way> {
  [
    Way { name: "by actor", shared: ["actor"], span },
    Way { name: "by file", shared: ["file"], span },
    Way { name: "by both", shared: ["actor", "file"], span },
  ]
}

// Fails unless the events fold into entries that all have `size` members, within the time limit.
fn check(
  shape: Str,
  events: [Event],
  span: Duration,
  size: Int,
  seen: [Entry] = [],
  max_representatives: RepresentativeLimit = 3,
) -> List<Entry> {
  start = Clock.monotonic()
  entries = digests.fold(events, ways(span), seen, max_representatives)
  elapsed = Clock.monotonic() - start
  Console.print("{shape}: {entries.size} entries in {elapsed}")
  if elapsed > time_limit { fail TooSlow { shape } }
  if entries.size * size != events.size or entries.any(entry => entry.members.size != size) {
    fail WrongDigest { shape }
  }

  entries
}

fn main() {
  alike = List.filled_by(event_count, n => edited(n, 0, 0))
  _ = check("one group", alike, 1s * event_count, event_count)
  _ = check("wide windows that overlap", alike, 999s, 1000)
  pairs = check("pairs", alike, 1s, 2)
  _ = check("all seen", alike, 1s * event_count, 2, seen: pairs)

  // Each actor's group takes one event from every file's.
  var grid = List.filled_by(event_count, n => edited(n, n % 500, n / 500))
  _ = check("groups that cross", grid, 1s * event_count, 500)

  // The other shapes come oldest first, which would hide a slow sort.
  var rng = random.new(1)
  rng.shuffle(edit grid)
  _ = check("shuffled", grid, 1s * event_count, 500)

  unlike = List.filled_by(event_count, n => edited(n, n, n))
  singles = check("nothing shared", unlike, 1h, 1)

  alarms = unlike.map(event => Event { ..event, is_urgent: true })
  raised = check("all raised", alarms, 1h, 1, seen: singles)
  if raised.any(entry => entry.is_seen) { fail WrongDigest { shape: "all raised" } }

  // Each of a seen entry's representatives has to be found among its members.
  one_file = List.filled_by(event_count, n => edited(n, n, 0))
  shown =
    check("all shown", one_file, 1s * event_count, event_count, max_representatives: event_count)
  _ = check("all shown and seen", one_file, 1s, event_count, seen: shown)
}
