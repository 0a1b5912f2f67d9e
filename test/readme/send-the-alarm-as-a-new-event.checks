import random
import ./samples { as_seen, by_file, minute, on_file, on_files, the_seven, with_urgent }

fn digest(events: [Event], seen: [Entry], limit: digests.EntryLimit?) -> List<Entry> {
  digests.fold(with_alarms(events, seen), [by_file()], seen, max_new_entries: limit)
}

test "an alarm from a seen rest leaves that rest as it was, and the day's news its line" {
  seen = digests.fold(the_seven(), [by_file()], max_new_entries: 1)
  events = with_urgent(on_files("xxxyyzwqq"), ["f"])
  expect digests.fold(events, [by_file()], seen, max_new_entries: 3) fails :urgent_in_seen_group("f")

  entries = digest(events, seen, 3)
  expect entries.map(in_words) == ["i h: new", "7 other edits: seen", "alarm:f: new, urgent"]
  expect entries[0].group is not none and entries[1..2] == as_seen(seen)
  expect entries[2].group is none and entries[2].latest == minute(5)

  expect digest(events, seen: entries, 3) == as_seen(entries)
}

test "alarms from a seen rest and a seen group are all new, and nothing else is told again" {
  seen = digests.fold(the_seven(), [by_file()], max_new_entries: 2)
  entries = digest(with_urgent(on_files("xxxyyzwq"), ["a", "f", "h"]), seen, 2)
  expect entries.map(in_words) == [
    "h: new, urgent",
    "4 other edits: seen",
    "alarm:f: new, urgent",
    "c b a: seen",
    "alarm:a: new, urgent",
  ]

  expect entries.filter(entry => entry.is_seen) == as_seen(seen)
}

// The reader sees some entries, and the others come again. Nothing here looks at the alarms' ids.
test "as events arrive and turn urgent, only news and unseen alarms are new" (seed: u32) {
  var rng = random.new(seed), events = List<Event>(), seen = List<Entry>()

  // No two events have one time, so an alarm's time says whose it is.
  var times_seen_urgent = Set<Moment>()
  for _ in 0..8 {
    for _ in 0..rng.below(6) {
      events.push(on_file("e{events.size}", "{rng.below(4)}", events.size))
    }

    for edit event in events {
      if rng.below(6) == 0 { event.is_urgent = not event.is_urgent }
    }

    // The queue delivers some of them twice.
    given = events + events[..rng.below(events.size + 1)]
    limit: Int? = if rng.below(3) == 0 { none } else { 1 + rng.below(4) }
    entries = digest(given, seen, limit)

    // No seen entry is given up, and only a single one is ever raised.
    for saved in seen {
      expect entries.count(entry => entry.members == saved.members) == 1
      expect saved.members.size == 1 or entries.has(as_seen([saved])[0])
    }

    news = entries.filter(entry => not entry.is_seen)
    alarms = news.filter(entry => entry.representatives[0].is_urgent)
    due = events.filter(event => event.is_urgent and not times_seen_urgent.has(event.at))
    expect alarms.all(entry => entry.members.size == 1)
    expect alarms.map(entry => (entry.latest, entry.representatives[0].traits))
      == due.reversed().map(event => (event.at, event.traits))

    told = news.filter(entry => not alarms.has(entry)).flat_map(entry => entry.members)
    unseen = events.filter(event => not seen.any(entry => entry.members.has(event.id)))
    expect told.sorted()
      == unseen.filter(event => not event.is_urgent).map(event => event.id).sorted()

    for entry in news {
      if rng.below(3) == 0 { continue }
      seen.retain(saved => saved.members != entry.members)
      seen.push(entry)
      if entry.representatives[0].is_urgent { times_seen_urgent.add(entry.latest) }
    }
  }
}
