// Folds a list of events into digest entries, by whichever shared traits cover the most.
//
// This file has the public types, and `fold` with its claims. Each of its steps is a part, which
// ends with the terms that claims use for that step. The other terms are in terms/, by subject.

pub module

import json { Json }
import ./grouping { Bundle }
import ./representatives { choose }
import ./tallies { contradicts, tally_of, values_at }
import ./windows { Rival, is_varied }

part checking, entries, fitting, ordering, raising
part terms/grouping, terms/members, terms/representatives, terms/tallies
part proofs/copies, proofs/digests, proofs/entries, proofs/fitting, proofs/largest_first
part proofs/raising, proofs/tallies

// Something that happened. Its traits are what it may have in common with others, such as
// "actor" = "Ann". Ids, and traits' names and values, are compared exactly as they're spelled.
pub data Event { id: Text, at: Moment, traits: Map<Text, Text> = Map(), is_urgent: Bool = false }

pub type Span = Duration where it >= 0s
pub type MinSize = Int where it >= 1
pub type RepresentativeLimit = Int where it >= 1
pub type EntryLimit = Int where it >= 1

// One way that events may be grouped. A group's members have the same value for each trait in
// `shared`, the newest is at most `span` after the oldest, and there are at least `min_size`.
pub data Way {
  name: Text,
  shared: List<Text>,
  span: Span,
  min_size: MinSize = 2,
  counted: Counted? = none,
}

// A trait whose values a way counts, such as "actor". Each of a group's members has to have it,
// and between them they have at least `min_values` different values.
pub data Counted { name: Text, min_values: MinSize = 1 }

// Why an entry's members are together: the way's name, and their values of its shared traits.
pub data Group { way: Text, shared: Map<Text, Text> }

// A counted trait's name, and each value that a group's members have for it. The value with most
// members comes first, and of two with as many, the one whose newest member is newer.
pub data Tally { name: Text, values: List<ValueCount> }

// The count is any Int, so that a damaged entry still reads back, and `fold` can say which it is.
pub data ValueCount { value: Text, count: Int }

// One line of a digest.
pub data Entry {
  members: List<Text>,           // These are the events' ids, newest first.
  representatives: List<Event>,  // These are a few of the members, starting with the newest.
  group: Group?,                 // This is none for an event that stands alone, and for the rest.
  earliest: Moment,
  latest: Moment,
  is_seen: Bool = false,
  tally: Tally? = none,   // Only a group whose way counts a trait has one.
  is_rest: Bool = false,  // The rest has the members of the entries that there was no room for.
} where 1 <= representatives.size <= members.size

// A caller has to keep seen entries from one digest to the next.
Entry is Json

// Entries that are saved read back as they were.
claim every entries: List<Entry> {
  if json.encode(entries) returns saved {
    if json.try_decode<List<Entry>>(saved) returns read_back { read_back == entries }
  }
}

// Returns how many members aren't among the representatives.
pub fn Entry.other_count(self) -> Size {
  claim never panics
  claim @representatives.size + result == @members.size

  @members.size - @representatives.size
}

// Returns how many of the tally's values no representative has, or none if there's no tally.
pub fn Entry.other_value_count(self) -> Size? {
  claim never panics
  claim (result is none) == (@tally is none)
  claim if @tally is some(tally) {
    result is some(others)
      and others
        == tally.values.count(listed => not is_shown(listed.value, tally.name, @representatives))
  }

  // Unless the entry is damaged, each value is either shown once or among the others.
  claim if @tally is some(tally) and fits(tally, self) {
    result is some(others) and @representatives.size + others == tally.values.size
  }

  tally = try @tally
  var shown = Set<Str>()
  for at, event in @representatives {
    invariant every value: Str {
      shown.has(value) == is_shown(value, tally.name, @representatives[..at])
    }

    if event.traits.get(tally.name) is some(value) { shown.add(value) }
  }

  proof if fits(tally, self) { each_shows_a_value(tally, self) }
  tally.values.count(listed => not shown.has(listed.value))
}

// Each of these holds an event's id.
pub type Problem =
  | repeated_event(Text)
  | repeated_seen_member(Text)
  | urgent_in_seen_group(Text)
  | damaged_seen_entry(Text)

Problem is Shown {
  fn text(self) -> Text {
    match self {
      :repeated_event(id) => "more than one event has the id {id}"
      :repeated_seen_member(id) => "the seen entries list event {id} more than once"
      :urgent_in_seen_group(id) => "event {id} is urgent, but a seen entry groups it with others"
      :damaged_seen_entry(id) => "the seen entry that lists event {id} first is damaged"
    }
  }
}

// Returns the digest of the events, newest entry first. The events may come in any order, and the
// ways come in order of preference. Exact copies of an event count as one.
//
// `seen` has entries from earlier digests that were delivered. Each is returned as it was, with
// `is_seen` set, whether or not its members are still among the events. But if the reader saw an
// event alone and calm, and it's now urgent, its entry is raised: it's returned as if the event had
// never been seen.
//
// If there would be more unseen entries than `max_new_entries`, the smallest are gathered into one,
// which has `is_rest` set. Urgent events are never gathered, so they can take a digest over it.
pub fn fold(
  events: [Event],
  ways: [Way],
  seen: [Entry] = [],
  max_representatives: RepresentativeLimit = 3,
  max_new_entries: EntryLimit? = none,
) -> List<Entry> fails Problem {
  claim terminates
  claim never panics

  // A call is only refused for events that share an id and differ, a seen entry that contradicts
  // itself or repeats a member, or an urgent event in a seen group.
  claim succeeds == (repeats_are_exact(events) and are_intact(seen) and can_keep(seen, events))

  // The problem that's reported is true of the event that it names.
  claim if fails problem { is_true_of(problem, events, seen) }

  // Every event is in exactly one entry, and no member is made up.
  claim if succeeds {
    every event in events { times_listed(result, event.id) == 1 }
  }

  claim if succeeds {
    every id: Text {
      events.any(event => event.id == id) or times_listed(result, id) == times_listed(seen, id)
    }
  }

  // An urgent event stands alone.
  claim if succeeds { urgent_stand_alone(result, events) }

  // No alarm is missed: each urgent event is shown as new, unless the reader has seen it urgent.
  claim if succeeds {
    every event in events {
      if event.is_urgent and not was_seen_urgent(event.id, seen) {
        any shown in events {
          shown == event and any entry in result { is_new_and_alone(entry, shown) }
        }
      }
    }
  }

  // A seen entry comes back as it was, unless it would hide an alarm.
  claim if succeeds {
    every entry in seen {
      hides_alarm(entry, events) or result.has(Entry { ..entry, is_seen: true })
    }
  }

  // Even then, it gains and loses no members.
  claim if succeeds {
    every given in seen {
      any entry in result { entry.members == given.members }
    }
  }

  // Any other entry is the rest, one event, or a group that its way allows. If that way counts a
  // trait, the group has a tally of it, with at least the way's minimum of values.
  claim if succeeds {
    every entry in result {
      if entry.is_seen {
        any given in seen { entry == Entry { ..given, is_seen: true } }
      } else if entry.is_rest {
        max_new_entries is not none and entry.group is none and entry.tally is none
      } else {
        is_eligible(entry, events, ways)
      }
    }
  }

  // The largest group is taken first: any group that could have been made has a member in a new
  // entry that's at least as good. That entry may be the group itself. If some were gathered, this
  // holds of the digest without the limit, and `a_limit_only_gathers` says how the two differ.
  claim if succeeds and not result.any(is_new_rest) {
    every rival: List<Event> {
      every preference, way in ways {
        if is_possible_group(rival, way, events) and are_unseen(rival, seen) {
          any entry in result { prevails(entry, rival, preference, events, ways) }
        }
      }
    }
  }

  // Events that could be a group are never all left to stand alone.
  claim if succeeds {
    every rival: List<Event> {
      every way in ways {
        if is_possible_group(rival, way, events) and are_unseen(rival, seen) {
          not are_all_single(rival, result)
        }
      }
    }
  }

  // No entry contradicts itself, whether it's seen or new. So none is refused later as damaged.
  claim if succeeds { are_intact(result) }

  // The reader is never shown one event in two entries.
  claim if succeeds { none_shown_twice(result) }

  // A new entry's representatives are copies of a few of its own members, each shown once.
  claim if succeeds {
    every entry in result {
      entry.is_seen or is_represented(entry, events, max_representatives)
    }
  }

  // They're its newest members, but for those that match a newer one: in the counted trait if there
  // is one, or else in all their traits.
  claim if succeeds {
    every entry in result {
      entry.is_seen or shows_newest(entry, events, max_representatives)
    }
  }

  // If it has a tally, that lists each of its members' values once, with the right number, and
  // nothing else. The commonest value comes first.
  claim if succeeds {
    every entry in result { entry.is_seen or is_tallied(entry, events) }
  }

  // It lists its members newest first, and its times are those of the two at the ends.
  claim if succeeds {
    every entry in result { entry.is_seen or is_dated(entry, events) }
  }

  // The entries come newest first too.
  claim if succeeds { is_newest_first(result) }

  // Only urgent events can take a digest over its limit, and then all the others share one line.
  claim if succeeds and max_new_entries is some(most) {
    new_count(result) <= most or result.count(is_new_and_calm) <= 1
  }

  distinct = without_copies(events)
  whole = whole_digest(distinct, ways, seen, max_representatives)
  proof copies_change_no_entries(whole, distinct, events, ways, seen, max_representatives)
  proof copies_make_no_rival(whole, distinct, events, ways, seen)
  entry_limit = max_new_entries else return whole
  proof whole_can_be_fitted(whole, distinct, ways, seen, max_representatives)
  spec before = whole
  entries = fit(whole, distinct, entry_limit, max_representatives)
  proof fitting_keeps_rules(entries, before, distinct, ways, seen, max_representatives)
  proof copies_change_no_entries(entries, distinct, events, ways, seen, max_representatives)
  entries
}

// A limit gathers the smallest new entries into the rest, and changes nothing else. Here and in the
// next lemma, `limit` is `fold`'s `max_new_entries`.
pub proof fn a_limit_only_gathers(
  events: [Event],
  ways: [Way],
  seen: [Entry],
  max_representatives: RepresentativeLimit,
  limit: EntryLimit,
) {
  // No list is longer, but importers can only assume the claim if this is written out.
  require max(events.size, max(ways.size, seen.size)) <= Size.max_items()

  claim if fold(events, ways, seen, max_representatives, none) returns whole {
    if fold(events, ways, seen, max_representatives, limit) returns fitted {
      only_gathers(fitted, whole) and keeps_largest(fitted, whole) and fills(fitted, whole, limit)
    }
  }
}

// Giving an event again changes neither the digest nor the problem that's reported.
pub proof fn a_copy_changes_nothing(
  events: [Event],
  copy_at: Size,
  ways: [Way],
  seen: [Entry],
  max_representatives: RepresentativeLimit,
  limit: EntryLimit?,
) {
  // No list is longer, but importers can only assume the claims if this is written out.
  require max(events.size, max(ways.size, seen.size)) <= Size.max_items()
  require copy_at < events.size and events[..copy_at].has(events[copy_at])

  spec fewer = events.without(copy_at)
  claim if fold(fewer, ways, seen, max_representatives, limit) returns before {
    (if fold(events, ways, seen, max_representatives, limit) returns after {
      identical(after, before)
    }) and if fold(events, ways, seen, max_representatives, limit) fails _ { false }
  }

  claim if fold(fewer, ways, seen, max_representatives, limit) fails before {
    (if fold(events, ways, seen, max_representatives, limit) fails after { after == before })
      and if fold(events, ways, seen, max_representatives, limit) returns _ { false }
  }

  copy_makes_no_dispute(events, copy_at)
  later_copy_is_dropped(events, copy_at)
}

// Returns the digest as it is with no limit on new entries.
fn whole_digest(
  events: [read Event],
  ways: [Way],
  seen: [Entry],
  max_representatives: RepresentativeLimit,
) -> List<Entry> fails Problem {
  proved require events.all_distinct(event => event.id)
  claim succeeds == (are_intact(seen) and can_keep(seen, events))
  claim if fails problem { is_true_of(problem, events, seen) }
  claim if succeeds {
    is_sound_digest(result, events, seen) and is_newest_first(result)
  }

  claim if succeeds {
    every entry in result {
      is_true_entry(entry, events, ways, seen, max_representatives)
    }
  }

  claim if succeeds {
    not result.any(is_new_rest) and is_greedy(result, events, ways, seen)
  }

  check_intact(seen)
  fresh = unseen(events, seen)
  timeline = oldest_first(fresh)
  made = new_entries(timeline, ways, max_representatives)
  kept = keep_or_raise(seen, events)

  prove every event in events {
    times_listed(seen, event.id) > 0 or any other in timeline { identical(other, event) }
  }

  prove every entry in made { is_well_made(entry, events, ways, max_representatives) } by {
    other_events_change_nothing(entry, timeline, events, ways, max_representatives)
  }

  prove every id: Text {
    timeline.any(event => event.id == id) or times_listed(made, id) == 0
  }

  prove urgent_stand_alone(made, events)

  proof new_entries_are_intact(made, events, ways, max_representatives)
  proof members_are_kept(kept, seen, events)
  proof raised_are_like_new(kept, seen, events, ways, max_representatives)

  spec new = made
  entries = newest_first(made + kept)
  proof unseen_groups_are_outdone(entries, new, timeline, events, ways, seen)
  proof alarms_are_shown(entries, seen, events, ways, max_representatives)
  proof shown_once(entries)
  entries
}
