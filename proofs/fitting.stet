// The terms and lemmas that show what gathering entries into the rest leaves as it was.
part of digests

spec fn is_rest_of(entry: Entry, events: [Event], max_representatives: Int) -> Bool {
  is_new_rest(entry)
    and entry.group is none
    and entry.tally is none
    and is_true_to_members(entry, events, max_representatives)
}

spec fn is_calm_rest(entry: Entry, events: [Event], max_representatives: Int) -> Bool {
  is_rest_of(entry, events, max_representatives)
    and has_calm_members(entry, events)
    and is_intact(entry)
}

spec fn is_held(id: Str, entries: [Entry]) -> Bool {
  any entry in entries { entry.members.has(id) }
}

spec fn are_members_of(members: [Event], entries: [Entry], events: [Event]) -> Bool {
  is_part_of(members, events)
    and (every member in members { is_held(member.id, entries) })
    and every event in events {
      if is_held(event.id, entries) {
        any member in members { identical(member, event) }
      }
    }
}

spec fn is_ranked(entries: [Entry]) -> Bool {
  opaque
  every later, b in entries {
    every earlier in 0..later { has_first_right(entries[earlier], b) }
  }
}

// Whether each entry either stays or is gathered, and the right ones are gathered.
spec fn is_split(whole: [Entry], staying: [Entry], gathered: [Entry]) -> Bool {
  opaque
  is_permutation(staying + gathered, whole) and every b in gathered {
    is_new_and_calm(b) and every a in staying {
      if is_new_and_calm(a) { has_first_right(a, b) }
    }
  }
}

proof fn whole_can_be_fitted(
  whole: [Entry],
  events: [Event],
  ways: [Way],
  seen: [Entry],
  max_representatives: Int,
) {
  require events.all_distinct(event => event.id), can_keep(seen, events)
  require is_sound_digest(whole, events, seen), is_newest_first(whole), not whole.any(is_new_rest)
  require every entry in whole {
    is_true_entry(entry, events, ways, seen, max_representatives)
  }

  claim can_be_fitted(whole, events)
}

proof fn sorting_splits(whole: [Entry], exempt: [Entry], ranked: [Entry], room: Int) {
  require identical(exempt, whole.filter(entry => not is_new_and_calm(entry)))
  require is_permutation(ranked, whole.filter(is_new_and_calm)), is_ranked(ranked)
  require 0 <= room <= ranked.size
  claim is_split(whole, exempt + ranked[..room], ranked[room..])
}

proof fn gathered_are_calm(whole: [Entry], staying: [Entry], gathered: [Entry], events: [Event]) {
  require can_be_fitted(whole, events), is_split(whole, staying, gathered)
  claim every entry in gathered { has_calm_members(entry, events) }
  claim every id: Text { times_listed(gathered, id) == Int(is_held(id, gathered)) } by {
    prove times_listed(staying + gathered, id) == times_listed(whole, id)
    prove times_listed(gathered, id) <= 1
  }
}

proof fn some_are_gathered(timeline: [Event], gathered: [Entry], events: [Event]) {
  require are_members_of(timeline, gathered, events), gathered.size > 0
  require has_known_members(gathered[0], events)
  claim timeline.size > 0
}

proof fn rest_has_gathered(
  rest: Entry,
  gathered: [Entry],
  timeline: [Event],
  events: [Event],
  max_representatives: Int,
) {
  require events.all_distinct(event => event.id), are_members_of(timeline, gathered, events)
  require every entry in gathered { has_calm_members(entry, events) }
  require is_rest_of(rest, timeline, max_representatives)
  require every id: Text {
    rest.members.count_of(id) == Int(timeline.any(event => event.id == id))
  }

  claim every id: Text { rest.members.count_of(id) == Int(is_held(id, gathered)) }
  claim is_calm_rest(rest, events, max_representatives)
}

proof fn rest_replaces_gathered(
  fitted: [Entry],
  whole: [Entry],
  staying: [Entry],
  gathered: [Entry],
  rest: Entry,
) {
  require is_split(whole, staying, gathered), is_permutation(fitted, staying + [rest])
  require is_new_rest(rest), every entry in whole { not is_new_rest(entry) }
  require every id: Text { rest.members.count_of(id) == times_listed(gathered, id) }
  claim only_gathers(fitted, whole)
  claim keeps_largest(fitted, whole)
  claim every id: Text { times_listed(fitted, id) == times_listed(whole, id) }
  claim every entry in fitted { not is_new_rest(entry) or identical(entry, rest) }
}

proof fn lines_are_counted(
  fitted: [Entry],
  whole: [Entry],
  staying: [Entry],
  gathered: [Entry],
  rest: Entry,
) {
  require is_split(whole, staying, gathered), is_permutation(fitted, staying + [rest])
  require is_new_rest(rest), every entry in whole { not is_new_rest(entry) }
  claim fitted.count(is_new_rest) == 1
  claim new_count(fitted) == new_count(whole) - gathered.size + 1
  claim fitted.count(is_new_and_calm) <= whole.count(is_new_and_calm) - gathered.size + 1

  prove is_permutation(staying + gathered, whole)
  prove every entry in gathered { is_new_and_calm(entry) }
  prove gathered.count(is_new_and_calm) == gathered.size
  prove (staying + gathered).count(is_new_and_calm) == whole.count(is_new_and_calm)
  prove (staying + [rest]).count(is_new_and_calm) == fitted.count(is_new_and_calm)

  prove new_count(gathered) == gathered.size
  prove new_count(staying + gathered) == new_count(whole)
  prove new_count(staying + [rest]) == new_count(fitted)

  prove (staying + gathered).count(is_new_rest) == 0
  prove (staying + [rest]).count(is_new_rest) == fitted.count(is_new_rest)
}

proof fn fitting_keeps_rules(
  fitted: [Entry],
  whole: [Entry],
  events: [Event],
  ways: [Way],
  seen: [Entry],
  max_representatives: Int,
) {
  require events.all_distinct(event => event.id), can_keep(seen, events)
  require is_sound_digest(whole, events, seen), only_gathers(fitted, whole)
  require every entry in whole {
    is_true_entry(entry, events, ways, seen, max_representatives)
  }

  require every id: Text { times_listed(fitted, id) == times_listed(whole, id) }
  require every entry in fitted {
    if is_new_rest(entry) { is_calm_rest(entry, events, max_representatives) }
  }

  claim is_sound_digest(fitted, events, seen)
  claim every entry in fitted {
    is_true_entry(entry, events, ways, seen, max_representatives)
  }

  claim every rival: List<Event> {
    if are_all_single(rival, fitted) { are_all_single(rival, whole) }
  }

  shown_once(fitted)
}
