// Why the scoreboard's leader is a largest group.
part of windows

// Sorting the events into runs.

spec fn values_of(event: Event, way: Way) -> List<Str> {
  way.shared.map(name => event.traits.get(name) else "")
}

spec fn has_values(event: Event, way: Way, values: List<Str>) -> Bool {
  can_group(event, way) and values_of(event, way) == values
}

// Whether these are all the events that have some values of the way's traits.
spec fn is_run(alike: [Int], values: List<Str>, events: [Event], way: Way) -> Bool {
  are_ascending(alike, events.size)
    and every position, event in events { alike.has(position) == has_values(event, way, values) }
}

// Whether each of the first `count` events that the way could group is listed under its values.
spec fn are_runs(runs: Map<List<Str>, List<Size>>, events: [Event], way: Way, count: Int) -> Bool {
  0 <= count <= events.size
    and (every values, alike in runs {
      are_ascending(alike, count)
        and every position in alike { has_values(events[position], way, values) }
    })
    and every position in 0..count {
      if can_group(events[position], way) {
        runs.get(values_of(events[position], way)) is some(alike) and alike.has(position)
      }
    }
}

proof fn runs_are_apart(runs: Map<List<Str>, List<Size>>, events: [Event], way: Way) {
  // No list is longer, but importers can only assume the claim if this is written out.
  require events.size <= Size.max_items()
  require are_runs(runs, events, way, events.size)
  claim every values, alike in runs {
    every key, run in runs {
      every position in run { alike.has(position) == (key == values) }
    }
  }
}

// Laying the runs side by side.

// Whether one event of a run comes no more than the span after another.
spec fn reaches(from: Int, to: Int, alike: [Int], events: [Event], span: Duration) -> Bool {
  0 <= from < alike.size
    and 0 <= to < alike.size
    and 0 <= alike[from] < events.size
    and 0 <= alike[to] < events.size
    and events[alike[to]].at - events[alike[from]].at <= span
}

spec fn is_first_reaching(
  first: Int,
  at: Int,
  alike: [Int],
  events: [Event],
  span: Duration,
) -> Bool {
  0 <= first <= at
    and every from in 0..at + 1 { reaches(from, at, alike, events, span) == (first <= from) }
}

spec fn is_full_size(
  size: Standing,
  at: Int,
  alike: [Int],
  events: [Event],
  span: Duration,
) -> Bool {
  0 <= at < alike.size
    and size.rank == alike[at]
    and 1 <= size.score <= alike.size - at
    and every to in at..alike.size {
      reaches(at, to, alike, events, span) == (to < at + size.score)
    }
}

spec fn are_full_sizes(sizes: [Standing], lineup: [Int], first_reaching: [Int]) -> Bool {
  sizes.size == lineup.size and first_reaching.size == lineup.size and every slot, size in sizes {
    size.rank == lineup[slot]
      and 1 <= size.score <= lineup.size - slot
      and every later in slot..lineup.size {
        (first_reaching[later] <= slot) == (later < slot + size.score)
      }
  }
}

proof fn run_is_laid_out(
  lineup: [Int],
  before: [Int],
  after: [Int],
  alike: [Int],
  values: List<Str>,
  events: [Event],
  way: Way,
) {
  require is_in_time_order(events), is_laid_out(lineup, before, events, way)
  require is_run(alike, values, events, way), every position in lineup { not alike.has(position) }
  require before.is_prefix_of(after), after.size == before.size + alike.size
  require every at in 0..alike.size {
    is_first_reaching(after[before.size + at] - before.size, at, alike, events, way.span)
  }

  claim is_laid_out(lineup + alike, after, events, way)

  prove every later in 0..alike.size {
    every at in 0..later + 1 { after[before.size + at] <= after[before.size + later] }
  } by {
    first = after[before.size + later] - before.size
    prove reaches(first, later, alike, events, way.span)
  }
}

proof fn run_has_full_sizes(
  lineup: [Int],
  before: [Int],
  after: [Int],
  old_sizes: [Standing],
  sizes: [Standing],
  alike: [Int],
  events: [Event],
  span: Duration,
) {
  require are_full_sizes(old_sizes, lineup, before)
  require before.is_prefix_of(after), after.size == before.size + alike.size
  require old_sizes.is_prefix_of(sizes), sizes.size == after.size
  require every at in 0..alike.size {
    is_first_reaching(after[before.size + at] - before.size, at, alike, events, span)
  }

  require every at in 0..alike.size {
    is_full_size(sizes[before.size + at], at, alike, events, span)
  }

  claim are_full_sizes(sizes, lineup + alike, after)
}

proof fn slots_differ(lineup: [Int], first_reaching: [Int], events: [Event], way: Way) {
  require is_laid_out(lineup, first_reaching, events, way)
  claim lineup.all_distinct(position => position)
}

proof fn all_groups_are_in(
  lineup: [Int],
  runs: Map<List<Str>, List<Size>>,
  events: [Event],
  way: Way,
) {
  // No list is longer, but importers can only assume the claim if this is written out.
  require events.size <= Size.max_items()
  require are_runs(runs, events, way, events.size)
  require every _, run in runs {
    if run.size >= way.min_size {
      every position in run { lineup.has(position) }
    }
  }

  claim has_all_groups(lineup, events, way)

  prove every rival: Rival {
    if is_group(rival.members, events, way) {
      every position in rival.members { lineup.has(position) }
    }
  } by {
    first = events[rival.members[0]]
    run = runs[values_of(first, way)]
    pigeonhole(rival.members, position => position, run)
  }
}

// Keeping count.

proof fn first_scores(
  board: Scoreboard,
  variety: Variety?,
  sizes: [Standing],
  lineup: [Int],
  first_reaching: [Int],
  is_removed: [Bool],
) {
  require are_full_sizes(sizes, lineup, first_reaching),
    every position in lineup { is_removed.get(position) == false }
  require every slot, size in sizes {
    board.score(slot) == size.score and board.rank(slot) == size.rank
  }

  require every slot in sizes.size..board.slot_count() { board.rank(slot) is none }
  require every slot in 0..lineup.size { not is_reported(variety, slot) }
  claim is_scored(board, variety, lineup, first_reaching, is_removed)

  prove every slot, size in sizes {
    size.score == 1 + later_slots(slot, lineup.size, lineup, first_reaching, is_removed).size
  } by {
    prove every end in slot + 1..lineup.size + 1 {
      1 + later_slots(slot, end, lineup, first_reaching, is_removed).size
        == min(end - slot, size.score)
    }
  }
}

proof fn removal_is_counted(
  lineup: [Int],
  slot_of: [Size?],
  first_reaching: [Int],
  is_removed: [Bool],
  position: Int,
) {
  require are_inverse(lineup, slot_of),
    slot_of.size == is_removed.size,
    first_reaching.size == lineup.size
  require 0 <= position < is_removed.size, not is_removed[position]

  spec after = is_removed.with_item_at(position, true)
  claim every slot in 0..lineup.size {
    later_slots(slot, lineup.size, lineup, first_reaching, after).size
      == later_slots(slot, lineup.size, lineup, first_reaching, is_removed).size
        - Int(slot_of[position] is some(gone) and first_reaching[gone] <= slot < gone)
  } by {
    prove every end in slot + 1..lineup.size + 1 {
      later_slots(slot, end, lineup, first_reaching, after).size
        == later_slots(slot, end, lineup, first_reaching, is_removed).size
          - Int(slot_of[position] is some(gone) and first_reaching[gone] <= slot < gone < end)
    }
  }
}

proof fn window_is_counted(
  lineup: [Int],
  first_reaching: [Int],
  events: [Event],
  way: Way,
  is_removed: [Bool],
  slot: Int,
) {
  require is_laid_out(lineup, first_reaching, events, way),
    0 <= slot < lineup.size,
    is_removed.get(lineup[slot]) == false
  claim starts_with_window(lineup[slot..], events, way)
  claim left_in_window(lineup[slot..], lineup[slot], events, way, is_removed).size
    == 1 + later_slots(slot, lineup.size, lineup, first_reaching, is_removed).size

  prove every end in slot + 1..lineup.size + 1 {
    lineup[slot..end].filter(
      position => is_left(position, lineup[slot], events, way, is_removed)
    ).size == 1 + later_slots(slot, end, lineup, first_reaching, is_removed).size
  }
}

// Keeping count of values.

// Whether all that has changed is that some windows were reported, and closed.
spec fn has_closed_reported(
  sizes: Scoreboard,
  old_sizes: Scoreboard,
  variety: Variety,
  old_variety: Variety,
) -> Bool {
  variety.has_windows_of(old_variety)
    and variety.is_removed == old_variety.is_removed
    and sizes.slot_count() == old_sizes.slot_count()
    and every slot in 0..sizes.slot_count() {
      was_reported = old_variety.is_reported.get(slot) == true
      is_now = variety.is_reported.get(slot) == true
      (is_now or not was_reported)
        and sizes.score(slot) == old_sizes.score(slot)
        and sizes.rank(slot)
          == if is_now and not was_reported { none } else { old_sizes.rank(slot) }
    }
}

proof fn open_window_is_varied(windows: Windows, slot: Int) {
  require 0 <= slot < windows.lineup.size, windows.sizes.rank(slot) is not none

  spec members = left_in_window(
    windows.lineup[slot..],
    windows.lineup[slot],
    windows.events,
    windows.way,
    windows.is_removed,
  )
  claim is_varied(members, windows.events, windows.way)

  if windows.way.counted is some(counted) {
    values = values_at(members, windows.events, counted.name)
    prove members.has(windows.lineup[slot])
    prove different(values).has(values[0])
    if windows.variety is some(variety) {
      prove every value in variety.values_of(slot) { values.has(value) }
      pigeonhole(variety.values_of(slot), value => value, different(values))
    }
  }
}

// A group's values are all in its oldest member's window, so that hasn't been closed as short.
proof fn window_of_group_is_open(windows: Windows, members: [Int], oldest: Int) {
  require is_free_group(members, windows.events, windows.way, windows.is_removed)
  require 0 <= oldest < windows.lineup.size, members.has(windows.lineup[oldest])
  require every position in members {
    windows.lineup.has(position) and windows.lineup[oldest] <= position
  }

  claim not is_reported(windows.variety, oldest)

  if windows.variety is some(variety) and windows.way.counted is some(counted) {
    values = values_at(members, windows.events, counted.name)
    prove every value in values { variety.values_of(oldest).has(value) }
    pigeonhole(different(values), value => value, variety.values_of(oldest))
  }
}

proof fn least_member(members: [Int]) {
  require members.size > 0
  claim any least in members {
    every position in members { least <= position }
  }

  if members.size > 1 { least_member(members[1..]) }
}

// A group is part of what's left in its oldest member's window.
proof fn group_fits_window(
  members: [Int],
  oldest: Int,
  lineup: [Int],
  first_reaching: [Int],
  events: [Event],
  way: Way,
  is_removed: [Bool],
) {
  require is_laid_out(lineup, first_reaching, events, way),
    is_free_group(members, events, way, is_removed)
  require 0 <= oldest < lineup.size, members.has(lineup[oldest])
  require every position in members { lineup.has(position) and lineup[oldest] <= position }
  claim members.size
    <= 1 + later_slots(oldest, lineup.size, lineup, first_reaching, is_removed).size

  later = later_slots(oldest, lineup.size, lineup, first_reaching, is_removed)
  window = [lineup[oldest]] + later.map(slot => lineup[slot])
  prove every slot, position in lineup {
    if members.has(position) { slot == oldest or later.has(slot) }
  }

  pigeonhole(members, position => position, window)
}

proof fn groups_fit_windows(windows: Windows) {
  claim every rival: Rival {
    if is_free_group(rival.members, windows.events, windows.way, windows.is_removed) {
      any slot, oldest in windows.lineup {
        windows.sizes.rank(slot) == oldest
          and windows.sizes.score(slot) >= rival.members.size
          and every position in rival.members { oldest <= position }
      }
    }
  } by {
    least_member(rival.members)
    prove every slot, oldest in windows.lineup {
      if rival.members.has(oldest) and every position in rival.members { oldest <= position } {
        windows.sizes.score(slot) >= rival.members.size and not is_reported(windows.variety, slot)
      }
    } by {
      window_of_group_is_open(windows, rival.members, slot)
      group_fits_window(
        rival.members, slot, windows.lineup, windows.first_reaching, windows.events, windows.way,
        windows.is_removed,
      )
    }
  }
}
