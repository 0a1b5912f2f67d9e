// The terms and lemmas that grouping's proofs use.
part of grouping

spec fn are_up_to_date(
  windows: [Windows],
  events: [Event],
  ways: [Way],
  is_placed: [Bool],
) -> Bool {
  windows.size == ways.size and every way, of_way in windows {
    identical(of_way.events, events)
      and identical(of_way.way, ways[way])
      and of_way.is_removed == is_placed
  }
}

spec fn has_lost(after: Windows, before: Windows, positions: [Int]) -> Bool {
  identical(after.events, before.events)
    and identical(after.way, before.way)
    and after.is_removed.size == before.is_removed.size
    and every position in 0..after.is_removed.size {
      after.is_removed[position] == (before.is_removed[position] or positions.has(position))
    }
}

// Nothing is missed by stopping at the first event that's outside the window.
proof fn window_ends(lineup: [Int], at: Int, events: [Event], way: Way, is_placed: [Bool]) {
  require starts_with_window(lineup, events, way), 0 <= at < lineup.size
  require not may_share(events[lineup[0]], events[lineup[at]], way)
  claim left_in_window(lineup, lineup[0], events, way, is_placed)
    == left_in_window(lineup[..at], lineup[0], events, way, is_placed)
}

spec fn pick_outdoes(pick: Pick, rival: [Int], preference: Int) -> Bool {
  outdoes(pick.window.size, pick.way, pick.window.start, rival, preference)
}

// Whether a pick is as good as every group that one way could still make.
spec fn outdoes_all(best: Pick?, preference: Int, windows: Windows) -> Bool {
  every rival: Rival {
    if is_free_group(rival.members, windows.events, windows.way, windows.is_removed) {
      best is some(pick) and pick_outdoes(pick, rival.members, preference)
    }
  }
}

spec fn is_best(pick: Pick, events: [Event], ways: [Way], is_placed: [Bool]) -> Bool {
  opaque
  every rival: Rival {
    every preference, way in ways {
      if is_free_group(rival.members, events, way, is_placed) {
        pick_outdoes(pick, rival.members, preference)
      }
    }
  }
}

// Whether each group is either still free to be taken, or has rightly lost a member.
spec fn is_greedy_so_far(
  bundles: [Bundle],
  events: [Event],
  ways: [Way],
  is_placed: [Bool],
) -> Bool {
  opaque
  every rival: Rival {
    every preference, way in ways {
      if is_group(rival.members, events, way) {
        is_free_group(rival.members, events, way, is_placed)
          or any bundle in bundles { displaces(bundle, rival.members, preference) }
      }
    }
  }
}

proof fn pick_is_best(
  pick: Pick,
  windows: [Windows],
  events: [Event],
  ways: [Way],
  is_placed: [Bool],
) {
  require are_up_to_date(windows, events, ways, is_placed),
    every way, of_way in windows { outdoes_all(pick, way, of_way) }
  claim is_best(pick, events, ways, is_placed)
}

proof fn best_keeps_greedy(
  bundles: [Bundle],
  taken: Bundle,
  pick: Pick,
  events: [Event],
  ways: [Way],
  was_placed: [Bool],
  is_placed: [Bool],
) {
  // No list is longer, but importers can only assume the claim if this is written out.
  require was_placed.size <= Size.max_items()
  require is_greedy_so_far(bundles, events, ways, was_placed),
    is_best(pick, events, ways, was_placed)
  require taken.way == pick.way,
    taken.members.size == pick.window.size,
    taken.members.first() == pick.window.start
  require is_placed.size == was_placed.size,
    every position, placed in is_placed {
      placed == (was_placed[position] or taken.members.has(position))
    }

  claim is_greedy_so_far(bundles + [taken], events, ways, is_placed)
}

proof fn no_group_is_left(
  bundles: [Bundle],
  windows: [Windows],
  events: [Event],
  ways: [Way],
  is_placed: [Bool],
) {
  require is_greedy_so_far(bundles, events, ways, is_placed),
    are_up_to_date(windows, events, ways, is_placed)
  require every way, of_way in windows { outdoes_all(none, way, of_way) }
  claim is_greedy(bundles, events, ways)
}
