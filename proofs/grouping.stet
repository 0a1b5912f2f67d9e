// The terms and lemmas that grouping's proofs use.
part of grouping

spec fn are_up_to_date(
  windows: [Windows],
  events: [Event],
  ways: [Way],
  is_placed: [Bool],
) -> Bool {
  windows.size == ways.size and every way, of_way in windows {
    identical(of_way.events, events)
      and identical(of_way.way, ways[way])
      and of_way.is_removed == is_placed
  }
}

spec fn has_lost(after: Windows, before: Windows, positions: [Int]) -> Bool {
  identical(after.events, before.events)
    and identical(after.way, before.way)
    and after.is_removed.size == before.is_removed.size
    and every position in 0..after.is_removed.size {
      after.is_removed[position] == (before.is_removed[position] or positions.has(position))
    }
}

// Nothing is missed by stopping at the first event that's outside the window.
proof fn window_ends(lineup: [Int], at: Int, events: [Event], way: Way, is_placed: [Bool]) {
  require starts_with_window(lineup, events, way), 0 <= at < lineup.size
  require not may_share(events[lineup[0]], events[lineup[at]], way)
  claim left_in_window(lineup, lineup[0], events, way, is_placed)
    == left_in_window(lineup[..at], lineup[0], events, way, is_placed)

  prove every end in at..lineup.size + 1 {
    left_in_window(lineup[..end], lineup[0], events, way, is_placed)
      == left_in_window(lineup[..at], lineup[0], events, way, is_placed)
  }

  prove lineup[..lineup.size] == lineup
}
