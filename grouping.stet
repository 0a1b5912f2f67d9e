// Decides which events go together. Events are named by their positions in one list, which is
// oldest first.
import ./digests { Event, Way, may_share }
import ./windows {
  Rival, Window, Windows, are_ascending, is_free_group, is_group, is_in_time_order, is_varied,
  left_in_window, starts_with_window,
}

part proofs/grouping

// The events of one entry, oldest first. `way` is the position of the way that grouped them.
pub data Bundle { way: Size?, members: List<Size> }

// The group that's to be taken next.
data Pick { way: Size, window: Window }

// Takes the largest eligible group until there's none, and leaves the other events alone.
internal fn bundle_all(events: [read Event], ways: [Way]) -> List<Bundle> {
  proved require is_in_time_order(events)
  claim every position in 0..events.size { times_bundled(result, position) == 1 }
  claim every bundle in result { is_allowed(bundle, events, ways) }
  claim is_greedy(result, events, ways)

  var windows = ways.map(way => Windows.new(events, way))
  var bundles = List<Bundle>(), is_placed = List.filled(events.size, false)
  while next_pick(windows, ways) is some(pick) {
    decreases events.size - is_placed.count_of(true)

    // An event is in one bundle once it's placed, and in none before.
    invariant every position in 0..events.size {
      times_bundled(bundles, position) == Int(is_placed[position])
    }

    invariant is_placed.size == events.size and are_up_to_date(windows, events, ways, is_placed)

    // A group that can't be made any more has lost a member to one that was at least as good.
    invariant is_greedy_so_far(bundles, events, ways, is_placed)

    spec was_placed = is_placed
    proof pick_is_best(pick, windows, events, ways, is_placed)
    lineup = windows[pick.way].lineup_from(pick.window)
    members = gather(events, ways[pick.way], lineup, edit is_placed)
    prove members.size == pick.window.size
    remove_all(edit windows, members)
    prove are_up_to_date(windows, events, ways, is_placed)
    prove members[0] == pick.window.start
    proof best_keeps_greedy(
      bundles,
      Bundle { way: pick.way, members },
      pick,
      events,
      ways,
      was_placed,
      is_placed,
    )
    bundles.push(Bundle { way: pick.way, members })
  }

  // No way offers a group any more, so the events that are left can only stand alone.
  proof no_group_is_left(bundles, windows, events, ways, is_placed)
  for position in 0..events.size {
    invariant every other in 0..events.size {
      times_bundled(bundles, other) == Int(is_placed[other] or other < position)
    }

    if not is_placed[position] { bundles.push(Bundle { way: none, members: [position] }) }
  }

  bundles
}

// A later way has to offer a larger group to displace an earlier one's.
fn next_pick(windows: [Windows], ways: [Way]) -> Pick? {
  proved require windows.size == ways.size,
    every way, of_way in windows { identical(of_way.way, ways[way]) }
  claim if result is some(pick) {
    pick.way < ways.size
      and pick.window.size >= ways[pick.way].min_size
      and windows[pick.way].is_open(pick.window)
  }

  claim every way, of_way in windows { outdoes_all(result, way, of_way) }

  var best: Pick? = none
  for way, of_way in windows {
    invariant if best is some(pick) { pick.way < way }

    // The best so far is as good as any group that an earlier way could make.
    invariant every earlier in 0..way { outdoes_all(best, earlier, windows[earlier]) }

    window = of_way.largest() else continue
    if window.size < ways[way].min_size { continue }
    if best is some(rival) and rival.window.size >= window.size { continue }
    best = Pick { way, window }
  }

  best
}

// Places the events of the window that begins the lineup, and returns those that were still free.
fn gather(events: [read Event], way: Way, lineup: [Size], edit is_placed: [Bool]) -> List<Size> {
  proved require is_in_time_order(events),
    starts_with_window(lineup, events, way),
    is_placed.size == events.size
  claim result == left_in_window(lineup, lineup[0], events, way, old is_placed)
  claim is_placed.size == old is_placed.size
  claim is_placed.count_of(true) == (old is_placed).count_of(true) + result.size
  claim every position in 0..is_placed.size {
    Int(is_placed[position]) == Int((old is_placed)[position]) + result.count_of(position)
  }

  claim are_ascending(result, events.size)
  claim every a in result {
    every b in result { may_share(events[a], events[b], way) }
  }

  opener = events[lineup[0]]
  var members = List<Size>()
  for at, position in lineup {
    invariant members == left_in_window(lineup[..at], lineup[0], events, way, old is_placed)
    invariant every earlier in 0..at { may_share(opener, events[lineup[earlier]], way) }
    invariant is_placed.size == events.size and are_ascending(members, events.size)
    invariant every member in members {
      lineup[..at].has(member) and is_in_window(events[member], opener, way)
    }

    invariant is_placed.count_of(true) == (old is_placed).count_of(true) + members.size
    invariant every other in 0..is_placed.size {
      Int(is_placed[other]) == Int((old is_placed)[other]) + members.count_of(other)
    }

    if not is_in_window(events[position], opener, way) {
      proof window_ends(lineup, at, events, way, old is_placed)
      break
    }

    prove may_share(opener, events[position], way)
    prove every member in members { member < position }
    if is_placed[position] { continue }
    is_placed[position] = true
    members.push(position)
  }

  members
}

// Takes the events out of each way's windows.
fn remove_all(edit windows: [Windows], positions: [Size]) {
  proved require positions.all_distinct(position => position)
  proved require every of_way in windows {
    every position in positions { of_way.is_removed.get(position) == false }
  }

  claim windows.size == old windows.size
  claim every way, of_way in windows { has_lost(of_way, (old windows)[way], positions) }

  for way in 0..windows.size {
    invariant every later in way..windows.size { identical(windows[later], (old windows)[later]) }

    edit of_way = windows[way]
    spec before = of_way
    for at, position in positions {
      invariant has_lost(of_way, before, positions[..at])

      of_way.remove(position)
    }
  }
}

// Both events are in the way's lineup, so all that's left to compare is their times and values.
fn is_in_window(event: Event, opener: Event, way: Way) -> Bool {
  0s <= event.at - opener.at <= way.span
    and way.shared.all(name => event.traits.get(name) == opener.traits.get(name))
}

// The claims above are written in these terms.

pub spec fn times_bundled(bundles: [Bundle], position: Int) -> Int {
  bundles.sum(bundle => bundle.members.count_of(position))
}

// A bundle is one event, or a group that its way allows.
pub spec fn is_allowed(bundle: Bundle, events: [read Event], ways: [Way]) -> Bool {
  are_ascending(bundle.members, events.size)
    and if bundle.way is some(way) {
      way < ways.size
        and bundle.members.size >= ways[way].min_size
        and is_varied(bundle.members, events, ways[way])
        and every a in bundle.members {
          every b in bundle.members { may_share(events[a], events[b], ways[way]) }
        }
    } else {
      bundle.members.size == 1
    }
}

// Whether each group that a way allows has a member in a bundle that was rightly taken first.
pub spec fn is_greedy(bundles: [Bundle], events: [Event], ways: [Way]) -> Bool {
  opaque
  every rival: Rival {
    every preference, way in ways {
      if is_group(rival.members, events, way) {
        any bundle in bundles { displaces(bundle, rival.members, preference) }
      }
    }
  }
}

pub spec fn displaces(bundle: Bundle, rival: [Int], preference: Int) -> Bool {
  bundle.way is some(way)
    and bundle.members.size > 0
    and outdoes(bundle.members.size, way, bundle.members[0], rival, preference)
    and any position in bundle.members { rival.has(position) }
}

// Whether a group of this size, way and first member is as good as the rival, or better.
pub spec fn outdoes(size: Int, way: Int, first: Int, rival: [Int], preference: Int) -> Bool {
  if size != rival.size { return size > rival.size }
  if way != preference { return way < preference }
  every position in rival { first <= position }
}
