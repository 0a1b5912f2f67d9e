// Decides which events go together. Events are named by their positions in one list, which is
// oldest first.
import ./digests { Event, Way, may_share }
import ./windows { Window, Windows }

// The events of one entry, oldest first. `way` is the position of the way that grouped them.
pub data Bundle { way: Size?, members: List<Size> }

// The group that's to be taken next.
data Pick { way: Size, window: Window }

// Takes the largest eligible group until there's none, and leaves the other events alone.
pub fn bundle_all(events: [read Event], ways: [Way]) -> List<Bundle> {
  claim every position in 0..events.size { times_bundled(result, position) == 1 }
  claim every bundle in result { is_allowed(bundle, events, ways) }

  var windows = ways.map(way => Windows.new(events, way))
  var bundles = List<Bundle>(), is_placed = List.filled(events.size, false)
  while next_pick(windows, ways) is some(pick) {
    decreases events.size - is_placed.count_of(true)

    // An event is in one bundle once it's placed, and in none before.
    invariant every position in 0..events.size {
      times_bundled(bundles, position) == Int(is_placed[position])
    }

    lineup = windows[pick.way].lineup_from(pick.window)
    members = gather(events, ways[pick.way], lineup, edit is_placed)
    if members.size != pick.window.size { panic("a window's events were miscounted") }

    for edit of_way in windows {
      for position in members { of_way.remove(position) }
    }

    bundles.push(Bundle { way: pick.way, members })
  }

  for position in 0..events.size {
    invariant every other in 0..events.size {
      times_bundled(bundles, other) == Int(is_placed[other] or other < position)
    }

    if not is_placed[position] { bundles.push(Bundle { way: none, members: [position] }) }
  }

  bundles
}

// A later way has to offer a larger group to displace an earlier one's.
fn next_pick(windows: [Windows], ways: [Way]) -> Pick? {
  claim if result is some(pick) {
    pick.way < ways.size and pick.window.size >= ways[pick.way].min_size
  }

  var best: Pick? = none
  for way, of_way in windows {
    window = of_way.largest() else continue
    if window.size < ways[way].min_size { continue }
    if best is some(rival) and rival.window.size >= window.size { continue }
    best = Pick { way, window }
  }

  best
}

// Places the events of the window that begins the lineup, and returns those that were still free.
fn gather(events: [read Event], way: Way, lineup: [Size], edit is_placed: [Bool]) -> List<Size> {
  claim is_placed.size == old is_placed.size
  claim is_placed.count_of(true) == (old is_placed).count_of(true) + result.size
  claim every position in 0..is_placed.size {
    Int(is_placed[position]) == Int((old is_placed)[position]) + result.count_of(position)
  }

  claim every position in result { position < events.size }
  claim every a in result {
    every b in result { may_share(events[a], events[b], way) }
  }

  opener = events[lineup[0]]
  var members = List<Size>()
  for position in lineup {
    if not is_in_window(events[position], opener, way) { break }
    if is_placed[position] { continue }
    is_placed[position] = true
    members.push(position)
  }

  members
}

fn is_in_window(event: Event, opener: Event, way: Way) -> Bool {
  not event.is_urgent
    and 0s <= event.at - opener.at <= way.span
    and way.shared.all(
      name => event.traits.has(name) and event.traits.get(name) == opener.traits.get(name)
    )
}

// The claims above are written in these terms.

pub spec fn times_bundled(bundles: [Bundle], position: Int) -> Int {
  bundles.sum(bundle => bundle.members.count_of(position))
}

// A bundle is one event, or a group that its way allows.
pub spec fn is_allowed(bundle: Bundle, events: [read Event], ways: [Way]) -> Bool {
  (every position in bundle.members { position < events.size })
    and if bundle.way is some(way) {
      way < ways.size and bundle.members.size >= ways[way].min_size and every a in bundle.members {
        every b in bundle.members { may_share(events[a], events[b], ways[way]) }
      }
    } else {
      bundle.members.size == 1
    }
}
