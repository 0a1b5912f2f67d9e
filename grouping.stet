// Decides which events go together. Events are named by their positions in one list, which is
// oldest first.
import ./digests { Event, Way }
import ./windows { Window, Windows }

// The events of one entry, oldest first. `way` is the position of the way that grouped them.
pub data Bundle { way: Size?, members: List<Size> }

// The group that's to be taken next.
data Pick { way: Size, window: Window }

// Takes the largest eligible group until there's none, and leaves the other events alone.
pub fn bundle_all(events: [read Event], ways: [Way]) -> List<Bundle> {
  var windows = ways.map(way => Windows.new(events, way))
  var bundles = List<Bundle>(), is_placed = List.filled(events.size, false)
  while next_pick(windows, ways) is some(pick) {
    lineup = windows[pick.way].lineup_from(pick.window)
    members = gather(events, ways[pick.way], lineup, edit is_placed)
    if members.size != pick.window.size { panic("a window's events were miscounted") }

    for edit of_way in windows {
      for position in members { of_way.remove(position) }
    }

    bundles.push(Bundle { way: pick.way, members })
  }

  for position in 0..events.size {
    if not is_placed[position] { bundles.push(Bundle { way: none, members: [position] }) }
  }

  bundles
}

// A later way has to offer a larger group to displace an earlier one's.
fn next_pick(windows: [Windows], ways: [Way]) -> Pick? {
  var best: Pick? = none
  for way, of_way in windows {
    window = of_way.largest() else continue
    if window.size < ways[way].min_size { continue }
    if best is some(rival) and rival.window.size >= window.size { continue }
    best = Pick { way, window }
  }

  best
}

// Places the events of the window that begins the lineup, and returns those that were still free.
fn gather(events: [read Event], way: Way, lineup: [Size], edit is_placed: [Bool]) -> List<Size> {
  opener = events[lineup[0]]
  var members = List<Size>()
  for position in lineup {
    if not is_in_window(events[position], opener, way) { break }
    if is_placed[position] { continue }
    is_placed[position] = true
    members.push(position)
  }

  members
}

fn is_in_window(event: Event, opener: Event, way: Way) -> Bool {
  not event.is_urgent
    and 0s <= event.at - opener.at <= way.span
    and way.shared.all(
      name => event.traits.has(name) and event.traits.get(name) == opener.traits.get(name)
    )
}
