// Finds the largest group that one way could make, as events are taken away.
//
// Each event opens a window, which holds the events that share its traits and come within the span
// after it. Any group that can't be made larger is what's left of its oldest member's window, so
// it's enough to keep a count for each window. Events are named by their positions in one list,
// which is oldest first.
import ./digests { Event, Way }
import ./scoreboard { Scoreboard, Standing }

// The window that the event at `start` opens, which has `size` events left.
pub data Window { start: Size, size: Int }

pub type Windows {
  // Events that share the way's traits are side by side here, oldest first, so a window is a run of
  // slots. An event that this way could never group has no slot.
  lineup: List<Size>,
  slot_of: List<Size?>,

  // For each slot, this is the first slot whose window reaches it.
  first_reaching: List<Size>,
  sizes: Scoreboard,
}

pub fn Windows.new(events: [read Event], way: Way) -> Windows {
  var lineup = List<Size>(), first_reaching = List<Size>(), sizes = List<Standing>()
  for _, alike in by_shared_values(events, way) {
    if alike.size < way.min_size { continue }
    first_slot = lineup.size
    var first = 0, end = 0
    for at, position in alike {
      time = events[position].at
      while time - events[alike[first]].at > way.span { first += 1 }
      while end < alike.size and events[alike[end]].at - time <= way.span { end += 1 }
      lineup.push(position)
      first_reaching.push(first_slot + first)
      sizes.push(Standing { score: end - at, rank: position })
    }
  }

  var slot_of = List<Size?>.filled(events.size, none)
  for slot, position in lineup { slot_of[position] = slot }
  Windows { lineup, slot_of, first_reaching, sizes: Scoreboard.new(sizes) }
}

// Returns the window with the most events left. Of several, it's the one that starts first.
pub fn Windows.largest(self) -> Window? {
  leader = try @sizes.leader()
  Window { start: leader.rank, size: leader.score }
}

// Returns the window's events, even those that have been removed, and then the rest of the lineup.
pub fn Windows.lineup_from(self, window: Window) -> [Size] {
  slot = @slot_of[window.start] else panic("only an event with a slot opens a window")
  @lineup[slot..]
}

// Closes an event's window, and takes the event out of all the others. Call it once for an event.
pub fn Windows.remove(edit self, position: Size) {
  slot = @slot_of[position] else return
  @sizes.retire(slot, lower_from: @first_reaching[slot])
}

fn by_shared_values(events: [read Event], way: Way) -> Map<List<Str>, List<Size>> {
  var positions = Map<List<Str>, List<Size>>()
  for position, event in events {
    if event.is_urgent { continue }
    values = shared_values(event, way) else continue
    positions.get_or_insert(values, []).push(position)
  }

  positions
}

// Returns none if the event lacks one of the way's traits.
fn shared_values(event: Event, way: Way) -> List<Str>? {
  var values = List<Str>()
  for name in way.shared { values.push(try event.traits.get(name)) }
  values
}
