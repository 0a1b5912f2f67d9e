// Tells which windows have too few different values of a trait, as events are taken away.
//
// Events are named by their slots in a way's lineup. A window loses a value when its last event
// with that value goes. The windows that lose it together are one run of slots, which the event's
// nearest neighbors with that value mark out, so it takes logarithmic time however many there are.
import ./digests { MinSize }
import ./scoreboard { Scoreboard, Standing }

pub type Variety {
  min_values: MinSize,

  // For each slot, this is the first slot whose window reaches it.
  first_reaching: List<Size>,

  // For each slot that's left, these are the nearest ones that are left and have its value.
  previous: List<Size?>,
  next: List<Size?>,

  // A window loses a point for each value that it has, so the one with the fewest leads. Its rank
  // is its slot, and it retires once it's been reported as short.
  scarcity: Scoreboard,
}

internal fn Variety.new(values: [Str], first_reaching: [Size], min_values: MinSize) -> Variety {
  var scarcity =
    Scoreboard.new(List.filled_by(values.size, slot => Standing { score: 0, rank: slot }))
  (previous, next) = link_alike(values)
  for slot, before in previous {
    scarcity.add(first_without(before, first_reaching[slot]), slot + 1, -1)
  }

  Variety { min_values, first_reaching, previous, next, scarcity }
}

// Takes an event out of all the windows that hold it.
internal fn Variety.remove(edit self, slot: Size) {
  before = @previous[slot]
  after = @next[slot]
  first = first_without(before, @first_reaching[slot])
  end = if after is some(later) { min(@first_reaching[later], slot + 1) } else { slot + 1 }
  if first < end { @scarcity.add(first, end, 1) }

  if before is some(earlier) { @next[earlier] = after }
  if after is some(later) { @previous[later] = before }
}

// Returns the slot of a window that has too few values, and that it hasn't returned before.
internal fn Variety.next_short(edit self) -> Size? {
  scarcest = try @scarcity.leader()
  if -scarcest.score >= @min_values { return none }
  @scarcity.retire(scarcest.rank, lower_from: scarcest.rank)
  scarcest.rank
}

// Returns each slot's nearest earlier and later slots that have its value.
fn link_alike(values: [Str]) -> (List<Size?>, List<Size?>) {
  var previous = List<Size?>.filled(values.size, none), next = List<Size?>.filled(values.size, none)
  var last_with = Map<Str, Size>()
  for slot, value in values {
    if last_with.get(value) is some(earlier) {
      previous[slot] = earlier
      next[earlier] = slot
    }

    last_with[value] = slot
  }

  (previous, next)
}

// Returns the first window, from `first` on, that opens too late to hold the earlier slot.
fn first_without(earlier: Size?, first: Size) -> Int {
  if earlier is some(slot) { max(slot + 1, first) } else { first }
}
