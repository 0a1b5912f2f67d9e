// Tells which windows have too few different values of a trait, as events are taken away.
//
// Events are named by their slots in a way's lineup. A window loses a value when its last event
// with that value goes. The windows that lose it together are one run of slots, which the event's
// nearest neighbors with that value mark out, so it takes logarithmic time however many there are.
import ./digests { MinSize }
import ./scoreboard { Scoreboard, Standing }

part proofs/variety

pub type Variety {
  pub readonly min_values: MinSize,

  // For each slot, this is the first slot whose window reaches it.
  pub readonly first_reaching: List<Size>,

  // For each slot that's left, these are the nearest ones that are left and have its value.
  previous: List<Size?>,
  next: List<Size?>,

  // A window loses a point for each value that it has, so the one with the fewest leads. Its rank
  // is its slot, and it retires once it's been reported as short.
  scarcity: Scoreboard,

  // The claims need these for each slot. The program doesn't store them.
  pub readonly values: ProofOnly<List<Str>>,
  pub readonly is_removed: ProofOnly<List<Bool>>,
  pub readonly is_reported: ProofOnly<List<Bool>>,
}
  claim @is_removed.size == @values.size and @is_reported.size == @values.size
  claim @first_reaching.size == @values.size and never_moves_back(@first_reaching)
  claim are_linked(@previous, @next, @values, @is_removed)
  // Each window's count is up to date.
  claim is_counted(@scarcity, @values.size, @values, @first_reaching, @is_removed)
  claim is_ranked(@scarcity, @is_reported)
  // Only a window that's short has been reported.
  claim every slot, is_reported in @is_reported {
    not is_reported
      or values_in(slot, @values.size, @values, @first_reaching, @is_removed).size < @min_values
  }

internal fn Variety.new(values: [Str], first_reaching: [Size], min_values: MinSize) -> Variety {
  proved require first_reaching.size == values.size, never_moves_back(first_reaching)
  claim never panics
  claim result.values == values
    and result.first_reaching == first_reaching
    and result.min_values == min_values
  claim not result.is_removed.has(true) and not result.is_reported.has(true)

  spec all_false = values.map(_ => false)
  var scarcity =
    Scoreboard.new(List.filled_by(values.size, slot => Standing { score: 0, rank: slot }))
  (previous, next) = link_alike(values)
  for slot, before in previous {
    invariant is_counted(scarcity, slot, values, first_reaching, all_false)

    proof arrival_is_counted(slot, before, values, first_reaching, all_false)
    scarcity.add(first_without(before, first_reaching[slot]), slot + 1, -1)
  }

  Variety {
    min_values,
    first_reaching,
    previous,
    next,
    scarcity,
    values: proof_only(values),
    is_removed: proof_only(all_false),
    is_reported: proof_only(all_false),
  }
}

// Takes an event out of all the windows that hold it.
internal fn Variety.remove(edit self, slot: Size) {
  proved require slot < @values.size and not @is_removed[slot]
  claim never panics
  claim @has_windows_of(old self) and @is_reported == old @is_reported
  claim @is_removed == (old @is_removed).with_item_at(slot, true)

  before = @previous[slot]
  after = @next[slot]
  first = first_without(before, @first_reaching[slot])
  end = if after is some(later) { min(@first_reaching[later], slot + 1) } else { slot + 1 }
  proof removal_is_counted(slot, before, after, @values, @first_reaching, @is_removed)
  if first < end { @scarcity.add(first, end, 1) }

  if before is some(earlier) { @next[earlier] = after }
  if after is some(later) { @previous[later] = before }
  @is_removed = proof_only(@is_removed.with_item_at(slot, true))
}

// Returns the slot of a window that has too few values, and that it hasn't returned before.
internal fn Variety.next_short(edit self) -> Size? {
  claim never panics
  claim @has_windows_of(old self) and @is_removed == old @is_removed
  claim if result is some(slot) {
    slot < @values.size
      and not (old @is_reported)[slot]
      and @is_reported == (old @is_reported).with_item_at(slot, true)
  } else {
    @is_reported == old @is_reported and @has_reported_all()
  }

  scarcest = try @scarcity.leader()
  if -scarcest.score >= @min_values { return none }
  @scarcity.retire(scarcest.rank)
  @is_reported = proof_only(@is_reported.with_item_at(scarcest.rank, true))
  scarcest.rank
}

// Returns each slot's nearest earlier and later slots that have its value.
fn link_alike(values: [Str]) -> (List<Size?>, List<Size?>) {
  claim are_linked(result.0, result.1, values, values.map(_ => false))

  var previous = List<Size?>.filled(values.size, none), next = List<Size?>.filled(values.size, none)
  var last_with = Map<Str, Size>()
  spec none_removed = values.map(_ => false)
  for slot, value in values {
    invariant every done in 0..slot { is_previous(previous[done], done, values, none_removed) }
    invariant every other in 0..values.size {
      is_next(next[other], other, slot, values, none_removed)
    }

    invariant every key, last in last_with { last < slot and values[last] == key }
    invariant every done in 0..slot { last_with.get(values[done]) is some(last) and done <= last }

    if last_with.get(value) is some(earlier) {
      previous[slot] = earlier
      next[earlier] = slot
    }

    last_with[value] = slot
  }

  (previous, next)
}

// Returns the first window, from `first` on, that opens too late to hold the earlier slot.
fn first_without(earlier: Size?, first: Size) -> Int {
  if earlier is some(slot) { max(slot + 1, first) } else { first }
}

// The claims above are written in these terms.

// Returns the different values of the events that are left in a window.
pub spec fn Variety.values_of(self, opener: Int) -> [Str] {
  values_in(opener, @values.size, @values, @first_reaching, @is_removed)
}

pub spec fn Variety.has_reported_all(self) -> Bool {
  every slot, is_reported in @is_reported { is_reported == (@values_of(slot).size < @min_values) }
}

pub spec fn Variety.has_windows_of(self, other: Variety) -> Bool {
  @values == other.values
    and @first_reaching == other.first_reaching
    and @min_values == other.min_values
}

pub spec fn never_moves_back(first_reaching: [Int]) -> Bool {
  every later, first in first_reaching {
    0 <= first <= later and every earlier in 0..later { first_reaching[earlier] <= first }
  }
}

// Returns the different values that a window holds in the slots before `end`.
pub spec fn values_in(
  opener: Int,
  end: Int,
  values: [Str],
  first_reaching: [Int],
  is_removed: [Bool],
) -> [Str] {
  opaque

  decreases end - opener
  claim result.all_distinct(value => value) and result.size <= max(end - opener, 0)
  claim every slot, value in values {
    if slot < end and holds(opener, slot, first_reaching, is_removed) { result.has(value) }
  }

  claim every value in result {
    any slot, other in values {
      other == value and slot < end and holds(opener, slot, first_reaching, is_removed)
    }
  }

  if end <= opener { return [] }
  before = values_in(opener, end - 1, values, first_reaching, is_removed)
  value = values.get(end - 1) else return before
  if holds(opener, end - 1, first_reaching, is_removed) and not before.has(value) {
    before + [value]
  } else {
    before
  }
}

pub spec fn holds(opener: Int, slot: Int, first_reaching: [Int], is_removed: [Bool]) -> Bool {
  0 <= slot < first_reaching.size
    and first_reaching[slot] <= opener <= slot
    and is_removed.get(slot) == false
}

spec fn is_alike(other: Int, slot: Int, values: [Str], is_removed: [Bool]) -> Bool {
  0 <= other < values.size
    and 0 <= slot < values.size
    and values[other] == values[slot]
    and is_removed.get(other) == false
}

spec fn is_previous(link: Size?, slot: Int, values: [Str], is_removed: [Bool]) -> Bool {
  (if link is some(earlier) {
    earlier < slot and is_alike(earlier, slot, values, is_removed)
  })
    and every other in 0..slot {
      if is_alike(other, slot, values, is_removed) { link is some(earlier) and other <= earlier }
    }
}

// This looks only at the slots before `end`.
spec fn is_next(link: Size?, slot: Int, end: Int, values: [Str], is_removed: [Bool]) -> Bool {
  (if link is some(later) {
    slot < later < end and is_alike(later, slot, values, is_removed)
  })
    and every other in slot + 1..end {
      if is_alike(other, slot, values, is_removed) { link is some(later) and later <= other }
    }
}

spec fn are_linked(previous: [Size?], next: [Size?], values: [Str], is_removed: [Bool]) -> Bool {
  previous.size == values.size and next.size == values.size and every slot in 0..values.size {
    if is_removed.get(slot) == false {
      is_previous(previous[slot], slot, values, is_removed)
        and is_next(next[slot], slot, values.size, values, is_removed)
    }
  }
}

// Whether each window has lost a point for each of its values in the slots before `end`.
spec fn is_counted(
  scarcity: Scoreboard,
  end: Int,
  values: [Str],
  first_reaching: [Int],
  is_removed: [Bool],
) -> Bool {
  scarcity.slot_count() >= values.size and every opener in 0..values.size {
    scarcity.score(opener) == -values_in(opener, end, values, first_reaching, is_removed).size
  }
}

spec fn is_ranked(scarcity: Scoreboard, is_reported: [Bool]) -> Bool {
  every slot in 0..scarcity.slot_count() {
    scarcity.rank(slot) == if is_reported.get(slot) == false { some(slot) } else { none }
  }
}
