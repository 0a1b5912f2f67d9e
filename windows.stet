// Finds the largest group that one way could make, as events are taken away.
//
// Each event opens a window, which holds the events that share its traits and come within the span
// after it. Any group that can't be made larger is what's left of its oldest member's window, so
// it's enough to keep a count for each window. Events are named by their positions in one list,
// which is oldest first.
//
// A window never gains a value of the way's counted trait, so one that has too few is closed for
// good. Its events stay in any other windows that hold them.
import ./digests { Event, Span, Way, different, may_share }
import ./scoreboard { Scoreboard, Standing, passes }
import ./tallies { counted_value, values_at }
import ./variety { Variety, never_moves_back }

part proofs/windows

// The window that the event at `start` opens, which has `size` events left.
pub data Window { start: Size, size: Int }

pub type Windows {
  // Events that share the way's traits are side by side here, oldest first, so a window is a run of
  // slots. An event that this way could never group has no slot.
  lineup: List<Size>,
  slot_of: List<Size?>,

  // For each slot, this is the first slot whose window reaches it.
  first_reaching: List<Size>,
  sizes: Scoreboard,

  // This is none unless the way asks for several values.
  variety: Variety?,

  // The claims need to know what these are the windows of. The program doesn't store it.
  pub readonly events: ProofOnly<List<Event>>,
  pub readonly way: ProofOnly<Way>,
  pub readonly is_removed: ProofOnly<List<Bool>>,
}
  claim @slot_of.size == @events.size and @is_removed.size == @events.size
  claim @first_reaching.size == @lineup.size and @sizes.slot_count() >= @lineup.size
  claim are_inverse(@lineup, @slot_of)
  // A window's slots are just the later events that may share a group with its opener.
  claim is_laid_out(@lineup, @first_reaching, @events, @way)
  // No event that could be grouped is left without a slot.
  claim has_all_groups(@lineup, @events, @way)
  // Each window's count is up to date.
  claim is_scored(@sizes, @variety, @lineup, @first_reaching, @is_removed)
  // So are its values, and it's been closed for them just if it has too few.
  claim tracks_values(@variety, @lineup, @first_reaching, @events, @way, @is_removed)
  claim if @variety is some(variety) { variety.has_reported_all() }

internal fn Windows.new(events: [read Event], way: Way) -> Windows {
  proved require is_in_time_order(events)
  claim identical(result.events, events) and identical(result.way, way)
  claim every is_removed in result.is_removed { not is_removed }

  var lineup = List<Size>(), first_reaching = List<Size>(), sizes = List<Standing>()
  runs = by_shared_values(events, way)
  for values, alike in runs {
    invariant is_laid_out(lineup, first_reaching, events, way)
    invariant are_full_sizes(sizes, lineup, first_reaching)
    invariant every position in lineup { position < events.size }
    invariant every key, run in runs {
      every position in run {
        lineup.has(position) == (run.size >= way.min_size and not _rest.has(key))
      }
    }

    if alike.size < way.min_size { continue }
    prove is_run(alike, values, events, way)
    prove every position in lineup { not alike.has(position) }
    spec old_lineup = lineup
    spec old_reaching = first_reaching
    spec old_sizes = sizes
    measure_run(events, way.span, alike, edit first_reaching, edit sizes)
    lineup.extend(alike)
    proof run_is_laid_out(old_lineup, old_reaching, first_reaching, alike, values, events, way)
    proof run_has_full_sizes(
      old_lineup, old_reaching, first_reaching, old_sizes, sizes, alike, events, way.span,
    )
    prove every key, run in runs {
      every position in run { alike.has(position) == (key == values) }
    } by {
      runs_are_apart(runs, events, way)
    }
  }

  proof all_groups_are_in(lineup, runs, events, way)
  proof slots_differ(lineup, first_reaching, events, way)
  slot_of = slots_by_position(lineup, events.size)
  var scoreboard = Scoreboard.new(sizes), variety = variety_of(events, way, lineup, first_reaching)
  spec none_removed = events.map(_ => false)
  proof first_scores(scoreboard, variety, sizes, lineup, first_reaching, none_removed)
  if edit variety is some(of_values) { close_short(edit scoreboard, edit of_values) }
  Windows {
    lineup,
    slot_of,
    first_reaching,
    sizes: scoreboard,
    variety,
    events: proof_only(events),
    way: proof_only(way),
    is_removed: proof_only(none_removed),
  }
}

// Returns the open window with the most events left. Of several, it's the one that starts first.
internal fn Windows.largest(self) -> Window? {
  claim never panics
  claim if result is some(window) { @is_open(window) }

  // No group of the events that are left is larger, or as large with an earlier member.
  claim every rival: Rival {
    if is_free_group(rival.members, @events, @way, @is_removed) {
      result is some(window) and every position in rival.members {
        not passes(rival.members.size, position, window.size, window.start)
      }
    }
  }

  proof groups_fit_windows(self)
  leader = try @sizes.leader()
  Window { start: leader.rank, size: leader.score }
}

// Returns the window's events, even those that have been removed, and then the later slots' events.
internal fn Windows.lineup_from(self, window: Window) -> [Size] {
  proved require @is_open(window)
  claim never panics
  claim starts_with_window(result, @events, @way) and result[0] == window.start
  claim window.size == left_in_window(result, window.start, @events, @way, @is_removed).size
  claim is_varied(left_in_window(result, window.start, @events, @way, @is_removed), @events, @way)

  slot = @slot_of[window.start] else panic("only an event with a slot opens a window")
  proof window_is_counted(@lineup, @first_reaching, @events, @way, @is_removed, slot)
  proof open_window_is_varied(self, slot)
  @lineup[slot..]
}

// Closes an event's window, and takes the event out of all the others.
internal fn Windows.remove(edit self, position: Size) {
  proved require position < @is_removed.size and not @is_removed[position]
  claim never panics
  claim identical(@events, old @events) and identical(@way, old @way)
  claim @is_removed == (old @is_removed).with_item_at(position, true)

  spec is_removed = @is_removed.with_item_at(position, true)
  if @slot_of[position] is some(slot) {
    @sizes.retire_and_lower(slot, lower_from: @first_reaching[slot])
    if edit @variety is some(variety) {
      variety.remove(slot)
      close_short(edit @sizes, edit variety)
    }
  }

  proof removal_is_counted(@lineup, @slot_of, @first_reaching, @is_removed, position)
  @is_removed = proof_only(is_removed)
}

fn variety_of(events: [read Event], way: Way, lineup: [Size], first_reaching: [Size]) -> Variety? {
  proved require is_laid_out(lineup, first_reaching, events, way)
  claim never panics
  claim tracks_values(result, lineup, first_reaching, events, way, events.map(_ => false))
  claim if result is some(variety) { not variety.is_reported.has(true) }

  counted = try way.counted
  if counted.min_values == 1 { return none }
  values = lineup.map(position => counted_value(events[position], counted.name))
  Variety.new(values, first_reaching, counted.min_values)
}

// Closes each window that has too few values.
fn close_short(edit sizes: Scoreboard, edit variety: Variety) {
  proved require variety.values.size <= sizes.slot_count()
  claim never panics
  claim has_closed_reported(sizes, old sizes, variety, old variety) and variety.has_reported_all()

  while variety.next_short() is some(slot) {
    decreases variety.is_reported.count_of(false)

    sizes.retire(slot)
  }
}

// For each of a run of alike events, adds the first slot that reaches it, and its window's size.
fn measure_run(
  events: [read Event],
  span: Span,
  alike: [Size],
  edit first_reaching: List<Size>,
  edit sizes: List<Standing>,
) {
  proved require is_in_time_order(events), are_ascending(alike, events.size)
  claim (old first_reaching).is_prefix_of(first_reaching)
    and first_reaching.size == old first_reaching.size + alike.size
  claim (old sizes).is_prefix_of(sizes) and sizes.size == old sizes.size + alike.size
  claim every at in 0..alike.size {
    is_first_reaching(
      first_reaching[old first_reaching.size + at] - old first_reaching.size,
      at,
      alike,
      events,
      span,
    )
  }

  claim every at in 0..alike.size {
    is_full_size(sizes[old sizes.size + at], at, alike, events, span)
  }

  first_slot = first_reaching.size
  var first = 0, end = 0
  for at, position in alike {
    invariant (old first_reaching).is_prefix_of(first_reaching)
      and first_reaching.size == first_slot + at
    invariant (old sizes).is_prefix_of(sizes) and sizes.size == old sizes.size + at
    invariant every done in 0..at {
      is_first_reaching(first_reaching[first_slot + done] - first_slot, done, alike, events, span)
    }

    // Neither end of the window ever has to move back.
    invariant first == 0 or at == alike.size or not reaches(first - 1, at, alike, events, span)
    invariant end == 0 or at == alike.size or reaches(at, end - 1, alike, events, span)

    time = events[position].at
    while time - events[alike[first]].at > span {
      invariant 0 <= first <= at and (first == 0 or not reaches(first - 1, at, alike, events, span))

      first += 1
    }

    while end < alike.size and events[alike[end]].at - time <= span {
      invariant at <= end <= alike.size and (end == 0 or reaches(at, end - 1, alike, events, span))

      end += 1
    }

    first_reaching.push(first_slot + first)
    sizes.push(Standing { score: end - at, rank: position })
  }
}

fn slots_by_position(lineup: [Size], event_count: Size) -> List<Size?> {
  proved require lineup.all_distinct(position => position),
    every position in lineup { position < event_count }
  claim result.size == event_count and are_inverse(lineup, result)

  var slot_of = List<Size?>.filled(event_count, none)
  for slot, position in lineup { slot_of[position] = slot }
  slot_of
}

fn by_shared_values(events: [read Event], way: Way) -> Map<List<Str>, List<Size>> {
  claim are_runs(result, events, way, events.size)

  var positions = Map<List<Str>, List<Size>>()
  for position, event in events {
    invariant are_runs(positions, events, way, position)

    values = grouping_values(event, way) else continue
    positions.get_or_insert(values, []).push(position)
  }

  positions
}

// Returns the event's values of the way's shared traits, or none if the way could never group it.
fn grouping_values(event: Event, way: Way) -> List<Str>? {
  claim (result is not none) == can_group(event, way)
  claim if result is some(values) { values == values_of(event, way) }

  if event.is_urgent { return none }
  if way.counted is some(counted) and not event.traits.has(counted.name) { return none }

  var values = List<Str>()
  for name in way.shared { values.push(try event.traits.get(name)) }
  values
}

// The claims above are written in these terms.

// Any events at all, for a claim about every group that could be made.
pub spec data Rival { members: List<Int> }

pub spec fn is_in_time_order(events: [Event]) -> Bool {
  every later in 0..events.size {
    every earlier in 0..later { events[earlier].at <= events[later].at }
  }
}

// Whether these are positions below `end`, in order and with none twice.
pub spec fn are_ascending(positions: [Int], end: Int) -> Bool {
  every later, position in positions {
    0 <= position < end and every earlier in 0..later { positions[earlier] < position }
  }
}

// Whether a way could have this event in any group at all.
spec fn can_group(event: Event, way: Way) -> Bool {
  not event.is_urgent
    and (if way.counted is some(counted) { event.traits.has(counted.name) })
    and every name in way.shared { event.traits.has(name) }
}

// Whether a way allows these events as a group.
pub spec fn is_group(members: [Int], events: [Event], way: Way) -> Bool {
  members.size >= way.min_size
    and members.all_distinct(position => position)
    and (every position in members { 0 <= position < events.size })
    and is_varied(members, events, way)
    and every a in members {
      every b in members { may_share(events[a], events[b], way) }
    }
}

// Whether these events have as many different values as the way asks for.
pub spec fn is_varied(members: [Int], events: [Event], way: Way) -> Bool {
  opaque
  if way.counted is some(counted) {
    different(values_at(members, events, counted.name)).size >= counted.min_values
  }
}

pub spec fn is_free_group(members: [Int], events: [Event], way: Way, is_removed: [Bool]) -> Bool {
  is_group(members, events, way) and every position in members { is_removed.get(position) == false }
}

// Whether a window hasn't been closed, and has that size now.
pub spec fn Windows.is_open(self, window: Window) -> Bool {
  window.start < @slot_of.size
    and @is_removed.get(window.start) == false
    and @slot_of[window.start] is some(slot)
    and @sizes.rank(slot) == window.start
    and @sizes.score(slot) == window.size
}

// Whether the way could group each of the events, and those that may share a group with the first
// all come before the others, in order.
pub spec fn starts_with_window(lineup: [Int], events: [Event], way: Way) -> Bool {
  lineup.size > 0
    and (every position in lineup {
      0 <= position < events.size and can_group(events[position], way)
    })
    and every later in 0..lineup.size {
      if may_share(events[lineup[0]], events[lineup[later]], way) {
        every earlier in 0..later {
          lineup[earlier] < lineup[later]
            and may_share(events[lineup[0]], events[lineup[earlier]], way)
        }
      }
    }
}

// The events in a lineup that may share a group with the opener, and haven't been removed.
pub spec fn left_in_window(
  lineup: [Int],
  opener: Int,
  events: [Event],
  way: Way,
  is_removed: [Bool],
) -> [Int] {
  lineup.filter(position => is_left(position, opener, events, way, is_removed))
}

spec fn is_left(position: Int, opener: Int, events: [Event], way: Way, is_removed: [Bool]) -> Bool {
  0 <= position < events.size
    and 0 <= opener < events.size
    and is_removed.get(position) == false
    and may_share(events[opener], events[position], way)
}

// Whether two events may share a group just if the earlier slot's window reaches the later slot.
spec fn is_laid_out(lineup: [Int], first_reaching: [Int], events: [Event], way: Way) -> Bool {
  first_reaching.size == lineup.size
    and (every position in lineup { 0 <= position < events.size })
    and every later in 0..lineup.size {
      0 <= first_reaching[later] <= later and every slot in 0..later + 1 {
        first_reaching[slot] <= first_reaching[later]
          and may_share(events[lineup[slot]], events[lineup[later]], way)
            == (first_reaching[later] <= slot)
          and if first_reaching[later] <= slot < later { lineup[slot] < lineup[later] }
      }
    }
}

spec fn are_inverse(lineup: [Int], slot_of: [Size?]) -> Bool {
  (every slot, position in lineup { 0 <= position < slot_of.size and slot_of[position] == slot })
    and every position in 0..slot_of.size {
      if slot_of[position] is some(slot) { slot < lineup.size and lineup[slot] == position }
    }
}

// Whether the events that were left out of the lineup could be in no group.
spec fn has_all_groups(lineup: [Int], events: [Event], way: Way) -> Bool {
  every rival: Rival {
    if is_group(rival.members, events, way) {
      every position in rival.members { lineup.has(position) }
    }
  }
}

// The slots after this one, and before `end`, that its window reaches and whose events are left.
spec fn later_slots(
  slot: Int,
  end: Int,
  lineup: [Int],
  first_reaching: [Int],
  is_removed: [Bool],
) -> [Int] {
  decreases end - slot
  claim every later in result { slot < later < end }
  claim every later in slot + 1..end {
    result.has(later) == counts_for(slot, later, lineup, first_reaching, is_removed)
  }

  if end <= slot + 1 { return [] }
  before = later_slots(slot, end - 1, lineup, first_reaching, is_removed)
  if counts_for(slot, end - 1, lineup, first_reaching, is_removed) {
    before + [end - 1]
  } else {
    before
  }
}

spec fn counts_for(
  slot: Int,
  later: Int,
  lineup: [Int],
  first_reaching: [Int],
  is_removed: [Bool],
) -> Bool {
  0 <= later < lineup.size
    and later < first_reaching.size
    and first_reaching[later] <= slot
    and is_removed.get(lineup[later]) == false
}

// Whether each slot's score counts its own event, and the later ones that are left in its window.
spec fn is_scored(
  sizes: Scoreboard,
  variety: Variety?,
  lineup: [Int],
  first_reaching: [Int],
  is_removed: [Bool],
) -> Bool {
  (every slot in lineup.size..sizes.slot_count() { sizes.rank(slot) is none })
    and (every slot, position in lineup {
      sizes.rank(slot)
        == if is_removed.get(position) == false and not is_reported(variety, slot) {
          some(position)
        } else {
          none
        }
    })
    and every slot in 0..lineup.size {
      sizes.score(slot)
        == 1 + later_slots(slot, lineup.size, lineup, first_reaching, is_removed).size
    }
}

spec fn is_reported(variety: Variety?, slot: Int) -> Bool {
  variety is some(of_values) and of_values.is_reported.get(slot) == true
}

// Whether the variety is that of this lineup, or else any one event has enough values.
spec fn tracks_values(
  variety: Variety?,
  lineup: [Int],
  first_reaching: [Int],
  events: [Event],
  way: Way,
  is_removed: [Bool],
) -> Bool {
  of_values = variety else return if way.counted is some(counted) { counted.min_values == 1 }
  way.counted is some(counted)
    and of_values.min_values == counted.min_values
    and of_values.first_reaching == first_reaching
    and of_values.values == values_at(lineup, events, counted.name)
    and every slot, position in lineup {
      of_values.is_removed.get(slot) == is_removed.get(position)
    }
}
