// Why an event's two neighbors tell which windows hold no other event with its value.
part of variety

// Whether a window holds a slot, and no earlier one with its value.
spec fn is_first_in(opener: Int, slot: Int, before: Size?, first_reaching: [Int]) -> Bool {
  0 <= slot < first_reaching.size
    and first_reaching[slot] <= opener <= slot
    and if before is some(earlier) { earlier < opener }
}

proof fn arrival_is_counted(
  slot: Int,
  before: Size?,
  values: [Str],
  first_reaching: [Int],
  is_removed: [Bool],
) {
  require first_reaching.size == values.size, never_moves_back(first_reaching)
  require 0 <= slot < values.size,
    is_removed.get(slot) == false,
    is_previous(before, slot, values, is_removed)
  claim every opener in 0..values.size {
    values_in(opener, slot + 1, values, first_reaching, is_removed).size
      == values_in(opener, slot, values, first_reaching, is_removed).size
        + Int(is_first_in(opener, slot, before, first_reaching))
  }
}

// Two lists without repeats, which differ in at most one value.
proof fn sizes_differ_by(lost: Str, before: [Str], after: [Str]) {
  require before.all_distinct(value => value), after.all_distinct(value => value)
  require every value in after { before.has(value) }
  require every value in before { value == lost or after.has(value) }
  claim after.size == before.size - Int(before.has(lost) and not after.has(lost))

  restored = if before.has(lost) and not after.has(lost) { after + [lost] } else { after }
  pigeonhole(before, value => value, restored)
  pigeonhole(restored, value => value, before)
}

proof fn removal_is_counted(
  slot: Int,
  before: Size?,
  after: Size?,
  values: [Str],
  first_reaching: [Int],
  is_removed: [Bool],
) {
  require first_reaching.size == values.size,
    is_removed.size == values.size,
    never_moves_back(first_reaching)
  require 0 <= slot < values.size, not is_removed[slot]
  require is_previous(before, slot, values, is_removed),
    is_next(after, slot, values.size, values, is_removed)

  spec now_removed = is_removed.with_item_at(slot, true)
  claim every opener in 0..values.size {
    values_in(opener, values.size, values, first_reaching, now_removed).size
      == values_in(opener, values.size, values, first_reaching, is_removed).size - Int(
        is_first_in(opener, slot, before, first_reaching)
          and if after is some(later) { opener < first_reaching[later] }
      )
  } by {
    had = values_in(opener, values.size, values, first_reaching, is_removed)
    has = values_in(opener, values.size, values, first_reaching, now_removed)
    sizes_differ_by(values[slot], had, has)

    // A window is one run of slots, so if it holds another with this value, it holds a neighbor.
    prove if holds(opener, slot, first_reaching, is_removed) {
      has.has(values[slot])
        == ((before is some(earlier) and earlier >= opener)
          or (after is some(later) and first_reaching[later] <= opener))
    }
  }
}
