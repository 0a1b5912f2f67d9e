import random

// Returns all the windows that have fallen short since the last call, in order.
fn Variety.newly_short(edit self) -> List<Size> {
  var slots = List<Size>()
  while @next_short() is some(slot) { slots.push(slot) }
  slots.sorted()
}

test "a window falls short when it loses a value's last event, and is reported once" {
  // Each window holds three slots.
  var variety = Variety.new(["Ann", "Bo", "Bo", "Ann", "Ann"], [0, 0, 0, 1, 2], 2)
  expect variety.newly_short() == [3, 4]
  variety.remove(1)
  expect variety.newly_short().is_empty()
  variety.remove(2)
  expect variety.newly_short() == [0, 1, 2]
}

test "it agrees with counting each window afresh" (seed: u32) {
  var rng = random.new(seed), values = List<Str>(), first_reaching = List<Size>()
  for slot in 0..rng.below(17) {
    values.push(["", "Ann", "Bo", "Cy"][rng.below(4)])
    first_reaching.push(min((first_reaching.last() else 0) + rng.below(3), slot))
  }

  min_values = 1 + rng.below(4)
  var variety = Variety.new(values, first_reaching, min_values), reported = List<Size>()
  slots = List<Size>.filled_by(values.size, slot => slot)
  var left = copy slots
  rng.shuffle(edit left)
  loop {
    reported.append(variety.newly_short())
    expect reported.sorted() == slots.filter(opener => {
      held = left.filter(slot => first_reaching[slot] <= opener <= slot)
      Set.of(held.map(slot => values[slot])).size < min_values
    })

    variety.remove(left.pop() else break)
  }
}
