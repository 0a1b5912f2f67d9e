import ./tests/samples { by_actor, edited, urgent }

test "a window counts the events that share its traits, up to the very end of its span" {
  events = [edited("a", 0, "Ann", "x"), edited("b", 4, "Bo", "x"), edited("c", 10, "Ann", "y")]
  expect Windows.new(borrowed(events), by_actor(10m, 1)).largest() == Window { start: 0, size: 2 }
  expect Windows.new(borrowed(events), by_actor(9m, 1)).largest() == Window { start: 0, size: 1 }
}

test "removing an event shrinks the windows that held it, and no others" {
  events = [0, 1, 2, 10, 11].map(at => edited("e{at}", at, "Ann", "x"))
  var windows = Windows.new(borrowed(events), by_actor(5m, 2))
  expect windows.largest() == Window { start: 0, size: 3 }
  windows.remove(1)
  expect windows.largest() == Window { start: 0, size: 2 }
  windows.remove(0)
  expect windows.largest() == Window { start: 3, size: 2 }
  expect windows.lineup_from(Window { start: 3, size: 2 }) == [3, 4]
}

test "an urgent event, or one without the trait, is in no window" {
  events = [urgent(edited("a", 0, "Ann", "x")), Event { id: "b", at: Moment.epoch() }]
  expect Windows.new(borrowed(events), by_actor(5m, 1)).largest() is none
}

fn borrowed(events: [Event]) -> List<read Event> {
  var borrows = List<read Event>()
  for event in events { borrows.push(event) }
  borrows
}
