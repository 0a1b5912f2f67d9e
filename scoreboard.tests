// With so few values, ties are common.
type Small = Int where 0 <= it <= 4

test "an empty scoreboard has no leader" { expect Scoreboard.new([]).leader() is none }

test "it agrees with a plain list" (rows: List<(Small, Small)>, picks: List<(u8, u8)>) {
  standings = rows.map(((score, rank)) => Standing { score, rank })
  var board = Scoreboard.new(standings), model: List<Standing?> = standings.map(row => some(row))
  expect board.leader() == plain_leader(model)
  if rows.is_empty() { return }

  for (a, b) in picks {
    slot = Int(a) % rows.size
    lower_from = Int(b) % (slot + 1)
    board.retire_and_lower(slot, lower_from)
    model[slot] = none
    for at in lower_from..slot {
      if edit model[at] is some(standing) { standing.score -= 1 }
    }

    expect board.leader() == plain_leader(model)
  }
}

test "retiring a slot changes no other's score" (rows: List<(Small, Small)>, picks: List<u8>) {
  standings = rows.map(((score, rank)) => Standing { score, rank })
  var board = Scoreboard.new(standings), model: List<Standing?> = standings.map(row => some(row))
  if rows.is_empty() { return }

  for pick in picks {
    slot = Int(pick) % rows.size
    board.retire(slot)
    model[slot] = none
    expect board.leader() == plain_leader(model)
  }
}

test "points are added to a run of slots, even one that ends with the last" {
  var board = Scoreboard.new(List.filled_by(4, slot => Standing { score: 0, rank: slot }))
  board.add(1, 3, 1)
  expect board.leader() == Standing { score: 1, rank: 1 }
  board.add(0, 2, -1)
  expect board.leader() == Standing { score: 1, rank: 2 }
  board.add(3, 4, 1)
  board.add(3, 4, 1)
  expect board.leader() == Standing { score: 2, rank: 3 }
}

fn plain_leader(slots: [Standing?]) -> Standing? {
  running = slots.filter_map(slot => slot)
  running.min_by(standing => (-standing.score, standing.rank))
}
