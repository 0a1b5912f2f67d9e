// With so few values, ties are common.
type Small = Int where 0 <= it <= 4

test "an empty scoreboard has no leader" { expect Scoreboard.new([]).leader() is none }

test "it agrees with a plain list" (rows: List<(Small, Small)>, picks: List<(u8, u8)>) {
  standings = rows.map(((score, rank)) => Standing { score, rank })
  var board = Scoreboard.new(standings), model: List<Standing?> = standings.map(row => some(row))
  expect board.leader() == plain_leader(model)
  if rows.is_empty() { return }

  for (a, b) in picks {
    slot = Int(a) % rows.size
    lower_from = Int(b) % (slot + 1)
    board.retire(slot, lower_from)
    model[slot] = none
    for at in lower_from..slot {
      if edit model[at] is some(standing) { standing.score -= 1 }
    }

    expect board.leader() == plain_leader(model)
  }
}

fn plain_leader(slots: [Standing?]) -> Standing? {
  running = slots.filter_map(slot => slot)
  running.min_by(standing => (-standing.score, standing.rank))
}
