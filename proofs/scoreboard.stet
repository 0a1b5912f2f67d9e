// Why the root of the tree holds the leader: if each node is the join of its children, then each
// sums up the run of slots below it.
part of scoreboard

// The leaf that a new scoreboard has for a slot.
spec fn is_first_leaf(leaf: Node, standings: [Standing], slot: Int) -> Bool {
  if not (0 <= slot < standings.size) { return leaf.rise == 0 and leaf.leader is none }
  leaf.rise == standings[slot].score - (if slot == 0 { 0 } else { standings[slot - 1].score })
    and leaf.leader is some(leader)
    and leader.score == leaf.rise
    and leader.rank == standings[slot].rank
}

// The slots below a node are `first_slot..=last_slot`.
spec fn first_slot(leaf_count: Int, at: Int) -> Int {
  decreases leaf_count - at

  if 1 <= at < leaf_count { first_slot(leaf_count, 2 * at) } else { at - leaf_count }
}

spec fn last_slot(leaf_count: Int, at: Int) -> Int {
  decreases leaf_count - at

  if 1 <= at < leaf_count { last_slot(leaf_count, 2 * at + 1) } else { at - leaf_count }
}

// Two nodes of one level have their slots side by side. Each level starts at a power of two.
proof fn neighbors_meet(leaf_count: Int, at: Int) {
  require is_power_of_two(leaf_count), at >= 1, not is_power_of_two(at + 1)
  decreases leaf_count - at
  claim last_slot(leaf_count, at) + 1 == first_slot(leaf_count, at + 1)

  if at < leaf_count { neighbors_meet(leaf_count, 2 * at + 1) }
}

proof fn powers_double(small: Int, large: Int) {
  require is_power_of_two(small), is_power_of_two(large), small < large
  claim 2 * small <= large

  if small > 1 { powers_double(small / 2, large / 2) }
}

// The level that starts at this node covers all the slots.
proof fn level_covers_all(leaf_count: Int, start: Int) {
  require is_power_of_two(leaf_count), is_power_of_two(start), start <= leaf_count
  decreases leaf_count - start
  claim first_slot(leaf_count, start) == 0
    and last_slot(leaf_count, 2 * start - 1) == leaf_count - 1

  if start < leaf_count {
    powers_double(start, leaf_count)
    level_covers_all(leaf_count, 2 * start)
  }
}

// Whether a node is right about the slots in `first..=last`.
spec fn sums_up(node: Node, leaves: [Node], first: Int, last: Int) -> Bool {
  base = score_in(leaves, first - 1)
  0 <= first <= last < leaves.size
    and node.rise == score_in(leaves, last) - base
    and (every slot in first..last + 1 {
      if rank_in(leaves, slot) is some(rank) {
        node.leader is some(best)
          and not passes(score_in(leaves, slot), rank, base + best.score, best.rank)
      }
    })
    and if node.leader is some(best) {
      any slot in first..last + 1 {
        score_in(leaves, slot) == base + best.score and rank_in(leaves, slot) == best.rank
      }
    }
}

proof fn node_is_right(nodes: [Node], at: Int) {
  require has_leaves(nodes), 1 <= at < nodes.size, is_joined_from(nodes, at)
  decreases nodes.size - at
  claim sums_up(
    nodes[at],
    leaves_of(nodes),
    first_slot(nodes.size / 2, at),
    last_slot(nodes.size / 2, at),
  )

  leaf_count = nodes.size / 2
  if at < leaf_count {
    node_is_right(nodes, 2 * at)
    node_is_right(nodes, 2 * at + 1)
    neighbors_meet(leaf_count, 2 * at)
  }
}

proof fn root_is_right(nodes: [Node]) {
  require has_leaves(nodes), is_joined_from(nodes, 1)
  claim sums_up(nodes[1], leaves_of(nodes), 0, nodes.size / 2 - 1)

  node_is_right(nodes, 1)
  level_covers_all(nodes.size / 2, 1)
}

// A node only holds differences between scores.
proof fn node_is_small(nodes: [Node], at: Int) {
  require has_leaves(nodes), 1 <= at < nodes.size, is_joined_from(nodes, at)
  require scores_within(leaves_of(nodes), 2 * max_score)
  claim is_small(nodes[at])

  node_is_right(nodes, at)
}

proof fn first_scores(leaves: [Node], standings: [Standing]) {
  require standings.size <= leaves.size,
    every slot, leaf in leaves { is_first_leaf(leaf, standings, slot) }
  require every standing in standings { -max_score <= standing.score <= max_score }
  claim every slot, standing in standings { score_in(leaves, slot) == standing.score }
  claim scores_within(leaves, max_score)
}

// Changing one leaf's rise moves its score, and all those after it.
proof fn scores_shift(before: [Node], after: [Node], slot: Int, points: Int) {
  require before.size == after.size, 0 <= slot
  require every other in 0..after.size {
    after[other].rise == before[other].rise + if other == slot { points } else { 0 }
  }

  claim every other in 0..after.size {
    score_in(after, other) == score_in(before, other) + if other >= slot { points } else { 0 }
  }
}
