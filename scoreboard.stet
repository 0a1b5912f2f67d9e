// A row of scores that always knows its highest, while whole runs of them are moved.
//
// It's a segment tree over the differences between neighboring scores. Moving a run changes only
// the differences at its two ends, so it takes logarithmic time however long the run is.

part proofs/scoreboard

// Of two equal scores, the one with the lower rank leads.
pub data Standing { score: Int, rank: Size }

// Scores stay this close to zero, so that their differences can't overflow.
pub const max_score = 1 << 56

// A node covers a run of slots, and measures their scores from the slot just before that run.
// `rise` is the last one's score, and `leader` is none if they have all retired.
type Node { rise: Int = 0, leader: Standing? = none }

// Node 1 is the root, and node n's children are 2n and 2n + 1. The second half are the leaves.
pub type Scoreboard { nodes: List<Node> }
  // Each node above the leaves is the join of its children.
  claim has_leaves(@nodes) and is_joined_from(@nodes, 1)
  claim scores_within(leaves_of(@nodes), max_score)

// Makes a slot for each standing. It may add slots after those, which have retired already.
internal fn Scoreboard.new(standings: [Standing]) -> Scoreboard {
  proved require every standing in standings { -max_score <= standing.score <= max_score }
  claim never panics
  claim result.slot_count() >= standings.size
  claim every slot, standing in standings {
    result.score(slot) == standing.score and result.rank(slot) == standing.rank
  }

  claim every slot in standings.size..result.slot_count() { result.rank(slot) is none }

  var leaf_count = 1
  while leaf_count < standings.size { leaf_count *= 2 }

  var nodes = List.filled(2 * leaf_count, Node {}), previous = 0
  for slot, standing in standings {
    invariant previous == if slot == 0 { 0 } else { standings[slot - 1].score }

    rise = standing.score - previous
    nodes[leaf_count + slot] = Node { rise, leader: Standing { score: rise, rank: standing.rank } }
    previous = standing.score
  }

  spec leaves = leaves_of(nodes)
  proof first_scores(leaves, standings)
  for at in reverse 1..leaf_count {
    invariant is_joined_from(nodes, at)

    proof {
      node_is_small(nodes, 2 * at)
      node_is_small(nodes, 2 * at + 1)
    }

    nodes[at] = joined(nodes[2 * at], nodes[2 * at + 1])
  }

  Scoreboard { nodes }
}

// Returns the best standing among the slots that haven't retired.
internal fn Scoreboard.leader(self) -> Standing? {
  claim never panics
  claim every slot in 0..@slot_count() {
    if @rank(slot) is some(rank) {
      result is some(best) and not passes(@score(slot), rank, best.score, best.rank)
    }
  }

  claim if result is some(best) {
    any slot in 0..@slot_count() { @score(slot) == best.score and @rank(slot) == best.rank }
  }

  proof root_is_right(@nodes)
  @nodes[1].leader
}

// Takes a slot out of the running. No score changes.
internal fn Scoreboard.retire(edit self, slot: Size) {
  proved require slot < @slot_count()
  claim never panics
  claim @has_retired(slot, old self)
  claim every other in 0..@slot_count() { @score(other) == (old self).score(other) }

  @nodes[@nodes.size / 2 + slot].leader = none

  // Adding nothing still brings the nodes above the slot up to date.
  add_from(edit @nodes, slot, 0)
}

// Retires a slot, and takes a point from each slot in `lower_from..slot`. It's quicker than `add`
// and then `retire`, since it climbs the tree twice and not three times.
internal fn Scoreboard.retire_and_lower(edit self, slot: Size, lower_from: Size) {
  require lower_from <= slot
  proved require slot < @slot_count(),
    every other in lower_from..slot { @score(other) > -max_score }
  claim never panics
  claim @has_retired(slot, old self)
  claim every other in 0..@slot_count() {
    @score(other) == (old self).score(other) - Int(lower_from <= other < slot)
  }

  add_from(edit @nodes, lower_from, -1)
  spec before = @nodes
  @nodes[@nodes.size / 2 + slot].leader = none
  proof scores_shift(leaves_of(before), leaves_of(@nodes), slot, 0)
  add_from(edit @nodes, slot, 1)
}

// Adds points to each slot in `first..end`.
internal fn Scoreboard.add(edit self, first: Size, end: Size, points: Int) {
  proved require first < end <= @slot_count(), -1 <= points <= 1
  proved require every slot in first..end { -max_score <= @score(slot) + points <= max_score }
  claim never panics
  claim @slot_count() == (old self).slot_count()
  claim every slot in 0..@slot_count() {
    @score(slot) == (old self).score(slot) + if first <= slot < end { points } else { 0 }
  }

  claim every slot in 0..@slot_count() { @rank(slot) == (old self).rank(slot) }

  add_from(edit @nodes, first, points)
  if end < @nodes.size / 2 { add_from(edit @nodes, end, -points) }
}

// Adds points to a slot, and to all those after it. It works out each node above that slot afresh.
fn add_from(edit nodes: [Node], slot: Size, points: Int) {
  proved require has_leaves(nodes), slot < nodes.size / 2, -1 <= points <= 1
  proved require is_joined_except(nodes, (nodes.size / 2 + slot) / 2)
  proved require scores_within(leaves_of(nodes), max_score + 1)
  claim never panics
  claim nodes.size == old nodes.size and has_leaves(nodes) and is_joined_from(nodes, 1)
  claim every other in 0..nodes.size / 2 {
    score_in(leaves_of(nodes), other)
      == score_in(leaves_of(old nodes), other) + if other >= slot { points } else { 0 }
  }

  claim every other in 0..nodes.size / 2 {
    rank_in(leaves_of(nodes), other) == rank_in(leaves_of(old nodes), other)
  }

  var at = nodes.size / 2 + slot
  nodes[at].rise += points
  if edit nodes[at].leader is some(leader) { leader.score += points }

  spec leaves = leaves_of(nodes)
  proof scores_shift(leaves_of(old nodes), leaves, slot, points)
  while at > 1 {
    // The climb changes no leaf.
    invariant 1 <= at < nodes.size and nodes.size == old nodes.size and leaves_of(nodes) == leaves
    invariant is_joined_except(nodes, at / 2)

    at /= 2

    // Both children are right by now, so joining them can't overflow.
    proof {
      node_is_small(nodes, 2 * at)
      node_is_small(nodes, 2 * at + 1)
    }

    nodes[at] = joined(nodes[2 * at], nodes[2 * at + 1])
  }
}

fn joined(left: Node, right: Node) -> Node {
  proved require is_small(left), is_small(right)
  claim never panics
  claim is_join(result, left, right)

  rise = left.rise + right.rise
  best = right.leader else return Node { rise, leader: left.leader }
  challenger = Standing { score: left.rise + best.score, rank: best.rank }
  holds = left.leader is some(leader) and leads(leader, challenger)
  Node { rise, leader: if holds { left.leader } else { challenger } }
}

fn leads(a: Standing, b: Standing) -> Bool {
  a.score > b.score or (a.score == b.score and a.rank < b.rank)
}

// The claims above are written in these terms.

pub spec fn Scoreboard.slot_count(self) -> Int { @nodes.size / 2 }

pub spec fn Scoreboard.score(self, slot: Int) -> Int { score_in(leaves_of(@nodes), slot) }

// It's none once the slot has retired.
pub spec fn Scoreboard.rank(self, slot: Int) -> Int? { rank_in(leaves_of(@nodes), slot) }

// Whether this slot has retired, and every other has the rank that it had before.
pub spec fn Scoreboard.has_retired(self, slot: Int, before: Scoreboard) -> Bool {
  @slot_count() == before.slot_count() and every other in 0..@slot_count() {
    @rank(other) == if other == slot { none } else { before.rank(other) }
  }
}

// Whether one score and rank come strictly ahead of another.
pub spec fn passes(score: Int, rank: Int, other_score: Int, other_rank: Int) -> Bool {
  score > other_score or (score == other_score and rank < other_rank)
}

spec fn leaves_of(nodes: [Node]) -> [Node] { nodes[nodes.size / 2..] }

spec fn score_in(leaves: [Node], slot: Int) -> Int {
  if 0 <= slot < leaves.size { score_in(leaves, slot - 1) + leaves[slot].rise } else { 0 }
}

spec fn rank_in(leaves: [Node], slot: Int) -> Int? {
  if 0 <= slot < leaves.size and leaves[slot].leader is some(leader) { leader.rank } else { none }
}

spec fn scores_within(leaves: [Node], bound: Int) -> Bool {
  every slot in 0..leaves.size { -bound <= score_in(leaves, slot) <= bound }
}

spec fn is_power_of_two(n: Int) -> Bool {
  n == 1 or (n > 1 and n % 2 == 0 and is_power_of_two(n / 2))
}

spec fn has_leaves(nodes: [Node]) -> Bool {
  nodes.size >= 2
    and nodes.size % 2 == 0
    and is_power_of_two(nodes.size / 2)
    and every leaf in leaves_of(nodes) {
      if leaf.leader is some(leader) { leader.score == leaf.rise }
    }
}

spec fn is_join(node: Node, left: Node, right: Node) -> Bool {
  if node.rise != left.rise + right.rise { return false }
  best = right.leader else return node.leader == left.leader
  if left.leader is some(held)
      and passes(held.score, held.rank, left.rise + best.score, best.rank) {
    node.leader == left.leader
  } else {
    node.leader is some(leader)
      and leader.score == left.rise + best.score
      and leader.rank == best.rank
  }
}

spec fn is_joined(nodes: [Node], at: Int) -> Bool {
  1 <= at < nodes.size / 2 and is_join(nodes[at], nodes[2 * at], nodes[2 * at + 1])
}

spec fn is_joined_from(nodes: [Node], from: Int) -> Bool {
  every at in from..nodes.size / 2 { is_joined(nodes, at) }
}

spec fn is_joined_except(nodes: [Node], stale: Int) -> Bool {
  every at in 1..nodes.size / 2 { at == stale or is_joined(nodes, at) }
}

spec fn is_small(node: Node) -> Bool {
  node.rise.abs() <= 4 * max_score
    and if node.leader is some(leader) { leader.score.abs() <= 4 * max_score }
}
