// A row of scores that always knows its highest, while whole runs of them are lowered.
//
// It's a segment tree over the differences between neighboring scores. Lowering a run changes only
// the differences at its two ends, so it takes logarithmic time however long the run is.

// Of two equal scores, the one with the lower rank leads.
pub data Standing { score: Int, rank: Size }

// A node covers a run of slots, and measures their scores from the slot just before that run.
// `rise` is the last one's score, and `leader` is none if they have all retired.
type Node { rise: Int = 0, leader: Standing? = none }

// Node 1 is the root, and node n's children are 2n and 2n + 1. The second half are the leaves.
pub type Scoreboard { nodes: List<Node> }

// Makes a slot for each standing.
pub fn Scoreboard.new(standings: [Standing]) -> Scoreboard {
  var leaf_count = 1
  while leaf_count < standings.size { leaf_count *= 2 }

  var nodes = List.filled(2 * leaf_count, Node {}), previous = 0
  for slot, standing in standings {
    rise = standing.score - previous
    nodes[leaf_count + slot] = Node { rise, leader: Standing { score: rise, rank: standing.rank } }
    previous = standing.score
  }

  for at in reverse 1..leaf_count { nodes[at] = joined(nodes[2 * at], nodes[2 * at + 1]) }
  Scoreboard { nodes }
}

// Returns the best standing among the slots that haven't retired.
pub fn Scoreboard.leader(self) -> Standing? { @nodes[1].leader }

// Takes a slot out of the running, and takes a point from each slot in `lower_from..slot`.
pub fn Scoreboard.retire(edit self, slot: Size, lower_from: Size) {
  require lower_from <= slot

  @nodes[@nodes.size / 2 + slot].leader = none
  @add_from(lower_from, -1)
  @add_from(slot, 1)
}

// Adds points to a slot, and to all those after it.
fn Scoreboard.add_from(edit self, slot: Size, points: Int) {
  var at = @nodes.size / 2 + slot
  @nodes[at].rise += points
  if edit @nodes[at].leader is some(leader) { leader.score += points }

  while at > 1 {
    at /= 2
    @nodes[at] = joined(@nodes[2 * at], @nodes[2 * at + 1])
  }
}

fn joined(left: Node, right: Node) -> Node {
  rise = left.rise + right.rise
  best = right.leader else return Node { rise, leader: left.leader }
  challenger = Standing { score: left.rise + best.score, rank: best.rank }
  holds = left.leader is some(leader) and leads(leader, challenger)
  Node { rise, leader: if holds { left.leader } else { challenger } }
}

fn leads(a: Standing, b: Standing) -> Bool {
  a.score > b.score or (a.score == b.score and a.rank < b.rank)
}
