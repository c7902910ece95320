// Works out which step created each of a tree's mounts. A posted mount's creator is its row.
import big { Nat }
import ./budget { Budget }
import ./lineage { Stamp }
import ./trees { Edge, NodeId, Trees }

// The creator of the mount at `edge`, on one that `parent` created.
fn across(trees: Trees, edge: Edge, parent: Stamp) -> Stamp {
  if parent > edge.stamp { return parent }  // It was copied along with its parent.
  move = trees.nodes[edge.node].shape.moved else return edge.stamp
  if move.stamp == edge.stamp { move.creator } else { edge.stamp }
}

pub fn of(trees: Trees, root: NodeId, address: [Stamp]) -> Stamp {
  var node = root, creator = Stamp(0)
  for stamp in address {
    edge = trees.nodes[node].shape.edge(stamp)
    creator = across(trees, edge, creator)
    node = edge.node
  }

  creator
}

// Counts a tree's mounts by their creators, from the ways that lead from the root to each node.
pub fn count(trees: Trees, root: NodeId, edit budget: Budget) -> Map<Stamp, Nat> {
  var ways = Map<NodeId, Map<Stamp, Nat>>(), made = Map<Stamp, Nat>()
  ways[root] = Map.of_pairs([(Stamp(0), Nat.from_u64(1))])
  for id: NodeId, node in reverse trees.nodes {
    arrivals = ways.swap_remove(id) else continue
    for creator, here in arrivals {
      budget.spend(work: 100 + here.limbs.size * node.count.limbs.size)
      if creator >= node.latest {
        add_to(edit made, creator, here.mul(node.count))
        continue
      }

      size = node.shape.edges.size
      budget.spend(work: size * (200 + here.limbs.size), memory: size * (88 + 8 * here.limbs.size))
      if node.shape.presence is :mounted { add_to(edit made, creator, here) }
      for edge in node.shape.edges {
        add_to(edit ways.get_or_insert(edge.node, Map()), across(trees, edge, creator), here)
      }
    }
  }

  made
}

fn add_to(edit counts: Map<Stamp, Nat>, creator: Stamp, amount: Nat) {
  edit count = counts.get_or_insert(creator, Nat.zero())
  count = count.add(amount)
}
