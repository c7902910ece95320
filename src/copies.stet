// What a bind copies.
import ./budget { Budget }
import ./scripts { Refusal }
import ./trees { Edge, NodeId, Place, Shape, Spot, Trees, holds_at, unbindable_is_exact }

// Returns the tree that a bind of `source` attaches. It has no unbindable mounts.
pub fn of(edit trees: Trees, source: Spot, is_recursive: Bool, edit budget: Budget) -> NodeId {
  claim if succeeds { not trees.nodes[result].has_unbindable }
  claim if succeeds { trees.is_all_bindable(result) } by { unbindable_is_exact(trees, result) }

  if trees.nodes[source.node].shape.is_unbindable { fail Refusal.source_is_unbindable }

  root = trees.place(source.folder, edit budget)
  shape = trees.nodes[source.node].shape
  var edges = List<Edge>()
  if is_recursive {
    budget.spend(work: shape.edges.size * (8 + source.folder.bytes() / 16))
    edges = shape.edges.filter(edge => source.folder.holds(trees.places[edge.place]))
  }

  whole = trees.add(Shape { ..shape, root, edges }, edit budget)
  prune(edit trees, whole, edit budget).node else panic("the source is bindable")
}

// `ends_stack` means that an unbindable mount was in the stack, so all that's above it is left out.
data Pruned { node: NodeId?, ends_stack: Bool }

// Leaves out each unbindable mount, with all that's mounted in it or on it. Those are never copied,
// so this only walks the ways to posted ones and to makes' targets, and needn't remember them.
fn prune(edit trees: Trees, node: NodeId, edit budget: Budget) -> Pruned {
  claim if succeeds { (old trees).nodes.is_prefix_of(trees.nodes) }
  claim if succeeds and result.node is some(kept) {
    Int(kept) < trees.nodes.size and not holds_at(kept, trees.nodes)
  }

  if not trees.nodes[node].has_unbindable { return Pruned { node, ends_stack: false } }

  if trees.nodes[node].shape.is_unbindable { return Pruned { node: none, ends_stack: true } }

  shape = copy trees.nodes[node].shape
  budget.spend(work: 40 * shape.edges.size)
  var edges = List<Edge>(), ended = Set<Place>()
  for edge in shape.edges {
    invariant every each in edges {
      Int(each.node) < trees.nodes.size and not holds_at(each.node, trees.nodes)
    }

    if ended.has(edge.place) { continue }

    // allow(may-not-terminate): a child is older than its parent, and a tree's height is limited.
    pruned = prune(edit trees, edge.node, edit budget)
    if pruned.node is some(kept) { edges.push(Edge { ..edge, node: kept }) }
    if pruned.ends_stack { ended.add(edge.place) }
  }

  ends_stack = ended.has(shape.root)
  Pruned { node: trees.add_if_any(Shape { ..shape, edges }, edit budget), ends_stack }
}
