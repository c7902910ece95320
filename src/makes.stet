// What a make does to the nodes that it names. They only know what they hear and whether they're
// unbindable, so a change of group is left to src/lineage.stet.
import ./budget { Budget }
import ./scripts { Change, Kind }
import ./trees { Node, NodeId, Shape, Trees }

// What recursive makes have turned each node into. It's kept from step to step, so that the copies
// of a tree still share their nodes when each has been changed in the same way.
pub type Rewrites { done: Map<(NodeId, Change), NodeId> = Map() }

pub fn Rewrites.new() -> Rewrites { Rewrites {} }

const entry_bytes = 32

// Returns `node` as a make of this kind leaves it.
pub fn Rewrites.apply(
  edit self,
  edit trees: Trees,
  node: NodeId,
  kind: Kind,
  edit budget: Budget,
) -> NodeId {
  if kind.is_recursive { return @visit(edit trees, node, kind.change, edit budget) }

  budget.spend(work: 20 + trees.nodes[node].shape.edges.size)
  node_for(edit trees, node, changed(trees.nodes[node].shape, kind.change), edit budget)
}

// Call this when the trees forget all but their first `size` nodes.
pub fn Rewrites.truncate(edit self, size: Size, edit budget: Budget) {
  budget.spend(work: 20 * @done.size)
  budget.memory += entry_bytes * @done.count((_, new) => Int(new) >= size)
  @done.retain((_, new) => Int(new) < size)
}

fn Rewrites.visit(
  edit self,
  edit trees: Trees,
  node: NodeId,
  change: Change,
  edit budget: Budget,
) -> NodeId {
  if not may_alter(trees.nodes[node], change) { return node }
  if @done.get((node, change)) is some(known) { return known }

  var shape = changed(trees.nodes[node].shape, change)
  budget.spend(work: 100 + 20 * shape.edges.size, memory: entry_bytes)

  // allow(may-not-terminate): a child is older than its parent, and a tree's height is limited.
  for edit edge in shape.edges {
    edge.node = @visit(edit trees, edge.node, change, edit budget)
  }

  new = node_for(edit trees, node, shape, edit budget)
  @done[(node, change)] = new
  new
}

// Whether the change may alter this node, or one that it leads to.
table may_alter(node: Node, change: Change) -> Bool {
  _ | :shared     => node.has_unbindable
  _ | :slave      => false
  _ | :private    => node.has_unbindable or node.has_hearer
  _ | :unbindable => true
}

// A mount that's made shared or a slave goes on receiving all that it did.
fn changed(take shape: Shape, change: Change) -> Shape {
  // It stays where it is, with all that's in it.
  claim result == Shape { ..old shape, is_unbindable: result.is_unbindable, hears: result.hears }

  claim if change is :private | :unbindable { result.hears is none }
  claim if change is :unbindable and result.presence is :mounted { result.is_unbindable }

  if shape.presence is :unmounted { return shape }

  match change {
    :shared => Shape { ..shape, is_unbindable: false }
    :slave => shape
    :private => Shape { ..shape, is_unbindable: false, hears: none }
    :unbindable => Shape { ..shape, is_unbindable: true, hears: none }
  }
}

fn node_for(edit trees: Trees, node: NodeId, take shape: Shape, edit budget: Budget) -> NodeId {
  if shape == trees.nodes[node].shape { node } else { trees.add(shape, edit budget) }
}
