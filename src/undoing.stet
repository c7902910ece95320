// Takes back a bind that nothing has touched, wherever its copies are and whatever has happened to
// the other mounts since.
import ./budget { Budget }
import ./lineage { Key }
import ./trees { Edge, NodeId, Shape, Trees }

// Returns a tree like `root` without the mounts that the bind `key` added, when it took the tree
// from `before` to `after`. Returns none if a later step has touched them.
pub fn undo(
  edit trees: Trees,
  root: NodeId,
  key: Key,
  before: NodeId,
  after: NodeId,
  edit budget: Budget,
) -> NodeId? {
  if root == after { return before }

  size = trees.nodes.size
  var undoing = Undoing { key }
  left = undoing.visit(edit trees, root, edit budget) catch Touched(_) { none }

  // If some of its mounts have been unmounted or moved away, too few were found.
  if left is some(node)
      and trees.nodes[node].count.add(trees.nodes[after].count)
        == trees.nodes[root].count.add(trees.nodes[before].count) {
    return node
  }

  trees.truncate(size, edit budget)
  none
}

data Touched {}

type Undoing { key: Key, done: Map<NodeId, NodeId?> = Map() }

// Returns what's left of `node`, which is the node itself if it has none of the bind's mounts.
fn Undoing.visit(edit self, edit trees: Trees, node: NodeId, edit budget: Budget) -> NodeId? {
  if trees.nodes[node].latest < @key { return node }
  if @done.get(node) is some(known) { return known }

  shape = copy trees.nodes[node].shape
  budget.spend(work: 50 + 4 * shape.edges.size)
  var edges = List<Edge>()
  for edge in shape.edges {
    child = trees.nodes[edge.node]
    if edge.key == @key and child.shape.presence is not :unmounted {
      if child.latest > @key { fail Touched {} }  // Something has been mounted in it or on it.
      continue
    }

    // allow(may-not-terminate): a child is older than its parent, and a tree's height is limited.
    left = @visit(edit trees, edge.node, edit budget)
    if edge.key > @key and left != edge.node { fail Touched {} }  // It has been copied or moved.
    if left is some(kept) { edges.push(Edge { ..edge, node: kept }) }
  }

  left = if edges == shape.edges {
    node
  } else {
    trees.add_if_any(Shape { ..shape, edges }, edit budget)
  }

  @done[node] = left
  left
}
