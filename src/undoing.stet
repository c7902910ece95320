// Takes back a bind that nothing has touched, wherever its copies are and whatever has happened to
// the other mounts since.
import ./budget { Budget }
import ./lineage { Key }
import ./trees { Edge, NodeId, Shape, Spot, Trees }

// Returns a tree like `root` without the mounts that the bind `key` added, when it took the tree
// from `before` to `after`. Returns none if a later step has touched them.
pub fn undo(
  edit trees: Trees,
  root: NodeId,
  key: Key,
  before: NodeId,
  after: NodeId,
  edit budget: Budget,
) -> NodeId? {
  if root == after { return before }

  size = trees.nodes.size
  var undoing = Undoing { key }
  left = undoing.visit(edit trees, root, edit budget) catch Touched(_) { none }

  // If some of its mounts have been unmounted or moved away, too few were found.
  if left is some(node)
      and trees.nodes[node].count.add(trees.nodes[after].count)
        == trees.nodes[root].count.add(trees.nodes[before].count) {
    return node
  }

  trees.truncate(size, edit budget)
  none
}

// The steps that a make of `target` touches, which are those that put the mounts that it names
// where they are, or put another on one of them. `first` is the first step's key.
pub fn touched_by_make(
  trees: Trees,
  target: Spot,
  is_recursive: Bool,
  first: Key,
  edit budget: Budget,
) -> Set<Key> {
  // A mount was placed by the latest key in its address, so an edge with an earlier one is a copy.
  // For each node, this has the earliest key that placed one of its mounts. Parents are taken
  // first.
  var placed_by = Map.of_pairs([(target.node, max(target.address.max() else 0, first - 1))])
  var touched = Set.of(placed_by.values()), waiting = Heap.of([target.node], (a, b) => a > b)
  while waiting.pop((a, b) => a > b) is some(node) {
    placed = placed_by[node]
    if trees.nodes[node].latest <= placed { continue }

    edges = trees.nodes[node].shape.edges
    budget.spend(work: 100 + 4 * edges.size)
    for edge in edges {
      key = max(placed, edge.key)
      if key > placed { touched.add(key) }
      if not is_recursive or trees.nodes[edge.node].latest <= key { continue }

      budget.spend(work: 50)
      if not placed_by.has(edge.node) { waiting.push(edge.node, (a, b) => a > b) }
      placed_by[edge.node] = min(key, placed_by.get(edge.node) else key)
    }
  }

  budget.spend(work: 20 * touched.size)
  touched
}

data Touched {}

type Undoing { key: Key, done: Map<NodeId, NodeId?> = Map() }

// Returns what's left of `node`, which is the node itself if it has none of the bind's mounts.
fn Undoing.visit(edit self, edit trees: Trees, node: NodeId, edit budget: Budget) -> NodeId? {
  if trees.nodes[node].latest < @key { return node }
  if @done.get(node) is some(known) { return known }

  shape = copy trees.nodes[node].shape
  budget.spend(work: 50 + 4 * shape.edges.size)
  var edges = List<Edge>()
  for edge in shape.edges {
    child = trees.nodes[edge.node]
    if edge.key == @key and child.shape.presence is not :unmounted {
      if child.latest > @key { fail Touched {} }  // Something has been mounted in it or on it.
      continue
    }

    // allow(may-not-terminate): a child is older than its parent, and a tree's height is limited.
    left = @visit(edit trees, edge.node, edit budget)
    if edge.key > @key and left != edge.node { fail Touched {} }  // It has been copied or moved.
    if left is some(kept) { edges.push(Edge { ..edge, node: kept }) }
  }

  left = if edges == shape.edges {
    node
  } else {
    trees.add_if_any(Shape { ..shape, edges }, edit budget)
  }

  @done[node] = left
  left
}
