// The whole rule for an untouched bind. Its unmount takes back just the mounts that it added,
// wherever its copies are and whatever has happened to the other mounts since.
//
// A make leaves no trace in a tree, so the binds that it touches are noted as it runs. Any other
// touch is found in the tree, when the bind's target is unmounted.
import ./budget { Budget }
import ./lineage { Lineage, Stamp }
import ./trees { Edge, NodeId, Shape, Spot, Trees }

// A bind that took the tree from `before` to `after`.
data Bind { target: Text, before: NodeId, after: NodeId }

// The steps that a make touched.
data Touch { make: Stamp, steps: Set<Stamp> }

// The binds that have been carried out so far, and what has touched them.
pub type Binds { by_step: Map<Stamp, Bind> = Map(), touches: List<Touch> = [] }

pub fn Binds.new() -> Binds { Binds {} }

pub fn Binds.note_bind(edit self, stamp: Stamp, target: Str, before: NodeId, after: NodeId) {
  @by_step[stamp] = Bind { target, before, after }
}

// Call this before the make `stamp` changes `target`.
pub fn Binds.note_make(
  edit self,
  trees: Trees,
  lineage: Lineage,
  stamp: Stamp,
  target: Spot,
  is_recursive: Bool,
  edit budget: Budget,
) {
  steps = touched_by_make(trees, lineage, target, is_recursive, edit budget)
  @touches.push(Touch { make: stamp, steps })
}

// Forgets the binds and makes from the step `stamp` on, until they're run again.
pub fn Binds.rewind_to(edit self, stamp: Stamp) {
  @by_step.retain((step, _) => step < stamp)
  @touches.retain(touch => touch.make < stamp)
}

// If `path` was the target of a bind that nothing has touched, returns `root` without that bind.
// The path leads to `spot`. A bind's copies can cover its own target, so it's enough that the spot
// is in one of its mounts.
pub fn Binds.undo(
  self,
  edit trees: Trees,
  root: NodeId,
  path: Str,
  spot: Spot,
  edit budget: Budget,
) -> NodeId? {
  stamp = try spot.address.max()
  Bind { target, before, after } = try @by_step.get(stamp)
  if target != path { return none }
  if @touches.any(touch => touch.make > stamp and touch.steps.has(stamp)) { return none }
  if root == after { return before }

  size = trees.nodes.size
  var undoing = Undoing { stamp }
  left = undoing.visit(edit trees, root, edit budget) catch Touched(_) { none }

  // If some of its mounts have been unmounted or moved away, too few were found.
  if left is some(node)
      and trees.nodes[node].count.add(trees.nodes[after].count)
        == trees.nodes[root].count.add(trees.nodes[before].count) {
    return node
  }

  trees.truncate(size, edit budget)
  none
}

// The steps that a make of `target` touches, which are those that put the mounts that it names
// where they are, or put another on one of them.
fn touched_by_make(
  trees: Trees,
  lineage: Lineage,
  target: Spot,
  is_recursive: Bool,
  edit budget: Budget,
) -> Set<Stamp> {
  // A mount was placed by the latest stamp in its address, so an edge with an earlier one is a
  // copy. For each node, this has the earliest stamp that placed one of its mounts. Parents are
  // taken first.
  var placed_by =
    Map.of_pairs([(target.node, max(target.address.max() else 0, lineage.last_row()))])
  var touched = Set.of(placed_by.values()), waiting = Heap.of([target.node], (a, b) => a > b)
  while waiting.pop((a, b) => a > b) is some(node) {
    placed = placed_by[node]
    if trees.nodes[node].latest <= placed { continue }

    edges = trees.nodes[node].shape.edges
    budget.spend(work: 100 + 4 * edges.size)
    for edge in edges {
      stamp = max(placed, edge.stamp)
      if stamp > placed { touched.add(stamp) }
      if not is_recursive or trees.nodes[edge.node].latest <= stamp { continue }

      budget.spend(work: 50)
      if not placed_by.has(edge.node) { waiting.push(edge.node, (a, b) => a > b) }
      placed_by[edge.node] = min(stamp, placed_by.get(edge.node) else stamp)
    }
  }

  budget.spend(work: 20 * touched.size)
  touched
}

data Touched {}

type Undoing { stamp: Stamp, done: Map<NodeId, NodeId?> = Map() }

// Returns what's left of `node`, which is the node itself if it has none of the bind's mounts.
fn Undoing.visit(edit self, edit trees: Trees, node: NodeId, edit budget: Budget) -> NodeId? {
  if trees.nodes[node].latest < @stamp { return node }
  if @done.get(node) is some(known) { return known }

  shape = copy trees.nodes[node].shape
  budget.spend(work: 50 + 4 * shape.edges.size)
  var edges = List<Edge>()
  for edge in shape.edges {
    child = trees.nodes[edge.node]
    if edge.stamp == @stamp and child.shape.presence is not :unmounted {
      if child.latest > @stamp { fail Touched {} }  // Something has been mounted in it or on it.
      continue
    }

    // allow(may-not-terminate): a child is older than its parent, and a tree's height is limited.
    left = @visit(edit trees, edge.node, edit budget)

    // It has been copied or moved.
    if edge.stamp > @stamp and left != edge.node { fail Touched {} }
    if left is some(kept) { edges.push(Edge { ..edge, node: kept }) }
  }

  left = if edges == shape.edges {
    node
  } else {
    trees.add_if_any(Shape { ..shape, edges }, edit budget)
  }

  @done[node] = left
  left
}
