// What a node's `count` and `has_unbindable` mean, and the proofs that they're right.
part of trees

// Whether a node's children are among the nodes before it, and its count is theirs plus its own.
spec fn Node.is_sound(self, older: [Node]) -> Bool {
  (every edge in @shape.edges { Int(edge.node) < older.size })
    and @count.value() == @shape.own_count() + count_of(@shape.edges, older)
}

pub spec fn Shape.own_count(self) -> Int {
  if @presence is :unmounted { 0 } else { 1 }
}

pub spec fn count_of(edges: [Edge], nodes: [Node]) -> Int {
  edges.sum(edge => count_at(edge.node, nodes))
}

pub spec fn count_at(node: NodeId, nodes: [Node]) -> Int {
  claim result >= 0

  if nodes.get(Int(node)) is some(found) { found.count.value() } else { 0 }
}

// The number of mounts that a node stands for, which is one for each way down from it to a mount.
// This doesn't look at any node's count.
pub spec fn Trees.mounts_in(self, node: NodeId) -> Int {
  @mounts_through(Int(node), @nodes.get(Int(node))?.shape.edges.size else 0)
}

// The same, by only the node's first `size` edges.
spec fn Trees.mounts_through(self, node: Int, size: Int) -> Int {
  decreases (max(node, 0), max(size, 0))

  shape = @nodes.get(node)?.shape else return 0
  edge = shape.edges.get(size - 1) else return shape.own_count()
  child = Int(edge.node)
  if child >= node { return 0 }
  @mounts_through(node, size - 1) + @mounts_through(child, @nodes[child].shape.edges.size)
}

// Every node's count is exact, however large it is.
pub proof fn count_is_exact(trees: Trees, node: NodeId) {
  require Int(node) < trees.nodes.size
  claim trees.nodes[node].count.value() == trees.mounts_in(node)

  count_is_of_parts(trees, node)
  part_is_exact(trees, node, trees.nodes[node].shape.edges.size)
}

proof fn part_is_exact(trees: Trees, node: NodeId, size: Int) {
  require Int(node) < trees.nodes.size and 0 <= size <= trees.nodes[node].shape.edges.size
  decreases (Int(node), size)
  claim trees.mounts_through(Int(node), size)
    == trees.nodes[node].shape.own_count()
      + count_of(trees.nodes[node].shape.edges[..size], trees.nodes)

  if size > 0 {
    child = trees.nodes[node].shape.edges[size - 1].node
    count_is_of_parts(trees, child)
    part_is_exact(trees, node, size - 1)
    part_is_exact(trees, child, trees.nodes[child].shape.edges.size)
  }
}

pub proof fn count_is_of_parts(trees: Trees, node: NodeId) {
  require Int(node) < trees.nodes.size
  claim every edge in trees.nodes[node].shape.edges { edge.node < node }
  claim count_at(node, trees.nodes)
    == trees.nodes[node].shape.own_count() + count_of(trees.nodes[node].shape.edges, trees.nodes)
}

// Adding nodes doesn't change what older edges lead to.
proof fn counts_are_kept(lists: [List<Edge>], older: [Node], nodes: [Node]) {
  require older.is_prefix_of(nodes)
  require every edges in lists {
    every edge in edges { Int(edge.node) < older.size }
  }

  claim lists.sum(edges => count_of(edges, nodes)) == lists.sum(edges => count_of(edges, older))
}

pub spec fn holds_at(node: NodeId, nodes: [Node]) -> Bool {
  nodes.get(Int(node))?.has_unbindable == true
}

// Whether none of the mounts that a node stands for is unbindable.
pub spec fn Trees.is_all_bindable(self, node: NodeId) -> Bool {
  decreases Int(node)

  shape = @nodes.get(Int(node))?.shape else return false
  not shape.is_unbindable
    and every edge in shape.edges { edge.node < node and @is_all_bindable(edge.node) }
}

// A node's `has_unbindable` is right.
pub proof fn unbindable_is_exact(trees: Trees, node: NodeId) {
  require Int(node) < trees.nodes.size
  decreases Int(node)
  claim trees.nodes[node].has_unbindable == not trees.is_all_bindable(node)

  prove every edge in trees.nodes[node].shape.edges {
    holds_at(edge.node, trees.nodes) == not trees.is_all_bindable(edge.node)
  } by {
    unbindable_is_exact(trees, edge.node)
  }
}
