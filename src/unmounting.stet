// Carries an unmount to the mounts that receive it, as Linux does for `umount -l`.
//
// Each mount that's unmounted has candidates, which are the mounts at the same folder on all that
// receive from its parent. A candidate goes unless something inside it stays. Only the named
// mount's candidates, and what's inside those, are looked at (see NOTES.md).
//
// While a copy mirrors the named tree, its mounts are known to be candidates, however many there
// are. Where it has stopped doing so, src/losers.stet is asked.
import ./budget { Budget }
import ./lineage { GroupId, Key, Lineage }
import ./losers { Losers }
import ./propagation { Reach }
import ./trees { Edge, Node, NodeId, Place, Shape, Spot, Trees }

// A shared mount of the named tree, which the mount that's being visited has received from since
// the step `since`.
data Original { node: NodeId, since: Key }

data Visit {
  node: NodeId,
  is_candidate: Bool = false,  // Whether the lowest mount of the node's stack is one.
  is_inside: Bool = false,     // Whether it's inside one of the named mount's candidates.
  original: Original? = none,
}

// What a visit left of a node, and what it found about the node's stack as that was before.
data Left {
  node: NodeId?,
  top: NodeId?,     // The stack's top mount, unless that plainly receives nothing.
  is_mirror: Bool,  // Whether all that was stacked on the node had an original.
}

// What it takes to remember a visit, until `apply` returns.
const bytes_per_visit = 64

pub type Withdrawal {
  reach: Reach,  // The receivers of the named mount's parent.
  place: Place,  // Where it was on that parent.
  named: Spot,

  // The named mount's edge, if a receiver's edge that has the same key is sure to be tied to it.
  edge: Edge?,
  since: Key,

  losers: Losers,
  done: Map<Visit, Left> = Map(),
}

// `named` has been taken off `parent`, which is in `group`, and that has left the tree `root`.
pub fn Withdrawal.new(
  edit trees: Trees,
  lineage: Lineage,
  root: NodeId,
  named: Spot,
  parent: Spot,
  group: GroupId,
  edit budget: Budget,
) -> Withdrawal {
  key = named.address.last() else panic("the root is never unmounted")
  place = trees.place(parent.folder, edit budget)

  // One that has been lowered, or has had a copy slip beneath it, was attached to another parent.
  is_on_parent = named.address == parent.address + [key]
  Withdrawal {
    reach: Reach(trees, lineage, root, group, parent.folder, edit budget),
    place,
    named,
    edge: if is_on_parent { Edge { place, key, node: named.node } } else { none },
    since: lineage.born(group),
    losers: Losers(),
  }
}

// Returns a tree like `root` without the candidates that go, as far as they're known.
pub fn Withdrawal.apply(
  edit self,
  edit trees: Trees,
  lineage: Lineage,
  root: NodeId,
  edit budget: Budget,
) -> NodeId {
  left = @visit(edit trees, lineage, Visit { node: root }, edit budget)
  budget.memory += bytes_per_visit * @done.size
  @done = Map()
  left.node else panic("the root is no candidate")
}

// Returns the groups whose receivers may have candidates that `apply` didn't know of. If there are
// any, it has to be called again, on trees that tell them apart.
pub fn Withdrawal.find_losers(
  edit self,
  trees: Trees,
  edit lineage: Lineage,
  edit budget: Budget,
) -> List<GroupId> {
  @losers.find(trees, edit lineage, @named, edit budget)
}

fn Withdrawal.visit(
  edit self,
  edit trees: Trees,
  lineage: Lineage,
  visit: Visit,
  edit budget: Budget,
) -> Left {
  Visit { node, is_candidate, is_inside, original } = visit
  if not is_candidate and not is_inside and not @reach.holds(node) {
    return Left { node, top: none, is_mirror: false }
  }

  if is_unchanged_copy(trees, visit) { return Left { node: none, top: node, is_mirror: true } }
  if @done.get(visit) is some(known) { return known }

  var shape = copy trees.nodes[node].shape, kept = List<Edge>()
  budget.spend(work: 100 + 4 * shape.edges.size, memory: bytes_per_visit)
  var left = Left { node, top: node, is_mirror: true }
  for stack in shape.edges.chunks_by(edge => edge.place) {
    place = stack[0].place
    twins = copy stack_of(trees, original, place)
    var below = Left { node, top: node, is_mirror: true }
    for at, edge in stack {
      mirrored = if below.is_mirror {
        original_of(trees, lineage, edge, twins.get(at), original?.since)
      } else {
        none
      }

      var next = Visit {
        node: edge.node,
        is_candidate: mirrored is not none,
        is_inside: is_inside or (is_candidate and place != shape.root),
        original: mirrored,
      }

      if at == 0 and shape.presence is :unmounted {
        next.is_candidate = is_candidate
      } else if mirrored is none and below.top is some(parent) {
        @examine(
          trees,
          lineage,
          edge,
          parent,
          is_lowest: at == 0,
          next: edit next,
          budget: edit budget,
        )
      }

      // allow(may-not-terminate): a child is older than its parent, and a tree's height is limited.
      below = @visit(edit trees, lineage, next, edit budget)
      below.is_mirror = below.is_mirror and mirrored is not none
      if below.node is some(child) { kept.push(Edge { ..edge, node: child }) }
    }

    if place == shape.root { left = below }
  }

  shape.edges = kept
  if is_candidate and kept.all(edge => edge.place == shape.root) { shape.unmount() }
  is_same = shape == trees.nodes[node].shape
  left.node = if is_same { node } else { trees.add_if_any(shape, edit budget) }
  @done[visit] = left
  left
}

// Works out whether the mount at `edge`, which is directly on `parent`, is a candidate.
fn Withdrawal.examine(
  edit self,
  trees: Trees,
  lineage: Lineage,
  edge: Edge,
  parent: NodeId,
  is_lowest: Bool,
  edit next: Visit,
  edit budget: Budget,
) {
  shape = trees.nodes[parent].shape
  place = if is_lowest { edge.place } else { shape.root }
  if place == @place and @reach.line_of(shape) is not none {
    next.is_candidate = true
    if is_lowest {
      next.original = original_of(trees, lineage, edge, @edge, @since)
    }
  } else if next.is_inside {
    next.is_candidate = @losers.ask(lineage, shape, place, edit budget)
  }
}

fn stack_of(trees: Trees, original: Original?, place: Place) -> [Edge] {
  trees.nodes[original?.node else return []].shape.edges_at(place)
}

// Whether the visit is to a copy that has just what its original was given, so that all of it goes.
fn is_unchanged_copy(trees: Trees, visit: Visit) -> Bool {
  original = visit.original else return false
  Node { shape, latest, .. } = trees.nodes[visit.node]
  visit.node == original.node and latest < original.since and shape.edges_at(shape.root).is_empty()
}

// `edge` is on a mount that has received from another since `tied_since`, and `twin` is in the same
// position on that other. Returns what `twin` leads to, if that's the original of what `edge` does.
fn original_of(
  trees: Trees,
  lineage: Lineage,
  edge: Edge,
  twin: Edge?,
  tied_since: Key?,
) -> Original? {
  (other, since) = (try twin, try tied_since)
  if edge.key != other.key or not lineage.stays_tied(since, edge.key) { return none }

  // One of them may have been unmounted from beneath its stack.
  if trees.nodes[edge.node].shape.presence != trees.nodes[other.node].shape.presence { return none }
  Original { node: other.node, since: max(since, edge.key) }
}
