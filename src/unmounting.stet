// An unmount, from start to end. Unless it undoes an untouched bind, it's Linux's `umount -l`.
//
// Each mount that's unmounted has candidates, which are the mounts at the same folder on all that
// receive from its parent. A candidate goes unless something inside it stays. There may be too many
// mounts to take one at a time, so `apply` walks the shared nodes twice: first the unmounted tree,
// for the groups that lose a mount (src/losers.stet), and then the rest, for their candidates.
//
// The comments here and in the files that help all use one example, which is also a test. Its
// numbers are stamps.
//
//   0 /        private        5 rbind /src /a/m      This adds /a/m, /a/m/k, /b/m and /b/m/k.
//   1 /a       in group 1     6 rbind /a/m /c        /c is a peer of /a/m, and /c/k of /a/m/k.
//   2 /b       in group 1     7 make private /b/m    This touches the bind 5.
//   3 /src     private        8 unmount /a/m
//   4 /src/k   private
//
// Step 8 takes /a/m and /a/m/k. So group 1 loses a mount at /m, and /a/m's group loses one at /k.
// /c is in that group, so /c/k is a candidate, and goes. /b/m is one too. But it has left that
// group, so /b/m/k isn't one, and both stay.
import ./budget { Budget }
import ./lineage { Lineage, end_of_script }
import ./losers { Heard, Losers, bytes_of, size_of }
import ./names { Names }
import ./scripts { Refusal }
import ./trees { Edge, NodeId, Shape, Trees }
import ./undoing { Binds }

// Returns the tree that's left of `root` when `path` is unmounted.
pub fn apply(
  edit trees: Trees,
  lineage: Lineage,
  edit names: Names,
  binds: Binds,
  root: NodeId,
  path: Str,
  edit budget: Budget,
) -> NodeId {
  target = trees.find_top(root, path, edit budget)
  if binds.undo(edit trees, root, path, target, edit budget) is some(undone) { return undone }
  if not trees.is_mount_point(target) { fail Refusal.not_a_mount_point }

  // Once the target has been taken off, its path leads to the mount that it was on.
  var left = trees.replace(root, target.address, none, edit budget)
  parent = trees.find_top(left, path, edit budget)
  if losers.find(edit trees, lineage, edit names, target, parent, edit budget) is some(found) {
    left = withdraw(edit trees, lineage, left, found, edit budget)
  }

  budget.free_scratch()
  left
}

// Returns a tree like `root` without the candidates that go.
fn withdraw(
  edit trees: Trees,
  lineage: Lineage,
  root: NodeId,
  take losers: Losers,
  edit budget: Budget,
) -> NodeId {
  budget.spend(work: trees.nodes.size / 8)
  heard = losers.at(lineage, [], end_of_script, edit budget)
  var withdrawal = Withdrawal { losers, leads: List.filled(trees.nodes.size, none) }
  _ = withdrawal.search(trees, lineage, root, edit budget)
  visit = Visit { node: root, heard, is_candidate: false }
  withdrawal.visit(edit trees, lineage, visit, edit budget).node
    else panic("the root is no candidate")
}

// What a node may lead to, wherever it is. Most of a tree is passed over on the strength of this.
type Lead =
  | nothing   // No mount has a place where a group loses one.
  | place     // One has, and it only receives that loss if the node's own mount hears something.
  | receiver  // One has, and it may receive that loss whatever the node's own mount hears.

// `is_candidate` says whether the lowest mount of the node's stack is one.
data Visit { node: NodeId, heard: Heard, is_candidate: Bool }

// What a visit left of a node, and whether a mount that's on top of its stack is a candidate.
data Left { node: NodeId?, is_next_candidate: Bool }

type Withdrawal { losers: Losers, leads: List<Lead?>, done: Map<Visit, Left> = Map() }

fn Withdrawal.search(
  edit self,
  trees: Trees,
  lineage: Lineage,
  node: NodeId,
  edit budget: Budget,
) -> Lead {
  if @leads[Int(node)] is some(known) { return known }

  shape = trees.nodes[node].shape
  budget.spend(work: 4 + 2 * shape.edges.size)
  var has_place = @losers.is_lost_anywhere(shape.root), has_receiver = false
  for edge in shape.edges {
    // allow(may-not-terminate): a child is older than its parent, and a tree's height is limited.
    below = @search(trees, lineage, edge.node, edit budget)
    has_place = has_place or below is not :nothing or @losers.is_lost_anywhere(edge.place)
    has_receiver = has_receiver
      or below is :receiver
      or (below is :place and @losers.of_source(lineage, edge.stamp, edit budget).may_gain())
  }

  lead: Lead = if has_receiver { :receiver } else if has_place { :place } else { :nothing }
  @leads[Int(node)] = lead
  lead
}

fn Withdrawal.visit(
  edit self,
  edit trees: Trees,
  lineage: Lineage,
  visit: Visit,
  edit budget: Budget,
) -> Left {
  Visit { node, heard, is_candidate } = visit
  if not is_candidate and not heard.may_gain() and @leads[Int(node)] != :receiver {
    return Left { node, is_next_candidate: false }
  }

  if trees.nodes[node].shape.edges.is_empty() {
    return Left {
      node: if is_candidate { none } else { node },
      is_next_candidate: @losers.is_lost_to(heard, trees.nodes[node].shape.root),
    }
  }

  if @done.get(visit) is some(known) { return known }

  var shape = copy trees.nodes[node].shape, kept = List<Edge>()
  budget.spend(work: 100 + (3 + size_of(heard)) * shape.edges.size, scratch: 80 + bytes_of(heard))
  var is_next_candidate = @losers.is_lost_to(heard, shape.root)
  for stack in shape.edges.chunks_by(edge => edge.place) {
    place = stack[0].place
    var below = Left {
      node,
      is_next_candidate: match shape.presence {
        :mounted => @losers.is_lost_to(heard, place)
        :unmounted => is_candidate
      },
    }

    for edge in stack {
      // Where no place is lost, it doesn't matter what's heard.
      var next = Visit {
        node: edge.node,
        heard: if @leads[Int(edge.node)] == :nothing {
          Heard {}
        } else {
          @losers.across(lineage, heard, edge.stamp, edit budget)
        },
        is_candidate: below.is_next_candidate,
      }

      next.heard.limit_to(trees.nodes[edge.node].latest)

      // allow(may-not-terminate): a child is older than its parent, and a tree's height is limited.
      below = @visit(edit trees, lineage, next, edit budget)
      if below.node is some(child) { kept.push(Edge { ..edge, node: child }) }
    }

    if place == shape.root { is_next_candidate = below.is_next_candidate }
  }

  shape.edges = kept
  if is_candidate and kept.all(edge => edge.place == shape.root) { shape.unmount() }
  is_same = shape == trees.nodes[node].shape
  left = Left {
    node: if is_same { node } else { trees.add_if_any(shape, edit budget) },
    is_next_candidate,
  }

  @done[visit] = left
  left
}
