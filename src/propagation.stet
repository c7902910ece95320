// Carries a change under a shared mount to all the mounts that receive from it. The work depends on
// the number of nodes, and not on the number of mounts that they stand for.
import big { Nat }
import ./budget { Budget }
import ./folders { Folder }
import ./lineage { GroupId, Lineage, Stamp }
import ./trees { Edge, NodeId, Place, Shape, Trees }

// The groups that the trees tell apart. Mounts in other groups share nodes, and hear the nearest
// watched group upstream of them, which is all that matters until a step lands in one of them.
// Posted groups are always watched.
pub type Watches { by_step: Map<Stamp, Set<GroupId>> }

pub fn Watches.new() -> Watches { Watches { by_step: Map() } }

// Starts to watch `group`. If it wasn't watched, returns the first step that has to be run again.
pub fn Watches.add(edit self, lineage: Lineage, group: GroupId) -> Stamp? {
  var next = group, earliest: Stamp? = none
  while lineage.groups[next].origin is :born(birth) {
    edit watched = @by_step.get_or_insert(birth.stamp, Set())
    if watched.has(next) { break }

    watched.add(next)
    earliest = birth.stamp
    next = birth.receiver else break  // Its copies can only be told apart if it can.
  }

  earliest
}

// Returns `tree` as the step `stamp` gives it to `receiver`, with the watched groups that that
// makes. A make has no receiver, and `tree` is its target.
pub fn Watches.mark(
  self,
  edit trees: Trees,
  lineage: Lineage,
  tree: NodeId,
  stamp: Stamp,
  receiver: GroupId?,
  edit budget: Budget,
) -> NodeId {
  watched = @by_step.get(stamp) else return tree
  budget.spend(work: 4 * watched.size)

  var marked = tree
  for group in watched {
    :born(birth) = lineage.groups[group].origin else panic("posted groups aren't added")
    if birth.receiver != receiver { continue }

    shape = Shape { ..trees.nodes[trees.node_at(marked, birth.position)].shape, hears: group }
    node = trees.add(shape, edit budget)
    marked = trees.replace(marked, birth.position, node, edit budget)
  }

  marked
}

// The mounts of one tree that receive a change at `folder` of a mount in `group`.
pub type Reach {
  group: GroupId,
  folder: Folder,

  // For each group that's downstream, the group that a forecast counts it under.
  lines: List<GroupId?>,

  // For each root that those groups' mounts have, whether it shows the folder.
  shows: Map<Place, Bool> = Map(),

  // The nodes that lead to a receiver, each after its children.
  holders: Set<NodeId> = Set(),
}

pub fn Reach.new(
  trees: Trees,
  lineage: Lineage,
  root: NodeId,
  group: GroupId,
  folder: Folder,
  edit budget: Budget,
) -> Reach {
  budget.spend(work: 8 * lineage.groups.size + trees.nodes.size / 8)
  var lines = List<GroupId?>()
  for id: GroupId, each in lineage.groups {
    upstream = if each.master is some(master) { lines[Int(master)] } else { none }
    has_own_line = id == group or (upstream is not none and each.origin is :posted(_))
    lines.push(if has_own_line { id } else { upstream })
  }

  var reach = Reach { group, folder, lines }, leads = List<Bool?>.filled(trees.nodes.size, none)
  _ = reach.search(trees, root, edit leads, edit budget)
  reach
}

// Returns whether `node` leads to a receiver. `leads` has the answers so far.
fn Reach.search(
  edit self,
  trees: Trees,
  node: NodeId,
  edit leads: List<Bool?>,
  edit budget: Budget,
) -> Bool {
  if leads[Int(node)] is some(known) { return known }

  shape = trees.nodes[node].shape
  budget.spend(work: 4 + 2 * shape.edges.size)
  if @line_heard_by(shape) is not none and not @shows.has(shape.root) {
    budget.spend(work: 20 + @folder.bytes() / 16)
    @shows[shape.root] = trees.places[shape.root].holds(@folder)
  }

  var holds = @line_of(shape) is not none
  for edge in shape.edges {
    // allow(may-not-terminate): a child is older than its parent, and a tree's height is limited.
    if @search(trees, edge.node, edit leads, edit budget) { holds = true }
  }

  leads[Int(node)] = holds
  if holds { @holders.add(node) }
  holds
}

// If these mounts are receivers, returns the group that they're counted under.
fn Reach.line_of(self, shape: Shape) -> GroupId? {
  // A mount that hears no group, as a private or an unbindable one doesn't, receives nothing.
  claim if shape.hears is none { result is none }

  line = try @line_heard_by(shape)
  if @shows[shape.root] { line } else { none }
}

fn Reach.line_heard_by(self, shape: Shape) -> GroupId? { @lines[Int(try shape.hears)] }

// Counts the receivers in each group, by counting the ways from the root to each node.
pub fn Reach.count_receivers(self, trees: Trees, edit budget: Budget) -> Map<GroupId, Nat> {
  var ways = Map<NodeId, Nat>(), receivers = Map<GroupId, Nat>()
  for node in @holders.keys().reversed() {
    here = ways.swap_remove(node) else Nat.from_u64(1)  // Nothing leads to the root.
    shape = trees.nodes[node].shape
    budget.spend(work: 50 + shape.edges.size * (8 + here.limbs.size))
    if @line_of(shape) is some(line) {
      add_to(edit receivers.get_or_insert(line, Nat.zero()), here)
    }

    for edge in shape.edges {
      if @holders.has(edge.node) { add_to(edit ways.get_or_insert(edge.node, Nat.zero()), here) }
    }
  }

  receivers
}

fn add_to(edit total: Nat, amount: Nat) { total = total.add(amount) }

// Returns the root of a tree in which each receiver has a copy of `tree`.
pub fn Reach.spread(
  self,
  edit trees: Trees,
  lineage: Lineage,
  watches: Watches,
  tree: NodeId,
  stamp: Stamp,
  edit budget: Budget,
) -> NodeId {
  // A mount that hears no group gets no copy.
  claim before Shape.attach(receiver, _) { receiver.hears is not none }

  var copies = Map<GroupId, NodeId>()
  for id: GroupId, group in lineage.groups {
    if @lines[Int(id)] is none { continue }

    budget.spend(work: 30)
    upstream = if id == @group { tree } else { copies[group.master else panic("it's downstream")] }
    copies[id] = watches.mark(edit trees, lineage, upstream, stamp, id, edit budget)
  }

  place = trees.place(@folder, edit budget)
  var changed = Map<NodeId, NodeId>(), root: NodeId? = none
  for node in @holders {
    var shape = copy trees.nodes[node].shape
    for edit edge in shape.edges { edge.node = changed.get(edge.node) else edge.node }
    if shape.hears is some(group) and @line_of(shape) is not none {
      shape.attach(Edge { place, stamp, node: copies[group] })
    }

    new = trees.add(shape, edit budget)
    changed[node] = new
    root = new
  }

  root else panic("the destination is itself a receiver")
}
