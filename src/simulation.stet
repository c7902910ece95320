// Runs a script's steps on shared trees, and counts what each one does.
import big { Nat }
import json { Json }
import ./budget { Budget }
import ./copies
import ./creators
import ./folders { Folder }
import ./hosts { Host, Mount }
import ./lineage { Attachment, GroupId, Lineage, PastMake, Stamp }
import ./listing
import ./makes { Rewrites }
import ./names { Names }
import ./propagation { Reach, Watches }
import ./scripts { Make, Refusal, Step, Transfer }
import ./trees { Edge, Move, NodeId, Shape, Spot, Trees, count_is_exact, unbindable_is_exact }
import ./undoing { Binds }
import ./unmounting

// What one peer group and its slaves received. `group` is none for a destination that isn't shared.
pub data Growth { group: Int?, receivers: Nat, added: Nat }
pub Growth is Json { writes_null = true }

pub data StepCount is Json {
  step: Int,  // Its number in a report, which counts from 1.
  refused: Refusal? = none,
  added: Nat,
  removed: Nat,
  total: Nat,
  groups: List<Growth>,  // The one that grew most is first.
}

// Whether the step added what its groups did, and its total is `before` plus that, less what it
// removed.
pub spec fn StepCount.follows(self, before: Int) -> Bool {
  @added.value() == @groups.sum(growth => growth.added.value())
    and @total.value() == before + @added.value() - @removed.value()
}

// The mounts that are put down to one step, and their total with all that came before.
pub data Tally { added: Nat, total: Nat }

// The mounts that are there now: the number that were posted, and a tally for each step.
pub data Remains { posted: Nat, steps: List<Tally> }

data Effect { refused: Refusal? = none, groups: List<Growth> = [] }

// How the trees stood before a step, so that it can be run again.
data Checkpoint { root: NodeId, node_count: Int }

// A step landed in a group that the trees didn't tell apart, and have to from the step `stamp` on.
data Rewind { stamp: Stamp }

pub type Simulation {
  host: Host,
  lineage: Lineage,
  trees: Trees,
  watches: Watches,
  names: Names,
  rewrites: Rewrites = Rewrites(),
  binds: Binds = Binds(),
  budget: Budget,
  root: NodeId,
  checkpoints: List<Checkpoint> = [],  // One for each step so far.
}

pub fn Simulation.new(take host: Host, take budget: Budget) -> Simulation {
  claim if succeeds {
    result.mounts() == (old host).mounts.size and result.steps_run() == 0
  }

  // A mount that was posted as private or unbindable starts out hearing no group, and just
  // those that were posted as unbindable start out so.
  claim if succeeds {
    every node in result.trees.nodes {
      (old host).mounts.get(node.shape.row) is some(mount)
        and (node.shape.hears is none) == (mount.propagation is :private | :unbindable)
        and node.shape.is_unbindable == (mount.propagation is :unbindable)
    }
  }

  lineage = Lineage(host)
  var trees = Trees()
  root = trees.load(host, lineage.posted, edit budget)
  proof count_is_exact(trees, root)
  Simulation { host, lineage, trees, watches: Watches(), names: Names(), budget, root }
}

pub spec fn Simulation.steps_run(self) -> Int { @checkpoints.size }

// The number of mounts that there are now.
pub spec fn Simulation.mounts(self) -> Int { @trees.mounts_in(@root) }

pub fn Simulation.total(self) -> Nat {
  claim result.value() == @mounts() by { count_is_exact(@trees, @root) }

  @trees.nodes[@root].count
}

// Builds the mounts as they are now, so check the total first.
pub fn Simulation.build(edit self) -> List<Mount> {
  claim if succeeds { result.size == (old self).mounts() }

  listing.build(@host, @trees, @root, edit @lineage, edit @budget)
}

pub fn Simulation.remains(self, edit budget: Budget) -> Remains {
  claim if succeeds { result.steps.size == @steps_run() }

  made = creators.count(@trees, @root, edit budget)
  var posted = Nat.zero()
  for creator, count in made {
    if @lineage.is_row(creator) { posted = posted.add(count) }
  }

  var total = copy posted, steps = List<Tally>()
  for position in 0..@checkpoints.size {
    added = made.get(@lineage.stamp_at(position)) else Nat.zero()
    total = total.add(added)
    steps.push(Tally { added, total })
  }

  if total != @total() { panic("each mount has one creator") }
  Remains { posted, steps }
}

// Runs the first step of `script` that hasn't been run.
pub fn Simulation.advance(edit self, script: [Step]) -> StepCount {
  require @checkpoints.size < script.size
  claim if succeeds {
    result.step == old @checkpoints.size + 1 and result.step == @checkpoints.size
  }

  claim if succeeds {
    result.total.value() == @mounts() and result.follows((old self).mounts())
  }

  // This holds because it's checked below, on every call.
  claim if succeeds and script[old @checkpoints.size] is not :unmount(_) {
    result.removed.value() == 0
  }

  (position, total_before) = (@checkpoints.size, @total())
  Effect { refused, groups } = take @run_through(script, position)

  var added = Nat.zero()
  for growth in groups { added = added.add(growth.added) }

  // The groups were counted from the root down, and the total from the leaves up.
  total = @total()
  removed = total_before.add(added).checked_sub(total) else panic("only groups add mounts")
  may_remove = script[position] is :unmount(_) and refused is none
  if not may_remove and not removed.is_zero() { panic("only an unmount removes mounts") }

  @budget.spend(output: (groups.size + 2) * (64 + 40 * total.limbs.size))
  StepCount { step: position + 1, refused, added, removed, total, groups }
}

// Runs the step at `position`, and earlier ones again if it has to. Returns what that step did.
fn Simulation.run_through(edit self, script: [Step], position: Int) -> Effect {
  claim if succeeds { @checkpoints.size == position + 1 }

  loop {
    effect = @run(script[@checkpoints.size]) catch Rewind(rewind) {
      @rewind_to(min(rewind.stamp, @watch_ahead(script[position + 1..]) else rewind.stamp))
      continue
    }

    if @checkpoints.size == position + 1 { return effect }
  }
}

// Watches the groups that later steps look likely to land in, so that one rewind serves them all.
// A wrong guess changes no count. Returns the first step that has to be run again for them.
fn Simulation.watch_ahead(edit self, steps: [Step]) -> Stamp? {
  var stamps = List<Stamp>()
  for step in steps {
    if step is :unmount(_) | :make(_) { continue }

    spot = @trees.find_top(@root, step.target(), edit @budget)
    group = @trees.group_of(spot.node, spot.address, edit @lineage, edit @budget) else continue
    if @watches.add(@lineage, group) is some(stamp) { stamps.push(stamp) }
  }

  stamps.min()
}

// Goes back to just before the step `stamp`.
fn Simulation.rewind_to(edit self, stamp: Stamp) {
  position = @lineage.position_of(stamp)
  Checkpoint { root, node_count } = @checkpoints[position]
  @root = root
  @trees.truncate(node_count, edit @budget)
  @rewrites.truncate(node_count, edit @budget)
  @lineage.rewind_to(stamp)
  @binds.rewind_to(stamp)
  @checkpoints.truncate(position)
}

fn Simulation.run(edit self, step: Step) -> Effect {
  stamp = @lineage.stamp_at(@checkpoints.size)
  @checkpoints.push(Checkpoint { root: @root, node_count: @trees.nodes.size })

  groups = @apply(step, stamp) catch Refusal(why) { return Effect { refused: why } }
  Effect { groups }
}

fn Simulation.apply(edit self, step: Step, stamp: Stamp) -> List<Growth> {
  match step {
    :bind(transfer) => @bind(transfer, stamp, is_recursive: false)
    :rbind(transfer) => @bind(transfer, stamp, is_recursive: true)
    :move(transfer) => @move(transfer, stamp)
    :unmount(removal) => {
      @root = unmounting.apply(
        edit @trees,
        @lineage,
        edit @names,
        @binds,
        @root,
        removal.target,
        edit @budget,
      )
      []
    }
    :make(make) => {
      @make(make, stamp)
      []
    }
  }
}

fn Simulation.bind(
  edit self,
  transfer: Transfer,
  stamp: Stamp,
  is_recursive: Bool,
) -> List<Growth> {
  source = @trees.find(@root, transfer.source, edit @budget)
  target = @trees.find_top(@root, transfer.target, edit @budget)
  tree = copies.of(edit @trees, source, is_recursive, edit @budget)
  group = @watched_group(target)
  @lineage.record(stamp, Attachment { source: source.address, group })

  before = @root
  groups: List<Growth> = if group is some(shared) {
    @growth(@propagate(shared, target.folder, stamp, tree), tree)
  } else {
    @attach(target, stamp, tree)
    [Growth { group: none, receivers: Nat.from_u64(1), added: @trees.nodes[tree].count }]
  }

  @binds.note_bind(stamp, transfer.target, before, after: @root)
  groups
}

fn Simulation.move(edit self, transfer: Transfer, stamp: Stamp) -> List<Growth> {
  source = @trees.find(@root, transfer.source, edit @budget)
  target = @trees.find_top(@root, transfer.target, edit @budget)
  if not @trees.is_mount_point(source) { fail Refusal.not_a_mount_point }

  without_source = @trees.replace(@root, source.address, none, edit @budget)
  parent = @trees.find(without_source, transfer.source, edit @budget)
  if @trees.group_of(parent.node, parent.address, edit @lineage, edit @budget) is not none {
    fail Refusal.parent_is_shared
  }

  group = @watched_group(target)
  if group is not none and @trees.nodes[source.node].has_unbindable {
    fail Refusal.source_is_unbindable
  }

  if target.address.first_items(source.address.size) == source.address {
    fail Refusal.target_is_in_source
  }

  @lineage.record(stamp, Attachment { source: source.address, group, moved_to: target.address })
  move = Move { stamp, creator: creators.of(@trees, @root, source.address) }

  shared = group else {
    @root = without_source
    @attach(target, stamp, @moved(source.node, move))
    return []
  }

  // The tree may itself have receivers in it, so it gets its copies before it moves. Then it takes
  // the place of the target's copy.
  proof unbindable_is_exact(@trees, source.node)
  var receivers = @propagate(shared, target.folder, stamp, source.node)
  received = @trees.node_at(@root, source.address)
  if received != source.node { @names.note_nested(stamp) }
  arriving = @moved(received, move)
  moved = @watches.mark(edit @trees, @lineage, arriving, stamp, shared, edit @budget)
  @root = @trees.replace(@root, source.address, none, edit @budget)
  @root = @trees.replace(@root, target.address + [stamp], moved, edit @budget)

  receivers[shared] = receivers[shared].checked_sub(Nat.from_u64(1)) else panic("the target is one")
  receivers.retain((_, count) => not count.is_zero())
  @growth(receivers, source.node)
}

fn Simulation.moved(edit self, node: NodeId, move: Move) -> NodeId {
  @trees.add(Shape { ..@trees.nodes[node].shape, moved: move }, edit @budget)
}

fn Simulation.make(edit self, make: Make, stamp: Stamp) {
  target = @trees.find(@root, make.target, edit @budget)
  if not @trees.is_mount_root(target) { fail Refusal.not_a_mount_point }

  @binds.note_make(@trees, @lineage, stamp, target, make.kind.is_recursive, edit @budget)
  @lineage.record_make(PastMake { stamp, kind: make.kind, target: target.address })
  changed = @rewrites.apply(edit @trees, target.node, make.kind, edit @budget)
  marked = @watches.mark(edit @trees, @lineage, changed, stamp, none, edit @budget)
  if marked != target.node {
    @root = @trees.replace(@root, target.address, marked, edit @budget)
  }
}

// Returns the peer group of the mount at `spot`, if it's shared. Fails with a Rewind unless the
// trees already tell that group apart.
fn Simulation.watched_group(edit self, spot: Spot) -> GroupId? {
  group = try @trees.group_of(spot.node, spot.address, edit @lineage, edit @budget)
  if @watches.add(@lineage, group) is some(stamp) { fail Rewind { stamp } }
  group
}

// Mounts a copy of `tree` on each mount that receives from `group`, and counts those by group.
fn Simulation.propagate(
  edit self,
  group: GroupId,
  folder: Folder,
  stamp: Stamp,
  tree: NodeId,
) -> Map<GroupId, Nat> {
  proved require @trees.is_all_bindable(tree)

  reach = Reach(@trees, @lineage, @root, group, folder, edit @budget)
  @root = reach.spread(edit @trees, @lineage, @watches, tree, stamp, edit @budget)
  reach.count_receivers(@trees, edit @budget)
}

// Mounts `tree` at one spot, with no propagation.
fn Simulation.attach(edit self, target: Spot, stamp: Stamp, tree: NodeId) {
  var shape = copy @trees.nodes[@trees.node_at(@root, target.address)].shape
  shape.attach(Edge { place: @trees.place(target.folder, edit @budget), stamp, node: tree })
  parent = @trees.add(shape, edit @budget)
  @root = @trees.replace(@root, target.address, parent, edit @budget)
}

// What each group gains when its receivers each get a copy of `tree`.
fn Simulation.growth(edit self, receivers: Map<GroupId, Nat>, tree: NodeId) -> List<Growth> {
  claim if succeeds { result.size == receivers.size }
  claim if succeeds {
    every growth in result {
      growth.added.value() == growth.receivers.value() * (old self).trees.mounts_in(tree)
    }
  }

  claim if succeeds {
    result.sum(growth => growth.receivers.value()) == receivers.values().sum(count => count.value())
  }

  size = copy @trees.nodes[tree].count
  proof count_is_exact(@trees, tree)
  var groups = List<Growth>()
  for group, count in receivers {
    @budget.spend(work: 100 + count.limbs.size * size.limbs.size)
    groups.push(Growth { group: @lineage.number(group), receivers: count, added: count.mul(size) })
  }

  groups.sort_by(growth => growth.group else 0)
  groups.sort_with((a, b) => a.added.compare(b.added) > 0)
  groups
}
