// A slow, plain model of mount propagation, which builds every mount and every group as the kernel
// does. It calls none of the program's code.
import ./hosts { Mount, Propagation, Shared, Slave }
import ./scripts { Make, Refusal, Step, Transfer }

type Folder = List<Text>

fn folder_of(path: Str) -> Folder {
  path.split('/').filter(name => name != "").map(name => Text(name))
}

fn text_of(folder: [Text]) -> Text { "/" + folder.join("/") }

// A folder of a file system starts with the tree that it's in, since no plain root leads to a
// deleted folder or a namespace. Each number of `..` is a tree too, which is named by them.
fn folder_of_root(root: Str) -> Folder {
  (path, deleted) = root.cut_text("//deleted")
  names = folder_of(path)
  climbs = names.count(name => name == "..")
  tree: Text = if deleted is none and root.starts_with("/") {
    "/..".repeat(climbs)
  } else {
    "cut off"
  }

  [tree] + names[climbs..]
}

fn begins(folder: [Text], start: [Text]) -> Bool {
  start.size <= folder.size and folder[..start.size] == start
}

data Built {
  posted_id: Int?,
  parent: Int?,   // A position in Model.mounts.
  point: Folder,  // The folder of its parent's file system that it's on.
  root: Folder,
  posted_root: Text,  // That of its first ancestor.
  source: Text,
  group: Int?,
  master: Int?,
  is_unbindable: Bool,
  family: Int?,      // The posted group that its first ancestor was in, or was a slave of.
  made_by: Int = 0,  // The step that made it, wherever it has been moved since.

  // These say whether a bind has been touched. Steps count from 1, and 0 is the posted table.
  placed_by: Int = 0,      // The step that made it or last moved it.
  attached_by: Int = 0,    // The step that named it, or named the mount that it's a copy of.
  put_in: List<Int> = [],  // The steps whose mounts it was put in or on.
  hosted: List<Int> = [],  // The steps that put a mount directly on this very one.
}

// What a step did. `received` has the number of receivers under each group, with 0 for none.
pub data Effect { refused: Refusal? = none, received: Map<Int, Int> = Map(), copy_size: Int = 0 }

pub type Model {
  mounts: Map<Int, Built>,  // The root is 0.
  posted_groups: Set<Int>,
  posted_ids: Set<Int>,
  numbers: Map<Int, Int> = Map(),  // What each new group is shown as.
  step: Int = 0,
  binds: Map<Int, (Text, Int)> = Map(),  // By step, each one's target and how many mounts it added.
  touched: Set<Int> = Set(),             // The steps that makes have touched.
  last_id: Int = 1_000_000,              // New mounts and groups count up from here.
}

// `posted` has to start with the root.
pub fn Model.new(posted: [Mount]) -> Model {
  var mounts = Map<Int, Built>(), posted_groups = Set<Int>()
  for at, mount in posted {
    parent = posted.find_where(other => other.id == mount.parent)
    above = posted[parent else 0]
    (group, master): (Int?, Int?) = match mount.propagation {
      :shared(shared) => (some(shared.group), shared.master)
      :slave(slave) => (none, some(slave.master))
      :private | :unbindable => (none, none)
    }

    posted_groups.extend([group, master].filter_map(number => number))
    mounts[at] = Built {
      posted_id: mount.id,
      parent,
      point: folder_of_root(above.root) + folder_of(mount.path)[folder_of(above.path).size..],
      root: folder_of_root(mount.root),
      posted_root: mount.root,
      source: mount.source,
      group,
      master,
      is_unbindable: mount.propagation is :unbindable,
      family: group else master,
    }
  }

  Model { mounts, posted_groups, posted_ids: Set.of(posted.map(mount => mount.id)) }
}

pub fn Model.size(self) -> Int { @mounts.size }

// With the mounts lined up oldest first, the step that made the first one that's past the cap. If
// that one was posted, it's the earliest of the steps that made the most.
pub fn Model.cause(self, cap: Size) -> Int? {
  makers = @mounts.values().map(mount => mount.made_by).sorted()
  first = try makers.get(cap)
  if first > 0 { return first }

  steps = makers.filter(step => step > 0)
  steps.sorted_by(step => -steps.count(other => other == step)).first()
}

fn Model.fresh(edit self) -> Int {
  @last_id += 1
  @last_id
}

fn Model.children(self, id: Int) -> List<Int> {
  @mounts.filter_map((child, mount) => if mount.parent == id { child } else { none })
}

fn Model.child_at(self, id: Int, point: [Text]) -> Int? {
  for child, mount in @mounts {
    if mount.parent == id and mount.point == point { return child }
  }

  none
}

fn Model.top_of(self, id: Int, folder: [Text]) -> (Int, Folder) {
  child = @child_at(id, folder) else return (id, copy folder)
  @top_of(child, @mounts[child].root)
}

fn Model.look_up(self, path: Str, is_target: Bool) -> (Int, Folder) {
  var spot = (0, @mounts[0].root)
  for name in folder_of(path) { spot = @top_of(spot.0, spot.1 + [name]) }
  if is_target { @top_of(spot.0, spot.1) } else { spot }
}

// The mount and all that's below it, parents first, leaving out the branches that fail `keeps`.
fn Model.subtree(self, id: Int, keeps: fn(Built) -> Bool) -> List<Int> {
  var found: List<Int> = [id], done = 0
  while done < found.size {
    found.extend(@children(found[done]).filter(child => keeps(@mounts[child])))
    done += 1
  }

  found
}

// A tree that isn't attached yet. Each parent is a position in the list.
type Loose = List<Built>

fn Model.loosen(self, ids: [Int]) -> Loose {
  ids.map(id => Built {
    ..@mounts[id],
    posted_id: none,
    made_by: @step,
    hosted: [],
    parent: ids.find_where(other => other == @mounts[id].parent),
  })
}

// Notes that this step has put a tree, whose root is the first of `ids`, on `parent`.
fn Model.stamp(edit self, ids: [Int], parent: Int) {
  put_in = @mounts[parent].put_in + [@mounts[parent].placed_by]
  @mounts[parent].hosted.push(@step)
  @mounts[ids[0]].attached_by = @step
  for id in ids {
    @mounts[id].placed_by = @step
    @mounts[id].put_in = put_in
  }
}

// Mounts a tree. Whatever was at that point ends up on top of it.
fn Model.graft(edit self, tree: Loose, parent: Int, point: [Text]) {
  covered = @child_at(parent, point)
  ids = tree.map(_ => @fresh())
  for at, mount in tree {
    @mounts[ids[at]] = match mount.parent {
      some(above) => Built { ..mount, parent: ids[above] }
      none => Built { ..mount, parent, point: copy point }
    }
  }

  @stamp(ids, parent)
  if covered is some(id) {
    (top, folder) = @top_of(ids[0], tree[0].root)
    @mounts[id].parent = top
    @mounts[id].point = folder
  }
}

// Decides what `group`'s members and slaves get, when `upstream` is the nearest copy above them.
fn Model.deliver(
  edit self,
  group: Int,
  upstream: Loose,
  is_destination: Bool,
  folder: [Text],
  edit copies: Map<Int, Loose>,
) {
  members = @mounts.filter_map((id, mount) => {
    if mount.group == group and begins(folder, mount.root) { id } else { none }
  })

  tree = if is_destination or members.is_empty() {
    copy upstream
  } else {
    upstream.map(mount => Built { ..mount, group: @fresh(), master: mount.group })
  }

  for id in members { copies[id] = tree }

  var slave_groups = Set<Int>()
  for id, mount in @mounts {
    if mount.master != group { continue }
    if mount.group is some(own) {
      slave_groups.add(own)
    } else if begins(folder, mount.root) {
      copies[id] = tree.map(each => Built { ..each, group: none, master: each.group })
    }
  }

  for own in slave_groups { @deliver(own, tree, false, folder, edit copies) }
}

// The copy of `tree` that each mount gets, when it's mounted on `target`.
fn Model.plan(edit self, tree: Loose, target: Int, folder: [Text]) -> Map<Int, Loose> {
  var copies = Map<Int, Loose>()
  if @mounts[target].group is some(group) {
    shared = tree.map(mount => Built { ..mount, group: mount.group else @fresh() })
    @deliver(group, shared, true, folder, edit copies)
  } else {
    copies[target] = tree
  }

  copies
}

fn Model.effect_of(edit self, copies: Map<Int, Loose>, target: Int, copy_size: Int) -> Effect {
  var received = Map<Int, Int>()
  for id, _ in copies {
    received.increment(match @mounts[target].group {
      none => 0
      some(group) if @posted_groups.has(group) => @mounts[id].family else panic("it has none")
      some(group) => @number(group)
    })
  }

  Effect { received, copy_size }
}

fn Model.bind(edit self, transfer: Transfer, is_recursive: Bool) -> Effect {
  (source, root) = @look_up(transfer.source, false)
  (target, folder) = @look_up(transfer.target, true)
  if @mounts[source].is_unbindable { return Effect { refused: :source_is_unbindable } }

  var tree = @loosen(@subtree(source, mount => {
    is_recursive
      and not mount.is_unbindable
      and (mount.parent != source or begins(mount.point, root))
  }))

  tree[0].root = root
  copies = @plan(tree, target, folder)
  @binds[@step] = (transfer.target, copies.size * tree.size)
  for receiver, received in copies { @graft(received, receiver, folder) }
  @effect_of(copies, target, tree.size)
}

fn Model.move(edit self, transfer: Transfer) -> Effect {
  (source, root) = @look_up(transfer.source, false)
  (target, folder) = @look_up(transfer.target, true)
  if root != @mounts[source].root or source == 0 { return Effect { refused: :not_a_mount_point } }

  ids = @subtree(source, _ => true)
  if @mounts[@mounts[source].parent else panic("it's attached")].group is not none {
    return Effect { refused: :parent_is_shared }
  }

  if @mounts[target].group is not none and ids.any(id => @mounts[id].is_unbindable) {
    return Effect { refused: :source_is_unbindable }
  }

  if ids.has(target) { return Effect { refused: :target_is_in_source } }

  var copies = @plan(@loosen(ids), target, folder)
  arrived = copies.swap_remove(target) else panic("the target is in the plan")
  for at, id in ids { @mounts[id].group = arrived[at].group }
  @mounts[source].parent = target
  @mounts[source].point = folder
  @stamp(ids, target)
  for receiver, received in copies { @graft(received, receiver, folder) }
  @effect_of(copies, target, ids.size)
}

fn Model.make(edit self, make: Make) -> Effect {
  (target, folder) = @look_up(make.target, false)
  if folder != @mounts[target].root { return Effect { refused: :not_a_mount_point } }

  for id in @subtree(target, _ => make.kind is :rshared | :rslave | :rprivate | :runbindable) {
    was = copy @mounts[id]
    @touched.extend(was.hosted + [was.made_by])
    @mounts[id] = match make.kind {
      :shared | :rshared => Built { ..was, group: was.group else @fresh(), is_unbindable: false }
      :slave | :rslave => Built { ..was, group: none, master: was.group else was.master }
      :private | :rprivate => Built { ..was, group: none, master: none, is_unbindable: false }
      :unbindable | :runbindable => Built { ..was, group: none, master: none, is_unbindable: true }
    }

    @pass_on_slaves(was)
  }

  Effect {}
}

fn Model.forget(edit self, id: Int) {
  @pass_on_slaves(@mounts.swap_remove(id) else panic("it has gone already"))
}

// If `gone` was the last of its group, the group's slaves pass to its master.
fn Model.pass_on_slaves(edit self, gone: Built) {
  if gone.group is none or @mounts.any((_, mount) => mount.group == gone.group) { return }
  for other in @mounts.keys() {
    if @mounts[other].master == gone.group { @mounts[other].master = gone.master }
  }
}

// Removes a mount with all that's inside it, and lowers what's stacked on it into its place.
fn Model.detach(edit self, id: Int) {
  mount = copy @mounts[id]
  if @child_at(id, mount.root) is some(above) {
    @mounts[above].parent = mount.parent
    @mounts[above].point = mount.point
  }

  for each in @subtree(id, _ => true) { @forget(each) }
}

// The mount and all that's inside it, but not what's stacked on it.
fn Model.inside(self, id: Int) -> List<Int> {
  @subtree(id, mount => mount.parent != id or mount.point != @mounts[id].root)
}

fn Model.receives_from(self, mount: Built, group: Int) -> Bool {
  if mount.group == group or mount.master == group { return true }
  master = mount.master else return false
  member = @mounts.values().first_where(other => other.group == master) else return false
  @receives_from(member, group)
}

// The spec's rule: if `step` was a bind on `path` that nothing has touched, just its mounts go.
fn Model.undo(edit self, step: Int, path: Str) -> Bool {
  added = @mounts.filter_map((id, mount) => if mount.placed_by == step { id } else { none })
  is_touched = @mounts.any((_, mount) => {
    mount.placed_by > step and (mount.attached_by == step or mount.put_in.has(step))
  })

  if is_touched or @touched.has(step) or @binds.get(step) != (Text(path), added.size) {
    return false
  }

  for id in added.sorted().reversed() { @detach(id) }
  true
}

fn Model.unmount(edit self, path: Str) -> Effect {
  (id, folder) = @look_up(path, true)
  if @undo(@mounts[id].placed_by, path) { return Effect {} }

  if folder != @mounts[id].root or id == 0 { return Effect { refused: :not_a_mount_point } }

  // The kernel's rule for `umount -l`. Every mount that's unmounted has candidates, and a candidate
  // goes unless something that isn't one is inside it.
  named = @subtree(id, _ => true)
  candidates = Set.of(named + named.flat_map(each => @candidates_of(each)))
  on_linux = candidates.keys().filter(each => @inside(each).all(inner => candidates.has(inner)))
  for each in on_linux {
    if @mounts.has(each) { @detach(each) }
  }

  Effect {}
}

// The mounts at the same folder as this one, on all that receive from its parent.
fn Model.candidates_of(self, id: Int) -> List<Int> {
  Built { parent, point, .. } = @mounts[id]
  group = @mounts[parent else panic("it's attached")].group else return []
  @mounts.filter_map((other, mount) => {
    is_candidate =
      mount.point == point and mount.parent is some(above) and @receives_from(@mounts[above], group)

    if is_candidate { other } else { none }
  })
}

pub fn Model.run(edit self, step: Step) -> Effect {
  @step += 1
  match step {
    :bind(transfer) => @bind(transfer, false)
    :rbind(transfer) => @bind(transfer, true)
    :move(transfer) => @move(transfer)
    :unmount(removal) => @unmount(removal.target)
    :make(make) => @make(make)
  }
}

fn Model.number(edit self, group: Int) -> Int {
  if @posted_groups.has(group) { return group }
  if @numbers.get(group) is some(known) { return known }

  var free = (@numbers.values().last() else 0) + 1
  while @posted_groups.has(free) { free += 1 }
  @numbers[group] = free
  free
}

pub fn Model.list(edit self) -> List<Mount> {
  var listed = List<Mount>(), last_id = 0
  @list_from(0, none, [], edit last_id, edit listed)
  listed
}

fn Model.list_from(
  edit self,
  at: Int,
  parent: Int?,
  path: [Text],
  edit last_id: Int,
  edit listed: List<Mount>,
) {
  mount = copy @mounts[at]
  id = mount.posted_id else {
    last_id += 1
    while @posted_ids.has(last_id) { last_id += 1 }
    last_id
  }

  propagation: Propagation = match (
    mount.group.map(n => @number(n)),
    mount.master.map(n => @number(n)),
  ) {
    (some(group), master) => :shared(Shared { group, master })
    (none, some(master)) => :slave(Slave { master })
    (none, none) => if mount.is_unbindable { :unbindable } else { :private }
  }

  root = if mount.root == folder_of_root(mount.posted_root) {
    copy mount.posted_root
  } else if mount.root[0] == "cut off" {
    text_of(mount.root[1..]) + "//deleted"
  } else {
    mount.root[0] + text_of(mount.root[1..])
  }

  listed.push(Mount { id, parent, path: text_of(path), root, source: mount.source, propagation })

  children = @children(at).sorted_by(child => {
    (@mounts[child].point == mount.root, text_of(@mounts[child].point))
  })

  for child in children {
    inner = path + @mounts[child].point[mount.root.size..]
    @list_from(child, id, inner, edit last_id, edit listed)
  }
}
