// Mount trees that share their equal parts, so that one node can stand for any number of mounts.
//
// A node is never changed. An edit adds new nodes up to a new root, and the old roots stay valid.
//
// Mounts that are stacked on one place aren't a chain, which couldn't be shared. A stack is the
// edges at that place, lowest first, and each edge is followed by the stack on its own node's root.
// So slipping a copy beneath a mount, or taking one out, leaves every other address as it was.
part meaning

import big { Nat }
import ./budget { Budget }
import ./folders { Folder }
import ./hosts { Host }
import ./lineage { Address, GroupId, Lineage, Stamp, Tie }
import ./roots

pub type NodeId = index of Trees.nodes

// A folder that a mount shows or is put on.
pub type Place = index of Trees.places

pub data Edge { place: Place, stamp: Stamp, node: NodeId }

// A node that's `unmounted` isn't a mount. It only keeps the address of the stack on its root.
pub type Presence = mounted | unmounted

// The step `stamp` moved a mount that `creator` had created. That's only true across the edge with
// this stamp, since a bind of the mount copies its shape.
pub data Move { stamp: Stamp, creator: Stamp }

pub data Shape {
  row: Int,  // The posted mount that this is, or is descended from.
  root: Place,
  presence: Presence,
  is_unbindable: Bool,

  // The nearest watched group that these mounts get copies through (see propagation.Watches).
  hears: GroupId?,

  edges: List<Edge>,  // Sorted by place.
  moved: Move? = none,
}
  where presence is :mounted or hears is none,  // What has been unmounted receives nothing.
    not is_unbindable or (presence is :mounted and hears is none)

// Everything but `shape` is about the node and all that it leads to. `latest` is the highest stamp.
pub data Node {
  shape: Shape,
  count: Nat,
  height: Int,
  latest: Stamp,
  has_unbindable: Bool,
  has_hearer: Bool,
}

pub type Trees {
  pub readonly nodes: List<Node> = [],
  pub readonly places: List<Folder> = [],
  place_ids: Map<Folder, Place> = Map(),
}
  claim every at, node in @nodes { node.is_sound(@nodes[..at]) }
  claim every node in @nodes {
    node.has_unbindable
      == (node.shape.is_unbindable or any edge in node.shape.edges { holds_at(edge.node, @nodes) })
  }

pub fn Trees.new() -> Trees { Trees {} }

pub fn Trees.place(edit self, take folder: Folder, edit budget: Budget) -> Place {
  if @place_ids.get(folder) is some(known) { return known }

  budget.spend(memory: 64 + 2 * folder.bytes())
  place = Place(@places.size)
  @place_ids[folder] = place
  @places.push(folder)
  place
}

fn Node.bytes(self) -> Int { 128 + 12 * @shape.edges.size + 8 * @count.limbs.size }

pub fn Trees.add(edit self, take shape: Shape, edit budget: Budget) -> NodeId {
  claim if succeeds {
    Int(result) == old @nodes.size and @nodes.size == old @nodes.size + 1
  }

  claim if succeeds {
    @nodes[..Int(result)] == old @nodes and @nodes[result].shape == old shape
  }

  claim if succeeds {
    count_at(result, @nodes) == (old shape).own_count() + count_of((old shape).edges, old @nodes)
  }

  var count = Nat.from_u64(if shape.presence is :unmounted { 0 } else { 1 })
  var height = 1, latest = Stamp(0), has_unbindable = shape.is_unbindable
  var has_hearer = shape.hears is not none
  for at, edge in shape.edges {
    invariant has_unbindable
      == (shape.is_unbindable or any done in shape.edges[..at] { holds_at(done.node, @nodes) })

    child = @nodes[edge.node]
    count = count.add(child.count)
    height = max(height, child.height + 1)
    latest = max(latest, max(edge.stamp, child.latest))
    has_unbindable = has_unbindable or child.has_unbindable
    has_hearer = has_hearer or child.has_hearer
  }

  budget.allow_height(height)
  node = Node { shape, count, height, latest, has_unbindable, has_hearer }
  budget.spend(work: 50 + node.shape.edges.size * (8 + node.count.limbs.size), memory: node.bytes())
  @nodes.push(node)
  NodeId(@nodes.size - 1)
}

// Like `add`, but returns none if that would leave no mounts.
pub fn Trees.add_if_any(edit self, take shape: Shape, edit budget: Budget) -> NodeId? {
  if shape.presence is :unmounted and shape.edges.is_empty() { return none }
  @add(shape, edit budget)
}

// Forgets all but the first `size` nodes.
pub fn Trees.truncate(edit self, size: Size, edit budget: Budget) {
  budget.memory += @nodes[size..].sum(node => node.bytes())
  @nodes.truncate(size)
}

// Adds a host's table, whose rows have these ties, and returns its root.
pub fn Trees.load(edit self, host: Host, ties: [Tie], edit budget: Budget) -> NodeId {
  claim if succeeds {
    Int(result) < @nodes.size and count_at(result, @nodes) == host.mounts.size
  }

  // Each new node hears what its row does, and is unbindable if that is.
  claim if succeeds {
    every at in old @nodes.size..@nodes.size {
      ties.get(@nodes[at].shape.row) is some(tie)
        and @nodes[at].shape.hears == tie.hears()
        and @nodes[at].shape.is_unbindable == (tie is :unbindable)
    }
  }

  mounts = host.mounts
  var rows = Map<Int, Int>(), holders = List<(Int, Place)>()
  for row, mount in mounts {
    rows[mount.id] = row
    parent = rows[mount.parent else mount.id]
    is_stacked = parent != 0 and mount.path == mounts[parent].path
    holders.push(
      if is_stacked {
        holders[parent]
      } else {
        shown = roots.folder_of(mounts[parent].root)
        (parent, @place(shown.reached_by(mount.path, mounts[parent].path), edit budget))
      }
    )
  }

  // Children are added before their parents, so each list of edges is built backwards.
  var children = List.filled(mounts.size, List<Edge>())
  for row, mount in reverse mounts {
    invariant children[..row].sum(edges => count_of(edges, @nodes)) == mounts.size - row

    shape = Shape {
      row,
      root: @place(roots.folder_of(mount.root), edit budget),
      presence: :mounted,
      is_unbindable: ties[row] is :unbindable,
      hears: ties[row].hears(),
      edges: children[row].reversed().sorted_by(edge => Int(edge.place)),
    }

    spec older = @nodes
    prove count_of(shape.edges, older) == count_of(children[row], older)
    node = @add(shape, edit budget)
    proof counts_are_kept(children[..row], older, @nodes)
    if row == 0 { return node }

    (holder, place) = holders[row]
    if holder >= row { panic("a mount comes after its parent") }
    children[holder].push(Edge { place, stamp: Stamp(row), node })
  }

  panic("a host has a root")
}

// Mounts `edge` directly on this shape, beneath whatever is already stacked at its place.
pub fn Shape.attach(edit self, edge: Edge) {
  @edges.insert(@edges.partition_point(other => other.place < edge.place), edge)
}

// Takes this mount away, with all that's inside it. What's stacked on it stays.
pub fn Shape.unmount(edit self) {
  root = @root
  @hears = none
  @is_unbindable = false
  @presence = :unmounted
  @edges.retain(edge => edge.place == root)
}

// The edges at one place, lowest first.
pub fn Shape.edges_at(self, place: Place) -> [Edge] {
  from = @edges.partition_point(other => other.place < place)
  @edges[from..@edges.partition_point(other => other.place <= place)]
}

pub fn Shape.edge(self, stamp: Stamp) -> Edge { @edges[@position_of(stamp)] }

fn Shape.position_of(self, stamp: Stamp) -> Int {
  @edges.find_where(edge => edge.stamp == stamp) else panic("an address leads to a mount")
}

// Where a path leads: a mount, and a folder of its file system.
pub data Spot { address: Address, node: NodeId, folder: Folder }

pub fn Trees.is_mount_root(self, spot: Spot) -> Bool {
  spot.folder == @places[@nodes[spot.node].shape.root]
}

// Whether the spot is the root of a mount that's attached to another.
pub fn Trees.is_mount_point(self, spot: Spot) -> Bool {
  not spot.address.is_empty() and @is_mount_root(spot)
}

// Looks up a path. As on Linux, that starts at the root mount, even if others are stacked on it.
pub fn Trees.find(self, root: NodeId, path: Str, edit budget: Budget) -> Spot {
  var spot = Spot { address: [], node: root, folder: @places[@nodes[root].shape.root] }
  for name in path.split('/') {
    if name.is_empty() { continue }
    budget.spend(work: 50 + spot.folder.bytes() / 4)
    spot.folder.enter(name)
    @climb(edit spot, edit budget)
  }

  spot
}

// Like `find`, but "/" leads to the top of its stack too, which is where a new mount would go.
pub fn Trees.find_top(self, root: NodeId, path: Str, edit budget: Budget) -> Spot {
  var spot = @find(root, path, edit budget)
  @climb(edit spot, edit budget)
  spot
}

fn Trees.climb(self, edit spot: Spot, edit budget: Budget) {
  var place = @place_ids.get(spot.folder) else return
  while @nodes[spot.node].shape.edges_at(place).last() is some(edge) {
    place = @nodes[edge.node].shape.root
    budget.spend(work: 8 + @places[place].bytes() / 4)
    spot.address.push(edge.stamp)
    spot.node = edge.node
    spot.folder = @places[place]
  }
}

pub fn Trees.node_at(self, root: NodeId, address: [Stamp]) -> NodeId {
  var node = root
  for stamp in address { node = @nodes[node].shape.edge(stamp).node }

  node
}

// The peer group of `node`, which is at `address`, if it's a mount and is shared.
pub fn Trees.group_of(
  self,
  node: NodeId,
  address: [Stamp],
  edit lineage: Lineage,
  edit budget: Budget,
) -> GroupId? {
  if @nodes[node].shape.presence is :unmounted { return none }
  :member(group) = lineage.trace(address, edit budget).tie else return none
  group
}

// Returns a tree like `root` that has `new` at `address`, or nothing there if that's none.
pub fn Trees.replace(
  edit self,
  root: NodeId,
  address: [Stamp],
  new: NodeId?,
  edit budget: Budget,
) -> NodeId {
  var trail = List<Shape>(), node = root
  for stamp in address {
    shape = @nodes[node].shape
    node = shape.edge(stamp).node
    trail.push(shape)
  }

  var below = new
  for stamp in address.reversed() {
    var shape = trail.pop() else panic("there's a shape for each stamp")
    at = shape.position_of(stamp)
    if below is some(child) { shape.edges[at].node = child } else { _ = shape.edges.remove(at) }
    below = @add_if_any(shape, edit budget)
  }

  below else panic("a tree's root is never removed")
}
