// A host's mount table, as a team posts it and as a forecast lists it.
import json { Json }
import ./paths { AbsolutePath }
import ./roots { Root }

// A shared mount is in a peer group, and the group may also receive from a master.
pub data Shared { group: Int, master: Int? = none }
pub data Slave { master: Int }
pub type Propagation = shared(Shared) | slave(Slave) | private | unbindable
pub Propagation is Json { tag = :member("kind") }

// One line of /proc/self/mountinfo.
pub data Mount is Json {
  id: Int,
  parent: Int? = none,
  path: AbsolutePath,
  root: Root = "/",
  source: Text = "",  // A label, such as a device, which its copies keep.
  propagation: Propagation,
}

pub table Fault     | message: Literal {
  no_root           | "one mount must have no parent, and its path must be /"
  repeated_id       | "another mount has this id"
  unknown_parent    | "its parent isn't in the table"
  outside_parent    | "its path isn't within its parent's"
  repeated_place    | "another mount has the same parent and path"
  circular_parents  | "its parents don't lead to the root"
  different_masters | "its peers have a different master"
  circular_masters  | "its masters lead round in a circle"
}

// `row` is the position of the mount that's at fault.
pub data InvalidTable { row: Int, fault: Fault }

// A peer group that the table names. It has no members if they're all in other namespaces.
pub data PeerGroup { number: Int, master: Int? = none, has_members: Bool = false }

// A table that a host could have.
pub type Host {
  pub readonly mounts: List<Mount>,      // Each comes after its parent, so the root is first.
  pub readonly groups: List<PeerGroup>,  // Each comes after its master.
}

pub fn Host.new(mounts: [Mount]) -> Host {
  Host { mounts: parents_first(mounts), groups: masters_first(mounts) }
}

fn parents_first(mounts: [Mount]) -> List<Mount> {
  root = mounts.find_where(mount => mount.parent is none)
    else fail InvalidTable { row: 0, fault: :no_root }

  var rows = Map<Int, Int>()
  for row, mount in mounts {
    if rows.has(mount.id) { fail InvalidTable { row, fault: :repeated_id } }
    rows[mount.id] = row
  }

  var parents = List<Int?>(), places = Set<(Int, Text)>()
  for row, mount in mounts {
    parent_id = mount.parent else {
      if row != root or mount.path != "/" { fail InvalidTable { row, fault: :no_root } }
      parents.push(none)
      continue
    }

    parent = rows.get(parent_id) else fail InvalidTable { row, fault: :unknown_parent }
    if not paths.is_within(mount.path, mounts[parent].path) {
      fail InvalidTable { row, fault: :outside_parent }
    }

    if places.has((parent, mount.path)) { fail InvalidTable { row, fault: :repeated_place } }
    places.add((parent, mount.path))
    parents.push(parent)
  }

  order = top_down(parents) catch Circular(stuck) {
    fail InvalidTable { row: stuck.at, fault: :circular_parents }
  }

  order.map(row => mounts[row])
}

fn masters_first(mounts: [Mount]) -> List<PeerGroup> {
  var groups = Map<Int, PeerGroup>(), member_rows = Map<Int, Int>()
  for row, mount in mounts {
    master = match mount.propagation {
      :shared(Shared { group, master }) => {
        if groups.get(group) is some(known) and known.has_members and known.master != master {
          fail InvalidTable { row, fault: :different_masters }
        }

        groups[group] = PeerGroup { number: group, master, has_members: true }
        member_rows[group] = row
        master
      }
      :slave(slave) => some(slave.master)
      :private | :unbindable => none
    }

    if master is some(number) and not groups.has(number) { groups[number] = PeerGroup { number } }
  }

  listed = groups.values()
  var positions = Map<Int, Int>()
  for at, group in listed { positions[group.number] = at }

  order = top_down(listed.map(group => positions.get(try group.master))) catch Circular(stuck) {
    row = member_rows.get(listed[stuck.at].number) else panic("a member gave the group its master")
    fail InvalidTable { row, fault: :circular_masters }
  }

  order.map(at => listed[at])
}

data Circular { at: Int }

// Given the position of each item's parent, returns every position, with parents first.
fn top_down(parents: [Int?]) -> List<Int> {
  var children = List.filled(parents.size, List<Int>()), order = List<Int>()
  for at, parent in parents {
    if parent is some(above) { children[above].push(at) } else { order.push(at) }
  }

  var is_reached = List.filled(parents.size, false), done = 0
  while done < order.size {
    at = order[done]
    is_reached[at] = true
    order.extend(children[at])
    done += 1
  }

  if is_reached.find(false) is some(at) { fail Circular { at } }
  order
}
