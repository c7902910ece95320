// Builds a tree's mounts one by one. Nothing else does, and src/main.stet claims that only
// `forecasts.run` calls this, which it's proved not to do above the cap.
import big { Nat }
import json
import ./budget { Budget }
import ./hosts { Host, Mount, Propagation, Shared, Slave }
import ./lineage { Address, GroupId, Lineage, Tie }
import ./numbers { Numbers }
import ./roots
import ./trees { NodeId, Trees, count_at, count_is_exact, count_is_of_parts, count_of }

pub fn is_within_cap(count: Nat, cap: Size) -> Bool {
  claim result == (count.value() <= cap)

  count.compare(Nat.from_u64(u64(cap))) <= 0
}

// Lists each mount, then what's mounted inside it by path, and then what's stacked on it. A posted
// mount keeps its id.
pub fn build(
  host: Host,
  trees: Trees,
  root: NodeId,
  edit lineage: Lineage,
  edit budget: Budget,
) -> List<Mount> {
  require Int(root) < trees.nodes.size
  claim if succeeds { result.size == trees.mounts_in(root) } by { count_is_exact(trees, root) }

  var found = List<Found>()
  _ = unfold(
    trees,
    Found { node: root, address: [], path: "/", parent: none },
    edit found,
    edit budget,
  )

  identities = found.map(each => lineage.trace(each.address, edit budget))
  masters = standing_masters(lineage, identities.map(identity => identity.tie))

  budget.spend(output: 1)  // The list has two brackets, and no comma at its end.
  var mounts = List<Mount>(), free_ids = Numbers(host.mounts.map(mount => mount.id))
  for at, each in found {
    shape = trees.nodes[each.node].shape

    // allow(slow-guard): it reads the root once, and keeps out any that couldn't be posted again.
    mount = Mount {
      id: if identities[at].row is some(row) { host.mounts[row].id } else { free_ids.next() },
      parent: each.parent.map(parent => mounts[parent].id),
      path: each.path,
      root: roots.root_of(trees.places[shape.root], host.mounts[shape.row].root),
      source: host.mounts[shape.row].source,
      propagation: describe(identities[at].tie, masters, edit lineage),
    }

    // It takes its JSON and a comma, of which `unfold` has paid for the path.
    budget.spend(output: json.encode(mount).size + 1 - mount.path.size)
    mounts.push(mount)
  }

  mounts
}

// A mount, whose `parent` is a position among those found before it.
data Found { node: NodeId, address: Address, path: Text, parent: Int? }

// Adds `here` and all that it leads to, and returns the top of the stack that starts with it.
fn unfold(trees: Trees, here: Found, edit found: List<Found>, edit budget: Budget) -> Int? {
  claim if succeeds {
    found.size == old found.size + count_at(here.node, trees.nodes)
  }

  budget.spend(memory: 96 + 4 * here.address.size, output: here.path.size)
  shape = trees.nodes[here.node].shape
  budget.spend(work: (shape.edges.size + 1) * (20 + trees.places[shape.root].bytes() / 16))
  own = if shape.presence is :unmounted {
    here.parent
  } else {
    found.push(here)
    some(found.size - 1)
  }

  edges =
    shape.edges.sorted_by(edge => (edge.place == shape.root, trees.places[edge.place].path[..]))
  var top = own
  proof count_is_of_parts(trees, here.node)
  for at, edge in edges {
    invariant found.size == old found.size + shape.own_count() + count_of(edges[..at], trees.nodes)

    if at > 0 and edges[at - 1].place != edge.place { top = own }
    path = trees.places[shape.root].path_to(trees.places[edge.place], here.path)
    next = Found { node: edge.node, address: copy here.address + [edge.stamp], path, parent: top }

    // allow(may-not-terminate): a child is older than its parent, and a tree's height is limited.
    top = unfold(trees, next, edit found, edit budget)
  }

  if edges.last()?.place == shape.root { top } else { own }
}

// When a group has no members left, its slaves pass to its master. This returns, for each group,
// the one that its slaves now receive from.
fn standing_masters(lineage: Lineage, ties: [Tie]) -> List<GroupId?> {
  var has_members = List.filled(lineage.groups.size, false)
  for tie in ties {
    if tie is :member(group) { has_members[Int(group)] = true }
  }

  var standing = List<GroupId?>()
  for id: GroupId, group in lineage.groups {
    is_elsewhere = group.origin is :posted(posted) and not posted.has_members
    standing.push(
      if has_members[Int(id)] or is_elsewhere {
        id
      } else if group.master is some(master) {
        standing[Int(master)]
      } else {
        none
      }
    )
  }

  standing
}

fn describe(tie: Tie, masters: [GroupId?], edit lineage: Lineage) -> Propagation {
  match tie {
    :member(own) => {
      group = lineage.number(own)
      master = if lineage.groups[own].master is some(first) { masters[Int(first)] } else { none }
      :shared(Shared { group, master: master.map(each => lineage.number(each)) })
    }
    :slave(first) => {
      master = masters[Int(first)] else return :private
      :slave(Slave { master: lineage.number(master) })
    }
    :private => :private
    :unbindable => :unbindable
  }
}
