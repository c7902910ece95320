import ./samples { mount, peer, root_mount, slave_of }

test "mounts come after their parents, and groups after their masters" {
  host = Host([
    mount(3, 2, "/a/b", peer(7, master: 8)),
    mount(2, 1, "/a", peer(8, master: 9)),
    root_mount(slave_of(7)),
  ])

  expect host.mounts.map(each => each.id) == [1, 2, 3]
  expect host.groups.map(group => (group.number, group.has_members))
    == [(9, false), (8, true), (7, true)]
}

// Returns the row that's at fault, and why, in a table of a private root and then `others`.
fn fault_in(others: [Mount]) -> (Int, Fault)? {
  _ = Host([root_mount(:private)] + others) catch e { return (e.row, e.fault) }
  none
}

test "a table has one root, at /" {
  expect Host([]) fails InvalidTable { fault: :no_root, .. }
  expect Host([Mount { id: 1, path: "/a", propagation: :private }]) fails InvalidTable {
    fault: :no_root,
    ..,
  }

  expect fault_in([Mount { id: 2, path: "/", propagation: :private }]) == (1, :no_root)
}

test "mounts that don't make a tree are refused" {
  a = mount(2, 1, "/a", :private)
  expect fault_in([a, mount(3, 2, "/a", :private)]) is none
  expect fault_in([a, a]) == (2, :repeated_id)
  expect fault_in([mount(2, 9, "/a", :private)]) == (1, :unknown_parent)
  expect fault_in([a, mount(3, 2, "/ab", :private)]) == (2, :outside_parent)
  expect fault_in([a, mount(3, 1, "/a", :private)]) == (2, :repeated_place)
  expect fault_in([mount(2, 3, "/a", :private), mount(3, 2, "/a", :private)])
    == (1, :circular_parents)
}

test "a group has one master, which isn't its own slave" {
  a = mount(2, 1, "/a", peer(1, master: 2))
  expect fault_in([a, mount(3, 1, "/b", peer(1))]) == (2, :different_masters)
  expect fault_in([a, mount(3, 1, "/b", peer(2, master: 1))]) == (1, :circular_masters)
  expect fault_in([mount(2, 1, "/a", peer(1, master: 1))]) == (1, :circular_masters)
}

test "a mount is read from JSON, and has to give its propagation" {
  expect json.decode<Mount>(`{"id":1,"path":"/","propagation":{"kind":"shared","group":4}}`)
    == root_mount(peer(4))
  expect json.decode<Mount>(`{"id":1,"path":"/"}`) fails json.Error { path: "propagation", .. }
}
