import ./lineage { Stamp }
import ./samples { mount, peer, root_mount, slave_of }

// Lists a posted table, after taking out the mounts at these addresses.
fn listed(mounts: [Mount], without: [Address] = []) -> List<Mount> {
  host = Host(mounts)
  var trees = Trees(), lineage = Lineage(host), budget = Budget {}
  var root = trees.load(host, lineage.posted, edit budget)
  for address in without { root = trees.replace(root, address, none, edit budget) }
  build(host, trees, root, edit lineage, edit budget)
}

test "a posted table is listed as it was, in order of path with stacks last" {
  table = [
    root_mount(peer(4, master: 99)),
    Mount { ..mount(7, 1, "/a", slave_of(4), root: "/x"), source: "/dev/sda" },
    mount(3, 7, "/a/hidden", :unbindable),
    mount(9, 7, "/a", :private),
    mount(2, 9, "/a", peer(5)),
    mount(8, 1, "/b", slave_of(99)),
    mount(6, 1, "/", :private),
  ]

  expect listed(table) == table and listed(table.reversed()) == table
}

test "a slave whose master has gone passes to that one's master, or becomes private" {
  table = [
    root_mount(:private),
    mount(2, 1, "/a", peer(1)),
    mount(3, 1, "/b", peer(2, master: 1)),
    mount(4, 1, "/c", slave_of(2)),
  ]

  expect listed(table, without: [[2]]).last()?.propagation == slave_of(1)
  expect listed(table, without: [[1], [2]]).last()?.propagation == Propagation.private
}
