import ./hosts { Mount }
import ./lineage { Lineage }
import ./samples { mount, root_mount }

fn loaded(mounts: [Mount]) -> (Trees, NodeId) {
  host = Host([root_mount(:private)] + mounts)
  var trees = Trees(), budget = Budget {}
  root = trees.load(host, Lineage(host).posted, edit budget)
  (trees, root)
}

test "a path leads to the top of each stack, and not to what that hides" {
  (trees, root) = loaded([
    mount(2, 1, "/a", :private),
    mount(3, 2, "/a/hidden", :private),
    mount(4, 2, "/a", :private, root: "/inner"),
  ])

  var budget = Budget {}
  spot = trees.find(root, "/a/hidden", edit budget)
  expect spot.address == [3] and spot.folder == roots.folder_of("/inner/hidden")
  expect trees.is_mount_point(trees.find(root, "/a", edit budget))
    and not trees.is_mount_point(spot)
  expect trees.nodes[root].count == Nat.from_u64(4)
}

test "a mount on / is only found as a target" {
  (trees, root) = loaded([mount(2, 1, "/", :private)])
  var budget = Budget {}
  expect trees.find(root, "/", edit budget).address == []
    and trees.find(root, "/a", edit budget).address == []
  expect trees.find_top(root, "/", edit budget).address == [1]
}

test "an edit leaves the old tree as it was" {
  var (trees, root) = loaded([mount(2, 1, "/a", :private), mount(3, 2, "/a/b", :unbindable)])
  var budget = Budget {}
  edited = trees.replace(root, [1, 2], none, edit budget)
  expect trees.nodes[edited].count == Nat.from_u64(2) and not trees.nodes[edited].has_unbindable
  expect trees.nodes[root].count == Nat.from_u64(3) and trees.nodes[root].has_unbindable
}
