// Named cases of binds and moves. Those of unmounts and makes are beside their own modules.
import big { Nat }
import ./budget { Budget }
import ./hosts { Host }
import ./runs { lines_of, run }
import ./samples { bind, make, mount, move, peer, rbind, root_mount, self_binds, slave_of, unmount }
import ./scripts { Refusal, Step }

test "binding a shared root into itself takes n mounts to n + n * n, far past 128 bits" {
  ran = run([root_mount(peer(1))], self_binds(12, prefix: "tmp/m"))
  expect ran.totals()[..7]
    == ["2", "6", "42", "1806", "3263442", "10650056950806", "113423713055421844361000442"]

  var expected = Nat.from_u64(1)
  for count in ran.steps {
    expected = expected.add(expected.mul(expected))
    expect count.total == expected
  }

  expect expected.bit_length() > 2_000 and ran.table is none
}

test "binding a folder onto itself doubles its stack, 200 times over" {
  ran = run([root_mount(peer(1))], List.filled(200, bind("/a", "/a")))
  expect ran.steps[199].total == Nat.from_u64(1).shl(200)
}

test "peers and slaves get a copy, if they show the folder, and private mounts don't" {
  table = [
    root_mount(:private),
    mount(2, 1, "/a", peer(1)),
    mount(3, 1, "/elsewhere", peer(1), root: "/y"),
    mount(4, 1, "/peer", peer(1), root: "/x"),
    mount(5, 1, "/private", :private),
    mount(6, 1, "/relay", peer(2, master: 1)),
    mount(7, 1, "/slave", slave_of(1)),
  ]

  ran = run(table, [bind("/private", "/a/x/in"), bind("/private", "/slave/own")])
  expect lines_of(ran.steps[0]) == ["1: 3 get 3", "2: 1 get 1"]
  expect lines_of(ran.steps[1]) == ["0: 1 get 1"]
  expect ran.paths()
    == "/ /a /a/x/in /elsewhere /peer /peer/in /private /relay /relay/x/in /slave /slave/own /slave/x/in"
}

test "an unbindable mount is left out of a recursive bind, and can't be its source" {
  table = [
    root_mount(peer(1)),
    mount(2, 1, "/tmp", :unbindable),
    mount(3, 2, "/tmp/inner", :private),
  ]

  ran = run(table, [rbind("/", "/tmp/m1"), rbind("/", "/tmp/m2"), bind("/tmp/x", "/y")])
  expect ran.totals() == ["4", "5", "5"] and ran.paths() == "/ /tmp /tmp/inner /tmp/m1 /tmp/m2"
  expect ran.steps[2].refused == Refusal.source_is_unbindable
}

test "a step can land in one of 2^80 groups that an earlier step made" {
  // /big doubles 80 times, all private, and is then bound under three peers.
  table = [
    root_mount(:private),
    mount(2, 1, "/big", :private),
    mount(3, 1, "/p", peer(1)),
    mount(4, 1, "/q", peer(1)),
    mount(5, 1, "/r", peer(1)),
  ]

  later = [rbind("/big", "/p/big"), bind("/x", "/q/big/80/41/4/x")]
  ran = run(table, self_binds(80, "/big") + later)
  expect ran.steps[80].added == Nat.from_u64(3).shl(80)
  expect lines_of(ran.steps[81]) == ["2: 3 get 3"]
}

test "many steps that land in earlier binds take one rewind between them" {
  table = [root_mount(peer(1)), mount(2, 1, "/p", :private)]
  script = List.filled_by(100, at => bind("/p", "/m{at}"))
    + List.filled_by(100, at => bind("/p", "/m{at}/inner"))

  var simulation = Simulation(Host(table), Budget { work: 5_000_000 })
  for _ in script { _ = simulation.advance(script) }
  expect simulation.total() == Nat.from_u64(202)
}

// This is Quiz A in the kernel's guide to shared subtrees.
test "a mount that's moved under its own peer gets a copy of itself" {
  table = [root_mount(:private), mount(2, 1, "/mnt", peer(1)), mount(3, 1, "/tmp", peer(1))]
  ran = run(table, [move("/tmp", "/mnt/1")])
  expect ran.paths() == "/ /mnt /mnt/1 /mnt/1/1" and lines_of(ran.steps[0]) == ["1: 1 get 1"]
  expect ran.table?.map(each => each.id) == [1, 2, 3, 4]
}

test "a move that Linux would refuse changes nothing" {
  table = [
    root_mount(:private),
    mount(2, 1, "/a", peer(1)),
    mount(3, 2, "/a/b", :private),
    mount(4, 1, "/c", :private),
    mount(5, 4, "/c/d", :unbindable),
  ]

  for (step, refusal) in [
    (move("/x", "/y"), Refusal.not_a_mount_point),
    (move("/", "/y"), Refusal.not_a_mount_point),
    (move("/a/b", "/y"), Refusal.parent_is_shared),
    (move("/c", "/a/y"), Refusal.source_is_unbindable),
    (move("/c", "/c/d/y"), Refusal.target_is_in_source),
  ] {
    ran = run(table, [step])
    expect ran.steps[0].refused == refusal and ran.table == table
  }
}

test "the numbers of a posted mount and group that have gone aren't used again" {
  table = [root_mount(:private), mount(2, 1, "/a", peer(1)), mount(4, 1, "/b", peer(3))]
  binds: List<Step> = [unmount("/a"), bind("/x", "/d"), bind("/x", "/c")]
  ran = run(table, binds + [make(:shared, "/d"), make(:shared, "/c")])
  expect ran.paths() == "/ /b /c /d" and ran.table?.map(each => each.id) == [1, 4, 3, 5]
  expect ran.propagations()[2..] == [peer(2), peer(4)]
}
