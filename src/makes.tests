// Named cases of what a make does, and of the steps that follow one.
import big { Nat }
import ./budget { Budget }
import ./forecasts
import ./hosts { Host, Propagation }
import ./model { Model }
import ./runs { lines_of, outline, run }
import ./samples {
  bind, copy_lowered, make, mount, move, peer, rbind, root_mount, self_binds, shared_dev, slave_of,
  two_peers, unmount, with_lowest,
}
import ./scripts { Kind, Refusal, Step }
import ./simulation { Simulation }

test "a chroot's /dev that's made rslave doesn't take the host's mounts with it" {
  (start, rest) =
    (rbind("/dev", "/chroot/dev"), [bind("/x", "/chroot/dev/y"), unmount("/chroot/dev")])
  ran = run(shared_dev(), [start, make(:rslave, "/chroot/dev"), rest[0], rest[1]])
  expect ran.totals() == ["7", "7", "8", "4"] and ran.table == shared_dev()

  only_top = [start, make(:slave, "/chroot/dev"), bind("/x", "/chroot/dev/pts/y")]
  expect run(shared_dev(), only_top).totals() == ["7", "7", "9"]
}

test "making each copy of a shared root unbindable or private cures its blowup, and rslave doesn't" {
  (kind, totals) = each(
    (Kind.unbindable, "2 2 3 3 4 4 5 5"),
    (Kind.rprivate, "2 2 4 4 8 8 16 16"),
    (Kind.rslave, "2 2 6 6 42 42 1806 1806"),
  )

  expect run([root_mount(peer(1))], self_binds(4, makes: [kind])).totals().join(" ") == totals
}

test "the slaves of a group that a make empties pass to its master, and are counted under it" {
  table = [
    root_mount(:private),
    mount(2, 1, "/a", peer(1)),
    mount(3, 1, "/b", peer(2, master: 1)),
    mount(4, 1, "/c", slave_of(2)),
  ]

  private = run(table, [make(:private, "/b"), bind("/x", "/a/m")])
  expect lines_of(private.steps[1]) == ["1: 1 get 1", "2: 1 get 1"]
  expect private.paths() == "/ /a /a/m /b /c /c/m"
  expect private.propagations()[3..5] == [:private, slave_of(1)]

  slave = run(table, [make(:slave, "/b"), bind("/x", "/a/m")])
  expect lines_of(slave.steps[1]) == ["2: 2 get 2", "1: 1 get 1"]
  expect slave.propagations()[3..] == [slave_of(1), slave_of(3), slave_of(1), slave_of(3)]

  expect run(table, [make(:rslave, "/")]).propagations() == List.filled(4, Propagation.private)
}

test "a slave that's made shared gets a group of its own, and keeps its master" {
  makes: List<Step> = [make(:slave, "/b"), make(:shared, "/b")]
  ran = run(two_peers(), makes + [bind("/b", "/c"), bind("/x", "/b/m"), bind("/x", "/a/n")])
  expect ran.totals() == ["3", "3", "4", "6", "9"]
  expect ran.paths() == "/ /a /a/n /b /b/m /b/n /c /c/m /c/n"
  expect ran.propagations()[3] == peer(2, master: 1) and ran.propagations()[6] == peer(2, master: 1)
  expect lines_of(ran.steps[3]) == ["2: 2 get 2"] and lines_of(ran.steps[4]) == ["1: 3 get 3"]
}

test "a mount can be bound just while no make has left it unbindable" {
  script = [
    make(:slave, "/u"),
    bind("/u", "/v"),
    make(:private, "/u"),
    bind("/u", "/v"),
    make(:unbindable, "/v"),
    rbind("/", "/w"),
    make(:private, "/nothing"),
  ]

  ran = run([root_mount(:private), mount(2, 1, "/u", :unbindable)], script)
  expect ran.steps.filter_map(count => count.refused.map(why => (count.step, why)))
    == [(2, Refusal.source_is_unbindable), (7, Refusal.not_a_mount_point)]
  expect ran.paths() == "/ /u /v /w /w/u"
  expect ran.propagations() == [:private, :private, :unbindable, :private, :private]
}

test "a mount that's made private keeps the copy that it had received" {
  ran = run(two_peers(), [bind("/x", "/a/m"), make(:private, "/b"), unmount("/a/m")])
  expect ran.totals() == ["5", "5", "4"] and ran.paths() == "/ /a /b /b/m"
}

test "a mount can be moved once its parent has been made private" {
  ran = run(shared_dev(), [
    move("/dev/shm", "/shm"),
    make(:private, "/dev"),
    move("/dev/shm", "/shm"),
  ])
  expect ran.steps.map(count => count.refused) == [some(Refusal.parent_is_shared), none, none]
  expect ran.table == [
    root_mount(peer(1)),
    mount(2, 1, "/dev", :private),
    mount(3, 2, "/dev/pts", peer(3)),
    mount(4, 1, "/shm", peer(4)),
  ]
}

test "a recursive make names covered mounts, and one of / doesn't mean what's stacked there" {
  table = [
    root_mount(peer(1)),
    mount(2, 1, "/a", peer(2)),
    mount(3, 2, "/a/hidden", :unbindable),
    mount(4, 2, "/a", peer(3)),
    mount(5, 1, "/", peer(4)),
  ]

  expect run(table, [make(:rprivate, "/")]).propagations() == List.filled(5, Propagation.private)
  expect run(table, [make(:private, "/"), make(:rprivate, "/a")]).propagations()
    == [:private, peer(2), :unbindable, :private, peer(4)]
}

test "a make names what's stacked on a mount that has gone from beneath it" {
  makes: List<Step> = [make(each(Kind.all), "/s/b"), make(each(Kind.all), "/")]
  (table, script) =
    (with_lowest(slave_of(2)), copy_lowered() + makes + [rbind("/s", "/z"), unmount("/s/b")])
  var model = Model(table)
  for step in script { _ = model.run(step) }
  expect run(table, script).table.map(mounts => outline(mounts)) == outline(model.list())
}

test "makes of half a shared root's 10^52 mounts are exact" {
  table = [root_mount(peer(1))]
  binds = self_binds(8)
  later = [
    make(:rslave, "/1"),
    make(:rshared, "/1"),
    bind("/x", "/y"),
    bind("/x", "/1/z"),
    make(:rprivate, "/1"),
    bind("/x", "/w"),
  ]

  expect run(table, binds[..3] + later).totals().join(" ") == "2 6 42 42 42 84 85 85 106"

  report = forecasts.run(Host(table), binds + later, 10_000).report(10_000)
  expect report.verdict == :above_cap and report.cause?.step == 5
  expect report.steps[8..].map(count => "{count.added}") == [
    "0",
    "0",
    "12864938683278671740537145998360961546653259485195806",
    "1",
    "0",
    "6432469341639335870268572999180480773326629742597903",
  ]
}

test "a make after each of 150 doublings is counted, and so is an unmount of the last" {
  half = Nat.from_u64(1).shl(149)
  (kinds, left) = each<(List<Kind>, Nat)>(
    ([:rprivate], half),
    ([:runbindable, :rprivate], half),
    ([:rprivate, :rshared], half),

    // Each mount that's two or more deep has a peer in the last copy, and loses all that it holds.
    ([:private], Nat.from_u64(1 + 149 + 149 * 148 / 2)),
  )

  ran = run([root_mount(peer(1))], self_binds(150, makes: kinds) + [unmount("/150")])
  expect ran.steps.last_items(2).map(count => count.total) == [half.add(half), left]
}

test "an unmount reaches the 2^80 groups that a make made, except where later makes cut them off" {
  table = [root_mount(:private), mount(2, 1, "/src", :private)]
  start = self_binds(80, "/src") + [make(:rshared, "/src"), rbind("/src", "/copy")]
  touch = make(:shared, "/copy")

  // /src/80 has 2^79 mounts. This is how many of /src's are left, apart from its top.
  half = Nat.from_u64(1).shl(79)
  (step, left) = each(
    (touch, Nat.zero()),
    (make(:rslave, "/src"), Nat.zero()),
    (make(:rslave, "/copy/80"), half),
    (make(:rprivate, "/src/80"), half),
    (make(:runbindable, "/copy/80"), half),
    (make(:private, "/src/80"), Nat.from_u64(80)),
    (make(:slave, "/copy"), Nat.from_u64(80)),
  )

  ran = run(table, start + [touch, step, unmount("/copy")])
  expect ran.steps[84].total == left.add(Nat.from_u64(2))
}

test "copies of a tree that are each made private still share their nodes" {
  inner = List.filled_by(1_000, at => mount(at + 3, 2, "/host/{at}", peer(at + 2)))
  table = [root_mount(:private), mount(2, 1, "/host", peer(1))] + inner
  var script = List<Step>()
  for at in 0..100 {
    script.extend([rbind("/host", "/{at}"), make(:rprivate, "/{at}")])
  }

  var simulation = Simulation(Host(table), Budget { memory: 4 << 20 })
  for _ in script { _ = simulation.advance(script) }
  expect simulation.total() == Nat.from_u64(1_002 + 100 * 1_001)
}
