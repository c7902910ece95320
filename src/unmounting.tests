// Named cases of an unmount that follows Linux's rule.
import big { Nat }
import ./hosts { Propagation }
import ./runs { checked_paths, lines_of, run }
import ./samples {
  bind, copy_lowered, make, master_and_slave, mount, move, peer, rbind, root_mount, self_binds,
  shared_dev, slave_of, two_peers, two_relays, unmount, with_lowest,
}
import ./scripts { Refusal, Step }

test "the example in src/unmounting.stet takes /c/k, and leaves the copy that was made private" {
  table = two_peers() + [mount(4, 1, "/src", :private), mount(5, 4, "/src/k", :private)]
  script = [rbind("/src", "/a/m"), rbind("/a/m", "/c"), make(:private, "/b/m"), unmount("/a/m")]
  expect checked_paths(table, script) == "/ /a /b /b/m /b/m/k /c /src /src/k"
}

test "an unmount takes its copies too, except one that has mounts of its own" {
  table = [
    root_mount(:private),
    mount(2, 1, "/a", peer(1)),
    mount(3, 1, "/b", peer(1)),
    mount(4, 1, "/c", slave_of(1)),
  ]

  ran = run(table, [bind("/x", "/a/m"), bind("/x", "/c/m/own"), unmount("/b/m"), unmount("/b/m")])
  expect ran.totals() == ["7", "8", "6", "6"] and "{ran.steps[2].removed}" == "2"
  expect ran.steps[3].refused == Refusal.not_a_mount_point
  expect ran.paths() == "/ /a /b /c /c/m /c/m/own"
}

test "a copy keeps a mount of its own, even if it's no larger than the one that's unmounted" {
  script = [rbind("/src", "/a/m"), unmount("/c/m/k"), bind("/x", "/c/m/own"), unmount("/a/m")]
  expect run(master_and_slave(), script).paths() == "/ /a /c /c/m /c/m/own /src /src/k"
}

test "a copy that stays still loses what its original held" {
  script = [rbind("/src", "/a/m"), bind("/x", "/c/m/own"), unmount("/a/m")]
  expect run(master_and_slave(), script).paths() == "/ /a /c /c/m /c/m/own /src /src/k"
}

test "a slave's own mount goes if it has taken the place of a copy" {
  script = [rbind("/src", "/a/m"), unmount("/c/m/k"), bind("/x", "/c/m/k"), unmount("/a/m")]
  expect run(master_and_slave(), script).paths() == "/ /a /c /src /src/k"
}

test "a mount that only looks like a copy keeps what's in it, and a real one doesn't" {
  is_shared = each(false, true)
  inner: Propagation = if is_shared { peer(2) } else { :private }
  table = [
    root_mount(:private),
    mount(2, 1, "/a", peer(1)),
    mount(3, 2, "/a/m", inner),
    mount(4, 3, "/a/m/k", :private),
  ]

  ran = run(table, [rbind("/a", "/b"), unmount("/a/m")])
  expect ran.paths() == if is_shared { "/ /a /b" } else { "/ /a /b /b/m /b/m/k" }
}

test "a touched bind's unmount takes the source's own mounts too" {
  table = [root_mount(:private), mount(2, 1, "/a", peer(1)), mount(3, 2, "/a/k", :private)]
  ran = run(table, [rbind("/a", "/b"), bind("/x", "/b/k/touch"), unmount("/b")])
  expect ran.paths() == "/ /a"
}

test "a posted mount's unmount takes what's inside its peers, and later steps land beneath" {
  table = [
    root_mount(:private),
    mount(2, 1, "/dev", peer(1)),
    mount(3, 1, "/c/dev", peer(1)),
    mount(4, 1, "/d/dev", peer(1)),
    mount(5, 1, "/e/dev", peer(1)),
    mount(6, 2, "/dev/pts", :private),
    mount(7, 3, "/c/dev/pts", :private),
  ]

  expect run(table, [unmount("/c/dev")]).paths() == "/ /d/dev /dev /e/dev"
  ran = run(table, [unmount("/c/dev"), bind("/x", "/dev/pts/y")])
  expect "{ran.steps[0].removed}" == "3" and lines_of(ran.steps[1]) == ["1: 3 get 3"]
  expect ran.totals() == ["4", "7"]
}

test "unmounting a chroot's /dev takes the host's /dev/pts, and all but what holds a mount" {
  script = [rbind("/dev", "/chroot/dev"), bind("/x", "/chroot/dev/y"), unmount("/chroot/dev")]
  ran = run(shared_dev(), script)
  expect ran.totals() == ["7", "9", "2"] and ran.paths() == "/ /dev"

  held = run(shared_dev() + [mount(5, 4, "/dev/shm/k", :unbindable)], script)
  expect held.totals() == ["8", "10", "4"] and held.paths() == "/ /dev /dev/shm /dev/shm/k"
}

test "a copy of 2^80 mounts loses them all, and keeps the one that's its own" {
  script = [rbind("/src", "/a/m"), bind("/x", "/c/m/80/own"), unmount("/a/m")]
  ran = run(master_and_slave(), self_binds(80, "/src") + script)
  expect ran.steps[82].total == ran.steps[79].total.add(Nat.from_u64(3))
}

test "an unmount reaches 2^80 groups' peers and slaves elsewhere, but not their master's" {
  table = master_and_slave() + [mount(6, 1, "/relay", peer(2, master: 1))]
  copies = [rbind("/src", "/a/m"), rbind("/a/m/80", "/half"), rbind("/relay/m", "/whole")]
  script = self_binds(80, "/src") + copies + [bind("/x", "/a/m/touch")]

  // /src has 2^81 mounts. Only the tops of /half and /whole are left of its copies.
  src = Nat.from_u64(1).shl(81)
  expect run(table, script + [unmount("/a/m")]).steps[84].total == src.add(Nat.from_u64(6))

  // /relay/m goes with the inside of its peer /whole, and its master /a/m keeps all that it has.
  expect run(table, script + [unmount("/relay/m")]).steps[84].removed
    == src.add(src).add(Nat.from_u64(1))
}

test "an unmount deep in a shared root's 10^26 copies of itself is counted" {
  table = [root_mount(peer(1)), mount(2, 1, "/p", :private)]
  script = self_binds(7) + [unmount("/2/1")]
  expect run(table, script).totals()[7] == "1"
  expect checked_paths(table, script[..2] + [script[7]]) == "/ /1 /1/2 /2"
}

test "unmounting a shared root's first copy of itself takes all the others" {
  (table, binds) = ([root_mount(peer(1))], self_binds(8))
  expect run(table, binds[..3] + [unmount("/1")]).totals() == ["2", "6", "42", "1"]

  ran = run(table, binds + [unmount("/1")])
  expect ran.totals()[7..] == ["12864938683278671740537145998360961546653259485195806", "1"]
  expect ran.table == table
}

test "a mount on a copy that's unmounted is lowered, and is then the one at that folder" {
  table = [
    root_mount(:private),
    mount(2, 1, "/a", peer(1)),
    mount(3, 2, "/a/m", :private),
    mount(4, 1, "/b", peer(1)),
    mount(5, 1, "/c", slave_of(1)),
  ]

  ran = run(table, [bind("/x", "/b/m"), bind("/y", "/c/m"), unmount("/b/m"), unmount("/a/m")])
  expect ran.totals() == ["8", "9", "6", "4"] and ran.paths() == "/ /a /b /c"
}

test "a slave that was unmounted from beneath a stack receives nothing more" {
  later = [bind("/x", "/s/b/m/k"), bind("/x", "/g/y"), unmount("/s/b/m")]
  ran = run(with_lowest(slave_of(2)), copy_lowered() + later)
  expect lines_of(ran.steps[4]) == ["2: 1 get 1"]
    and ran.totals() == ["8", "6", "8", "9", "10", "7"]
}

test "an unbindable mount that was unmounted from beneath a stack doesn't stop the forecast" {
  ran = run(with_lowest(:unbindable), copy_lowered() + [bind("/x", "/s/b/m/k"), unmount("/s/b/m")])
  expect ran.totals() == ["8", "6", "8", "9", "6"]
}

test "an unmount of a tree that has lost an unbindable mount from beneath a stack is counted" {
  table = [root_mount(peer(1)), mount(2, 1, "/a", :unbindable)]
  binds = [rbind("/", "/a"), rbind("/a", "/a/a"), rbind("/a/a", "/a")]
  expect checked_paths(table, binds + [unmount("/"), rbind("/", "/a"), unmount("/")]) == "/"
}

// The next tests have copies that seem to mirror the unmounted tree, and that random worlds miss.
test "a copy that another bind made of the same source isn't tied to the unmounted tree" {
  script = [rbind("/src", "/a/m"), unmount("/b/m"), rbind("/src", "/b/m"), unmount("/a/m")]
  expect checked_paths(two_relays(), script) == "/ /a /b /b/m /b/m/k /c /src /src/k"
}

test "two copies aren't tied by a peer that has slipped beneath one of them" {
  slip = [rbind("/src", "/a/m"), bind("/b", "/y"), bind("/c", "/z"), bind("/z/m", "/y/m")]
  (named, other) = each(("/b/m", "/c/m"), ("/c/m", "/b/m"))
  paths = checked_paths(two_relays(), slip + [unmount(named)])
  expect paths.contains("{other}/k") and not paths.contains("{named}/k")
}

test "what's stacked on a copy stays if that copy's original has already gone" {
  table = two_relays() + [mount(7, 1, "/d", slave_of(2))]
  script = [
    rbind("/src", "/a/m"),
    bind("/x", "/d/m/k/own"),
    bind("/x", "/b/m/k"),
    unmount("/a/m/k"),
    unmount("/b/m"),
  ]

  expect checked_paths(table, script).contains("/d/m /d/m/k /d/m/k/own /d/m/k /src")
}

test "the top of a copy's stack goes only if the original has a mount there too" {
  table = [
    root_mount(:private),
    mount(2, 1, "/a", peer(1)),
    mount(3, 1, "/c", slave_of(1)),
    mount(4, 1, "/p", peer(2)),
    mount(5, 1, "/src", peer(2)),
    mount(6, 5, "/src/k", :private),
  ]

  // Two mounts slip beneath /src/k, and then all three are copied.
  stack: List<Step> = [bind("/x", "/p/k"), bind("/y", "/p/k"), rbind("/src", "/a/m")]
  replaced = [unmount("/c/m/k"), bind("/z", "/c/m/k")]
  expect checked_paths(table, stack + replaced + [unmount("/a/m")]).contains("/c /p")

  outlived = [bind("/z", "/c/m/k/own"), unmount("/a/m/k"), unmount("/c/m/k/own")]
  expect checked_paths(table, stack + outlived + [unmount("/a/m")]).contains("/c /c/m /c/m/k /p")
}

test "the copy that a moved slave gets of itself is a slave, so its unmount goes no deeper" {
  table = [
    root_mount(:private),
    mount(2, 1, "/a", peer(1)),
    mount(3, 1, "/t", slave_of(1)),
    mount(4, 3, "/t/k", :private),
  ]

  script = [move("/t", "/a/m"), rbind("/a/m", "/z"), unmount("/a/m/m")]
  expect checked_paths(table, script) == "/ /a /a/m /a/m/k /z /z/k /z/m /z/m/k"
}

test "two peers that look alike can hold mounts in different groups" {
  inner = [mount(6, 5, "/src/k/p", peer(2)), mount(7, 6, "/src/k/p/q", :private)]
  table = master_and_slave() + inner + [mount(8, 7, "/src/k/p/q/r", :private)]
  script = [
    rbind("/src/k", "/src/l"),
    rbind("/src", "/a/m"),
    unmount("/c/m/l/p/q/r"),
    bind("/x", "/c/m/l/p/q/r"),
    unmount("/a/m"),
  ]

  expect checked_paths(table, script).starts_with("/ /a /c /src")
}
