// Named cases of what touches a bind, and of unmounting one that's untouched.
import ./hosts { Mount }
import ./runs { checked_paths, run }
import ./samples {
  bind, make, mount, move, peer, rbind, root_mount, self_binds, shared_dev, slave_of, unmount,
}
import ./scripts { Refusal }

test "a table is listed when unmounts bring it back from far above the cap" {
  table = [root_mount(peer(1)), mount(2, 1, "/spare", :private)]
  binds = self_binds(9)
  unmounts = List.filled_by(9, at => unmount("/{9 - at}"))

  // The step in the middle means that the unmounts can't just go back to an earlier tree.
  ran = run(table, binds + [bind("/spare", "/spare/x")] + unmounts)
  expect ran.steps[8].total.bit_length() > 128 and ran.steps[10].removed == ran.steps[8].added
  expect ran.paths() == "/ /spare /spare/x"
}

test "a bind that covers its own target can still be unmounted" {
  table = [root_mount(peer(1)), mount(2, 1, "/m/q", peer(1))]
  ran = run(table, [bind("/x", "/m/q/m"), unmount("/m/q/m")])
  expect ran.totals() == ["4", "2"] and ran.table == table
}

test "a bind that covers its own target can be unmounted after a step that doesn't touch it" {
  table = [root_mount(peer(1)), mount(2, 1, "/m/q", peer(1)), mount(3, 1, "/zz", :private)]
  ran = run(table, [bind("/x", "/m/q/m"), bind("/zz/p", "/zz/q"), unmount("/m/q/m")])
  expect ran.totals() == ["5", "6", "4"] and ran.paths() == "/ /m/q /zz /zz/q"
}

test "a bind that covers its own target can't be unmounted once a copy of it has been moved" {
  aside: List<Mount> = [mount(3, 1, "/zz", :private), mount(4, 3, "/zz/c", slave_of(1))]
  table = [root_mount(peer(1)), mount(2, 1, "/m/q", peer(1))] + aside
  ran = run(table, [bind("/x", "/m/q/m"), move("/zz/c", "/zz/d"), unmount("/m/q/m")])
  expect ran.steps[1].refused is none and ran.steps[2].refused == Refusal.not_a_mount_point
}

test "binding from a bind doesn't touch it" {
  binds = [rbind("/dev", "/chroot/dev"), rbind("/chroot/dev", "/other/dev")]
  ran = run(shared_dev(), binds + [unmount("/chroot/dev")])
  expect ran.totals() == ["7", "10", "7"]
  expect ran.paths() == "/ /dev /dev/pts /dev/shm /other/dev /other/dev/pts /other/dev/shm"
}

test "a bind that has been copied is touched, and its unmount takes the new copy too" {
  table = [root_mount(:private), mount(2, 1, "/a", peer(1))]
  ran = run(table, [bind("/x", "/a/m"), rbind("/a", "/b"), unmount("/a/m")])
  expect ran.totals() == ["3", "5", "3"] and ran.paths() == "/ /a /b"
}

test "a bind that a later mount hides isn't what its target means" {
  ran = run([root_mount(:private)], [bind("/x", "/a/m"), bind("/x", "/a"), unmount("/a/m")])
  expect ran.steps[2].refused == Refusal.not_a_mount_point and ran.paths() == "/ /a /a/m"
}

test "a make touches a bind if it names one of its mounts, or one that they were put on" {
  (step, is_touched) = each(
    (make(:shared, "/chroot/dev/pts"), true),
    (make(:shared, "/chroot/dev"), true),
    (make(:shared, "/"), true),
    (make(:rshared, "/"), true),
    (make(:private, "/dev/pts"), false),
    (make(:rshared, "/dev"), false),
    (make(:rprivate, "/chroot/dev/x"), false),
  )

  ran = run(shared_dev(), [rbind("/dev", "/chroot/dev"), step, unmount("/chroot/dev")])
  expect ran.totals() == ["7", "7", if is_touched { "2" } else { "4" }]
}

test "a make touches a bind if it names a mount that received a copy of it" {
  table = shared_dev() + [mount(5, 1, "/p", :private), mount(6, 5, "/p/q", peer(1))]
  (step, is_touched) =
    each((make(:shared, "/p/q"), true), (make(:rshared, "/p"), true), (make(:private, "/p"), false))

  ran = run(table, [rbind("/dev", "/chroot/dev"), step, unmount("/chroot/dev")])
  expect ran.totals() == ["12", "12", if is_touched { "4" } else { "6" }]
}

test "a make of a later copy of a bind doesn't touch it" {
  table = shared_dev() + [mount(5, 1, "/p", :private), mount(6, 5, "/p/q", peer(1))]
  script = [
    rbind("/dev", "/chroot/dev"),
    rbind("/p/q", "/p/copy"),
    make(:rprivate, "/p/copy"),
    bind("/x", "/p/copy/y"),
    make(:private, "/p/copy"),
    unmount("/p/copy"),
    unmount("/chroot/dev"),
  ]

  expect checked_paths(table, script) == "/ /dev /dev/pts /dev/shm /p /p/q"
}

test "a make of both a bind and a later copy of it touches it, even once the copy has gone" {
  inner = [
    mount(5, 1, "/p", :private),
    mount(6, 5, "/p/t", :private),
    mount(7, 6, "/p/t/u", peer(5)),
  ]
  script = [
    rbind("/dev", "/p/t/u/dev"),
    rbind("/p/t", "/p/copy"),
    bind("/x", "/p/t/u/y"),
    make(:rshared, "/p"),
    make(:rprivate, "/p/copy"),
    unmount("/p/copy"),
    unmount("/p/t/u/dev"),
  ]

  expect checked_paths(shared_dev() + inner, script) == "/ /dev /p /p/t /p/t/u /p/t/u/y"
}
