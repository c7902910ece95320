import random
import ./hosts { Propagation }
import ./model { Model }
import ./samples { bind, mount, move, peer, rbind, root_mount, slave_of, unmount }

data Ran { steps: List<StepCount>, table: List<Mount>? }

fn run(mounts: [Mount], steps: [Step]) -> Ran {
  var simulation = Simulation(Host(mounts), Budget {}), counts = List<StepCount>()
  for _ in steps { counts.push(simulation.advance(steps)) }
  Ran { steps: counts, table: simulation.list(2_000) }
}

fn Ran.totals(self) -> List<Text> { @steps.map(count => "{count.total}") }

fn Ran.paths(self) -> Text {
  (@table else panic("it isn't listed")).map(each => each.path).join(" ")
}

fn StepCount.lines(self) -> List<Text> {
  @groups.map(growth => "{growth.group else 0}: {growth.receivers} get {growth.added}")
}

test "binding a shared root into itself takes n mounts to n + n * n, far past 128 bits" {
  ran = run([root_mount(peer(1))], List.filled_by(12, at => rbind("/", "/tmp/m{at}")))
  expect ran.totals()[..7]
    == ["2", "6", "42", "1806", "3263442", "10650056950806", "113423713055421844361000442"]

  var expected = Nat.from_u64(1)
  for count in ran.steps {
    expected = expected.add(expected.mul(expected))
    expect count.total == expected
  }

  expect expected.bit_length() > 2_000 and ran.table is none
}

test "binding a folder onto itself doubles its stack, 200 times over" {
  ran = run([root_mount(peer(1))], List.filled(200, bind("/a", "/a")))
  expect ran.steps[199].total == Nat.from_u64(1).shl(200)
}

test "peers and slaves get a copy, if they show the folder, and private mounts don't" {
  table = [
    root_mount(:private),
    mount(2, 1, "/a", peer(1)),
    mount(3, 1, "/elsewhere", peer(1), root: "/y"),
    mount(4, 1, "/peer", peer(1), root: "/x"),
    mount(5, 1, "/private", :private),
    mount(6, 1, "/relay", peer(2, master: 1)),
    mount(7, 1, "/slave", slave_of(1)),
  ]

  ran = run(table, [bind("/private", "/a/x/in"), bind("/private", "/slave/own")])
  expect ran.steps[0].lines() == ["1: 3 get 3", "2: 1 get 1"]
  expect ran.steps[1].lines() == ["0: 1 get 1"]
  expect ran.paths()
    == "/ /a /a/x/in /elsewhere /peer /peer/in /private /relay /relay/x/in /slave /slave/own /slave/x/in"
}

test "an unbindable mount is left out of a recursive bind, and can't be its source" {
  table = [
    root_mount(peer(1)),
    mount(2, 1, "/tmp", :unbindable),
    mount(3, 2, "/tmp/inner", :private),
  ]

  ran = run(table, [rbind("/", "/tmp/m1"), rbind("/", "/tmp/m2"), bind("/tmp/x", "/y")])
  expect ran.totals() == ["4", "5", "5"] and ran.paths() == "/ /tmp /tmp/inner /tmp/m1 /tmp/m2"
  expect ran.steps[2].refused == Refusal.source_is_unbindable
}

test "a step can land in one of 2^80 groups that an earlier step made" {
  // /big doubles 80 times, all private, and is then bound under three peers.
  table = [
    root_mount(:private),
    mount(2, 1, "/big", :private),
    mount(3, 1, "/p", peer(1)),
    mount(4, 1, "/q", peer(1)),
    mount(5, 1, "/r", peer(1)),
  ]

  doublings = List.filled_by(80, at => rbind("/big", "/big/{at}"))
  ran = run(table, doublings + [rbind("/big", "/p/big"), bind("/x", "/q/big/79/40/3/x")])
  expect ran.steps[80].added == Nat.from_u64(3).shl(80)
  expect ran.steps[81].lines() == ["2: 3 get 3"]
}

test "many steps that land in earlier binds take one rewind between them" {
  table = [root_mount(peer(1)), mount(2, 1, "/p", :private)]
  script = List.filled_by(100, at => bind("/p", "/m{at}"))
    + List.filled_by(100, at => bind("/p", "/m{at}/inner"))

  var simulation = Simulation(Host(table), Budget { work: 5_000_000 })
  for _ in script { _ = simulation.advance(script) }
  expect simulation.total() == Nat.from_u64(202)
}

test "an unmount takes its copies too, except one that has mounts of its own" {
  table = [
    root_mount(:private),
    mount(2, 1, "/a", peer(1)),
    mount(3, 1, "/b", peer(1)),
    mount(4, 1, "/c", slave_of(1)),
  ]

  ran = run(table, [bind("/x", "/a/m"), bind("/x", "/c/m/own"), unmount("/b/m"), unmount("/b/m")])
  expect ran.totals() == ["7", "8", "6", "6"] and "{ran.steps[2].removed}" == "2"
  expect ran.steps[3].refused == Refusal.not_a_mount_point
  expect ran.paths() == "/ /a /b /c /c/m /c/m/own"
}

test "a mount on a copy that's unmounted is lowered, and is then the one at that folder" {
  table = [
    root_mount(:private),
    mount(2, 1, "/a", peer(1)),
    mount(3, 2, "/a/m", :private),
    mount(4, 1, "/b", peer(1)),
    mount(5, 1, "/c", slave_of(1)),
  ]

  ran = run(table, [bind("/x", "/b/m"), bind("/y", "/c/m"), unmount("/b/m"), unmount("/a/m")])
  expect ran.totals() == ["8", "9", "6", "4"] and ran.paths() == "/ /a /b /c"
}

test "a table is listed when unmounts bring it back from far above the cap" {
  table = [root_mount(peer(1)), mount(2, 1, "/spare", :private)]
  binds = List.filled_by(9, at => rbind("/", "/m{at}"))
  unmounts = List.filled_by(9, at => unmount("/m{8 - at}"))

  // The step in the middle means that the unmounts can't just go back to an earlier tree.
  ran = run(table, binds + [bind("/spare", "/spare/x")] + unmounts)
  expect ran.steps[8].total.bit_length() > 128 and ran.steps[10].removed == ran.steps[8].added
  expect ran.paths() == "/ /spare /spare/x"
}

test "a bind that covers its own target can still be unmounted" {
  table = [root_mount(peer(1)), mount(2, 1, "/m/q", peer(1))]
  ran = run(table, [bind("/x", "/m/q/m"), unmount("/m/q/m")])
  expect ran.totals() == ["4", "2"] and ran.table == table
}

test "so it can after a step that doesn't touch it" {
  table = [root_mount(peer(1)), mount(2, 1, "/m/q", peer(1)), mount(3, 1, "/zz", :private)]
  ran = run(table, [bind("/x", "/m/q/m"), bind("/zz/p", "/zz/q"), unmount("/m/q/m")])
  expect ran.totals() == ["5", "6", "4"] and ran.paths() == "/ /m/q /zz /zz/q"
}

test "a bind that has been copied is touched, and its unmount takes the new copy too" {
  table = [root_mount(:private), mount(2, 1, "/a", peer(1))]
  ran = run(table, [bind("/x", "/a/m"), rbind("/a", "/b"), unmount("/a/m")])
  expect ran.totals() == ["3", "5", "3"] and ran.paths() == "/ /a /b"
}

test "a bind that a later mount hides isn't what its target means" {
  ran = run([root_mount(:private)], [bind("/x", "/a/m"), bind("/x", "/a"), unmount("/a/m")])
  expect ran.steps[2].refused == Refusal.not_a_mount_point and ran.paths() == "/ /a /a/m"
}

// This is Quiz A in the kernel's guide to shared subtrees.
test "a mount that's moved under its own peer gets a copy of itself" {
  table = [root_mount(:private), mount(2, 1, "/mnt", peer(1)), mount(3, 1, "/tmp", peer(1))]
  ran = run(table, [move("/tmp", "/mnt/1")])
  expect ran.paths() == "/ /mnt /mnt/1 /mnt/1/1" and ran.steps[0].lines() == ["1: 1 get 1"]
  expect ran.table?.map(each => each.id) == [1, 2, 3, 4]
}

test "a move that Linux would refuse changes nothing" {
  table = [
    root_mount(:private),
    mount(2, 1, "/a", peer(1)),
    mount(3, 2, "/a/b", :private),
    mount(4, 1, "/c", :private),
    mount(5, 4, "/c/d", :unbindable),
  ]

  for (step, refusal) in [
    (move("/x", "/y"), Refusal.not_a_mount_point),
    (move("/", "/y"), Refusal.not_a_mount_point),
    (move("/a/b", "/y"), Refusal.parent_is_shared),
    (move("/c", "/a/y"), Refusal.source_is_unbindable),
    (move("/c", "/c/d/y"), Refusal.target_is_in_source),
  ] {
    ran = run(table, [step])
    expect ran.steps[0].refused == refusal and ran.table == table
  }
}

// Random worlds use few names and groups, so that mounts often hide, stack on and receive from each
// other.
fn one_of<T: Copy>(edit rng: random.Rng, choices: [T]) -> T { choices[rng.below(choices.size)] }

fn somewhere_in(edit rng: random.Rng, path: Str) -> Text {
  below = one_of(edit rng, ["", "", "/a", "/a", "/b", "/c", "/a/b"])
  if path != "/" { "{path}{below}" } else if below == "" { "/" } else { below }
}

fn random_table(edit rng: random.Rng) -> List<Mount> {
  // Group 9 has no members.
  masters: [Int?; 3] = [
    one_of<Int?>(edit rng, [none, 9]),
    one_of<Int?>(edit rng, [none, 1, 1]),
    one_of<Int?>(edit rng, [none, 1, 2]),
  ]

  var table = List<Mount>()
  for id in 1..=1 + rng.below(7) {
    group = one_of(edit rng, [1, 1, 1, 2, 2, 3])
    propagation: Propagation = match rng.below(12) {
      0..=5 => peer(group, masters[group - 1])
      6..=7 => slave_of(group)
      8..=10 => :private
      else => :unbindable
    }

    root = one_of(edit rng, ["/", "/", "/", "/", "/a", "/a/b"])
    var new = Mount { id, path: "/", root, source: "disk{id}", propagation }
    if id > 1 {
      parent = one_of(edit rng, table)
      new.parent = parent.id
      new.path = somewhere_in(edit rng, parent.path)
    }

    if not table.any(other => other.parent == new.parent and other.path == new.path) {
      table.push(new)
    }
  }

  table
}

fn random_step(edit rng: random.Rng, table: [Mount]) -> Step {
  (from, to) = (one_of(edit rng, table).path, one_of(edit rng, table).path)
  target = somewhere_in(edit rng, to)
  match rng.below(11) {
    0..=1 => bind(somewhere_in(edit rng, from), target)
    2..=4 => rbind(somewhere_in(edit rng, from), target)
    5..=7 => move(from, target)
    else => unmount(if rng.below(8) == 0 { target } else { to })
  }
}

const model_limit = 250

fn compare_with_model(seed: u64) {
  var rng = random.new(seed)
  table = random_table(edit rng)
  var model = Model(table), simulation = Simulation(Host(table), Budget {}), steps = List<Step>()
  var counts = List<StepCount>()
  for _ in 0..14 {
    // Listing gives groups their numbers, so it's done on copies, which leaves that to later steps.
    var listed_model = copy model, listed = copy simulation
    expected = listed_model.list()
    expect listed.list(model_limit) == expected

    steps.push(random_step(edit rng, expected))
    count = simulation.advance(steps)
    counts.push(count)
    if not listing.is_within_cap(count.total, model_limit) { break }

    effect = model.run(steps[steps.size - 1])
    expect count.refused == effect.refused and "{count.total}" == "{model.size()}"
    expect count.lines().sorted()
      == effect.received.map((group, n) => "{group}: {n} get {n * effect.copy_size}").sorted()
  }

  // A simulation that can see the later steps watches more groups, and that changes nothing.
  expect run(table, steps) == Ran { steps: counts, table: simulation.list(2_000) }
}

test "counts and tables are those of a model that builds every mount" (seed: u64) {
  compare_with_model(seed)
}

test "the model agrees in 1,500 more worlds" {
  set_time_limit(5m)
  for seed in 0..1_500 { compare_with_model(u64(seed)) }
}

fn Simulation.table(self) -> List<Mount>? {
  var listed = copy self
  listed.list(2_000)
}

// A table without the numbers of its groups, which depend on the order that they were shown in.
fn outline(table: [Mount]) -> List<(Int, Int?, Text, Text, Text)> {
  table.map(each => (each.id, each.parent, each.path, each.root, each.source))
}

// Adds a private mount, which the random steps are kept away from.
fn with_aside(table: [Mount]) -> List<Mount> { table + [mount(99, 1, "/zz", :private)] }

// This doesn't use the model, which might share a mistake about what an unmount should do. A bind
// and its unmount have to leave the table that the script would have made without them.
fn undo_each_bind(seed: u64) {
  var rng = random.new(seed)
  posted = with_aside(random_table(edit rng))
  var simulation = Simulation(Host(posted), Budget {}), steps = List<Step>()
  for _ in 0..10 {
    table = simulation.table() else return
    step = random_step(edit rng, table.filter(each => not each.path.contains("zz")))
    earlier = copy simulation
    steps.push(step)
    count = simulation.advance(steps)
    :bind(transfer) | :rbind(transfer) = step else continue
    if count.refused is not none { continue }

    aside = bind("/zz/p", "/zz/q")
    betweens: [List<Step>; 3] = [
      [],
      [aside],
      [aside, move("/zz/q", "/zz/r"), aside, unmount("/zz/r")],
    ]
    for between in betweens {
      var undone = copy simulation, unbound = copy earlier
      for _ in between {
        _ = undone.advance(steps + between)
        _ = unbound.advance(steps[..steps.size - 1] + between)
      }

      expect undone.advance(steps + between + [unmount(transfer.target)]).removed == count.added
      expect undone.table().map(left => outline(left)) == unbound.table().map(left => outline(left))
    }
  }
}

test "unmounting an untouched bind removes just what it added" (seed: u64) { undo_each_bind(seed) }

test "so it does in 500 more worlds" {
  set_time_limit(5m)
  for seed in 0..500 { undo_each_bind(u64(seed)) }
}

// This doesn't use the model either. Each posted mount has its own source, which its copies keep.
test "an unbindable mount is never copied, and a private one never receives a copy" {
  set_time_limit(5m)
  for seed in 0..500 {
    var rng = random.new(u64(seed))
    posted = random_table(edit rng)
    var simulation = Simulation(Host(posted), Budget {}), steps = List<Step>()
    var before = simulation.table() else panic("a posted table is small")
    for _ in 0..8 {
      steps.push(random_step(edit rng, before))
      count = simulation.advance(steps)
      after = simulation.table() else break
      has_propagated = count.groups.any(growth => growth.group is not none)
      for each in posted {
        if each.propagation is :unbindable {
          expect after.count(other => other.source == each.source) <= 1
        }

        is_private = after.any(other => other.id == each.id and other.propagation is :private)
        if has_propagated and is_private {
          expect after.count(other => other.parent == each.id)
            <= before.count(other => other.parent == each.id)
        }
      }

      before = after
    }
  }
}
