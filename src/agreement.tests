// Compares the simulation with the model, in drawn worlds. Each comparison has a test that takes a
// seed, for new worlds at every search, and one that runs many fixed ones.
import random
import ./budget { Budget }
import ./hosts { Host, Propagation }
import ./listing
import ./model { Model }
import ./runs { Ran, lines_of, outline, run, table_of, table_within }
import ./samples {
  copy_lowered, mount, one_of, peer, rbind, root_mount, slave_of, two_relays, unmount, with_lowest,
}
import ./scripts { Step }
import ./simulation { Simulation, StepCount }
import ./worlds {
  Draw, cgroup_roots, container_roots, plain_roots, random_make, random_step, random_table,
  scattering_step, step_or_make, tampering_step,
}

const model_limit = 250

fn compare_with_model(seed: u64, roots: [Text] = plain_roots, draw: Draw = random_step) {
  var rng = random.new(seed)
  table = random_table(edit rng, roots)
  var model = Model(table), simulation = Simulation(Host(table), Budget {}), steps = List<Step>()
  var counts = List<StepCount>()
  for _ in 0..14 {
    // Listing gives groups their numbers, so it's done on copies, which leaves that to later steps.
    var listed_model = copy model, listed = copy simulation
    expected = listed_model.list()
    expect table_within(edit listed, model_limit) == expected

    steps.push(draw(edit rng, expected))
    count = simulation.advance(steps)
    counts.push(count)
    if not listing.is_within_cap(count.total, model_limit) { break }

    effect = model.run(steps[steps.size - 1])
    expect count.refused == effect.refused and "{count.total}" == "{model.size()}"
    expect lines_of(count).sorted()
      == effect.received.map((group, n) => "{group}: {n} get {n * effect.copy_size}").sorted()
  }

  // A simulation that can see the later steps watches more groups, and that changes nothing.
  expect run(table, steps) == Ran { steps: counts, table: table_within(edit simulation, 2_000) }
}

test "counts and tables are those of a model that builds every mount" (seed: u64) {
  compare_with_model(seed)
}

test "counts and tables are the model's, in 1,500 fixed worlds" {
  set_time_limit(5m)
  for seed in 0..1_500 { compare_with_model(u64(seed)) }
}

test "counts and tables are the model's where roots aren't plain paths" {
  set_time_limit(5m)
  roots = each(container_roots, cgroup_roots)
  for seed in 0..400 { compare_with_model(u64(seed), roots) }
}

test "counts and tables are the model's on scripts with makes" (seed: u64) {
  compare_with_model(seed, draw: step_or_make)
}

test "counts and tables are the model's on scripts with makes, in 1,000 fixed worlds" {
  set_time_limit(5m)
  for seed in 0..1_000 { compare_with_model(u64(seed), draw: step_or_make) }
}

// Tries every unmount on a simulation and a model that have both run these steps.
fn compare_each_unmount(simulation: Simulation, model: Model, steps: [Step]) {
  mounts = table_of(simulation) else panic("it's small")
  for path in Set.of(mounts.map(each => each.path)) {
    var unmounted = copy simulation, expected = copy model
    _ = unmounted.advance(steps + [unmount(path)])
    _ = expected.run(unmount(path))
    expect table_of(unmounted) == expected.list()
  }
}

// Random steps seldom unmount a tree whose copies differ from it. So this makes such copies, and
// tries every unmount after each step.
fn compare_unmounts_with_model(seed: u64) {
  var rng = random.new(seed)
  kinds: [Propagation; 5] = [:private, :private, peer(1), peer(3), slave_of(3)]
  table = [
    root_mount(:private),
    mount(2, 1, "/a", peer(1)),
    mount(3, 1, "/b", one_of(edit rng, [peer(1), peer(2, master: 1), slave_of(1)])),
    mount(4, 1, "/src", one_of(edit rng, kinds)),
    mount(5, 4, "/src/k", one_of(edit rng, kinds)),
    mount(6, 5, one_of(edit rng, ["/src/k", "/src/k/k"]), one_of(edit rng, kinds)),
  ]

  var model = Model(table), simulation = Simulation(Host(table), Budget {})
  var steps: List<Step> = [rbind("/src", "/a/m")]
  for _ in 0..8 {
    if not listing.is_within_cap(simulation.advance(steps).total, 40) { return }
    _ = model.run(steps[steps.size - 1])

    mounts = table_of(simulation) else panic("it's small")
    if mounts.size == 1 { return }

    compare_each_unmount(simulation, model, steps)
    steps.push(tampering_step(edit rng, mounts))
  }
}

test "an unmount takes what the model's does, however its copies were changed" (seed: u64) {
  compare_unmounts_with_model(seed)
}

test "an unmount of changed copies takes what the model's does, in 600 fixed worlds" {
  set_time_limit(5m)
  for seed in 0..600 { compare_unmounts_with_model(u64(seed)) }
}

// Random steps seldom copy what an unmount has left beneath a stack. So this starts with that, and
// runs the script whole, with each unmount as a last step that mustn't change the others.
fn compare_lowered_with_model(seed: u64) {
  var rng = random.new(seed)
  kinds: [Propagation; 5] = [:private, :unbindable, slave_of(2), slave_of(3), peer(4, master: 2)]
  table = with_lowest(one_of(edit rng, kinds))
  var model = Model(table), script = copy_lowered()
  for step in script { _ = model.run(step) }
  for _ in 0..4 {
    var listed = copy model
    mounts = listed.list()
    if not 1 < mounts.size <= 25 { return }

    step = tampering_step(edit rng, mounts)
    script.push(step)
    _ = model.run(step)
  }

  if model.size() > 40 { return }

  var listed = copy model
  for path in Set.of(listed.list().map(each => each.path)) {
    var expected = copy model
    _ = expected.run(unmount(path))
    ran = run(table, script + [unmount(path)])
    expect ran.steps[..script.size] == run(table, script).steps
    expect ran.table.map(mounts => outline(mounts)) == outline(expected.list())
  }
}

test "a mount that has gone from beneath a stack plays no part in later steps" (seed: u64) {
  compare_lowered_with_model(seed)
}

test "a mount that has gone from beneath a stack plays no later part, in 300 fixed worlds" {
  set_time_limit(5m)
  for seed in 0..300 { compare_lowered_with_model(u64(seed)) }
}

// The receivers of a tree's mounts can be anywhere, in groups that no step has landed in. So this
// scatters copies of copies, and tries every unmount after each step.
fn compare_scattered_with_model(seed: u64, has_makes: Bool = false) {
  var rng = random.new(seed)
  kinds: [Propagation; 7] = [
    :private,
    :private,
    :private,
    slave_of(1),
    slave_of(1),
    slave_of(2),
    peer(3),
  ]

  table = [
    root_mount(:private),
    mount(2, 1, "/a", peer(1)),
    mount(3, 1, "/b", one_of(edit rng, [peer(1), peer(2, master: 1), peer(2), slave_of(1)])),
    mount(4, 1, "/src", one_of(edit rng, kinds)),
    mount(5, 4, "/src/k", one_of(edit rng, kinds)),
    mount(6, 5, "/src/k/k", one_of(edit rng, kinds)),
  ]

  var model = Model(table), simulation = Simulation(Host(table), Budget {}), steps = List<Step>()
  for at in 0..(if has_makes { 12 } else { 6 }) {
    mounts = table_of(simulation) else panic("it's small")
    if mounts.size == 1 { return }

    is_make = has_makes and rng.below(2) == 0
    steps.push(
      if is_make {
        random_make(edit rng, mounts)
      } else {
        scattering_step(edit rng, mounts, "{at}")
      }
    )
    if not listing.is_within_cap(simulation.advance(steps).total, 60) { return }
    _ = model.run(steps[at])
    compare_each_unmount(simulation, model, steps)
  }
}

test "an unmount reaches the receivers that the model's does, wherever they are" (seed: u64) {
  compare_scattered_with_model(seed)
}

test "an unmount reaches the scattered receivers that the model's does, in 400 fixed worlds" {
  set_time_limit(5m)
  for seed in 0..400 { compare_scattered_with_model(u64(seed)) }
}

test "an unmount reaches the receivers that makes have left or given it" (seed: u64) {
  compare_scattered_with_model(seed, has_makes: true)
}

test "an unmount reaches the receivers that makes have left or given it, in 300 fixed worlds" {
  set_time_limit(5m)
  for seed in 0..300 { compare_scattered_with_model(u64(seed), has_makes: true) }
}

// Each step is of any kind that src/worlds.tests draws. One that would make the world large is
// dropped, so that a script can be long enough for makes to pile up on the same mounts.
fn compare_long_with_model(seed: u64) {
  var rng = random.new(seed)
  table = if rng.below(2) == 0 { random_table(edit rng) } else { two_relays() }
  var model = Model(table), simulation = Simulation(Host(table), Budget {}), steps = List<Step>()
  for at in 0..24 {
    mounts = table_of(simulation) else panic("it's small")
    inner = mounts.filter(each => each.parent is none or each.path != "/")
    step = match rng.below(5) {
      0..=1 => random_make(edit rng, mounts)
      2..=3 if inner.size > 1 => scattering_step(edit rng, inner, "{at}")
      else => random_step(edit rng, mounts)
    }

    var tried = copy simulation
    if not listing.is_within_cap(tried.advance(steps + [step]).total, 30) { continue }

    simulation = tried
    steps.push(step)
    _ = model.run(step)
    if at % 4 == 3 { compare_each_unmount(simulation, model, steps) }
  }
}

test "the model agrees on long scripts of makes, copies and unmounts" (seed: u64) {
  compare_long_with_model(seed)
}

test "the model agrees on long scripts of makes, copies and unmounts, in 200 fixed worlds" {
  set_time_limit(5m)
  for seed in 0..200 { compare_long_with_model(u64(seed)) }
}
