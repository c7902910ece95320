// Checks in drawn worlds that what must never happen doesn't. These tests don't use the model,
// which might share a mistake with the code.
import json
import random
import ./budget { Budget }
import ./hosts { Host, Mount }
import ./paths
import ./questions { Question }
import ./runs { outline, run, table_of, table_within }
import ./samples { bind, make, mount, move, unmount }
import ./scripts { Make, Step }
import ./simulation { Simulation, StepCount }
import ./worlds { cgroup_roots, container_roots, random_step, random_table, step_or_make }

// Each posted mount has its own source, which its copies keep.
test "an unbindable mount is never copied, and a private one never receives a copy" {
  set_time_limit(5m)
  for seed in 0..500 {
    var rng = random.new(u64(seed))
    posted = random_table(edit rng)
    var simulation = Simulation(Host(posted), Budget {}), steps = List<Step>()
    var before = table_of(simulation) else panic("a posted table is small")
    for _ in 0..8 {
      steps.push(random_step(edit rng, before))
      count = simulation.advance(steps)
      after = table_of(simulation) else break
      has_propagated = count.groups.any(growth => growth.group is not none)
      for each in posted {
        if each.propagation is :unbindable {
          expect after.count(other => other.source == each.source) <= 1
        }

        is_private = after.any(other => other.id == each.id and other.propagation is :private)
        if has_propagated and is_private {
          expect after.count(other => other.parent == each.id)
            <= before.count(other => other.parent == each.id)
        }
      }

      before = after
    }
  }
}

// Adds a private mount, which the random steps are kept away from. It holds one that's never
// copied, so that the unmount of a copy of the root can't take it.
fn with_aside(table: [Mount]) -> List<Mount> {
  table + [mount(99, 1, "/zz", :private), mount(100, 99, "/zz/pin", :unbindable)]
}

// A bind and its unmount have to leave the table that the script would have made without them.
fn undo_each_bind(seed: u64) {
  var rng = random.new(seed)
  posted = with_aside(random_table(edit rng))
  var simulation = Simulation(Host(posted), Budget {}), steps = List<Step>()
  for _ in 0..10 {
    table = table_of(simulation) else return
    step = random_step(edit rng, table.filter(each => not each.path.contains("zz")))
    earlier = copy simulation
    steps.push(step)
    count = simulation.advance(steps)
    :bind(transfer) | :rbind(transfer) = step else continue
    if count.refused is not none { continue }

    aside = bind("/zz/p", "/zz/q")
    betweens: [List<Step>; 4] = [
      [],
      [aside],
      [aside, move("/zz/q", "/zz/r"), aside, unmount("/zz/r")],
      [aside, make(:runbindable, "/zz"), make(:shared, "/zz/q")],
    ]
    for between in betweens {
      var undone = copy simulation, unbound = copy earlier
      for _ in between {
        _ = undone.advance(steps + between)
        _ = unbound.advance(steps[..steps.size - 1] + between)
      }

      expect undone.advance(steps + between + [unmount(transfer.target)]).removed == count.added
      expect table_of(undone).map(left => outline(left))
        == table_of(unbound).map(left => outline(left))
    }
  }
}

test "unmounting an untouched bind removes just what it added" (seed: u64) { undo_each_bind(seed) }

test "unmounting an untouched bind removes just what it added, in 500 fixed worlds" {
  set_time_limit(5m)
  for seed in 0..500 { undo_each_bind(u64(seed)) }
}

// Checks each step of 500 random scripts with makes, given the tables before and after it. They're
// listed by the simulation itself, so that their groups keep their numbers.
fn check_each_step(check: fn(Step, StepCount, [Mount], [Mount])) {
  for seed in 0..500 {
    var rng = random.new(u64(seed))
    var before = random_table(edit rng), steps = List<Step>()
    var simulation = Simulation(Host(before), Budget {})
    before = simulation.build()
    for _ in 0..12 {
      steps.push(step_or_make(edit rng, before))
      count = simulation.advance(steps)
      after = table_within(edit simulation, 100) else break
      check(steps[steps.size - 1], count, before, after)
      before = after
    }
  }
}

fn ties_of(mount: Mount) -> (Int?, Int?) {
  match mount.propagation {
    :shared(shared) => (some(shared.group), shared.master)
    :slave(slave) => (none, some(slave.master))
    :private | :unbindable => (none, none)
  }
}

test "a make moves no mount, and only changes those it names and the slaves of groups it empties" {
  set_time_limit(5m)
  check_each_step((step, count, before, after) => {
    :make(Make { kind, target }) = step else return
    expect outline(after) == outline(before) and count.groups.is_empty()
    for at, was in before {
      may_be_named = count.refused is none
        and if kind.is_recursive { paths.is_within(was.path, target) } else { was.path == target }
      if may_be_named or after[at] == was { continue }

      (group, master) = ties_of(was)
      expect ties_of(after[at]).0 == group and after[at].propagation is not :unbindable
      expect master is not none and before.any(each => ties_of(each).0 == master)
      expect not after.any(each => ties_of(each).0 == master)
    }
  })
}

test "a mount that a make left unbindable isn't copied, and one that it left private gets no copy" {
  set_time_limit(5m)
  check_each_step((step, count, before, after) => {
    has_propagated = count.groups.any(growth => growth.group is not none)
    for was in before {
      // Each posted mount has its own source, which its copies keep.
      alike = before.filter(each => each.source == was.source)
      if alike.all(each => each.propagation is :unbindable) {
        expect after.count(each => each.source == was.source) <= alike.size
      }

      // Only a posted mount keeps its id, and a move can make it shared.
      is_posted = was.source == "disk{was.id}"
      if has_propagated and is_posted and was.propagation is :private and step is not :move(_) {
        expect after.count(each => each.parent == was.id)
          <= before.count(each => each.parent == was.id)
      }
    }
  })
}

// A bind from inside a root that isn't plain lists a root that nobody posted.
test "a listed table can be posted again, and a bind then does the same to it" {
  set_time_limit(5m)
  roots = each(container_roots, cgroup_roots)
  for seed in 0..400 {
    var rng = random.new(u64(seed))
    var simulation = Simulation(Host(random_table(edit rng, roots)), Budget {})
    var steps = List<Step>()
    for _ in 0..6 {
      table = table_of(simulation) else break
      step = random_step(edit rng, table)
      posted = questions.check(json.encode(Question { table, script: [step] }))
      again = json.decode<Question>(posted.text).table
      expect run(again, []).table == table

      steps.push(step)
      total = simulation.advance(steps).total
      if step is not :unmount(_) { expect run(again, [step]).steps[0].total == total }
    }
  }
}
