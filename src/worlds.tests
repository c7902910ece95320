// Draws random tables and steps. They use few names and groups, so that mounts often hide, stack on
// and receive from each other.
import random
import ./budget { Budget }
import ./hosts { Mount, Propagation }
import ./model { Model }
import ./samples { bind, make, move, one_of, peer, rbind, slave_of, unmount }
import ./scripts { Kind, Step }

pub const plain_roots: List<Text> = ["/", "/", "/", "/", "/a", "/a/b"]

pub const container_roots: List<Text> = [
  "/", "/", "/a", "/a//deleted", "/a//deleted", "/a/b//deleted", "net:[7]", "net:[7]", "net:[70]",
]

// These are seen from inside a cgroup namespace, beside others that they have to stay apart from.
pub const cgroup_roots: List<Text> = [
  "/", "/a", "/..", "/..", "/..", "/../a", "/../a/b", "/../..", "/../..", "/../../a", "/..a",
  "/../..a", "///deleted", "net:[7]",
]

fn somewhere_in(edit rng: random.Rng, path: Str) -> Text {
  below = one_of(edit rng, ["", "", "/a", "/a", "/b", "/c", "/a/b"])
  if path != "/" { "{path}{below}" } else if below == "" { "/" } else { below }
}

pub fn random_table(edit rng: random.Rng, roots: [Text] = plain_roots) -> List<Mount> {
  // Group 9 has no members.
  masters: [Int?; 3] = [
    one_of<Int?>(edit rng, [none, 9]),
    one_of<Int?>(edit rng, [none, 1, 1]),
    one_of<Int?>(edit rng, [none, 1, 2]),
  ]

  var table = List<Mount>()
  for id in 1..=1 + rng.below(7) {
    group = one_of(edit rng, [1, 1, 1, 2, 2, 3])
    propagation: Propagation = match rng.below(12) {
      0..=5 => peer(group, masters[group - 1])
      6..=7 => slave_of(group)
      8..=10 => :private
      else => :unbindable
    }

    root = one_of(edit rng, roots)
    var new = Mount { id, path: "/", root, source: "disk{id}", propagation }
    if id > 1 {
      parent = one_of(edit rng, table)
      new.parent = parent.id
      new.path = somewhere_in(edit rng, parent.path)
    }

    if not table.any(other => other.parent == new.parent and other.path == new.path) {
      table.push(new)
    }
  }

  table
}

// Draws a step for a table.
pub type Draw = fn(edit random.Rng, [Mount]) -> Step

pub fn random_step(edit rng: random.Rng, table: [Mount]) -> Step {
  (from, to) = (one_of(edit rng, table).path, one_of(edit rng, table).path)
  target = somewhere_in(edit rng, to)
  match rng.below(11) {
    0..=1 => bind(somewhere_in(edit rng, from), target)
    2..=4 => rbind(somewhere_in(edit rng, from), target)
    5..=7 => move(from, target)
    else => unmount(if rng.below(8) == 0 { target } else { to })
  }
}

// Makes are mostly of the kinds that leave something to propagate.
pub fn random_make(edit rng: random.Rng, table: [Mount]) -> Step {
  likely: [Kind; 6] = [:shared, :rshared, :rshared, :slave, :rslave, :private]
  kind = if rng.below(2) == 0 { one_of(edit rng, likely) } else { one_of(edit rng, Kind.all) }
  path = one_of(edit rng, table).path
  make(kind, if rng.below(12) == 0 { somewhere_in(edit rng, path) } else { path })
}

pub fn step_or_make(edit rng: random.Rng, table: [Mount]) -> Step {
  if rng.below(3) == 0 { random_make(edit rng, table) } else { random_step(edit rng, table) }
}

// A change to one mount of a tree or of its copies, which is most often to stack another on it.
pub fn tampering_step(edit rng: random.Rng, table: [Mount]) -> Step {
  (source, target) = (one_of(edit rng, table[1..]).path, one_of(edit rng, table[1..]).path)
  match rng.below(12) {
    0..=2 => bind(source, target)
    3 => bind("/x", target)
    4 => bind(source, "{target}/k")
    5 => rbind(source, one_of<Text>(edit rng, [target, "{target}/k", "/a/m", "/new"]))
    6 => move(source, one_of<Text>(edit rng, [target, "{target}/k", "/a/m"]))
    else => unmount(target)
  }
}

// A step that copies or moves a whole tree, to where it may be shared, relayed or left as it is.
pub fn scattering_step(edit rng: random.Rng, table: [Mount], new: Str) -> Step {
  trees = table[1..].filter(each => table.any(inner => inner.parent == each.id))
  source = one_of(edit rng, if trees.is_empty() { table } else { trees[..] }).path
  anywhere = one_of(edit rng, table).path
  folder = one_of<Text>(edit rng, ["", "/a", "/a", "/b", anywhere.trim_suffix("/")])
  match rng.below(10) {
    0..=4 => rbind(source, "{folder}/{new}")
    5..=6 => move(source, "{folder}/{new}")
    else => tampering_step(edit rng, table)
  }
}

// A table, a script that leaves it small enough to try under every cap, and the model's result.
pub fn small_world(
  seed: u64,
  draw: Draw,
  max_steps: Size = 12,
) -> (List<Mount>, List<Step>, Model) {
  var rng = random.new(seed)
  table = random_table(edit rng)
  var model = Model(table), script = List<Step>()
  while script.size < max_steps and model.size() <= 20 {
    var listed = copy model
    step = draw(edit rng, listed.list())
    script.push(step)
    _ = model.run(step)
  }

  (table, script, model)
}

// These run out anywhere from before a small world's first step to after its last.
pub const short_budgets: List<Budget> = List.filled_by(20, at => Budget { work: 25 * at * at })
