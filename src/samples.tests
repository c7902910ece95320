// Short ways to write tables, scripts and other inputs in tests.
import big { Nat }
import json
import random
import ./forecasts { Forecast }
import ./hosts { Mount, Propagation, Shared, Slave }
import ./scripts { Kind, Make, Removal, Step, Transfer }

pub fn peer(group: Int, master: Int? = none) -> Propagation { :shared(Shared { group, master }) }

pub fn slave_of(master: Int) -> Propagation { :slave(Slave { master }) }

pub fn root_mount(propagation: Propagation) -> Mount { Mount { id: 1, path: "/", propagation } }

pub fn mount(id: Int, parent: Int, path: Str, propagation: Propagation, root: Str = "/") -> Mount {
  Mount { id, parent, path, root, propagation }
}

pub fn bind(source: Str, target: Str) -> Step { :bind(Transfer { source, target }) }

pub fn rbind(source: Str, target: Str) -> Step { :rbind(Transfer { source, target }) }

pub fn move(source: Str, target: Str) -> Step { :move(Transfer { source, target }) }

pub fn unmount(target: Str) -> Step { :unmount(Removal { target }) }

pub fn make(kind: Kind, target: Str) -> Step { :make(Make { kind, target }) }

// Rbinds `source` inside itself `count` times, on the folders 1, 2 and so on, each after `prefix`.
// Each bind is followed by these makes of its target. That doubles a private tree each time, and
// takes a shared root to 2, 6, 42 and then 1806 mounts.
pub fn self_binds(
  count: Size,
  source: Str = "/",
  prefix: Str = "",
  makes: [Kind] = [],
) -> List<Step> {
  var script = List<Step>()
  for number in 1..=count {
    target = "{source.trim_suffix("/")}/{prefix}{number}"
    script.push(rbind(source, target))
    for kind in makes { script.push(make(kind, target)) }
  }

  script
}

pub fn two_peers() -> List<Mount> {
  [root_mount(:private), mount(2, 1, "/a", peer(1)), mount(3, 1, "/b", peer(1))]
}

pub fn shared_dev() -> List<Mount> {
  [
    root_mount(peer(1)),
    mount(2, 1, "/dev", peer(2)),
    mount(3, 2, "/dev/pts", peer(3)),
    mount(4, 2, "/dev/shm", peer(4)),
  ]
}

// A shared /a with a slave /c, and a private tree to bind there.
pub fn master_and_slave() -> List<Mount> {
  [
    root_mount(:private),
    mount(2, 1, "/a", peer(1)),
    mount(3, 1, "/c", slave_of(1)),
    mount(4, 1, "/src", :private),
    mount(5, 4, "/src/k", :private),
  ]
}

// /b and /c each relay what /a sends.
pub fn two_relays() -> List<Mount> {
  [
    root_mount(:private),
    mount(2, 1, "/a", peer(1)),
    mount(3, 1, "/b", peer(2, master: 1)),
    mount(4, 1, "/c", peer(3, master: 1)),
    mount(5, 1, "/src", :private),
    mount(6, 5, "/src/k", :private),
  ]
}

// /a and /b are peers, and /g and /s are in groups of their own.
pub fn with_lowest(kind: Propagation) -> List<Mount> {
  [
    root_mount(:private),
    mount(2, 1, "/a", peer(1)),
    mount(3, 2, "/a/m", :private),
    mount(4, 1, "/b", peer(1)),
    mount(5, 4, "/b/m", kind),
    mount(6, 1, "/g", peer(2)),
    mount(7, 1, "/s", peer(3)),
  ]
}

// Unmounts the posted /b/m from beneath another mount, and then copies what's left there to /s/b/m.
pub fn copy_lowered() -> List<Step> { [bind("/x", "/b/m"), unmount("/a/m"), rbind("/b", "/s/b")] }

// A request that posts `text` as its mountinfo.
pub fn mountinfo_body(text: Str, script: List<Step> = []) -> Text {
  json.object().put("mountinfo", text).put("script", script).finish()
}

// A forecast of nine posted mounts and no steps, for a test that just needs one to store.
pub fn nine_mounts() -> Forecast {
  Forecast { cap: 5, posted: Nat.from_u64(9), steps: [], is_counted: true, table: none }
}

pub fn one_of<T: Copy>(edit rng: random.Rng, choices: [T]) -> T { choices[rng.below(choices.size)] }
