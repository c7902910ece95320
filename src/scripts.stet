// The steps that a team proposes, and why one may be refused.
import json { Json }
import ./paths { AbsolutePath }

pub data Transfer { source: AbsolutePath, target: AbsolutePath }
pub data Removal { target: AbsolutePath }

// What a make does to each mount that it names.
pub type Change = shared | slave | private | unbindable

pub table Kind | change: Change | is_recursive: Bool {
  shared       | :shared        | false
  slave        | :slave         | false
  private      | :private       | false
  unbindable   | :unbindable    | false
  rshared      | :shared        | true
  rslave       | :slave         | true
  rprivate     | :private       | true
  runbindable  | :unbindable    | true
}

pub data Make { kind: Kind, target: AbsolutePath }

pub type Step = bind(Transfer) | rbind(Transfer) | move(Transfer) | unmount(Removal) | make(Make)
pub Step is Json { tag = :member("op") }

pub fn Step.target(self) -> Str {
  match self {
    :bind(transfer) | :rbind(transfer) | :move(transfer) => transfer.target
    :unmount(removal) => removal.target
    :make(make) => make.target
  }
}

pub fn Step.paths(self) -> List<Text> {
  match self {
    :bind(transfer) | :rbind(transfer) | :move(transfer) => [transfer.source, transfer.target]
    :unmount(removal) => [removal.target]
    :make(make) => [make.target]
  }
}

// A step that Linux would refuse changes nothing, and the script goes on.
pub type Refusal =
  | source_is_unbindable  // A bind of an unbindable mount, or a move of one under a shared mount.
  | not_a_mount_point     // It names a plain folder, or moves or unmounts the root mount.
  | parent_is_shared      // A move of a mount that's on a shared one.
  | target_is_in_source   // A move of a mount into itself.

pub Refusal is Json
