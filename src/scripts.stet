// The steps that a team proposes, and why one may be refused.
import json { Json }
import ./paths { AbsolutePath }

pub data Transfer { source: AbsolutePath, target: AbsolutePath }
pub data Removal { target: AbsolutePath }

pub type Step = bind(Transfer) | rbind(Transfer) | move(Transfer) | unmount(Removal)
pub Step is Json { tag = :member("op") }

pub fn Step.target(self) -> Str {
  match self {
    :bind(transfer) | :rbind(transfer) | :move(transfer) => transfer.target
    :unmount(removal) => removal.target
  }
}

pub fn Step.paths(self) -> List<Text> {
  match self {
    :bind(transfer) | :rbind(transfer) | :move(transfer) => [transfer.source, transfer.target]
    :unmount(removal) => [removal.target]
  }
}

// A step that Linux would refuse changes nothing, and the script goes on.
pub type Refusal =
  | source_is_unbindable  // A bind of an unbindable mount, or a move of one under a shared mount.
  | not_a_mount_point     // A move or an unmount of a plain folder, or of the root mount.
  | parent_is_shared      // A move of a mount that's on a shared one.
  | target_is_in_source   // A move of a mount into itself.

pub Refusal is Json
