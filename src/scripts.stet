// The steps that a team proposes, and why one may be refused.
import json { Json }
import ./paths { AbsolutePath }

pub data Transfer { source: AbsolutePath, target: AbsolutePath }
pub data Removal { target: AbsolutePath }

pub type Step = bind(Transfer) | rbind(Transfer) | unmount(Removal)
pub Step is Json { tag = :member("op") }

// A step that Linux would refuse changes nothing, and the script goes on.
pub type Refusal = source_is_unbindable | not_a_mount_point
pub Refusal is Json
