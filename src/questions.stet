// The table and script that a team posts.
import codec
import error
import json { Json }
import sha256
import ./hosts { Host, Mount }
import ./scripts { Step }

pub data Question is Json { table: List<Mount>, script: List<Step> }

const max_mounts = 100_000  // Linux's default fs.mount-max.
const max_steps = 1_000
const max_path_bytes = 4_096  // Linux's PATH_MAX.

// Raise this when a question's answer changes, so that a repeat isn't given the old one.
const rules_version = 4

// A valid question, as JSON that doesn't depend on how it was spaced or its fields were ordered.
pub data Checked { text: Text, digest: Text }

// Fails with 400, and the field that's at fault, unless the body is a question about a real table.
pub fn check(body: [u8]) -> Checked {
  question = json.decode_strict<Question>(body) catch e {
    fail e.copy_path_to(error.bad_request(e.reason_as_sentence(), code: "bad_request"))
  }

  if question.table.size > max_mounts { fail invalid("table", "has over {max_mounts} mounts") }
  if question.script.size > max_steps { fail invalid("script", "has over {max_steps} steps") }
  for row, mount in question.table { check_paths("table[{row}]", [mount.path, mount.root]) }
  for at, step in question.script { check_paths("script[{at}]", step.paths()) }

  _ = Host(question.table) catch e {
    fail invalid(
      if question.table.is_empty() { "table" } else { "table[{e.row}]" },
      "{e.fault.message}",
    )
  }

  text = json.encode(question)
  Checked { digest: "{rules_version}:{codec.hex(sha256.sha256(text))}", text }
}

// Whether a digest was made under today's rules.
pub fn is_current(digest: Str) -> Bool { digest.starts_with("{rules_version}:") }

fn check_paths(field: Str, paths: [Text]) {
  if paths.any(path => path.size > max_path_bytes) {
    fail invalid(field, "has a path of over {max_path_bytes} bytes")
  }
}

fn invalid(field: Str, take reason: error.Sentence) -> error.Error {
  error.with_field(error.bad_request(reason, code: "bad_request"), field)
}
