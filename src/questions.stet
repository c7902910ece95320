// The table and script that a team posts. The table may come as the text of a host's mountinfo.
import error
import json { Json }
import ./digests
import ./hosts { Host, Mount }
import ./mountinfo
import ./scripts { Step }

pub data Question is Json { table: List<Mount>, script: List<Step> }

// A request's body, which has to have just one of `table` and `mountinfo`.
data Body { table: List<Mount>? = none, mountinfo: Text? = none, script: List<Step> }
Body is Json { null_is_none = false }

const max_mounts = 100_000  // Linux's default fs.mount-max.
const max_steps = 1_000
const max_path_bytes = 4_096  // Linux's PATH_MAX.

// A valid question, as JSON that doesn't depend on its spacing, its fields' order or its Form.
pub data Checked { text: Text, digest: Text }

// Fails with 400, and the field that's at fault, unless the body is a question about a real table.
pub fn check(body: [u8]) -> Checked {
  claim if mountinfo.parse failed _ or Host.new failed _ { fails }
  claim if succeeds { Host.new returned _ }

  (question, form) = read_body(body)
  if question.table.size > max_mounts { fail too_many_mounts("table") }
  if question.script.size > max_steps { fail invalid("script", "has over {max_steps} steps") }
  for row, mount in question.table {
    if path_fault([mount.path, mount.root]) is some(reason) { fail form.invalid_row(row, reason) }
  }

  for at, step in question.script {
    if path_fault(step.paths()) is some(reason) { fail invalid("script[{at}]", reason) }
  }

  _ = Host(question.table) catch e {
    if question.table.is_empty() { fail invalid("table", "{e.fault.message}") }
    fail form.invalid_row(e.row, "{e.fault.message}")
  }

  text = json.encode(question)
  Checked { digest: digests.of(text), text }
}

// How a table was posted. That only decides how a 400 names a mount.
type Form = table | mountinfo(line_numbers: List<Int>)

fn read_body(body: [u8]) -> (Question, Form) {
  Body { table, mountinfo: text, script } = json.decode_strict<Body>(body) catch e {
    fail e.copy_path_to(error.bad_request(e.reason_as_sentence(), code: "bad_request"))
  }

  match take (table, text) {
    (some(mounts), none) => (Question { table: mounts, script }, :table)
    (none, some(lines)) => {
      parsed = read_mountinfo(lines)
      (Question { table: parsed.mounts, script }, :mountinfo(parsed.line_numbers))
    }
    (some(_), some(_)) => fail invalid("mountinfo", "can't be posted with a table")
    (none, none) => fail invalid("table", "is needed, or mountinfo in its place")
  }
}

fn read_mountinfo(text: Str) -> mountinfo.Parsed {
  mountinfo.parse(text, max_mounts) catch e {
    fail match e {
      mountinfo.BadLine(bad) => invalid_line(bad.line_number, "{bad.flaw.message}")
      mountinfo.BadText(:too_many_mounts) => too_many_mounts("mountinfo")
      mountinfo.BadText(:no_root) =>
        invalid("mountinfo", "has no mount at / whose parent is itself, or isn't in the text")
    }
  }
}

fn path_fault(paths: [Text]) -> error.Sentence? {
  if paths.all(path => path.size <= max_path_bytes) { return none }
  some("has a path of over {max_path_bytes} bytes")
}

fn too_many_mounts(field: Str) -> error.Error { invalid(field, "has over {max_mounts} mounts") }

fn Form.invalid_row(self, row: Int, take reason: error.Sentence) -> error.Error {
  match self {
    :table => invalid("table[{row}]", reason)
    :mountinfo(line_numbers) => invalid_line(line_numbers[row], reason)
  }
}

fn invalid_line(line_number: Int, reason: error.Sentence) -> error.Error {
  invalid("mountinfo", "line {line_number}: {reason}")
}

fn invalid(field: Str, take reason: error.Sentence) -> error.Error {
  error.with_field(error.bad_request(reason, code: "bad_request"), field)
}
