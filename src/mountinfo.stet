// Reads the text of /proc/self/mountinfo as the mounts of a table.
import ./hosts { Mount, Propagation, Shared, Slave }
import ./paths { AbsolutePath }
import ./roots { Root }

pub table Flaw        | message: Literal {
  missing_field       | "it lacks a field"
  bad_number          | "an id, parent or group must be digits, and less than 2^63"
  bad_root            | "its root must be a plain path, or like /../a, /a//deleted or net:[123]"
  bad_mount_point     | "its mount point must be absolute, with no empty, . or .. parts"
  bad_options         | "its sixth field must be its options, which start with rw or ro"
  run_together        | "it has device numbers after its last options, so lines have run together"
  repeated_tag        | "it has a tag twice"
  unbindable_and_tied | "it's unbindable as well as shared or a slave"
}

pub data BadLine { line_number: Int, flaw: Flaw }
pub type BadText = no_root | too_many_mounts

// The mounts in the text's order, and the number of each one's line. `Host.new` has yet to check
// that they make a tree.
pub data Parsed { mounts: List<Mount>, line_numbers: List<Int> }

pub fn parse(text: Str, max_mounts: Size) -> Parsed {
  // A text is read whole or not at all. No line is left out, and no line's flaw is passed over.
  spec line_count = count_filled(text.split('\n').remaining())
  claim if succeeds { result.mounts.size == line_count }
  claim fails == (parse_line failed _ or line_count > max_mounts or find_root returned none)

  var mounts = List<Mount>(), line_numbers = List<Int>()

  // This isn't `lines()`, which would hold every empty line, and take a CR as part of a line's end.
  for at, line in text.split('\n') {
    invariant mounts.size + count_filled(_rest.remaining()) == line_count

    if line.is_empty() { continue }
    if mounts.size == max_mounts { fail BadText.too_many_mounts }
    mounts.push(parse_line(line) catch flaw { fail BadLine { line_number: at + 1, flaw } })
    line_numbers.push(at + 1)
  }

  root = find_root(mounts) else fail BadText.no_root
  mounts[root].parent = none
  Parsed { mounts, line_numbers }
}

spec fn count_filled(lines: [List<u8>]) -> Int { lines.count(line => not line.is_empty()) }

// If a later mount could be the root too, it keeps its parent, for which `Host.new` refuses it.
fn find_root(mounts: [Mount]) -> Int? {
  ids = Set.of(mounts.map(mount => mount.id))
  mounts.find_where(mount => {
    mount.path == "/"
      and mount.parent is some(parent)
      and (parent == mount.id or not ids.has(parent))
  })
}

// Reads a line such as `23 22 0:5 / /dev rw shared:2 - devtmpfs udev rw`. Fails with a Flaw.
fn parse_line(line: Str) -> Mount {
  var fields = Fields { rest: line }
  id = number(fields.next())
  parent = number(fields.next())
  _device = fields.next()
  root = Root.of(unescape(fields.next())) else fail Flaw.bad_root
  path = AbsolutePath.of(unescape(fields.next())) else fail Flaw.bad_mount_point
  options = fields.next()

  var tags = Tags {}
  loop {
    tag = fields.next()
    if tag == "-" { break }
    tags.add(tag)
  }

  _type = fields.next()
  source = unescape(fields.next_or_empty())
  _more_options = fields.next()

  // If a field has been lost or split, something else has taken the options' place.
  if options.cut(',').0 is not "rw" | "ro" { fail Flaw.bad_options }

  // Some file systems print spaces in their last options, so more may follow. But every line has
  // device numbers, and they give away one that has lost the line feed before it.
  if fields.rest is some(rest) and rest.split(' ').any(field => is_device_numbers(field)) {
    fail Flaw.run_together
  }

  Mount { id, parent, path, root, source, propagation: tags.propagation() }
}

fn is_device_numbers(field: Str) -> Bool {
  (major, some(minor)) = field.cut(':') else return false
  is_digits(major) and is_digits(minor)
}

fn is_digits(text: Str) -> Bool {
  not text.is_empty() and text.bytes.all(byte => byte.is_digit())
}

// What's left of a line, which is none after its last field.
type Fields { rest: Str? }

fn Fields.next_or_empty(edit self) -> Str {
  (field, rest) = (@rest else fail Flaw.missing_field).cut(' ')
  @rest = rest
  field
}

fn Fields.next(edit self) -> Str {
  field = @next_or_empty()
  if field.is_empty() { fail Flaw.missing_field }
  field
}

fn number(digits: Str) -> Int { digits.bytes.parse_digits(10) else fail Flaw.bad_number }

// The tags that Linux prints.
data Tags {
  shared: Int? = none,
  master: Int? = none,
  propagate_from: Int? = none,
  is_unbindable: Bool = false,
}

fn Tags.add(edit self, tag: Str) {
  match tag.cut(':') {
    ("shared", group) => set_group(edit @shared, group)
    ("master", group) => set_group(edit @master, group)
    ("propagate_from", group) => set_group(edit @propagate_from, group)
    ("unbindable", none) => if replace(edit @is_unbindable, true) { fail Flaw.repeated_tag }
    else => {}
  }
}

fn set_group(edit group: Int?, digits: Str?) {
  if group is not none { fail Flaw.repeated_tag }
  group = number(digits else fail Flaw.bad_number)
}

fn Tags.propagation(self) -> Propagation {
  // Linux prints propagate_from when the master has no mount in the text. It names the nearest
  // group above that has one, whose copies reach this mount.
  master = @propagate_from else @master
  if @is_unbindable {
    if @shared is not none or master is not none { fail Flaw.unbindable_and_tied }
    return :unbindable
  }

  if @shared is some(group) { return :shared(Shared { group, master }) }
  :slave(Slave { master: master else return :private })
}

// Decodes \001 to \177. Any other backslash stands for itself.
fn unescape(field: Str) -> Text {
  var decoded = ""
  for at, part in field.split('\\') {
    if at == 0 {
      decoded.add(part)
    } else if part.bytes.slice(0, 3)?.parse_digits(8) is some(code) and 1 <= code <= 127 {
      decoded.push(u8(code))
      decoded.add(part[3..])
    } else {
      decoded.add("\\{part}")
    }
  }

  decoded
}
