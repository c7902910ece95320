import random
import ./hosts { Propagation }
import ./samples { bind, mount, mountinfo_body, one_of, peer, root_mount, slave_of }

const root = `{"id":1,"path":"/","propagation":{"kind":"private"}}`

fn body(table: Str, script: Str) -> Text { `{"table":[` + table + `],"script":[` + script + "]}" }

data Refused { field: Text, message: Text }

// A body's 400, or none if it's accepted.
fn refusal(text: Str) -> Refused? {
  _ = check(text) catch e {
    expect e.status == 400
    return Refused { field: error.field_of(e), message: e.public_message() }
  }

  none
}

test "a refusal names the field" {
  expect refusal(body(root, `{"op":"unmount","target":"/a"}`)) is none
  expect refusal(body("", ""))?.field == "table"
  expect refusal(body("{root},{root}", ""))?.field == "table[1]"
  expect refusal(body(root, `{"op":"unmount","target":"a"}`))?.field == "script[0].target"
  expect refusal(body(root, `{"op":"bind","source":"/","target":"/","recursive":true}`))?.field
    == "script[0].recursive"
  expect refusal("[") is not none
}

test "a body has a table or a mountinfo, and a null is neither" {
  text = `"mountinfo":"1 1 0:1 / / rw - tmpfs t rw"`
  expect refusal(`{"script":[],` + text + "}") is none
  expect refusal(`{"script":[]}`)?.field == "table"
  expect refusal(`{"script":[],"table":null,` + text + "}")?.field == "table"
  expect refusal(`{"script":[],"table":[],` + text + "}")?.field == "mountinfo"
  expect refusal(`{"script":[],"mountinfo":null,"table":[` + root + "]}")?.field == "mountinfo"
  expect refusal(`{"script":[],"mountinfo":[]}`)?.field == "mountinfo"
  expect refusal("\{{text}}")?.field == "script"
}

test "a make needs a kind that's known, and a target" {
  kind = each("shared", "slave", "private", "unbindable")
  step = `{"op":"make","target":"/","kind":"` + each("", "r") + kind + `"}`
  expect refusal(body(root, step)) is none
  expect refusal(body(root, step.replace(kind, "rbind")))?.field == "script[0].kind"
  expect refusal(body(root, `{"op":"make","target":"/"}`))?.field == "script[0].kind"
  expect refusal(body(root, `{"op":"make","kind":"slave"}`))?.field == "script[0].target"
  expect refusal(body(root, step.replace("/", "/".pad_end(4_097, 'a'))))?.field == "script[0]"
}

test "a question may reach each limit, and not pass it" {
  fits = each(true, false)
  extra = if fits { 0 } else { 1 }
  (table, script) = ([root_mount(:private)], [bind("/", "/a")])
  long_path = "/" + "a".repeat(4_095 + extra)
  for question in [
    Question { table, script: List.filled(1_000 + extra, script[0]) },
    Question { table, script: [bind(long_path, "/a")] },
    Question { table: table + [mount(2, 1, "/a", :private, root: long_path)], script },
    Question {
      table: table + List.filled_by(99_999 + extra, at => mount(at + 2, 1, "/{at}", :private)),
      script,
    },
  ] {
    expect (refusal(json.encode(question)) is none) == fits
  }
}

test "a digest depends on what's asked, and not on its layout" {
  digest = check(body(root, "")).digest
  reordered = `{ "propagation": {"kind": "private"}, "root": "/", "path": "/", "id": 1 }`
  expect check(body(reordered, "")).digest == digest
  expect check(body(root, `{"op":"unmount","target":"/"}`)).digest != digest
}

// A table whose names look like mountinfo's own syntax, in any order. It has one root, but may
// break a table's other rules.
fn awkward_table(edit rng: random.Rng) -> List<Mount> {
  names: List<Text> = [
    "a",
    "-",
    " ",
    " - ",
    "\n",
    "\t\r",
    "\u{1}\u{7f}",
    `\`,
    `\040`,
    "é",
    "shared:1",
  ]
  kinds: List<Propagation> = [
    peer(1),
    peer(2, master: 1),
    peer(2),
    slave_of(2),
    :private,
    :unbindable,
  ]
  var table = List<Mount>()
  for id in 1..=1 + rng.below(6) {
    name = one_of(edit rng, names)
    var new = root_mount(one_of(edit rng, kinds))
    new.id = id
    roots: List<Text> = ["/", "/{name}", "/{name}//deleted", "net:[7]", "/..", "/../../{name}"]
    new.root = one_of(edit rng, roots)
    new.source = one_of(edit rng, names).repeat(rng.below(3))
    if id > 1 {
      parent = one_of(edit rng, table)
      new.parent = parent.id
      new.path = if rng.below(5) == 0 {
        parent.path
      } else {
        "{parent.path.trim_suffix("/")}/{name}"
      }
    }

    table.push(new)
  }

  rng.shuffle(edit table)
  table
}

// A mount as Linux prints it. This shares no code with src/mountinfo.stet.
fn printed(each: Mount, root_parent: Int) -> Text {
  tags = match each.propagation {
    :shared(own) if own.master is some(master) => " shared:{own.group} master:{master}"
    :shared(own) => " shared:{own.group}"
    :slave(slave) => " master:77 propagate_from:{slave.master}"
    :private => ""
    :unbindable => " unbindable"
  }

  place = "{escaped(each.root)} {escaped(each.path)}"
  "{each.id} {each.parent else root_parent} 0:1 {place} rw{tags} - tmpfs {escaped(each.source)} rw"
}

fn escaped(field: Str) -> Text {
  field.replace(`\`, `\134`).replace(" ", `\040`).replace("\t", `\011`).replace("\n", `\012`)
}

// A report is worked out from the checked text alone, and a repeat is found by the digest.
test "a host is the same question as mountinfo and as a table, or has the same fault" {
  var accepted = 0
  for seed in 0..2_000 {
    var rng = random.new(u64(seed))
    question = Question { table: awkward_table(edit rng), script: [bind("/a", `/\040`)] }
    root_parent = one_of(edit rng, [0, 1, 99])
    lines = question.table.map(each => printed(each, root_parent))
    text = mountinfo_body(lines.join("\n"), question.script)
    _ = Host(question.table) catch e {
      expect refusal(json.encode(question))?.message == "table[{e.row}]: {e.fault.message}"
      expect refusal(text)?.message == "mountinfo: line {e.row + 1}: {e.fault.message}"
      continue
    }

    expect check(text) == check(json.encode(question))
    accepted += 1
  }

  expect 1_000 <= accepted <= 1_900
}

fn is_refused_at(lines: [Text], at: Int) -> Bool {
  refusal(mountinfo_body(lines.join("\n")))?.message.starts_with("mountinfo: line {at + 1}: ")
    == true
}

test "a line that's cut short refuses the whole text, wherever it is" {
  var lines = [
    root_mount(peer(1)),
    mount(2, 1, "/a b", slave_of(1)),
    mount(3, 1, "/c", :private),
  ].flat_map(each => [printed(each, 0), ""])

  expect refusal(mountinfo_body(lines.join("\n"))) is none
  at = each(0, 2, 4)
  whole = lines[at]
  for size in 1..=whole.size - "rw".size {
    lines[at] = whole[..size]
    expect is_refused_at(lines, at)
  }
}

// The lines of random hosts that are accepted. Some have spaces in their last options.
fn sound_hosts() -> List<List<Text>> {
  var rng = random.new(1), hosts = List<List<Text>>()
  endings: List<Text> = ["", "", "\r", " ", ",addr=1:2", `,path=C:\My Files - 2`]
  while hosts.size < 200 {
    table = awkward_table(edit rng)
    _ = Host(table) catch _ { continue }
    lines = table.map(each => printed(each, 0) + one_of(edit rng, endings))
    expect refusal(mountinfo_body(lines.join("\n"))) is none
    hosts.push(lines)
  }

  hosts
}

test "no mount is lost with its line feed, whatever has taken that one's place" {
  joint = each("", " ", "  ", "\r", "\t", ",", " - ", `\n`, `\012`, "\u{2028}", "<br>")
  for lines in sound_hosts() {
    for at in 0..lines.size - 1 {
      for end in at + 2..=lines.size {
        joined = lines[at..end].join(joint)
        expect is_refused_at(copy lines[..at] + [joined] + lines[end..], at)
      }
    }
  }
}

test "a line is refused if it has lost a field before its tags, or a space has split one" {
  for lines in sound_hosts() {
    for at, line in lines {
      fields = line.split(' ').map(field => Text(field))
      var damaged = List.filled_by(6, lost => (copy fields[..lost] + fields[lost + 1..]).join(" "))

      // A space can split the root or the mount point anywhere, as when `\040` has been decoded.
      for path in 3..=4 {
        start = fields[..path].join(" ").size + 1
        for split in start..=start + fields[path].size {
          if line.bytes[..split].utf8() is some(left) { damaged.push("{left} {line[split..]}") }
        }
      }

      for each in damaged {
        expect is_refused_at(copy lines[..at] + [each] + lines[at + 1..], at)
      }
    }
  }
}

test "a mountinfo may have as many mounts as a table, and no more" {
  var lines: List<Text> = ["1 1 0:1 / / rw - tmpfs t rw", ""]
  for at in 1..=99_999 { lines.push("{at + 1} 1 0:1 / /{at} rw - tmpfs t rw") }
  expect refusal(mountinfo_body(lines.join("\n"))) is none

  lines.push("100001 1 0:1 / /100000 rw - tmpfs t rw")
  expect refusal(mountinfo_body(lines.join("\n")))?.message == "mountinfo: has over 100000 mounts"
}

test "a mountinfo's paths are measured once they're decoded" {
  spaces = each(4_095, 4_096)
  long_path = "/" + `\040`.repeat(spaces)
  place = each("/ {long_path}", "{long_path} /a")
  text = mountinfo_body("1 1 0:1 / / rw - tmpfs t rw\n\n2 1 0:1 {place} rw - tmpfs t rw")
  if spaces == 4_095 {
    expect refusal(text) is none
  } else {
    expect refusal(text)?.message == "mountinfo: line 3: has a path of over 4096 bytes"
  }
}
