import ./samples { bind, mount, root_mount }

const root = `{"id":1,"path":"/","propagation":{"kind":"private"}}`

fn body(table: Str, script: Str) -> Text { `{"table":[` + table + `],"script":[` + script + "]}" }

// The field that a 400 names, or none if the body is accepted.
fn bad_field(text: Str) -> Text? {
  _ = check(text) catch e {
    expect e.status == 400
    return error.field_of(e)
  }

  none
}

test "a refusal names the field" {
  expect bad_field(body(root, `{"op":"unmount","target":"/a"}`)) is none
  expect bad_field(body("", "")) == "table"
  expect bad_field(body("{root},{root}", "")) == "table[1]"
  expect bad_field(body(root, `{"op":"unmount","target":"a"}`)) == "script[0].target"
  expect bad_field(body(root, `{"op":"bind","source":"/","target":"/","recursive":true}`))
    == "script[0].recursive"
  expect bad_field("[") is not none
}

test "a body has a table or a mountinfo, and a null is neither" {
  text = `"mountinfo":"1 1 0:1 / / rw - tmpfs t rw"`
  expect bad_field(`{"script":[],` + text + "}") is none
  expect bad_field(`{"script":[]}`) == "table"
  expect bad_field(`{"script":[],"table":null,` + text + "}") == "table"
  expect bad_field(`{"script":[],"table":[],` + text + "}") == "mountinfo"
  expect bad_field(`{"script":[],"mountinfo":null,"table":[` + root + "]}") == "mountinfo"
  expect bad_field(`{"script":[],"mountinfo":[]}`) == "mountinfo"
  expect bad_field("\{{text}}") == "script"
}

test "a make needs a kind that's known, and a target" {
  kind = each("shared", "slave", "private", "unbindable")
  step = `{"op":"make","target":"/","kind":"` + each("", "r") + kind + `"}`
  expect bad_field(body(root, step)) is none
  expect bad_field(body(root, step.replace(kind, "rbind"))) == "script[0].kind"
  expect bad_field(body(root, `{"op":"make","target":"/"}`)) == "script[0].kind"
  expect bad_field(body(root, `{"op":"make","kind":"slave"}`)) == "script[0].target"
  expect bad_field(body(root, step.replace("/", "/".pad_end(4_097, 'a')))) == "script[0]"
}

test "a question may reach each limit, and not pass it" {
  fits = each(true, false)
  extra = if fits { 0 } else { 1 }
  (table, script) = ([root_mount(:private)], [bind("/", "/a")])
  long_path = "/" + "a".repeat(4_095 + extra)
  for question in [
    Question { table, script: List.filled(1_000 + extra, script[0]) },
    Question { table, script: [bind(long_path, "/a")] },
    Question { table: table + [mount(2, 1, "/a", :private, root: long_path)], script },
    Question {
      table: table + List.filled_by(99_999 + extra, at => mount(at + 2, 1, "/{at}", :private)),
      script,
    },
  ] {
    expect (bad_field(json.encode(question)) is none) == fits
  }
}

test "a digest depends on what's asked, and not on its layout" {
  digest = check(body(root, "")).digest
  reordered = `{ "propagation": {"kind": "private"}, "root": "/", "path": "/", "id": 1 }`
  expect check(body(reordered, "")).digest == digest
  expect check(body(root, `{"op":"unmount","target":"/"}`)).digest != digest
}
