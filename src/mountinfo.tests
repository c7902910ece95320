import ./samples { mount, peer, slave_of }

test "a line gives a mount, whatever its device, type and options" {
  line = each(
    "23 22 0:5 /d /dev rw,nosuid shared:2 - devtmpfs udev rw,size=4k",
    "023 22 x /d /dev ro,master:9 shared:02 - - udev shared:3",
    "23 22 0:5 /d /dev rw shared:2 - 9p udev rw,path=C:\\Program Files - x y z",
  )

  expect parse_line(line) == Mount { ..mount(23, 22, "/dev", peer(2), root: "/d"), source: "udev" }
}

test "the options are rw or ro, alone or before a comma" {
  mode = each("rw", "ro")
  for options in ["{mode}", "{mode},", "{mode},x,,shared:1"] {
    expect parse_line("2 1 0:6 / /t {options} - tmpfs t rw").propagation == :private
  }

  for options in ["{mode}x", "x{mode}", ",{mode}", "nosuid,{mode}", "{mode}\\054", "r", "RW"] {
    expect parse_line("2 1 0:6 / /t {options} - tmpfs t rw") fails :bad_options
  }
}

test "no field after the last options may be device numbers, however long" {
  (start, end) =
    (each("2 1 0:6 / /t rw - nfs4 1:2 3:4", "2 1 0:6 / /t rw - 9p t a b "), each("", " x"))
  for field in ["0:3", "007:0", "9".repeat(30) + ":1"] {
    expect parse_line("{start} {field}{end}") fails :run_together
  }

  for field in ["", "3", ":", "0:", ":3", "0:3:4", "a=0:3", "0:3,", "-0:3", "0:+3", "١:١"] {
    expect parse_line("{start} {field}{end}").id == 2
  }
}

fn propagation_of(tags: Str) -> Propagation {
  parse_line("2 1 0:6 / /t rw {tags} - tmpfs t rw").propagation
}

test "tags give the propagation, in any order" {
  expect parse_line("2 1 0:6 / /t rw - tmpfs t rw").propagation == :private
  expect propagation_of("shared:1") == peer(1) and propagation_of("master:2") == slave_of(2)
  expect propagation_of(each("shared:1 master:2", "master:2 shared:1")) == peer(1, master: 2)
  expect propagation_of("unbindable") == :unbindable
}

test "propagate_from stands for the master" {
  tags = each("master:5 propagate_from:2", "propagate_from:2 master:5", "propagate_from:2")
  expect propagation_of(tags) == slave_of(2)
  expect propagation_of("shared:1 {tags}") == peer(1, master: 2)
}

test "a tag that Linux never prints is ignored, even twice" {
  tag = each("later:7", "later:x", "later", "shared2:1", "Shared:1", "unbindable:1", "--")
  expect propagation_of("{tag} {tag}") == :private
  expect propagation_of("{tag} shared:1 {tag}") == peer(1)
}

test "one of Linux's tags can't come twice, and an unbindable mount has no other" {
  tag = each("shared:1", "master:1", "propagate_from:1")
  expect propagation_of("{tag} later {tag}") fails :repeated_tag
  expect propagation_of("unbindable unbindable") fails :repeated_tag
  expect propagation_of(each("{tag} unbindable", "unbindable {tag}")) fails :unbindable_and_tied
}

test "an id, a parent and a group are digits" {
  bad = each("x", "-1", "+1", "1x", "1_0", "1:2", "1.0", "١", "9223372036854775808")
  expect parse_line("{bad} 1 0:6 / /t rw - tmpfs t rw") fails :bad_number
  expect parse_line("2 {bad} 0:6 / /t rw - tmpfs t rw") fails :bad_number

  tag = each("shared", "master", "propagate_from")
  for tags in ["{tag}:{bad}", "{tag}:", "{tag}"] { expect propagation_of(tags) fails :bad_number }
}

test "no field may be left out, and only the source may be empty" {
  fields: List<Text> = ["2", "1", "0:6", "/", "/t", "rw", "-", "tmpfs", "t", "rw"]
  at = each(0..10)
  expect parse_line(fields[..at].join(" ")) fails :missing_field
  expect parse_line((copy fields[..at] + fields[at + 1..]).join(" ")) fails _

  var emptied = copy fields
  emptied[at] = ""
  if at == 8 {
    expect parse_line(emptied.join(" ")).source == ""
  } else {
    expect parse_line(emptied.join(" ")) fails :missing_field
  }
}

test "a root and a mount point are checked once they're decoded" {
  path = each("t", "/t/", "/t/../u", `/t/\056\056`, `/t\057`)
  expect parse_line("2 1 0:6 {path} /t rw - tmpfs t rw") fails :bad_root
  expect parse_line("2 1 0:6 / {path} rw - tmpfs t rw") fails :bad_mount_point
  expect parse_line(`2 1 0:6 \057a\040b \057t rw - tmpfs \055 rw`)
    == Mount { ..mount(2, 1, "/t", :private, root: "/a b"), source: "-" }
}

test "an escape is decoded once, and any other backslash stands for itself" {
  code = each(0..512)
  escape = "\\{code.to_radix(8, 3)}"
  expect unescape("é{escape}7")
    == if 1 <= code <= 127 { "é{Char(u8(code))}7" } else { "é{escape}7" }
}

expect unescape(`a\134040b\9`) == `a\040b\9` and unescape(`\\040\040\`) == `\  \`
expect [`\`, `\\`, `\04`, `\40`, `\048`, `\+40`, `\0é`, `\04é`].all(text => unescape(text) == text)

fn line_of(id: Int, parent: Int, path: Str) -> Text { "{id} {parent} 0:1 / {path} rw - tmpfs t rw" }

test "the root is the mount at / whose parent is itself, or isn't in the text" {
  lines = [line_of(3, 2, "/"), line_of(4, 9, "/a"), line_of(2, each(2, 0, 9), "/")]
  expect parse(lines.join("\n"), 3).mounts.map(each => each.parent) == [2, 9, none]
}

test "a text needs a root" {
  text = each("", "\n\n", line_of(1, 1, "/a"), "{line_of(1, 2, "/")}\n{line_of(2, 1, "/")}")
  expect parse(text, 9) fails :no_root
}

test "empty lines have numbers, and aren't mounts" {
  text = "\n{line_of(1, 1, "/")}\n\n\n{line_of(2, 1, "/a")}\n"
  expect parse(text, 2).line_numbers == [2, 5]
  expect parse(text, 1) fails :too_many_mounts
  expect parse(text + each(" ", "\r", "3"), 9) fails BadLine { line_number: 6, .. }
}

test "only a line feed ends a line, and only a space ends a field" {
  path = "/a\r\tb\u{a0}\u{2028}c"
  expect parse("{line_of(1, 1, "/")}\r\n{line_of(2, 1, path)}\r\n", 2).mounts[1].path == path
}
