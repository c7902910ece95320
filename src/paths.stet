// Absolute paths, which have one spelling each, so that they can be compared as text.

pub type AbsolutePath = Text
  where is_normal(it), "must be an absolute path with no empty, . or .. parts"

fn is_normal(path: Str) -> Bool {
  if path == "/" { return true }
  names = path.strip_prefix("/") else return false
  names.split('/').all(name => name != "" and name != "." and name != "..")
}

// The folder of its file system that a mount shows.
pub type Root = Text
  where is_root(it), "must be a plain absolute path, or like /../a, /a//deleted or net:[123]"

const deleted = "//deleted"
const word_bytes = ascii_set_where(c => c is 'a'..='z' | 'A'..='Z' | '0'..='9' | '_')

fn is_root(root: Str) -> Bool {
  is_normal(root)
    or is_namespace(root)
    or (root.strip_suffix(deleted) is some(path) and is_normal(path))
    or is_climbing(root)
}

// Inside a cgroup namespace, Linux prints a root that's outside it as `/..` or `/../../a.slice`.
fn is_climbing(root: Str) -> Bool {
  (climbs, names) = cut_climbs(root)
  climbs > 0 and (names.is_empty() or (names != "/" and is_normal(names)))
}

// The number of `/..` that a root starts with, and what follows them.
fn cut_climbs(root: Str) -> (Int, Str) {
  var climbs = 0, rest = root
  while is_within(rest, "/..") {
    climbs += 1
    rest = rest.trim_prefix("/..")
  }

  (climbs, rest)
}

fn is_namespace(root: Str) -> Bool {
  (word, rest) = root.cut_text(":[")
  number = rest?.strip_suffix("]") else return false
  word.get(0)?.is_letter() == true
    and word.bytes.all(byte => word_bytes.has(byte))
    and not number.is_empty()
    and number.bytes.all(byte => byte.is_digit())
}

// Deleted folders and namespaces are kept under this, which isn't within "/".
const cut_off = "cut off"

// The folder that a root shows, in the form that `is_within` and `rebase` take.
pub fn folder_of(root: Str) -> Text {
  if root.strip_suffix(deleted) is some(path) { return rebase(path, "/", cut_off) }
  if not root.starts_with("/") { return "{cut_off}/{root}" }

  // Nothing names the folders that a root climbs through, so each height is kept apart.
  (climbs, names) = cut_climbs(root)
  if climbs == 0 { root } else { "up {climbs}{names}" }
}

// The root that shows `folder`, for a mount that's descended from one that was posted as `posted`.
pub fn root_of(folder: Str, posted: Str) -> Text {
  if folder.starts_with("/") { return folder }
  if not is_within(folder, cut_off) { return rebase(folder, folder_of(posted), posted) }
  if folder == folder_of(posted) { posted } else { rebase(folder, cut_off, "/") + deleted }
}

// Whether `path` is `folder`, or somewhere below it.
pub fn is_within(path: Str, folder: Str) -> Bool {
  if folder == "/" { return path.starts_with("/") }
  rest = path.strip_prefix(folder) else return false
  rest.is_empty() or rest.starts_with("/")
}

// Returns where `path` would be if the folder `from` were at `to`.
pub fn rebase(path: Str, from: Str, to: Str) -> Text {
  require is_within(path, from)

  if path == from { return to }
  rest = if from == "/" { path } else { path[from.size..] }
  if to == "/" { rest } else { "{to}{rest}" }
}

expect ["/", "/a", "/a/b.c", "/..."].all(path => is_normal(path))
expect not ["", "a", "//", "/a/", "/a//b", "/.", "/a/../b"].any(path => is_normal(path))

expect is_within("/a", "/") and is_within("/a", "/a") and is_within("/a/b", "/a")
expect not is_within("/ab", "/a") and not is_within("/", "/a")

expect rebase("/a/b", "/a", "/x") == "/x/b" and rebase("/a/b", "/a", "/") == "/b"
expect rebase("/a", "/", "/x") == "/x/a" and rebase("/", "/", "/x") == "/x"

expect ["/", "/a", "/a//deleted", "///deleted", "/deleted", "net:[1]"].all(root => is_root(root))

expect not ["", "a", "/a//b", "//deleted", "a//deleted", "/a///deleted", "/a//deleted/b"].any(
  root => is_root(root)
)

expect not ["net:[]", ":[1]", "net:[-1]", "a/b:[1]", "net:[1]/a", "net:[1]//deleted", "net:1"].any(
  root => is_root(root)
)

expect ["/..", "/../..", "/../a", "/../../a/b", "/../...", "/../..a"].all(root => is_root(root))

expect not [
  "..", "/../", "//..", "/../.", "/..//a", "/a/..", "/../a/..", "/../a/", "/../a//deleted",
].any(root => is_root(root))

test "a root only holds folders that begin with just as many /.. as it does" {
  (outer, inner) = (each(0..13), each(0..13))
  folder = folder_of("/..".repeat(inner) + each("/a", "/a/b", "/a/..b"))
  expect is_within(folder, folder_of("/..".repeat(outer) + "/a")) == (inner == outer)
  if outer > 0 {
    top = folder_of("/..".repeat(outer))
    expect is_within(folder, top) == (inner == outer) and not is_within(top, "/")
    expect is_within(folder_of("/..".repeat(inner + 1)), top) == (inner + 1 == outer)
  }
}

test "no other root shows a deleted folder or a namespace, and neither holds another's" {
  cut = folder_of(each("/a//deleted", "///deleted", "net:[1]"))
  other = folder_of(each("/", "/a", "/a/deleted", "/a/b", "/net:[1]", "/..", "/../a"))
  expect not is_within(cut, other) and not is_within(other, cut)
}

expect root_of(folder_of("/a//deleted") + "/b", "/a//deleted") == "/a/b//deleted"
expect root_of(folder_of("net:[1]") + "/b", "net:[1]") == "/net:[1]/b//deleted"
expect root_of(folder_of("/../../a") + "/b", "/../../a") == "/../../a/b"
