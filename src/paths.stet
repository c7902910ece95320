// Absolute paths, which have one spelling each, so that they can be compared as text.

pub type AbsolutePath = Text
  where is_normal(it), "must be an absolute path with no empty, . or .. parts"

pub fn is_normal(path: Str) -> Bool {
  if path == "/" { return true }
  names = path.strip_prefix("/") else return false
  names.split('/').all(name => name != "" and name != "." and name != "..")
}

// Whether `path` is `folder`, or somewhere below it.
pub fn is_within(path: Str, folder: Str) -> Bool {
  if folder == "/" { return path.starts_with("/") }
  rest = path.strip_prefix(folder) else return false
  rest.is_empty() or rest.starts_with("/")
}

// Returns where `path` would be if the folder `from` were at `to`.
pub fn rebase(path: Str, from: Str, to: Str) -> Text {
  require is_within(path, from)

  if path == from { return to }
  rest = if from == "/" { path } else { path[from.size..] }
  if to == "/" { rest } else { "{to}{rest}" }
}

expect ["/", "/a", "/a/b.c", "/..."].all(path => is_normal(path))
expect not ["", "a", "//", "/a/", "/a//b", "/.", "/a/../b"].any(path => is_normal(path))

expect is_within("/a", "/") and is_within("/a", "/a") and is_within("/a/b", "/a")
expect not is_within("/ab", "/a") and not is_within("/", "/a")

expect rebase("/a/b", "/a", "/x") == "/x/b" and rebase("/a/b", "/a", "/") == "/b"
expect rebase("/a", "/", "/x") == "/x/a" and rebase("/", "/", "/x") == "/x"
