// A mount's root, as it's posted and listed, and the folder that it shows.
import ./folders { Climbs, Folder }
import ./paths { is_normal, is_within }

pub type Root = Text
  where is_root(it), "must be a plain absolute path, or like /../a, /a//deleted or net:[123]"

// The forms that Linux prints a root in.
type Form =
  | plain                              // /a
  | deleted(path: Str)                 // /a//deleted
  | namespace                          // net:[123]
  | climbing(climbs: Int, names: Str)  // /../../a, as seen from inside a cgroup namespace.

const deleted = "//deleted"

fn is_root(root: Str) -> Bool { form_of(root, is_path: is_normal) is not none }

// Tells the forms apart. `is_path` checks the part of `root` that has to be a path.
fn form_of(root: Str, is_path: fn(Str) -> Bool) -> Form? {
  if not root.starts_with("/") and is_namespace(root) { return :namespace }
  if root.strip_suffix(deleted) is some(path) and is_path(path) { return :deleted(path) }

  (climbs, names) = cut_climbs(root)
  if climbs > 0 and (names.is_empty() or (names != "/" and is_path(names))) {
    return :climbing(climbs, names)
  }

  if is_path(root) { :plain } else { none }
}

// The number of `/..` that a root starts with, and what follows them.
fn cut_climbs(root: Str) -> (Int, Str) {
  var climbs = 0, rest = root
  while is_within(rest, "/..") {
    climbs += 1
    rest = rest.trim_prefix("/..")
  }

  (climbs, rest)
}

const word_bytes = ascii_set_where(c => c is 'a'..='z' | 'A'..='Z' | '0'..='9' | '_')

fn is_namespace(root: Str) -> Bool {
  (word, rest) = root.cut_text(":[")
  number = rest?.strip_suffix("]") else return false
  word.get(0)?.is_letter() == true
    and word.bytes.all(byte => word_bytes.has(byte))
    and not number.is_empty()
    and number.bytes.all(byte => byte.is_digit())
}

// The folder that a root shows.
pub fn folder_of(root: Str) -> Folder {
  // A Root's path has been checked already, and a long one is slow to check again.
  match form_of(root, is_path: _ => true) else panic("a Root has a form") {
    :plain => Folder { region: :plain, path: root }
    :deleted(path) => Folder { region: :cut_off, path }
    :namespace => Folder { region: :cut_off, path: "/{root}" }
    :climbing(climbs, names) => Folder {
      region: :above(Climbs(climbs)),
      path: if names.is_empty() { "/" } else { names },
    }
  }
}

// The root that shows `folder`, for a mount that's descended from one that was posted as `posted`.
// Only that tells a namespace from a deleted folder.
pub fn root_of(folder: Folder, posted: Str) -> Text {
  match folder.region {
    :plain => folder.path
    :cut_off => if folder == folder_of(posted) { posted } else { "{folder.path}{deleted}" }
    :above(climbs) => "/..".repeat(climbs) + folder.path.trim_suffix("/")
  }
}
