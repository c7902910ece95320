// The folders of a mount's file system, which its root shows and other mounts are put on.
import ./paths

// How many `/..` a root starts with.
pub type Climbs = u32 where it >= 1

// Not all of a file system can be reached from its "/". No folder holds one in another region.
pub type Region =
  | plain          // What's within "/".
  | cut_off        // Deleted folders and namespaces.
  | above(Climbs)  // What's within so many `/..`. Nothing names the folders in between.

// `path` is absolute, from the top of its region.
pub data Folder { region: Region, path: Text }

// Whether `other` is this folder, or somewhere below it. A recursive bind asks this of every mount
// in its source, so it's inline.
pub inline fn Folder.holds(self, other: Folder) -> Bool {
  paths.is_within(other.path, @path) and other.region == @region
}

// Goes down to the folder `name`.
pub fn Folder.enter(edit self, name: Str) {
  if @path != "/" { @path.push('/') }
  @path.add(name)
}

// The folder that `path` leads to, in a mount that shows this one at `mount_point`.
pub fn Folder.reached_by(self, path: Str, mount_point: Str) -> Folder {
  Folder { region: @region, path: paths.rebase(path, mount_point, @path) }
}

// The path that leads to `inner`, in a mount that shows this folder at `mount_point`.
pub fn Folder.path_to(self, inner: Folder, mount_point: Str) -> Text {
  require inner.region == @region

  paths.rebase(inner.path, @path, mount_point)
}

// The bytes that the budget charges for it. A region that isn't plain adds a few, in place of a
// lone "/". These numbers decide where a costly forecast stops, so they're part of its answer.
pub fn Folder.bytes(self) -> Int {
  below = if @path == "/" { 0 } else { @path.size }
  match @region {
    :plain => @path.size
    :cut_off => 7 + below
    :above(climbs) => 4 + Int(climbs).ilog10() + below
  }
}
