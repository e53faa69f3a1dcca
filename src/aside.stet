// The folder that duplicates are set aside in.
import file_details
import io
import unix { FileInfo }
import ./names
import ./tree

pub type Unfit = cannot_open(io.Error) | overlaps | another_disk

pub Unfit is Shown {
  fn text(self) -> LogLine {
    match self {
      :cannot_open(cause) => "the set-aside folder can't be opened: {cause}"
      :overlaps => "the set-aside folder can't be the tree, inside it or above it"
      :another_disk => "the set-aside folder has to be on the tree's file system and mount"
    }
  }
}

// `top` is the folder at `tree_path`.
pub fn open(path: Path, tree_path: Path, top: io.Folder) -> io.Folder {
  {
    folder = io.Folder.open_to_edit(path)
    if io.is_within(path, tree_path) or io.is_within(tree_path, path) { fail Unfit.overlaps }
    if disk_of(folder) != disk_of(top) { fail Unfit.another_disk }
    folder
  } catch io.Error(cause) {
    fail Unfit.cannot_open(cause)
  }
}

// A rename can't cross between two mounts of one disk, and a second mount could also hide that the
// folder is in the tree.
fn disk_of(folder: io.Folder) -> (Int, Int?) {
  mount: Int? = match FileInfo.id_of(folder.handle) {
    :ok(id) => id.mount
    :unsupported => none
    :failed(reason) => fail folder.error("", reason)
  }

  (file_details.metadata_of(folder).device, mount)
}

// Returns each of these paths, or a spare one if it's taken in the folder, or by an earlier one.
pub fn free_paths(folder: io.Folder, wanted: [Text]) -> List<Text> {
  // A spare name mustn't take one that a later file has of its own, or needs for a folder.
  var reserved = Set<Text>()
  for path in wanted {
    var part: Str = path
    while not part.is_empty() {
      reserved.add(part)
      part = tree.split(part).0
    }
  }

  var given = Set<Text>()
  for path in wanted {
    (parent, name) = tree.split(path)
    var free = Text(path), attempt = 0
    while given.has(free) or (attempt > 0 and reserved.has(free)) or is_taken(folder, free) {
      attempt += 1
      free = tree.join(parent, names.spare(name, attempt, is_folder: false))
    }

    given.add(free)
  }

  given.keys()
}

// If something bars the way to a path, it's left for that file's step to fail.
fn is_taken(folder: io.Folder, path: Str) -> Bool {
  folder.exists(path) catch e {
    if e.reason is not (:link | :not_folder | :denied) { fail e }
    false
  }
}

// Syncs the folders that it has at these paths, and opens nothing else.
pub fn sync(folder: io.Folder, paths: [Text]) {
  folder.sync_all(paths.filter(path => path.is_empty() or has_folder(folder, path)))
}

fn has_folder(folder: io.Folder, path: Str) -> Bool {
  _ = folder.subfolder(path) catch e {
    if e.reason is not (:missing | :link | :not_folder | :denied) { fail e }
    return false
  }

  true
}
