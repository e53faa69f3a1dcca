// The folder that duplicates are set aside in, and the step that moves one there.
import file_details
import io
import unix { FileInfo }
import ./contents { Stamp, Stamps }
import ./draft { Spot }
import ./live_tree { LiveTree }
import ./names
import ./tree

pub type Unfit = cannot_open(io.Error) | overlaps | another_disk

pub Unfit is Shown {
  fn text(self) -> LogLine {
    match self {
      :cannot_open(cause) => "the set-aside folder can't be opened: {cause}"
      :overlaps => "the set-aside folder can't be the tree, inside it or above it"
      :another_disk => "the set-aside folder has to be on the tree's file system and mount"
    }
  }
}

// `top` is the folder at `tree_path`.
pub fn open(path: Path, tree_path: Path, top: io.Folder) -> io.Folder {
  {
    folder = io.Folder.open_to_edit(path)
    if io.is_within(path, tree_path) or io.is_within(tree_path, path) { fail Unfit.overlaps }
    if disk_of(folder) != disk_of(top) { fail Unfit.another_disk }
    folder
  } catch io.Error(cause) {
    fail Unfit.cannot_open(cause)
  }
}

// A rename can't cross between two mounts of one disk, and a second mount could also hide that the
// folder is in the tree.
fn disk_of(folder: io.Folder) -> (Int, Int?) {
  mount: Int? = match FileInfo.id_of(folder.handle) {
    :ok(id) => id.mount
    :unsupported => none
    :failed(reason) => fail folder.error("", reason)
  }

  (file_details.metadata_of(folder).device, mount)
}

// Returns each of these paths, or a spare one if it's taken in the folder, or by an earlier one.
pub fn free_paths(folder: io.Folder, wanted: [Text]) -> List<Text> {
  // A spare name mustn't take one that a later file has of its own, or needs for a folder.
  var reserved = Set<Text>()
  for path in wanted {
    var part: Str = path
    while not part.is_empty() {
      reserved.add(part)
      part = tree.split(part).0
    }
  }

  var given = Set<Text>()
  for path in wanted {
    (parent, name) = tree.split(path)
    var free = Text(path), attempt = 0
    while given.has(free) or (attempt > 0 and reserved.has(free)) or is_taken(folder, free) {
      attempt += 1
      free = tree.join(parent, names.spare(name, attempt, is_folder: false))
    }

    given.add(free)
  }

  given.keys()
}

// If something bars the way to a path, it's left for that file's step to fail.
fn is_taken(folder: io.Folder, path: Str) -> Bool {
  folder.exists(path) catch e {
    if e.reason is not (:link | :not_folder | :denied) { fail e }
    false
  }
}

// Takes the steps that set duplicates aside. `made` has the subfolders that they have needed.
pub type Mover { folder: read io.Folder, made: Set<Text> = Set() }

pub fn Mover.new(folder: io.Folder) -> Mover { Mover { folder } }

pub fn Mover.set_aside(
  edit self,
  edit live: LiveTree,
  from: Spot,
  rival: Spot,
  to: Str,
  compared: Stamps,
) {
  // A file only leaves the tree once it has been found to have the same bytes as its rival.
  claim before live_tree.rename(_, _, _, _) {
    last contents.are_same(first, second) returned true
      and first.name == (old live).top.name_of(from.path())
      and second.name == (old live).top.name_of(rival.path())
  }

  stamps = Stamps {
    file: renew(live, compared.file, from),
    rival: renew(live, compared.rival, rival),
  }

  // They're read again, since a write through a mapping, or within a tick, leaves a stamp as it
  // was.
  if not contents.are_same(live.top.open(from.path()), live.top.open(rival.path())) {
    fail live.top.error(from.path(), :changed)
  }

  (subfolder, _) = tree.split(to)
  if not subfolder.is_empty() and not @made.has(subfolder) {
    @folder.make_folders(subfolder, mode: 0o700)
    @made.add(subfolder)
  }

  live.top.with_parent(from.path(), (source, _) => @folder.with_parent(to, (target, name) => {
    live.check_folder(source, from.folder)
    if source.is_open_for_writing(from.name) == true { fail source.error(from.name, :busy) }
    if stamp_at(live, rival) != stamps.rival { fail live.top.error(rival.path(), :changed) }
    if stamp_in(source, from.name) != stamps.file { fail source.error(from.name, :changed) }
    live_tree.rename(source, from.name, target, name)
  }))

  live.note_renamed(stamps.file.inode)
}

// Fails if the file has changed, except that an earlier step may have renamed it, or a link to it.
fn renew(live: LiveTree, earlier: Stamp, at: Spot) -> Stamp {
  stamp = stamp_at(live, at)
  changed = if live.renamed.has(earlier.inode) { stamp.changed } else { earlier.changed }
  if stamp != (Stamp { ..earlier, changed }) { fail live.top.error(at.path(), :changed) }
  stamp
}

fn stamp_at(live: LiveTree, at: Spot) -> Stamp {
  live.top.with_parent(at.path(), (parent, name) => {
    live.check_folder(parent, at.folder)
    stamp_in(parent, name)
  })
}

fn stamp_in(folder: io.Folder, name: Str) -> Stamp {
  Stamp(file_details.metadata_in(folder, name) else fail folder.error(name, :changed))
}

// Syncs the subfolders that there are at these paths, and opens nothing else.
pub fn Mover.sync(self, paths: [Text]) {
  @folder.sync_all(paths.filter(path => path.is_empty() or has_folder(@folder, path)))
}

fn has_folder(folder: io.Folder, path: Str) -> Bool {
  _ = folder.subfolder(path) catch e {
    if e.reason is not (:missing | :link | :not_folder | :denied) { fail e }
    return false
  }

  true
}
