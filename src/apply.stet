// Takes a plan's steps on the disk. People may still be working in the tree, so each step checks
// that it has the entries that were planned for, and fails with :changed if it hasn't.
import file_details
import io
import ./draft { Spot, Step }
import ./tree { Access, Tree }

// `inodes` is indexed as the steps' entries are.
pub type Worksite { top: read io.Folder, inodes: List<Int> }

pub fn Worksite.new(top: io.Folder, now: Tree) -> Worksite {
  Worksite { top, inodes: now.entries.map(entry => entry.identity.inode) }
}

pub fn Worksite.apply(edit self, step: Step) {
  match step {
    :move(entry, from, to) => @move(entry, from, to)
    :make_folder(at, _, access) => {
      made = @top.with_parent(at.path(), (parent, name) => {
        @check_folder(parent, at.folder)
        make_folder(parent, name, access)
      })

      @inodes.push(file_details.metadata_of(made).inode)
    }
    :remove_folder(entry, at, _) => @top.with_parent(at.path(), (parent, name) => {
      @check_entry(parent, name, entry)
      if not parent.remove_folder_if_empty(name) { fail parent.error(name, :not_empty) }
    })
  }
}

// Both folders stay open from their check to the rename, so neither can be swapped for another.
fn Worksite.move(self, entry: Size, from: Spot, to: Spot) {
  @top.with_parent(from.path(), (source, _) => @top.with_parent(to.path(), (target, _) => {
    @check_folder(source, from.folder)
    @check_folder(target, to.folder)
    @check_entry(source, from.name, entry)

    // A durable rename would open the file to sync its contents, and so break its lease.
    source.rename_new(from.name, to.name, durable: false, into: target)
    target.sync()
    source.sync()
  }))
}

fn Worksite.check_folder(self, folder: io.Folder, entry: Size) {
  if file_details.metadata_of(folder).inode != @inodes[entry] { fail folder.error("", :changed) }
}

fn Worksite.check_entry(self, folder: io.Folder, name: Str, entry: Size) {
  if file_details.metadata_in(folder, name)?.inode != @inodes[entry] {
    fail folder.error(name, :changed)
  }
}

const unfinished = ".undrag-unfinished"

// The folder only gets its name once it has its rights. If a run stopped between the two, the next
// would take it for someone's recreation, and leave it as it was.
fn make_folder(parent: io.Folder, name: Str, access: Access) -> io.Folder {
  _ = parent.remove_folder_if_empty(unfinished)  // An earlier run may have left one.
  if parent.exists(unfinished) { fail parent.error(unfinished, :exists) }
  parent.make_folders(unfinished, mode: 0o700)
  made = parent.subfolder(unfinished)
  set_access(made, access)
  made.sync_tree()
  parent.rename_new(unfinished, name) catch e {
    _ = parent.remove_folder_if_empty(unfinished)
    fail e
  }

  made
}

// Only root may give a folder away, and others may only choose among their own groups.
fn set_access(folder: io.Folder, access: Access) {
  file_details.set_metadata(folder, group: access.group) catch io.Error { reason: :denied, .. } {}
  file_details.set_metadata(folder, user: access.user) catch io.Error { reason: :denied, .. } {}
  file_details.set_metadata(folder, mode: access.mode)
}
