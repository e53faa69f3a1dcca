// Takes a plan's steps on the disk.
import file_details
import io
import system { FileTime }
import unix { Process }
import ./contents { Stamp, Stamps }
import ./draft { Spot, Step }
import ./live_tree { LiveTree, has_entry, rename }
import ./scan
import ./tree { Access, Identity, Tree }

pub type Worksite {
  live: LiveTree,
  aside: read io.Folder?,
  folders: Set<Identity>,         // those that were scanned or made, and that no step has removed
  made_aside: Set<Text> = Set(),  // the folders that they have needed in `aside`
  // The latest folder to get its name, even if its step then failed.
  pub readonly last_made: Spot? = none,
}

pub fn Worksite.new(top: io.Folder, now: Tree, aside: read io.Folder? = none) -> Worksite {
  var folders = Set<Identity>()
  for entry in now.entries {
    if entry.kind is :folder { folders.add(entry.identity) }
  }

  Worksite { live: LiveTree(top, now), aside, folders }
}

pub fn Worksite.apply(edit self, step: Step) {
  match step {
    :move(entry, from, to) => @move(entry, from, to)
    :make_folder(at, _, access) => @live.top.with_parent(at.path(), (parent, _) => {
      @live.check_folder(parent, at.folder)
      @make_folder(parent, at, access)
    })
    :remove_folder(entry, at, _) => @live.top.with_parent(at.path(), (parent, name) => {
      @live.check_entry(parent, name, entry)
      if not parent.remove_folder_if_empty(name) { fail parent.error(name, :not_empty) }
      _ = @folders.swap_remove(@live.identities[entry])
    })
    :set_aside(_, from, rival, to, stamps) => @set_aside(from, rival, to, stamps)
  }
}

// Both folders stay open from their check to the rename, so neither can be swapped for another.
fn Worksite.move(edit self, entry: Size, from: Spot, to: Spot) {
  @live.top.with_parent(
    from.path(),
    (source, _) => @live.top.with_parent(to.path(), (target, _) => {
      @live.check_folder(source, from.folder)
      @live.check_folder(target, to.folder)
      @live.check_entry(source, from.name, entry)
      rename(source, from.name, target, to.name)
    }),
  )

  @live.note_renamed(@live.identities[entry].inode)
}

fn Worksite.set_aside(edit self, from: Spot, rival: Spot, to: Str, compared: Stamps) {
  // A file only leaves the tree once it has been found to have the same bytes as its rival.
  claim before rename(_, _, _, _) {
    last contents.are_same(first, second) returned true
      and first.name == (old @live.top).name_of(from.path())
      and second.name == (old @live.top).name_of(rival.path())
  }

  aside = @aside else panic("only an undo with a set-aside folder plans this step")
  stamps = Stamps { file: @renew(compared.file, from), rival: @renew(compared.rival, rival) }

  // They're read again, since a write through a mapping, or within a tick, leaves a stamp as it
  // was.
  if not contents.are_same(@live.top.open(from.path()), @live.top.open(rival.path())) {
    fail @live.top.error(from.path(), :changed)
  }

  (folder, _) = tree.split(to)
  if not folder.is_empty() and not @made_aside.has(folder) {
    aside.make_folders(folder, mode: 0o700)
    @made_aside.add(folder)
  }

  @live.top.with_parent(from.path(), (source, _) => aside.with_parent(to, (target, name) => {
    @live.check_folder(source, from.folder)
    if source.is_open_for_writing(from.name) == true { fail source.error(from.name, :busy) }
    if @stamp(rival) != stamps.rival { fail @live.top.error(rival.path(), :changed) }
    if stamp_in(source, from.name) != stamps.file { fail source.error(from.name, :changed) }
    rename(source, from.name, target, name)
  }))

  @live.note_renamed(stamps.file.inode)
}

// Fails if the file has changed, except that an earlier step may have renamed it, or a link to it.
fn Worksite.renew(self, earlier: Stamp, at: Spot) -> Stamp {
  stamp = @stamp(at)
  changed = if @live.renamed.has(earlier.inode) { stamp.changed } else { earlier.changed }
  if stamp != (Stamp { ..earlier, changed }) { fail @live.top.error(at.path(), :changed) }
  stamp
}

fn Worksite.stamp(self, at: Spot) -> Stamp {
  @live.top.with_parent(at.path(), (parent, name) => {
    @live.check_folder(parent, at.folder)
    stamp_in(parent, name)
  })
}

fn stamp_in(folder: io.Folder, name: Str) -> Stamp {
  Stamp(file_details.metadata_in(folder, name) else fail folder.error(name, :changed))
}

const unfinished = ".undrag-unfinished"

// The folder only gets its name once it has its rights. If a run stopped between the two, the next
// would take it for someone's recreation, and leave it as it was.
fn Worksite.make_folder(edit self, parent: io.Folder, at: Spot, access: Access) {
  (made, identity) = @make_unfinished(parent, access)
  set_access(made, access)
  made.sync_tree()

  // A rename goes by name, so only the check after it can tell which folder it moved.
  if not has_entry(parent, unfinished, identity) { fail parent.error(unfinished, :changed) }
  parent.rename_new(unfinished, at.name, durable: false) catch e {
    if has_entry(parent, unfinished, identity) { _ = parent.remove_folder_if_empty(unfinished) }
    fail e
  }

  if not has_entry(parent, at.name, identity) { fail parent.error(at.name, :changed) }
  @last_made = at
  @live.note_made(identity)
  @folders.add(identity)
  parent.sync()
}

// Linux can't make a folder and open it in one call, and anyone who may write to its parent can
// rename another onto it in between. So this fails unless the one that it opens is new and empty.
fn Worksite.make_unfinished(edit self, parent: io.Folder, access: Access) -> (io.Folder, Identity) {
  last_change = file_details.metadata_of(parent).changed
  @clear_unfinished(parent, access)
  parent.make_folders(unfinished, mode: 0o700)
  opened = parent.subfolder(unfinished)
  identity = scan.identity_of(opened)
  is_older = @folders.has(identity)
    or (identity.born is some(born) and FileTime.from_nanos(born) < last_change)
  if is_older or not opened.list_names().is_empty() { fail opened.error("", :changed) }
  (opened, identity)
}

// An earlier run may have left one, before or after giving it to its owner.
fn Worksite.clear_unfinished(edit self, parent: io.Folder, access: Access) {
  left = file_details.metadata_in(parent, unfinished) else return
  may_be_ours = left.user == Process.user() or left.user == access.user
  if not may_be_ours or not parent.remove_folder_if_empty(unfinished) {
    fail parent.error(unfinished, :exists)
  }

  @folders.retain(folder => folder.inode != left.inode)
}

fn set_access(folder: io.Folder, access: Access) {
  // Rights are only set on an open folder that was found to be this user's, and closed to others.
  claim before file_details.set_metadata<io.Folder>(changed, path) {
    path == ""
      and last file_details.metadata_of<io.Folder>(examined) returned found
      and identical(examined, changed)
      and last Process.user returned user
      and found.user == user
      and found.mode % 0o100 == 0
  }

  // A disk such as exFAT gives all folders the same rights.
  given = file_details.metadata_of(folder)
  if (given.user, given.group, given.mode) == (access.user, access.group, access.mode) { return }
  if given.user != Process.user() or (given.mode & 0o077) != 0 { fail folder.error("", :changed) }

  // Only root may give a folder away, and others may only choose among their own groups.
  file_details.set_metadata(folder, group: access.group) catch io.Error { reason: :denied, .. } {}
  file_details.set_metadata(folder, user: access.user) catch io.Error { reason: :denied, .. } {}
  file_details.set_metadata(folder, mode: access.mode)
}
