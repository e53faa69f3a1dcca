// Makes a deleted folder again, with its old owner, group and mode.
import file_details
import io
import system { FileTime }
import unix { Process }
import ./draft { Spot }
import ./live_tree { LiveTree, has_entry }
import ./scan
import ./tree { Access, Identity, Tree }

const unfinished = ".undrag-unfinished"

// `folders` has those that were scanned or made, and that no step has removed.
pub type Remaker { folders: Set<Identity> }

// The folder has its name, so a second run won't make it, but its parent couldn't be synced.
pub data Unsynced { cause: io.Error }

pub fn Remaker.new(now: Tree) -> Remaker {
  var folders = Set<Identity>()
  for entry in now.entries {
    if entry.kind is :folder { folders.add(entry.identity) }
  }

  Remaker { folders }
}

// A folder that's made later may be given its inode number.
pub fn Remaker.note_removed(edit self, folder: Identity) { _ = @folders.swap_remove(folder) }

// The folder only gets its name once it has its rights. If a run stopped between the two, the next
// would take it for someone's recreation, and leave it as it was.
pub fn Remaker.make(edit self, edit live: LiveTree, at: Spot, access: Access) {
  live.top.with_parent(at.path(), (parent, _) => {
    live.check_folder(parent, at.folder)
    (made, identity) = @make_unfinished(parent, access)
    made.sync_tree()
    give_name(parent, identity, at.name)
    live.note_made(identity)
    @folders.add(identity)
    parent.sync() catch cause { fail Unsynced { cause } }
  })
}

fn Remaker.make_unfinished(edit self, parent: io.Folder, access: Access) -> (io.Folder, Identity) {
  // Rights are only set on an open folder that was found to be this user's, and closed to others.
  claim before file_details.set_metadata<io.Folder>(changed, path) {
    path == ""
      and last file_details.metadata_of<io.Folder>(examined) returned found
      and identical(examined, changed)
      and last Process.user returned user
      and found.user == user
      and found.mode % 0o100 == 0
  }

  last_change = file_details.metadata_of(parent).changed
  @clear_unfinished(parent, access)
  parent.make_folders(unfinished, mode: 0o700)
  opened = parent.subfolder(unfinished)
  identity = scan.identity_of(opened)
  match @judge(opened, identity, last_change, access) {
    :ours => set_access(opened, access)
    :needs_no_change => {}
    :intruder => fail opened.error("", :changed)
  }

  (opened, identity)
}

// An earlier run may have left one, before or after giving it to its owner.
fn Remaker.clear_unfinished(edit self, parent: io.Folder, access: Access) {
  left = file_details.metadata_in(parent, unfinished) else return
  may_be_ours = left.user == Process.user() or left.user == access.user
  if not may_be_ours or not parent.remove_folder_if_empty(unfinished) {
    fail parent.error(unfinished, :exists)
  }

  @folders.retain(folder => folder.inode != left.inode)
}

type Judgment = ours | needs_no_change | intruder

// Linux can't make a folder and open it in one call, and anyone who may write to its parent can
// rename another onto it in between. So the one that was opened is only ours if it's new, empty,
// this user's and closed to others. `last_change` is the parent's, from before it was made.
fn Remaker.judge(
  self,
  opened: io.Folder,
  identity: Identity,
  last_change: FileTime,
  wanted: Access,
) -> Judgment {
  is_older = @folders.has(identity)
    or (identity.born is some(born) and FileTime.from_nanos(born) < last_change)
  if is_older or not opened.list_names().is_empty() { return :intruder }

  // A disk such as exFAT gives all folders the same rights.
  given = file_details.metadata_of(opened)
  if (given.user, given.group, given.mode) == (wanted.user, wanted.group, wanted.mode) {
    return :needs_no_change
  }

  if given.user == Process.user() and (given.mode & 0o077) == 0 { :ours } else { :intruder }
}

// Only root may give a folder away, and others may only choose among their own groups.
fn set_access(folder: io.Folder, access: Access) {
  file_details.set_metadata(folder, group: access.group) catch io.Error { reason: :denied, .. } {}
  file_details.set_metadata(folder, user: access.user) catch io.Error { reason: :denied, .. } {}
  file_details.set_metadata(folder, mode: access.mode)
}

// A rename goes by name, so only the check after it can tell which folder it moved.
fn give_name(parent: io.Folder, made: Identity, name: Str) {
  if not has_entry(parent, unfinished, made) { fail parent.error(unfinished, :changed) }
  parent.rename_new(unfinished, name, durable: false) catch e {
    if has_entry(parent, unfinished, made) { _ = parent.remove_folder_if_empty(unfinished) }
    fail e
  }

  if not has_entry(parent, name, made) { fail parent.error(name, :changed) }
}
