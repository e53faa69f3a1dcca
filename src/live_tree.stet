// The tree on the disk, as an undo's steps see it. People may still be working there, so a step
// checks that it has the entries that were planned for, and fails with :changed if it hasn't.
import file_details
import io
import ./tree { Identity, Tree }

pub type LiveTree {
  pub readonly top: read io.Folder,
  pub readonly identities: List<Identity>,  // indexed as the steps' entries are
  pub readonly renamed: Set<Int> = Set(),   // the inodes that the steps so far have renamed
}

pub fn LiveTree.new(top: io.Folder, now: Tree) -> LiveTree {
  LiveTree { top, identities: now.entries.map(entry => entry.identity) }
}

pub fn LiveTree.note_made(edit self, folder: Identity) { @identities.push(folder) }
pub fn LiveTree.note_renamed(edit self, inode: Int) { @renamed.add(inode) }

pub fn LiveTree.check_folder(self, folder: io.Folder, entry: Size) {
  if file_details.metadata_of(folder).inode != @identities[entry].inode {
    fail folder.error("", :changed)
  }
}

pub fn LiveTree.check_entry(self, folder: io.Folder, name: Str, entry: Size) {
  if not has_entry(folder, name, @identities[entry]) { fail folder.error(name, :changed) }
}

pub fn has_entry(folder: io.Folder, name: Str, identity: Identity) -> Bool {
  file_details.metadata_in(folder, name)?.inode == identity.inode
}

// A durable rename would open the file to sync its contents, and so break its lease.
pub fn rename(source: io.Folder, from: Str, target: io.Folder, to: Str) {
  source.rename_new(from, to, durable: false, into: target)
  target.sync()
  source.sync()
}
