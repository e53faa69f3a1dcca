// Finds the files that someone has open for writing.
import file_details
import io
import tasks
import ./leases { Leases }
import ./tree { Tree }

// The leases are read again after this many files, so that what's known of them stays fresh.
const batch_size = 5000

// Leaves out any file that can't be checked.
pub fn find(top: io.Folder, now: Tree, files: [Size]) -> Set<Size> {
  var found = Set<Size>()
  for batch in Set.of(files).keys().chunks(batch_size) {
    leased = leases.read(batch.map(at => now.entries[at].identity.inode)) catch _ { continue }
    for at in batch {
      is_written = has_writer(top, now.path(at), now.entries[at].identity.inode, leased) catch _ {
        continue
      }

      if is_written { found.add(at) }
    }
  }

  found
}

fn has_writer(top: io.Folder, path: Str, inode: Int, leased: Leases) -> Bool {
  // A file that's known to have a lease is never opened.
  claim if leased.may_cover(inode) { io.Folder.is_open_for_writing never called }

  // Asking Linux opens the file. A lease that /proc didn't show then fails the call at once.
  is_leased = leased.may_cover(inode)
  if not is_leased and tasks.limit_waits(0s, () => top.is_open_for_writing(path)) != true {
    return false
  }

  // The path may have come to name another file since the scan.
  file = file_details.metadata_in(top, path) else return false
  file.inode == inode and (not is_leased or leased.has_writer(file))
}
