// Reads a tree from the disk. It follows no link, and reads no file's contents.
import file_details
import file_trees { WalkEntry }
import io
import system { OpenFile }
import unix { FileInfo, Metadata }
import ./tree { Access, Entry, Identity, Kind, Tree, root }

// `failures` names the parts that were left out because this user may not read them. Any other
// error fails the scan, since another try may work.
pub data Scan { tree: Tree, failures: List<io.Error> }

pub fn read(top: io.Folder) -> Scan {
  born = birth_time(top.handle) catch reason { fail top.error("", reason) }
  var entries: List<Entry> = [entry_of(root, "", file_details.metadata_of(top), born)]
  var folders = Map<Text, Size>(), failures = List<io.Error>()
  folders[""] = root

  file_trees.walk_in(top, found => {
    path = system.decode_file_name(found.relative_path)
    if found.event is :failed(reason) and reason is not :missing {
      if reason is not :denied { fail top.error(path, reason) }
      failures.push(top.error(path, reason))
      if folders.get(path) is some(at) { entries[at].is_unread = true }
    }

    if found.event is not :found(_) { return :skip }
    (folder, name) = tree.split(path)
    parent = folders.get(folder) else panic("a walk finds a folder before its entries")
    examined = examine(found, parent, name) catch e {
      if e.reason is not :denied { fail top.error(path, e.reason) }
      failures.push(top.error(path, e.reason))
      entries[parent].is_unread = true
      return :skip
    }

    entry = examined else return :skip
    if entry.kind is :folder { folders[path] = entries.size }
    entries.push(entry)
    :enter
  })

  // A folder that changes while it's listed can give the same name twice.
  Scan { tree: Tree.of(entries) else fail top.error("", :changed), failures }
}

// Returns none if the entry has just been removed.
fn examine(found: WalkEntry, parent: Size, name: Str) -> Entry? {
  metadata = try file_trees.metadata_of(found)
  if metadata.kind is not (:file | :folder) { return entry_of(parent, name, metadata, none) }

  // Only an open file tells its birth time. One that this user may not read can still be dragged.
  opened = file_trees.open_entry(found) catch io.Error { reason: :denied, .. } {
    return entry_of(parent, name, metadata, none)
  }

  file = try opened
  born = birth_time(file.handle) catch reason { fail file.error(reason) }
  entry_of(parent, name, metadata, born)
}

fn birth_time(file: OpenFile) -> Int? {
  match FileInfo.id_of(file) {
    :ok(id) => id.created
    :unsupported => none
    :failed(reason) => fail reason
  }
}

table kind_of(kind: system.FileKind) -> Kind {
  :folder => :folder
  :file   => :file
  else    => :other
}

fn entry_of(parent: Size, name: Str, metadata: Metadata, born: Int?) -> Entry {
  Entry {
    parent,
    name,
    kind: kind_of(metadata.kind),
    identity: Identity { inode: metadata.inode, born },
    size: metadata.size,
    modified: metadata.modified,
    access: Access { mode: metadata.mode, user: metadata.user, group: metadata.group },
  }
}
