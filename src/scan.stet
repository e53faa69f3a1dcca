// Reads a tree from the disk. It follows no link, and reads no file's contents.
import file_details
import file_trees { WalkEntry }
import io
import system { OpenFile }
import unix { FileInfo, Metadata }
import ./homes { Homes }
import ./tree { Access, Entry, Identity, Kind, Tree, root }

// `failures` names the parts that were left out because this user may not read them. Any other
// error fails the scan, since another try may work.
pub data Scan { tree: Tree, failures: List<io.Error> }

// Only an open file tells its birth time, but opening one breaks its lease, and waits for whoever
// holds that. So a file that's still where `was` has it isn't opened, under any of its names.
pub fn read(top: io.Folder, was: read Tree? = none) -> Scan {
  born = birth_time(top.handle) catch reason { fail top.error("", reason) }
  var entries: List<Entry> = [entry_of(root, "", file_details.metadata_of(top), born)]
  var folders = Map<Text, Size>(), failures = List<io.Error>()
  var births = Births { homes: if was is some(known) { Homes(known) } else { none } }
  folders[""] = root

  file_trees.walk_in(top, found => {
    path = system.decode_file_name(found.relative_path)
    if found.event is :failed(reason) and reason is not :missing {
      if reason is not :denied { fail top.error(path, reason) }
      failures.push(top.error(path, reason))
      if folders.get(path) is some(at) { entries[at].is_unread = true }
    }

    if found.event is not :found(_) { return :skip }
    (folder, name) = tree.split(path)
    parent = folders.get(folder) else panic("a walk finds a folder before its entries")
    examined = births.examine(found, entries, parent, name) catch e {
      if e.reason is not :denied { fail top.error(path, e.reason) }
      failures.push(top.error(path, e.reason))
      entries[parent].is_unread = true
      return :skip
    }

    entry = examined else return :skip
    if entry.kind is :folder { folders[path] = entries.size }
    entries.push(entry)
    :enter
  })

  births.finish(top, edit entries)

  // A folder that changes while it's listed can give the same name twice.
  Scan { tree: Tree.of(entries) else fail top.error("", :changed), failures }
}

// A file with several names may have stayed under one that the walk has yet to reach, so its other
// names wait in `links` until the end. `stayed` has such files by device and inode.
type Births { homes: Homes?, links: List<Link> = [], stayed: Map<(Int, Int), Identity> = Map() }

data Link { at: Size, path: Text, device: Int }

// Returns the entry that follows `entries`, or none if it has just been removed.
fn Births.examine(
  edit self,
  found: WalkEntry,
  entries: [Entry],
  parent: Size,
  name: Str,
) -> Entry? {
  metadata = try file_trees.metadata_of(found)
  var entry = entry_of(parent, name, metadata, none)
  if entry.kind is :other { return entry }

  if entry.kind is :file and @homes is some(homes) {
    if homes.identity_of(entry, entries[parent]) is some(identity) {
      if metadata.links > 1 { @stayed[(metadata.device, metadata.inode)] = identity }
      entry.identity = identity
      return entry
    }

    if metadata.links > 1 {
      path = system.decode_file_name(found.relative_path)
      @links.push(Link { at: entries.size, path, device: metadata.device })
      return entry
    }
  }

  // One that this user may not read can still be dragged.
  opened = file_trees.open_entry(found) catch io.Error { reason: :denied, .. } { return entry }
  file = try opened
  entry.identity.born = birth_time(file.handle) catch reason { fail file.error(reason) }
  if entry.kind is :folder and edit @homes is some(homes) { homes.add_folder(entries.size, entry) }
  entry
}

fn Births.finish(self, top: io.Folder, edit entries: [Entry]) {
  for link in @links {
    edit identity = entries[link.at].identity
    if @stayed.get((link.device, identity.inode)) is some(known) {
      identity = known
      continue
    }

    // It may have gone, or been replaced, since the walk saw it.
    file = top.open(link.path) catch e {
      if e.reason is :denied | :missing | :link | :not_folder | :is_folder | :not_file { continue }
      fail e
    }

    if file_details.metadata_of(file).inode != identity.inode { continue }
    identity.born = birth_time(file.handle) catch reason { fail file.error(reason) }
  }
}

pub fn identity_of(folder: io.Folder) -> Identity {
  born = birth_time(folder.handle) catch reason { fail folder.error("", reason) }
  Identity { inode: file_details.metadata_of(folder).inode, born }
}

fn birth_time(file: OpenFile) -> Int? {
  match FileInfo.id_of(file) {
    :ok(id) => id.created
    :unsupported => none
    :failed(reason) => fail reason
  }
}

table kind_of(kind: system.FileKind) -> Kind {
  :folder => :folder
  :file   => :file
  else    => :other
}

fn entry_of(parent: Size, name: Str, metadata: Metadata, born: Int?) -> Entry {
  Entry {
    parent,
    name,
    kind: kind_of(metadata.kind),
    identity: Identity { inode: metadata.inode, born },
    size: metadata.size,
    modified: metadata.modified,
    access: Access { mode: metadata.mode, user: metadata.user, group: metadata.group },
  }
}
