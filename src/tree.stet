// A folder tree as it was at one time. An entry is known by its position in the tree's list.
import system { FileTime }

pub const root = 0

pub type Kind = folder | file | other

// What a rename leaves unchanged. Linux reuses inode numbers, so the birth time tells an entry from
// a later one with its number. It's none where the disk doesn't say. The device number is left out,
// since a reboot can change it.
pub data Identity { inode: Int, born: Int? }

// A birth time that's missing rules nothing out.
pub fn Identity.may_be(self, other: Identity) -> Bool {
  @inode == other.inode and (@born is none or other.born is none or @born == other.born)
}

pub type Mode = Int where 0 <= it <= 0o7777
pub type AccountId = Int where 0 <= it < 0xffff_ffff
pub data Access { mode: Mode, user: AccountId, group: AccountId }

pub data Entry {
  parent: Size,  // The root is its own parent.
  name: Text,
  kind: Kind,
  identity: Identity,
  size: Int,
  modified: FileTime,
  access: Access,
  is_unread: Bool = false,  // True of a folder whose entries couldn't all be read.
}

// A symbolic link's size is that of its target's path, while pipes, sockets and devices have none.
pub fn Entry.is_symlink(self) -> Bool { @kind is :other and @size > 0 }

// A folder comes before its entries, and each list of children is sorted by name.
pub type Tree { pub readonly entries: List<Entry>, pub readonly children: List<List<Size>> }
  claim @entries.size > 0
  claim every at, entry in @entries { entry.parent < at or entry.parent == root }
  claim every folder, siblings in @children {
    every at in siblings { at < @entries.size and @entries[at].parent == folder }
  }

// Returns none unless the entries make a tree that a disk could hold.
pub fn Tree.of(take entries: List<Entry>) -> Tree? {
  top = try entries.first()
  if top.kind is not :folder or top.parent != root { return none }

  var children = List.filled(entries.size, List<Size>())
  for at in 1..entries.size {
    entry = entries[at]
    if entry.parent >= at or entries[entry.parent].kind is not :folder { return none }
    if not is_name(entry.name) { return none }
    children[entry.parent].push(at)
  }

  for edit siblings in children {
    siblings.sort_by(at => entries[at].name[..])
    for i in 1..siblings.size {
      if entries[siblings[i - 1]].name == entries[siblings[i]].name { return none }
    }
  }

  Tree { entries, children }
}

fn is_name(name: Str) -> Bool {
  name is not ("" | "." | "..") and not name.has('/') and not name.has(0)
}

pub fn Tree.child(self, folder: Size, name: Str) -> Size? {
  siblings = @children[folder]
  found = try siblings.get(siblings.partition_point(at => @entries[at].name < name))
  if @entries[found].name == name { found } else { none }
}

// Returns a path such as "Level 3/plan.pdf". The root's is empty.
pub fn Tree.path(self, entry: Size) -> Text {
  var names = List<Str>(), at = entry
  while at != root {
    names.push(@entries[at].name)
    at = @entries[at].parent
  }

  names.reversed().join("/")
}

// Whether `entry` is `top`, or is at any level below it.
pub spec fn Tree.is_within(self, entry: Int, top: Int) -> Bool {
  decreases max(entry, 0)

  if entry == top { return true }
  inner = @entries.get(entry) else return false
  inner.parent < entry and @is_within(inner.parent, top)
}

// Returns the entries at every level below a folder.
pub fn Tree.below(self, folder: Size) -> List<Size> {
  claim every at in result { @is_within(at, folder) }

  var found = copy @children[folder], next = 0
  while next < found.size {
    found.extend(@children[found[next]])
    next += 1
  }

  found
}

// Whether the two have the very same top folder, as far as the disk can tell.
pub fn Tree.shares_top(self, other: Tree) -> Bool {
  @entries[root].identity.may_be(other.entries[root].identity)
}

// Whether `other` is one of this tree's subfolders. Only a birth time makes that certain.
pub fn Tree.surrounds(self, other: Tree) -> Bool {
  top = other.entries[root].identity
  top.born is not none and @entries[1..].any(entry => entry.identity == top)
}

pub fn join(folder: Str, name: Str) -> Text {
  if folder.is_empty() { name } else { "{folder}/{name}" }
}

// Returns a path's folder and its last name.
pub fn split(path: Str) -> (Str, Str) {
  (before, after) = path.cut_last('/')
  if after is some(name) { (before, name) } else { ("", path) }
}
