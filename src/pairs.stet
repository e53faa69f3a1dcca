// Which entry of today's tree is which entry of the inventory. Here and elsewhere, `was` is the
// inventory and an `original` is one of its entries, while `now` is today's tree.
import ./tree { Entry, Identity, Kind, Tree, root }

// `current` is indexed by the inventory's entries, and `original` by today's.
pub type Pairs { pub readonly current: List<Size?>, pub readonly original: List<Size?> }
  // The two lists agree, so no entry is taken for two others.
  claim every original, current in @current {
    if current is some(entry) { entry < @original.size and @original[entry] == original }
  }
  claim every entry, partner in @original {
    if partner is some(original) { original < @current.size and @current[original] == entry }
  }

pub fn Pairs.are_free(self, original: Size, entry: Size) -> Bool {
  @current[original] is none and @original[entry] is none
}

pub fn Pairs.add(edit self, original: Size, entry: Size) {
  require @are_free(original, entry)

  @current[original] = entry
  @original[entry] = original
}

// The entry that the original had before, if any, then counts as new.
pub fn Pairs.reassign(edit self, original: Size, entry: Size) {
  require @original[entry] is none

  if @current[original] is some(earlier) { @original[earlier] = none }
  @current[original] = entry
  @original[entry] = original
}

// Pairs the two roots, and the entries that are still the same object on the disk.
pub fn by_identity(was: Tree, now: Tree) -> Pairs {
  claim result.current.size == was.entries.size and result.original.size == now.entries.size

  var pairs = Pairs {
    current: List.filled(was.entries.size, none),
    original: List.filled(now.entries.size, none),
  }

  pairs.add(root, root)
  pairs.add_sole_holders(was, now, uses_birth: true)
  pairs.add_unmoved_links(was, now)

  // That leaves the one link that moved, and what could be opened on only one of the two days, and
  // so has only one birth time.
  pairs.add_sole_holders(was, now, uses_birth: false)
  pairs
}

fn Pairs.add_sole_holders(edit self, was: Tree, now: Tree, uses_birth: Bool) {
  today = sole_holders(now, @original, uses_birth)
  for key, holder in sole_holders(was, @current, uses_birth) {
    original = holder else continue
    some(some(entry)) = today.get(key) else continue
    if is_same_object(was, original, now, entry) { @add(original, entry) }
  }
}

// Returns the unpaired entries by identity. Hard links share one, so theirs maps to none.
fn sole_holders(tree: Tree, partners: [Size?], uses_birth: Bool) -> Map<(Identity, Kind), Size?> {
  var holders = Map<(Identity, Kind), Size?>()
  for at, entry in tree.entries {
    if partners[at] is not none { continue }
    key = (
      if uses_birth { entry.identity } else { Identity { ..entry.identity, born: none } },
      entry.kind,
    )
    holders[key] = if holders.has(key) { none } else { at }
  }

  holders
}

fn Pairs.add_unmoved_links(edit self, was: Tree, now: Tree) {
  for original, before in was.entries {
    if @current[original] is not none or before.kind is :folder { continue }
    place = @current[before.parent] else continue
    entry = now.child(place, before.name) else continue
    if @are_free(original, entry) and is_same_object(was, original, now, entry) {
      @add(original, entry)
    }
  }
}

fn is_same_object(was: Tree, original: Size, now: Tree, entry: Size) -> Bool {
  if was.entries[original].kind != now.entries[entry].kind { return false }
  if is_newer_symlink(was.entries[original], now.entries[entry]) { return false }
  (before, after) = (was.entries[original].identity, now.entries[entry].identity)
  if before.born is not none and after.born is not none { return before == after }
  before.inode == after.inode and is_corroborated(was, original, now, entry)
}

// With no birth time, an inode number may have been reused, so something else has to agree too.
fn is_corroborated(was: Tree, original: Size, now: Tree, entry: Size) -> Bool {
  if is_untouched(was.entries[original], now.entries[entry]) { return true }
  for child in was.children[original] {
    namesake = now.child(entry, was.entries[child].name) else continue
    if is_untouched(was.entries[child], now.entries[namesake]) { return true }
  }

  // At its old path a name shows nothing, since a recreation would have it too.
  was.entries[original].name == now.entries[entry].name and was.path(original) != now.path(entry)
}

// A symbolic link can't be edited, so one that differs has only been given the old inode number.
pub fn is_newer_symlink(before: Entry, after: Entry) -> Bool {
  (before.is_symlink() or after.is_symlink())
    and before.identity.inode == after.identity.inode
    and not is_untouched(before, after)
}

pub fn is_untouched(before: Entry, after: Entry) -> Bool {
  before.identity.inode == after.identity.inode
    and before.size == after.size
    and before.modified == after.modified
}

// Pairs what has the same name and kind in the same folder, at every level below `top`. That finds
// a file that an editor replaced when it saved, and a tree that was restored from a backup.
pub fn Pairs.add_by_place(edit self, was: Tree, now: Tree, top: Size) {
  var folders: List<Size> = [top]
  while folders.pop() is some(folder) {
    for original in was.children[folder] {
      before = was.entries[original]
      if before.kind is :folder { folders.push(original) }
      if @current[original] is not none { continue }
      place = @current[folder] else continue
      entry = now.child(place, before.name) else continue
      if @are_free(original, entry) and now.entries[entry].kind == before.kind {
        @add(original, entry)
      }
    }
  }
}
