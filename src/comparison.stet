// Compares today's tree with an inventory, and finds the entries that have left their folders.
import ./backups
import ./copies
import ./pairs { Pairs }
import ./tree { Tree, root }

// A *role* is the inventory entry that one of today's entries stands for. An entry stands for its
// own original. A recreated folder has no original, and stands for the folder whose place it took.
pub type Comparison {
  pub readonly was: Tree,
  pub readonly now: Tree,
  pub readonly pairs: Pairs,
  pub readonly roles: List<Size?>,
  pub readonly recreated: Set<Size>,  // the originals that a recreated folder stands for
  // Whether each original is still the same object on the disk, and not a copy or a replacement.
  pub readonly survives: List<Bool>,
  pub readonly backups: Map<Size, Size>,  // the backup of each original that was saved anew
}
  claim @roles.size == @pairs.original.size
  claim every at, original in @pairs.original {
    original is none or @roles.get(at) == some(original)
  }
  claim @roles.size == @now.entries.size and @pairs.current.size == @was.entries.size
  claim recreations_are_in_place(@was, @now, @pairs, @roles)

// Whatever stands for an original is either that original, or in a folder that stands for its own.
spec fn recreations_are_in_place(was: Tree, now: Tree, paired: Pairs, roles: [Size?]) -> Bool {
  every at, entry in now.entries {
    if roles.get(at) is some(some(role)) {
      was.entries.get(role) is some(before)
        and (paired.current.get(role) == some(some(at))
          or roles.get(entry.parent) == some(some(before.parent)))
    }
  }
}

pub data Move { original: Size, entry: Size }

// `known` has any copies and saved files that an earlier comparison recognized.
pub fn Comparison.new(take was: Tree, take now: Tree, known: [Move] = []) -> Comparison {
  var found = pairs.by_identity(was, now)
  var survives = found.current.map(entry => entry is not none)

  // The votes come first, as they did for the report. Once a known copy is paired, its recreation
  // would look like a new folder, and could be taken for a copy of another.
  tally = copies.count_votes(found, was, now)
  for move in known {
    if found.original[move.entry] is not none { continue }
    found.reassign(move.original, move.entry)
    survives[move.original] = false
  }

  copies.add_folders(edit found, was, now, tally, survives)
  found.add_by_place(was, now, root)
  copies.add_files(edit found, was, now)

  recalled = Set.of(known.map(move => move.original))
  var backup_of = Map<Size, Size>()
  for save in backups.find(found, was, now) {
    if recalled.has(save.original) { continue }
    found.reassign(save.original, save.entry)
    survives[save.original] = false
    backup_of[save.original] = save.backup
  }

  var roles = copy found.original, recreated = Set<Size>()
  for at, entry in now.entries {
    invariant recreations_are_in_place(was, now, found, roles)

    if roles[at] is not none or entry.kind is not :folder { continue }
    place = roles[entry.parent] else continue
    namesake = was.child(place, entry.name) else continue
    if was.entries[namesake].kind is not :folder { continue }
    roles[at] = namesake
    recreated.add(namesake)
  }

  Comparison { was, now, pairs: found, roles, recreated, survives, backups: backup_of }
}

// A tree that was restored from a backup has another top too, but it has the files.
pub fn Comparison.seems_another_tree(self) -> Bool {
  if @was.shares_top(@now) { return false }
  var recognized = 0, missing = 0
  for original, before in @was.entries {
    if before.kind is :folder { continue }
    if @pairs.current[original] is none { missing += 1 } else { recognized += 1 }
  }

  recognized < missing
}

// A scan doesn't open a file that has stayed, and so can't tell an edit from a newer file that has
// been given its inode number.
pub fn Comparison.may_be_replaced(self, original: Size) -> Bool {
  entry = @pairs.current[original] else return false
  (before, after) = (@was.entries[original], @now.entries[entry])
  @survives[original]
    and before.kind is :file
    and @pairs.current[before.parent] == after.parent
    and before.name == after.name
    and not pairs.is_untouched(before, after)
}

// Returns a move for each displaced entry, in the inventory's order.
pub fn Comparison.moves(self) -> List<Move> {
  // What's still in its own folder is never listed, wherever that folder has gone.
  claim every move in result {
    @pairs.original[@now.entries[move.entry].parent] != @was.entries[move.original].parent
  }

  // What has left a folder that still exists is always listed, unless it's in that one's
  // recreation.
  claim every original, current in @pairs.current {
    if current is some(entry) and @has_left(original, entry) {
      result.has(Move { original, entry })
    }
  }

  // No move is listed twice.
  claim every move: Move { result.count_of(move) <= 1 }

  var moves = List<Move>()
  for original, current in @pairs.current {
    entry = current else continue
    move = Move { original, entry }
    if @is_displaced(move) { moves.push(move) }
  }

  moves
}

pub spec fn Comparison.has_left(self, original: Int, entry: Int) -> Bool {
  @was.entries.get(original) is some(before)
    and @now.entries.get(entry) is some(after)
    and @pairs.current.get(before.parent) is some(some(_))
    and @roles.get(after.parent) is some(role)
    and role != before.parent
}

fn Comparison.is_displaced(self, move: Move) -> Bool {
  home = @was.entries[move.original].parent
  if @roles[@now.entries[move.entry].parent] == home { return false }

  // If its folder is gone and another has been given that name, its path is all that counts.
  @pairs.current[home] is not none or @was.path(move.original) != @now.path(move.entry)
}

pub fn Comparison.is_in_place(self, original: Size) -> Bool {
  claim if result {
    @pairs.current.get(original) is some(some(entry)) and not @has_left(original, entry)
  }

  @pairs.current[original] is some(entry) and not @is_displaced(Move { original, entry })
}
