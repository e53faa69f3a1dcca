// Recognizes a file that an editor saved anew, after renaming the old revision to a backup. The
// inode stays with the backup, which would otherwise be taken for the file.
import ./names
import ./pairs { Pairs }
import ./tree { Tree }

// Two of today's entries: the one that has the original's inode, and the one that has its name.
pub data Save { original: Size, backup: Size, entry: Size }

// `pairs` has to have all the other guesses, since only a file that's still new is considered.
pub fn find(pairs: Pairs, was: Tree, now: Tree) -> List<Save> {
  var by_entry = Map<Size, List<Save>>()
  for original in 1..was.entries.size {
    save = save_of(pairs, was, now, original) else continue
    by_entry.get_or_insert(save.entry, []).push(save)
  }

  // A backup that's beside a file wins over one that isn't, and a tie isn't guessed at.
  by_entry.filter_map((entry, rivals) => {
    beside = rivals.filter(save => now.entries[save.backup].parent == now.entries[entry].parent)
    closest = if beside.is_empty() { rivals } else { beside }
    if closest is [only] { only } else { none }
  })
}

fn save_of(pairs: Pairs, was: Tree, now: Tree, original: Size) -> Save? {
  before = was.entries[original]
  backup = try pairs.current[original]
  if before.kind is :folder or not names.is_backup_of(now.entries[backup].name, before.name) {
    return none
  }

  for place in [some(now.entries[backup].parent), pairs.current[before.parent]] {
    folder = place else continue
    entry = now.child(folder, before.name) else continue
    if pairs.original[entry] is none and now.entries[entry].kind == before.kind {
      return Save { original, backup, entry }
    }
  }

  none
}
