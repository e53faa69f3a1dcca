// Uses an undo's codes to recognize again what their report did. A copy may no longer be recognized
// once it has been recreated, or an undo of it was cut short, and nor may a saved file once its
// backup has left it. Its code still says which entry it is.
import ./comparison { Comparison, Move }
import ./drags
import ./names
import ./pairs
import ./tree { Entry, Kind }

// Returns a comparison that pairs entries as these codes do.
pub fn by_codes(take compared: Comparison, codes: [Text], sets_aside: Bool = false) -> Comparison {
  sought = originals_in_doubt(compared, codes)
  known = found_by_place(compared, sought) + approved_backups(compared, codes)
  recalled = compare_again(compared, known)
  if not sets_aside { return recalled }

  rivals = former_rivals(recalled, sought.map(each => each.original))
  compare_again(recalled, known + rivals)
}

// Comparing is slow, so it's skipped if all that's known is paired already.
fn compare_again(take compared: Comparison, known: [Move]) -> Comparison {
  if known.all(move => compared.pairs.current[move.original] == move.entry) { return compared }
  Comparison(compared.was, compared.now, known)
}

// What a code says about one of today's entries. `place` is its second half.
data Sighting { name: Text, kind: Kind, place: Text }

fn Sighting.new(entry: Entry, place: Str) -> Sighting {
  Sighting { name: names.unmarked(entry.name), kind: entry.kind, place }
}

data Sought { original: Size, sighting: Sighting }

// Returns the originals that the codes name, and that the report may have paired differently.
fn originals_in_doubt(compared: Comparison, codes: [Text]) -> List<Sought> {
  var places = Map<Text, List<Text>>()
  for given in codes {
    (first, some(second)) = given.cut('-') else continue
    places.get_or_insert(first, []).push(second)
  }

  var sought = List<Sought>()
  for original, before in compared.was.entries {
    if is_settled_by_inode(compared, original) { continue }
    halves = places.get(drags.first_half(compared.was, original)) else continue
    for place in halves {
      sought.push(Sought { original, sighting: Sighting(before, place) })
    }
  }

  sought
}

// Whether the entry with the original's inode has to be the original. A file that has changed where
// it stands may be a newer one with that number, and one that has another name may be a backup.
fn is_settled_by_inode(compared: Comparison, original: Size) -> Bool {
  entry = compared.pairs.current[original] else return false
  (before, after) = (compared.was.entries[original], compared.now.entries[entry])
  compared.survives[original]
    and not compared.may_be_replaced(original)
    and (before.kind is :folder or before.name == after.name)
}

// Pairs each original with the copy or saved file that's where its code says.
fn found_by_place(compared: Comparison, sought: [Sought]) -> List<Move> {
  seen = sightings(compared, Set.of(sought.map(each => each.sighting.name)))
  var found = List<Move>()
  for each in sought {
    // Two namesakes may share a code's second half by chance, and then neither is chosen.
    some([entry]) = seen.get(each.sighting) else continue
    move = Move { original: each.original, entry }
    if not only_shares_inode(compared, move) { found.push(move) }
  }

  found
}

// A code's second half goes by identity, name and place, so two kinds of link can fit it without
// being what was approved.
fn only_shares_inode(compared: Comparison, move: Move) -> Bool {
  (before, after) = (compared.was.entries[move.original], compared.now.entries[move.entry])

  // The file itself has been found elsewhere, as when it's back already. Nobody approved moving
  // another hard link to it that's where it was dropped.
  is_second_link = compared.survives[move.original] and after.identity == before.identity

  // A symbolic link has no birth time, so one that has replaced it may have its whole identity.
  is_second_link or pairs.is_newer_symlink(before, after)
}

// Returns the entries with these names that may be copies.
fn sightings(compared: Comparison, wanted: Set<Text>) -> Map<Sighting, List<Size>> {
  var seen = Map<Sighting, List<Size>>()
  for at, entry in compared.now.entries {
    if compared.pairs.original[at] is some(original) and compared.survives[original] { continue }
    if wanted.has(names.unmarked(entry.name)) {
      seen.get_or_insert(Sighting(entry, drags.second_half(compared, at)), []).push(at)
    }
  }

  seen
}

// A file that was approved under a backup's name still goes back once it has been recreated, though
// a comparison now takes it for the backup of the new one.
fn approved_backups(compared: Comparison, codes: [Text]) -> List<Move> {
  approved = Set.of(codes)
  compared.backups
    .map((original, entry) => Move { original, entry })
    .filter(move => compared.is_in_place(move.original))
    .filter(move => approved.has(drags.code(compared, [move])))
}

// Until a merge has removed the dragged folder, a file that it has set aside seems to be gone. This
// takes the new file that has its name in the recreation for it, as a comparison will afterward.
fn former_rivals(compared: Comparison, originals: [Size]) -> List<Move> {
  var gone = Map<(Size, Text), Size>()
  for original in originals {
    before = compared.was.entries[original]
    if before.kind is :file and compared.pairs.current[original] is none {
      gone[(before.parent, before.name)] = original
    }
  }

  var rivals = List<Move>()
  for entry, after in compared.now.entries {
    if after.kind is not :file or compared.pairs.original[entry] is not none { continue }
    home = compared.roles[after.parent] else continue
    if gone.swap_remove((home, after.name)) is some(original) {
      rivals.push(Move { original, entry })
    }
  }

  rivals
}
