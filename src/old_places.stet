// Weighs what may be a folder's copy against the folder that's in its old place. After a merge or a
// restore, that one has a new inode too, so only what each of them holds can tell.
import ./pairs { Pairs }
import ./tree { Tree, root }

// `pairs` says where each folder has gone, and `survives` which entries have their old inodes.
pub data OldPlaces { was: read Tree, now: read Tree, pairs: read Pairs, survives: [Bool] }

// Whether `home`, the folder in the original's old place, rules out this candidate for its copy.
pub fn OldPlaces.outweigh(self, original: Size, candidate: Size) -> Bool {
  parent = @was.entries[original].parent
  home = @namesake(original, @pairs.current[parent]) else return false
  if home == candidate { return false }

  var candidate_lead = 0, has_files = false, has_every_path = true
  var waiting: List<(Size, Size?, Size?)> = [(original, home, candidate)]
  while waiting.pop() is some((inner, in_home, in_candidate)) {
    for child in @was.children[inner] {
      waiting.push((child, @namesake(child, in_home), @namesake(child, in_candidate)))
    }

    if @was.entries[inner].kind is :folder { continue }
    has_files = true
    if in_home is none { has_every_path = false }

    // The very file counts wherever it is in a folder, and under any name.
    itself: Size? = if @survives[inner] { @pairs.current[inner] } else { none }
    holder = @holder(itself, home, candidate)
    worth = @halves(inner, itself)
    candidate_lead += max(@halves(inner, in_candidate), if holder == candidate { worth } else { 0 })
    candidate_lead -= max(@halves(inner, in_home), if holder == home { worth } else { 0 })
  }

  has_files and (candidate_lead <= 0 or (has_every_path and not @is_very_folder(parent)))
}

// Returns what has the original's name in this folder, if both or neither of them are folders.
fn OldPlaces.namesake(self, original: Size, folder: Size?) -> Size? {
  before = @was.entries[original]
  entry = try @now.child(try folder, before.name)
  if (@now.entries[entry].kind is :folder) == (before.kind is :folder) { entry } else { none }
}

// Returns the folder that an entry is within, or the inner one if it's within both.
fn OldPlaces.holder(self, entry: Size?, first: Size, second: Size) -> Size? {
  var at = try entry
  while at != first and at != second {
    if at == root { return none }
    at = @now.entries[at].parent
  }

  at
}

// An edited file counts half, and one that's known to be another inventoried file doesn't count.
fn OldPlaces.halves(self, original: Size, file: Size?) -> Int {
  entry = file else return 0
  if @pairs.original[entry] is some(other) and other != original and @survives[other] { return 0 }
  if @now.entries[entry].size == @was.entries[original].size { 2 } else { 1 }
}

// The two tops are always paired, even in a restored tree.
fn OldPlaces.is_very_folder(self, folder: Size) -> Bool {
  if folder == root { @was.shares_top(@now) } else { @survives[folder] }
}
