// Recognizes what was moved by copying it and deleting the original, as some tablet apps and sync
// clients do. Such an entry has a new inode, so only its names and sizes can tell.
import system { FileTime }
import ./old_places { OldPlaces }
import ./pairs { Pairs }
import ./tree { Tree, root }

// A file with more lookalikes than this, such as Thumbs.db, says nothing about where its folder
// went.
const max_lookalikes = 64

// Pairs a folder with a new one of the same name that holds what has gone missing from it. Each
// missing entry gives two votes to a folder that has it, or one if it has been edited there, and a
// folder needs more votes than there are missing entries. It also has to hold more than the folder
// in the old place does. `survives` says which originals are known by their inodes.
pub fn add_folders(edit pairs: Pairs, was: Tree, now: Tree, tally: Tally, survives: [Bool]) {
  var candidates = List<Candidate>()
  for (original, entry), votes in tally.votes {
    if tally.is_enough(original, entry) {
      candidates.push(Candidate { original, entry, votes, depth: was.path(original).count("/") })
    }
  }

  // An outer folder goes first, and settles the folders inside it.
  candidates.sort_by(each => (-each.votes, each.depth))

  // An old place depends on where its parent has gone, which may be to a copy too. So this tries
  // the candidates out, and drops the outermost that lose, until none does.
  while not candidates.is_empty() {
    var trial = copy pairs
    choose(edit trial, was, now, tally, candidates)
    trial.add_by_place(was, now, root)
    losers = outermost_losers(OldPlaces { was, now, pairs: trial, survives }, candidates)
    if losers.is_empty() { break }
    candidates.retain(each => not losers.has(each))
  }

  choose(edit pairs, was, now, tally, candidates)
}

fn outermost_losers(places: OldPlaces, candidates: [Candidate]) -> Set<Candidate> {
  by_depth = candidates.sorted_by(each => each.depth)
  for level in by_depth.chunks_by(each => each.depth) {
    losers = level.filter(each => places.outweigh(each.original, each.entry))
    if not losers.is_empty() { return Set.of(losers) }
  }

  Set()
}

// Pairs the candidates in order. A tie isn't guessed at.
fn choose(edit pairs: Pairs, was: Tree, now: Tree, tally: Tally, candidates: [Candidate]) {
  var contested_originals = Set<Size>(), contested_entries = Set<Size>()
  for equals in candidates.chunks_by(each => (each.votes, each.depth)) {
    open = equals.filter(each => pairs.are_free(each.original, each.entry))
    contested_originals.extend(repeated(open.map(each => each.original)))
    contested_entries.extend(repeated(open.map(each => each.entry)))
    for each in open {
      if contested_originals.has(each.original) or contested_entries.has(each.entry) { continue }
      settle(edit pairs, was, now, tally, each)
    }
  }
}

// Pairs a folder, and those in their old places inside it that have enough votes too. One that
// hasn't may be a recreation, whose original is still to be found elsewhere.
fn settle(edit pairs: Pairs, was: Tree, now: Tree, tally: Tally, top: Candidate) {
  var folders: List<(Size, Size)> = [(top.original, top.entry)]
  while folders.pop() is some((original, entry)) {
    if not pairs.are_free(original, entry) or not tally.is_enough(original, entry) { continue }
    pairs.add(original, entry)
    for child in was.children[original] {
      if now.child(entry, was.entries[child].name) is some(namesake) {
        folders.push((child, namesake))
      }
    }
  }
}

data Candidate { original: Size, entry: Size, votes: Int, depth: Int }

fn repeated(items: [Size]) -> List<Size> {
  var seen = Set<Size>()
  items.filter(item => not seen.add(item))
}

// `missing` counts the entries missing below each original, and `votes` is by original and entry.
pub type Tally { missing: List<Int>, votes: Map<(Size, Size), Int> = Map() }

fn Tally.is_enough(self, original: Size, entry: Size) -> Bool {
  @votes.get((original, entry)) is some(votes) and votes > @missing[original]
}

pub fn count_votes(pairs: Pairs, was: Tree, now: Tree) -> Tally {
  var by_place = copy pairs
  by_place.add_by_place(was, now, root)
  strays = Strays(by_place, now)

  var tally = Tally { missing: List.filled(was.entries.size, 0) }
  for original, before in was.entries {
    if pairs.current[before.parent] is not none or not is_missing(by_place, was, now, original) {
      continue
    }

    same = pairs.current[original]
    lookalikes: List<Size> = if same is some(entry) {
      [entry]
    } else {
      strays.like(was, original, now) else continue
    }

    var folder = before.parent
    while pairs.current[folder] is none {
      tally.missing[folder] += 1
      folder = was.entries[folder].parent
    }

    for lookalike in lookalikes {
      weight = if same is not none or now.entries[lookalike].size == before.size { 2 } else { 1 }
      var home = before.parent, place = now.entries[lookalike].parent
      while pairs.current[home] is none
          and by_place.original[place] is none
          and was.entries[home].name == now.entries[place].name {
        tally.votes.get_or_insert((home, place), 0) += weight
        (home, place) = (was.entries[home].parent, now.entries[place].parent)
      }
    }
  }

  tally
}

// A folder that's gone doesn't count, since its files do.
fn is_missing(by_place: Pairs, was: Tree, now: Tree, original: Size) -> Bool {
  before = was.entries[original]
  entry = by_place.current[original] else return before.kind is not :folder
  after = now.entries[entry]
  by_place.current[before.parent] != after.parent
    or (before.kind is not :folder and before.size != after.size)
}

// What the inventory doesn't account for: folders by name, and their files by both names.
type Strays { folders: Map<Text, List<Size>> = Map(), files: Map<(Text, Text), List<Size>> = Map() }

fn Strays.new(by_place: Pairs, now: Tree) -> Strays {
  var strays = Strays {}
  for at, entry in now.entries {
    if by_place.original[at] is not none { continue }
    if entry.kind is :folder {
      strays.folders.get_or_insert(entry.name, []).push(at)
    } else if by_place.original[entry.parent] is none {
      strays.files.get_or_insert((now.entries[entry.parent].name, entry.name), []).push(at)
    }
  }

  strays
}

// Returns the files that may be copies of this one, or none if there are too many to mean anything.
fn Strays.like(self, was: Tree, original: Size, now: Tree) -> List<Size>? {
  file = was.entries[original]
  namesakes = @files.get((was.entries[file.parent].name, file.name)) else return []
  if namesakes.size <= max_lookalikes { return namesakes }

  // Every floor may use the same names, so come down from a folder with a rarer one.
  var way_down: List<Size> = [original], folder = file.parent
  while folder != root {
    starts = @folders.get(was.entries[folder].name) else return none
    if starts.size <= max_lookalikes {
      var found = copy starts
      for step in reverse way_down {
        found = found.filter_map(at => now.child(at, was.entries[step].name))
      }

      return found.filter(at => namesakes.get(namesakes.partition_point(each => each < at)) == at)
    }

    way_down.push(folder)
    folder = was.entries[folder].parent
  }

  none
}

// Pairs a missing file with a new one, if they alone have that name, size and modification time.
pub fn add_files(edit pairs: Pairs, was: Tree, now: Tree) {
  arrivals = unpaired_files(now, pairs.original)
  for key, originals in unpaired_files(was, pairs.current) {
    if originals is [original] and arrivals.get(key) is some([entry]) { pairs.add(original, entry) }
  }
}

fn unpaired_files(tree: Tree, partners: [Size?]) -> Map<(Text, Int, FileTime), List<Size>> {
  var files = Map<(Text, Int, FileTime), List<Size>>()
  for at, entry in tree.entries {
    if partners[at] is none and entry.kind is not :folder {
      files.get_or_insert((entry.name, entry.size, entry.modified), []).push(at)
    }
  }

  files
}
