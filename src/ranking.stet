// Judges how much each drag looks like a slip of the thumb. This only orders the report: nothing is
// undone because of its score.
import ./comparison { Comparison, Move }
import ./drags { Drag }
import ./names
import ./tree { Tree, root }

pub table Clue   | points: Int | text: Str {
  adjacent       | 4           | "dropped into the folder listed next to it"
  recreated      | 3           | "someone has since recreated it"
  below_adjacent | 2           | "dropped somewhere inside the folder listed next to it"
  same_list      | 2           | "dropped into another folder of the same list"
  series         | 2           | "put inside another of its numbered series"
  one_level_up   | 1           | "dropped one level up"
  several        | -1          | "several files went together"
  renamed        | -3          | "also renamed"
  new_folder     | -3          | "put in a new folder"
  filed_away     | -3          | "put in a folder for old things"
}

pub data Ranked { drag: Drag, clues: List<Clue> }

pub fn Ranked.score(self) -> Int { @clues.sum(clue => clue.points) }

pub fn Ranked.verdict(self) -> Str {
  if @score() >= 3 {
    "likely accidental"
  } else if @score() >= 0 {
    "unclear"
  } else {
    "likely deliberate"
  }
}

// Returns every drag, with the most suspicious first.
pub fn rank(compared: Comparison, found: [Drag]) -> List<Ranked> {
  claim result.size == found.size
  claim is_permutation(result.map(ranked => ranked.drag), found)
  claim every i in 1..result.size { result[i - 1].score() >= result[i].score() }

  var listings = Listings {}, ranked = List<Ranked>()
  for drag in found {
    var clues = Set<Clue>()
    for move in drag { clues.extend(clues_for(compared, move, edit listings)) }
    if drag.size > 1 { clues.add(:several) }
    if clues.has(:adjacent) { _ = clues.swap_remove(:same_list) }
    ranked.push(Ranked { drag, clues: Clue.all.filter(clue => clues.has(clue)) })
  }

  ranked.sort_by(each => -each.score())
  ranked
}

fn clues_for(compared: Comparison, move: Move, edit listings: Listings) -> List<Clue> {
  before = compared.was.entries[move.original]
  after = compared.now.entries[move.entry]
  var clues = List<Clue>()
  if compared.recreated.has(move.original) { clues.push(:recreated) }
  if after.name != before.name { clues.push(:renamed) }
  if names.are_in_series(before.name, compared.now.entries[after.parent].name) {
    clues.push(:series)
  }

  if filing_depth(compared.now, after.parent) > filing_depth(compared.was, before.parent) {
    clues.push(:filed_away)
  }

  target = compared.roles[after.parent] else return clues + [:new_folder]
  if nearness(compared.was, move.original, target, edit listings) is some(clue) { clues.push(clue) }
  clues
}

// Counts the folders for old things from here up. A project called "Old Mill" adds to both ends of
// a drag inside it, and so isn't taken for an archive.
fn filing_depth(tree: Tree, folder: Size) -> Int {
  tree.path(folder).split('/').list().count(name => names.is_for_filing(name))
}

// Says how close the target was on the screen, going by the inventory.
fn nearness(was: Tree, original: Size, target: Size, edit listings: Listings) -> Clue? {
  home = was.entries[original].parent
  if target == was.entries[home].parent { return :one_level_up }

  var listed = target
  while listed != root and was.entries[listed].parent != home {
    listed = was.entries[listed].parent
  }

  if listed == root { return none }

  is_adjacent = listings.are_adjacent(was, original, listed)
  if listed == target {
    return if is_adjacent { :adjacent } else { :same_list }
  }

  if is_adjacent { :below_adjacent } else { none }
}

// Each entry's row in its folder, for the folders that have been asked about. Some browsers mix
// folders with files, and others list the folders first.
type Listings { mixed: Map<Size, Size> = Map(), folders_first: Map<Size, Size> = Map() }

fn Listings.are_adjacent(edit self, tree: Tree, entry: Size, sibling: Size) -> Bool {
  if not @mixed.has(entry) { @add(tree, tree.entries[entry].parent) }
  are_next_rows(@mixed, entry, sibling) or are_next_rows(@folders_first, entry, sibling)
}

fn Listings.add(edit self, tree: Tree, folder: Size) {
  var rows = tree.children[folder].map(at => (names.sort_key(tree.entries[at].name), at))
  rows.sort()
  for row, (_, at) in rows { @mixed[at] = row }
  rows.sort_by(((_, at)) => tree.entries[at].kind is not :folder)
  for row, (_, at) in rows { @folders_first[at] = row }
}

fn are_next_rows(rows: Map<Size, Size>, first: Size, second: Size) -> Bool {
  rows.get(first) is some(a) and rows.get(second) is some(b) and (a - b).abs() == 1
}
