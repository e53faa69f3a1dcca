// Judges how much each drag looks like a slip of the thumb. This only orders the report: nothing is
// undone because of its score.
import ./comparison { Comparison, Move }
import ./drags { Drag }
import ./names { Piece }
import ./tree { Entry, Tree, root }

pub table Clue   | points: Int | text: Str {
  adjacent       | 4           | "dropped into the folder listed next to it"
  recreated      | 3           | "someone has since recreated it"
  below_adjacent | 2           | "dropped somewhere inside the folder listed next to it"
  same_list      | 2           | "dropped into another folder of the same list"
  series         | 2           | "put inside another of its numbered series"
  one_level_up   | 1           | "dropped one level up"
  several        | -1          | "several files went together"
  renamed        | -3          | "also renamed"
  new_folder     | -3          | "put in a new folder"
  filed_away     | -3          | "put in a folder for old things"
}

pub data Ranked { drag: Drag, clues: List<Clue> }

pub fn Ranked.score(self) -> Int { @clues.sum(clue => clue.points) }

pub fn Ranked.verdict(self) -> Str {
  if @score() >= 3 {
    "likely accidental"
  } else if @score() >= 0 {
    "unclear"
  } else {
    "likely deliberate"
  }
}

// Returns every drag, with the most suspicious first.
pub fn rank(compared: Comparison, found: [Drag]) -> List<Ranked> {
  claim result.size == found.size
  claim is_permutation(result.map(ranked => ranked.drag), found)
  claim every i in 1..result.size { result[i - 1].score() >= result[i].score() }

  var listings = Listings {}, ranked = List<Ranked>()
  for drag in found {
    var clues = Set<Clue>()
    for move in drag { clues.extend(clues_for(compared, move, edit listings)) }
    if drag.size > 1 { clues.add(:several) }
    if clues.has(:adjacent) { _ = clues.swap_remove(:same_list) }
    ranked.push(Ranked { drag, clues: Clue.all.filter(clue => clues.has(clue)) })
  }

  ranked.sort_by(each => -each.score())
  ranked
}

fn clues_for(compared: Comparison, move: Move, edit listings: Listings) -> List<Clue> {
  before = compared.was.entries[move.original]
  after = compared.now.entries[move.entry]
  folder = compared.now.entries[after.parent]
  var clues = List<Clue>()
  if compared.recreated.has(move.original) { clues.push(:recreated) }
  if after.name != before.name { clues.push(:renamed) }
  is_in_series = names.are_in_series(before.name, folder.name)
  if is_in_series { clues.push(:series) }
  if filing_depth(compared.now, after.parent) > filing_depth(compared.was, before.parent) {
    clues.push(:filed_away)
  }

  if compared.roles[after.parent] is some(target) {
    if nearness(compared.was, move.original, target, edit listings) is some(clue) {
      clues.push(clue)
    }
  } else if is_in_series and compared.roles[folder.parent] == before.parent {
    // Today's new floor is as easy to slip into as an old one.
    is_adjacent = listings.are_adjacent(compared.was, before, folder)
    clues.push(if is_adjacent { :adjacent } else { :same_list })
  } else {
    clues.push(:new_folder)
  }

  clues
}

// Counts the folders for old things from here up. A project called "Old Mill" adds to both ends of
// a drag inside it, and so isn't taken for an archive.
fn filing_depth(tree: Tree, folder: Size) -> Int {
  tree.path(folder).split('/').list().count(name => names.is_for_filing(name))
}

// Says how close the target was on the screen, going by the inventory.
fn nearness(was: Tree, original: Size, target: Size, edit listings: Listings) -> Clue? {
  home = was.entries[original].parent
  if target == was.entries[home].parent { return :one_level_up }

  var listed = target
  while listed != root and was.entries[listed].parent != home {
    listed = was.entries[listed].parent
  }

  if listed == root { return none }

  is_adjacent = listings.are_adjacent(was, was.entries[original], was.entries[listed])
  if listed == target {
    return if is_adjacent { :adjacent } else { :same_list }
  }

  if is_adjacent { :below_adjacent } else { none }
}

// Some browsers mix folders with files, and others list the folders first.
type Layout = mixed | folders_first

// What a browser sorts a folder's entries by.
data Row { is_after_folders: Bool, key: List<Piece>, name: Text }
Row is Ordered

fn Row.new(entry: Entry, layout: Layout) -> Row {
  is_after_folders = layout is :folders_first and entry.kind is not :folder
  Row { is_after_folders, key: names.sort_key(entry.name), name: entry.name }
}

// The sorted rows of the inventory's folders that have been asked about.
type Listings { rows: Map<(Size, Layout), List<Row>> = Map() }

// Whether the inventory lists nothing between one of its entries and a sibling, which may be new.
fn Listings.are_adjacent(edit self, was: Tree, entry: Entry, sibling: Entry) -> Bool {
  for layout in Layout.all {
    rows = @rows.get_or_insert_by((entry.parent, layout), () => {
      was.children[entry.parent].map(at => Row(was.entries[at], layout)).sorted()
    })

    ends = [Row(entry, layout), Row(sibling, layout)].sorted()
    if rows.partition_point(row => row <= ends[0]) == rows.partition_point(row => row < ends[1]) {
      return true
    }
  }

  false
}
