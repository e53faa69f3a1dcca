// Explains the moves as drags, and gives each the code by which it's approved.
import codec
import sha256
import ./comparison { Comparison, Move }
import ./names
import ./pairs
import ./tree { Entry, Kind, Tree }

// One gesture: a folder, or all the files that went from one folder to one other.
pub type Drag = List<Move> where it.size > 0

pub spec fn times_listed(drags: [Drag], move: Move) -> Int {
  drags.sum(drag => drag.count_of(move))
}

pub fn find(compared: Comparison) -> List<Drag> {
  // Each move is in exactly one drag, and the drags hold nothing else.
  claim every move: Move {
    times_listed(result, move) == Int(compared.moves().has(move))
  }

  var drags = List<Drag>(), files = Map<(Size, Size), List<Move>>()
  moves = compared.moves()
  for at, move in moves {
    invariant every each: Move {
      times_listed(drags, each) + files.values().sum(group => group.count_of(each))
        == moves[..at].count_of(each)
    }

    entry = compared.now.entries[move.entry]
    if entry.kind is :folder {
      drags.push([move])
    } else {
      files.get_or_insert((compared.was.entries[move.original].parent, entry.parent), []).push(move)
    }
  }

  groups = files.values()
  for at, group in groups {
    invariant every each: Move {
      times_listed(drags, each) + groups[at..].sum(rest => rest.count_of(each))
        == moves.count_of(each)
    }

    drags.push(group)
  }

  drags
}

pub spec fn holds(now: Tree, moves: [Move], entry: Size) -> Bool {
  any move in moves { now.is_within(entry, move.entry) }
}

// Returns the regular files that moved, and those at any depth in a folder that did.
pub fn files_in(now: Tree, moves: [Move]) -> List<Size> {
  claim every at in result { holds(now, moves, at) and now.entries.get(at)?.kind == :file }

  var held = List<Size>()
  for move in moves {
    invariant every at in held { holds(now, moves, at) }

    held.push(move.entry)
    held.extend(now.below(move.entry))
  }

  held.filter(at => now.entries[at].kind is :file)
}

// A code's first half says what moved, and its second where that is now. So an approval lapses if
// someone moves the entry again, and can't slip to another drag as a number in a list would.
pub fn code(compared: Comparison, moves: [Move]) -> Text {
  sources = moves.map(move => source(compared.was, move.original))
  places = moves.map(move => whereabouts(compared, move.entry))
  "{source_code(sources.join("\0"))}-{place_code(places.join("\0"))}"
}

fn source_code(text: Str) -> Text { codec.hex(sha256.sha256(text)[..4]) }
fn place_code(place: Str) -> Text { codec.hex(sha256.sha256(place)[..3]) }

// In a later inventory, the same path may be that of a recreation.
fn source(was: Tree, original: Size) -> Text {
  "{identity_text(was.entries[original])}/{was.path(original)}"
}

fn identity_text(entry: Entry) -> Text { "{entry.identity.inode}:{entry.identity.born else 0}" }

// This starts from the nearest folder that the inventory knows, and not from the root, so that
// undoing one drag doesn't change the codes of the others. Nor does a spare name that it gives.
fn whereabouts(compared: Comparison, entry: Size) -> Text {
  entries = compared.now.entries
  var place = identity_text(entries[entry]), at = entry
  loop {
    place.add("/{names.unmarked(entries[at].name)}")
    at = entries[at].parent
    if compared.roles[at] is some(role) { return "{place}//{compared.was.path(role)}" }
  }
}

// A copy may no longer be recognized once it has been recreated, or an undo of it was cut short,
// and nor may a saved file once its backup has left it. Its code still says which entry it is, so
// this compares again if a code names such a one, or a file that may have been set aside.
pub fn recall(take compared: Comparison, codes: [Text], sets_aside: Bool = false) -> Comparison {
  var places = Map<Text, List<Text>>()
  for given in codes {
    (first, some(second)) = given.cut('-') else continue
    places.get_or_insert(first, []).push(second)
  }

  var sought = List<(Size, Sighting)>()
  for original, before in compared.was.entries {
    if is_beyond_doubt(compared, original) { continue }
    halves = places.get(source_code(source(compared.was, original))) else continue
    for place in halves { sought.push((original, Sighting(before, place))) }
  }

  seen = sightings(compared, Set.of(sought.map(each => each.1.name)))
  var known = List<Move>()
  for (original, sighting) in sought {
    // Two namesakes may share a code's second half by chance, and then neither is chosen.
    some([entry]) = seen.get(sighting) else continue
    (before, after) = (compared.was.entries[original], compared.now.entries[entry])
    is_second_link = compared.survives[original] and after.identity == before.identity
    if is_second_link or pairs.is_newer_symlink(before, after) { continue }
    known.push(Move { original, entry })
  }

  // A file that was approved under a backup's name still goes back once it has been recreated.
  approved = Set.of(codes)
  for original, entry in compared.backups {
    move = Move { original, entry }
    if compared.is_in_place(original) and approved.has(code(compared, [move])) { known.push(move) }
  }

  recalled = knowing(compared, known)
  if not sets_aside { return recalled }
  rivals = former_rivals(recalled, sought.map(each => each.0))
  knowing(recalled, known + rivals)
}

fn knowing(take compared: Comparison, known: [Move]) -> Comparison {
  if known.all(move => compared.pairs.current[move.original] == move.entry) { return compared }
  Comparison(compared.was, compared.now, known)
}

// Until a merge has removed the dragged folder, a file that it has set aside seems to be gone. This
// takes the new file that has its name in the recreation for it, as a comparison will afterward.
fn former_rivals(compared: Comparison, originals: [Size]) -> List<Move> {
  var gone = Map<(Size, Text), Size>()
  for original in originals {
    before = compared.was.entries[original]
    if before.kind is :file and compared.pairs.current[original] is none {
      gone[(before.parent, before.name)] = original
    }
  }

  var rivals = List<Move>()
  for entry, after in compared.now.entries {
    if after.kind is not :file or compared.pairs.original[entry] is not none { continue }
    home = compared.roles[after.parent] else continue
    if gone.swap_remove((home, after.name)) is some(original) {
      rivals.push(Move { original, entry })
    }
  }

  rivals
}

// A file that has another name now may be a backup.
fn is_beyond_doubt(compared: Comparison, original: Size) -> Bool {
  entry = compared.pairs.current[original] else return false
  (before, after) = (compared.was.entries[original], compared.now.entries[entry])
  compared.survives[original]
    and not compared.may_be_replaced(original)
    and (before.kind is :folder or before.name == after.name)
}

// What a code says about one of today's entries. `place` is its second half.
data Sighting { name: Text, kind: Kind, place: Text }

fn Sighting.new(entry: Entry, place: Str) -> Sighting {
  Sighting { name: names.unmarked(entry.name), kind: entry.kind, place }
}

// Returns the entries with these names that may be copies.
fn sightings(compared: Comparison, wanted: Set<Text>) -> Map<Sighting, List<Size>> {
  var seen = Map<Sighting, List<Size>>()
  for at, entry in compared.now.entries {
    if compared.pairs.original[at] is some(original) and compared.survives[original] { continue }
    if wanted.has(names.unmarked(entry.name)) {
      seen.get_or_insert(Sighting(entry, place_code(whereabouts(compared, at))), []).push(at)
    }
  }

  seen
}

pub data UnknownCode { code: Text }

pub UnknownCode is Shown {
  fn text(self) -> LogLine { "no drag has the code {@code} now, so see a new report" }
}

// `in_place` has the originals that were approved, but are already back.
pub data Approval { drags: List<Drag>, in_place: List<Size> }

pub fn Approval.moves(self) -> List<Move> {
  claim every move in result {
    any drag in @drags { drag.has(move) }
  }

  claim every drag in @drags {
    every move in drag { result.has(move) }
  }

  // A file may have been named both by itself and as part of its drag.
  var moves = Set<Move>()
  for drag in @drags { moves.extend(drag) }
  moves.keys()
}

// Returns all that can be approved: each drag, and each of its files alone.
fn choices(compared: Comparison) -> List<Drag> {
  var all = List<Drag>()
  for drag in find(compared) {
    all.push(drag)
    if drag.size > 1 {
      for move in drag { all.push([move]) }
    }
  }

  all
}

pub fn approve(compared: Comparison, codes: [Text]) -> Approval {
  // A drag is only approved by the code that it has now.
  claim if succeeds {
    every drag in result.drags { codes.has(code(compared, drag)) }
  }

  // No code is passed over.
  claim if succeeds {
    result.drags.size + result.in_place.size == Set.of(codes).size
  }

  // What's said to be back still exists, and hasn't left its folder.
  claim if succeeds {
    every original in result.in_place {
      compared.pairs.current.get(original) is some(some(entry))
        and not compared.has_left(original, entry)
    }
  }

  var unused = Set.of(codes), drags = List<Drag>()
  for drag in choices(compared) {
    invariant every each in unused { codes.has(each) }
    invariant drags.size + unused.size == Set.of(codes).size

    if unused.swap_remove(code(compared, drag)) { drags.push(drag) }
  }

  // Accepting these lets the same command be run again after it was cut short.
  var in_place = List<Size>()
  for (given, named) in originals_named(compared.was, unused.keys()) {
    original = named else fail UnknownCode { code: given }
    if not compared.is_in_place(original) { fail UnknownCode { code: given } }
    in_place.push(original)
  }

  Approval { drags, in_place }
}

// Returns each code with the original that its first half names.
fn originals_named(was: Tree, codes: [Text]) -> List<(Text, Size?)> {
  claim result.size == codes.size

  if codes.is_empty() { return [] }
  var by_code = Map<Text, Size>()
  for original in 1..was.entries.size { by_code[source_code(source(was, original))] = original }
  codes.map(given => (given, by_code.get(given.cut('-').0)))
}
