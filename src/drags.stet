// Explains the moves as drags, and gives each the code by which it's approved.
import codec
import sha256
import ./comparison { Comparison, Move }
import ./names
import ./tree { Entry, Tree }

// One gesture: a folder, or all the files that went from one folder to one other.
pub type Drag = List<Move> where it.size > 0

pub spec fn times_listed(drags: [Drag], move: Move) -> Int {
  drags.sum(drag => drag.count_of(move))
}

pub fn find(compared: Comparison) -> List<Drag> {
  // Each move is in exactly one drag, and the drags hold nothing else.
  claim every move: Move {
    times_listed(result, move) == Int(compared.moves().has(move))
  }

  var drags = List<Drag>(), files = Map<(Size, Size), List<Move>>()
  moves = compared.moves()
  for at, move in moves {
    invariant every each: Move {
      times_listed(drags, each) + files.values().sum(group => group.count_of(each))
        == moves[..at].count_of(each)
    }

    entry = compared.now.entries[move.entry]
    if entry.kind is :folder {
      drags.push([move])
    } else {
      files.get_or_insert((compared.was.entries[move.original].parent, entry.parent), []).push(move)
    }
  }

  groups = files.values()
  for at, group in groups {
    invariant every each: Move {
      times_listed(drags, each) + groups[at..].sum(rest => rest.count_of(each))
        == moves.count_of(each)
    }

    drags.push(group)
  }

  drags
}

pub spec fn holds(now: Tree, moves: [Move], entry: Size) -> Bool {
  any move in moves { now.is_within(entry, move.entry) }
}

// Returns the regular files that moved, and those at any depth in a folder that did.
pub fn files_in(now: Tree, moves: [Move]) -> List<Size> {
  claim every at in result { holds(now, moves, at) and now.entries.get(at)?.kind == :file }

  var held = List<Size>()
  for move in moves {
    invariant every at in held { holds(now, moves, at) }

    held.push(move.entry)
    held.extend(now.below(move.entry))
  }

  held.filter(at => now.entries[at].kind is :file)
}

// A code's first half says what moved, and its second where that is now. So an approval lapses if
// someone moves the entry again, and can't slip to another drag as a number in a list would.
pub fn code(compared: Comparison, moves: [Move]) -> Text {
  sources = moves.map(move => source(compared.was, move.original))
  places = moves.map(move => whereabouts(compared, move.entry))
  "{source_code(sources.join("\0"))}-{place_code(places.join("\0"))}"
}

// These are the halves of a single entry's code.
pub fn first_half(was: Tree, original: Size) -> Text { source_code(source(was, original)) }

pub fn second_half(compared: Comparison, entry: Size) -> Text {
  place_code(whereabouts(compared, entry))
}

fn source_code(text: Str) -> Text { codec.hex(sha256.sha256(text)[..4]) }
fn place_code(place: Str) -> Text { codec.hex(sha256.sha256(place)[..3]) }

// In a later inventory, the same path may be that of a recreation.
fn source(was: Tree, original: Size) -> Text {
  "{identity_text(was.entries[original])}/{was.path(original)}"
}

fn identity_text(entry: Entry) -> Text { "{entry.identity.inode}:{entry.identity.born else 0}" }

// This starts from the nearest folder that the inventory knows, and not from the root, so that
// undoing one drag doesn't change the codes of the others. Nor does a spare name that it gives.
fn whereabouts(compared: Comparison, entry: Size) -> Text {
  entries = compared.now.entries
  var place = identity_text(entries[entry]), at = entry
  loop {
    place.add("/{names.unmarked(entries[at].name)}")
    at = entries[at].parent
    if compared.roles[at] is some(role) { return "{place}//{compared.was.path(role)}" }
  }
}

pub data UnknownCode { code: Text }

pub UnknownCode is Shown {
  fn text(self) -> LogLine { "no drag has the code {@code} now, so see a new report" }
}

// `in_place` has the originals that were approved, but are already back.
pub data Approval { drags: List<Drag>, in_place: List<Size> }

pub fn Approval.moves(self) -> List<Move> {
  claim every move in result {
    any drag in @drags { drag.has(move) }
  }

  claim every drag in @drags {
    every move in drag { result.has(move) }
  }

  // A file may have been named both by itself and as part of its drag.
  var moves = Set<Move>()
  for drag in @drags { moves.extend(drag) }
  moves.keys()
}

// Returns all that can be approved: each drag, and each of its files alone.
fn choices(compared: Comparison) -> List<Drag> {
  var all = List<Drag>()
  for drag in find(compared) {
    all.push(drag)
    if drag.size > 1 {
      for move in drag { all.push([move]) }
    }
  }

  all
}

pub fn approve(compared: Comparison, codes: [Text]) -> Approval {
  // A drag is only approved by the code that it has now.
  claim if succeeds {
    every drag in result.drags { codes.has(code(compared, drag)) }
  }

  // No code is passed over.
  claim if succeeds {
    result.drags.size + result.in_place.size == Set.of(codes).size
  }

  // What's said to be back still exists, and hasn't left its folder.
  claim if succeeds {
    every original in result.in_place {
      compared.pairs.current.get(original) is some(some(entry))
        and not compared.has_left(original, entry)
    }
  }

  var unused = Set.of(codes), drags = List<Drag>()
  for drag in choices(compared) {
    invariant every each in unused { codes.has(each) }
    invariant drags.size + unused.size == Set.of(codes).size

    if unused.swap_remove(code(compared, drag)) { drags.push(drag) }
  }

  // Accepting these lets the same command be run again after it was cut short.
  var in_place = List<Size>()
  for (given, named) in originals_named(compared.was, unused.keys()) {
    original = named else fail UnknownCode { code: given }
    if not compared.is_in_place(original) { fail UnknownCode { code: given } }
    in_place.push(original)
  }

  Approval { drags, in_place }
}

// Returns each code with the original that its first half names.
fn originals_named(was: Tree, codes: [Text]) -> List<(Text, Size?)> {
  claim result.size == codes.size

  if codes.is_empty() { return [] }
  var by_code = Map<Text, Size>()
  for original in 1..was.entries.size { by_code[first_half(was, original)] = original }
  codes.map(given => (given, by_code.get(given.cut('-').0)))
}
