// Finds the clashes that are only duplicates of their rivals, and amends a plan to set those aside.
import file_details
import io
import ./comparison { Comparison, Move }
import ./contents { Stamp, Stamps }
import ./draft { Spot, Step }
import ./outcome { diverts, sets_aside }
import ./plan { Clash }
import ./tree { Tree }

pub table Hindrance | text: Str {
  being_written     | "someone has it open for writing"
  unreadable        | "you may not read it"
  rival_unreadable  | "you may not read the file that has its name"
}

pub data Uncompared { entry: Size, hindrance: Hindrance }

pub data Duplicate { clash: Clash, stamps: Stamps }

pub data Findings { duplicates: List<Duplicate> = [], uncompared: List<Uncompared> = [] }

// It has to be called before any step is taken, since it goes by today's paths.
pub fn find(top: io.Folder, compared: Comparison, approved: [Move], clashes: [Clash]) -> Findings {
  claim never uses files except [files.read]

  claim if succeeds {
    every duplicate in result.duplicates { clashes.has(duplicate.clash) }
  }

  // A drag that wasn't approved is never taken off the report by setting its file aside.
  claim if succeeds {
    every duplicate in result.duplicates {
      every move in compared.moves() {
        move.entry != duplicate.clash.entry or outcome.is_approved(approved, move.entry)
      }
    }
  }

  // Each rival is at home, or is going there in this undo, so that no later one takes it away.
  claim if succeeds {
    every duplicate in result.duplicates {
      every move in compared.moves() {
        duplicate.clash.rival != move.entry or outcome.is_approved(approved, move.entry)
      }
    }
  }

  // No rival is set aside, so two files can't both leave because of each other.
  claim if succeeds {
    every duplicate in result.duplicates {
      every clash in clashes { clash.rival != duplicate.clash.entry }
    }
  }

  unapproved = Set.of(compared.moves().map(move => move.entry))
    .difference(Set.of(approved.map(move => move.entry)))

  // One clash's spare name may be the name that another wanted. It's then a rival, and has to stay.
  rivals = Set.of(clashes.filter_map(clash => clash.rival))

  var findings = Findings {}
  for clash in clashes {
    if unapproved.has(clash.entry) or rivals.has(clash.entry) { continue }
    if clash.rival is some(rival) and unapproved.has(rival) { continue }
    found = examine(top, compared.now, clash) catch Hindrance(hindrance) {
      findings.uncompared.push(Uncompared { entry: clash.entry, hindrance })
      continue
    }

    if found is some(duplicate) { findings.duplicates.push(duplicate) }
  }

  findings
}

fn examine(top: io.Folder, now: Tree, clash: Clash) -> Duplicate? {
  rival = try clash.rival
  if not are_files_of_one_size(now, clash.entry, rival) { return none }
  file = open(top, now, clash.entry) else fail Hindrance.unreadable
  if top.is_open_for_writing(now.path(clash.entry)) == true { fail Hindrance.being_written }
  rival_file = open(top, now, rival) else fail Hindrance.rival_unreadable

  // Opening a file may have made the holder of its lease write to it, so the scan's details won't
  // do.
  stamps = Stamps {
    file: Stamp(file_details.metadata_of(file)),
    rival: Stamp(file_details.metadata_of(rival_file)),
  }

  if contents.are_same(file, rival_file) { Duplicate { clash, stamps } } else { none }
}

// What isn't in today's tree is a folder that the undo makes.
fn are_files_of_one_size(now: Tree, first: Size, second: Size) -> Bool {
  [first, second].all(at => now.entries.get(at)?.kind == :file)
    and now.entries[first].size == now.entries[second].size
}

// Returns none if this user may not read it.
fn open(top: io.Folder, now: Tree, entry: Size) -> io.File? {
  file = top.open(now.path(entry)) catch io.Error { reason: :denied, .. } { return none }
  if file.stat().inode != now.entries[entry].identity.inode { fail file.error(:changed) }
  file
}

// Returns the steps with each duplicate going to its path in the set-aside folder, and not to a
// spare name. All else goes just where it would have.
pub fn divert(planned: [Step], duplicates: [Duplicate], paths: [Text]) -> List<Step> {
  require paths.size == duplicates.size

  claim if duplicates.is_empty() { result == planned }

  // Each step keeps its place, and any that differs or is added sets one of the duplicates aside.
  claim result.size >= planned.size
    and every at, step in planned { result[at] == step or diverts(result[at], step) }

  claim every at, step in result {
    planned.get(at) == step
      or any duplicate in duplicates { sets_aside(step, duplicate.clash.entry) }
  }

  // Every duplicate is set aside.
  claim every duplicate in duplicates {
    any step in result { sets_aside(step, duplicate.clash.entry) }
  }

  var last_moves = Map<Size, Size>()
  for at, step in planned {
    invariant every entry, last in last_moves {
      planned.get(last) is some(:move(moved, _, _)) and moved == entry
    }

    if step is :move(entry, _, _) { last_moves[entry] = at }
  }

  var steps = copy planned
  for index, duplicate in duplicates {
    // A step is only ever replaced by one for the same entry, so no earlier duplicate loses its
    // own.
    invariant steps.size >= planned.size
      and every at, step in planned { steps[at] == step or diverts(steps[at], step) }

    // Each duplicate so far has a step that sets it aside.
    invariant every done in duplicates[..index] {
      any step in steps { sets_aside(step, done.clash.entry) }
    }

    (clash, stamps, path) = (duplicate.clash, duplicate.stamps, paths[index])
    at = last_moves.get(clash.entry) else panic("a move gave it its spare name")
    :move(_, from, to) = planned[at] else panic("it's a move")
    if clash.rival is some(rival) and last_moves.get(rival) is some(arrival) and arrival > at {
      // The undo may be cut short, so it waits under its spare name until its rival has the name.
      steps.push(:set_aside(clash.entry, clash.at, clash.wanted, path, stamps))
    } else {
      steps[at] =
        :set_aside(clash.entry, from, Spot { ..to, name: clash.wanted.name }, path, stamps)
    }
  }

  steps
}
