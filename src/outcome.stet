// What a plan's steps do to today's tree, and the rules that they have to keep. Only claims use
// this.
import ./comparison { Comparison, Move }
import ./draft { Step }
import ./tree { Tree, root }

// `successor` is the folder that this one was merged into, if it has been removed.
pub spec data Place { folder: Size, role: Size?, successor: Size? = none }

// Returns each entry's place once the steps have been taken.
pub spec fn places_after(compared: Comparison, steps: [Step]) -> [Place] {
  step = steps.last() else return range_list(0, compared.now.entries.size).map(at => Place {
    folder: compared.now.entries.get(at)?.parent else root,
    role: compared.roles.get(at) else none,
  })

  after_step(places_after(compared, steps[..steps.size - 1]), step)
}

pub spec fn after_step(places: [Place], step: Step) -> [Place] {
  match step {
    // A duplicate counts as being where its rival is.
    :move(entry, _, to) | :set_aside(entry, _, to, _, _) => {
      place = places.get(entry) else return places
      places.with_item_at(entry, Place { ..place, folder: to.folder })
    }
    :make_folder(at, original, _) => places + [Place { folder: at.folder, role: original }]
    :remove_folder(entry, _, successor) => {
      place = places.get(entry) else return places
      places.with_item_at(entry, Place { ..place, successor })
    }
  }
}

pub spec fn role_of(places: [Place], entry: Int) -> Size? { (try places.get(entry)).role }

pub spec fn role_of_folder(places: [Place], entry: Int) -> Size? {
  role_of(places, (try places.get(entry)).folder)
}

pub spec fn is_approved(approved: [Move], entry: Int) -> Bool {
  any move in approved { move.entry == entry }
}

// Whether an entry is in today's tree, and is neither approved nor inside one that is.
pub spec fn is_bystander(now: Tree, approved: [Move], entry: Int) -> Bool {
  decreases entry

  if entry == root { return true }
  found = now.entries.get(entry) else return false
  not is_approved(approved, entry) and is_bystander(now, approved, found.parent)
}

pub spec fn spares_bystanders(now: Tree, approved: [Move], step: Step) -> Bool {
  match step {
    :move(entry, _, _) | :remove_folder(entry, _, _) | :set_aside(entry, _, _, _, _) =>
      not is_bystander(now, approved, entry)
    :make_folder(_, _, _) => true
  }
}

// Each entry that wasn't approved is in a folder that stands for the same one as before. So if it
// had left its own folder, it's still away, and if it was in a returning folder, it has come along.
pub spec fn keeps_unapproved(compared: Comparison, approved: [Move], places: [Place]) -> Bool {
  every at, entry in compared.now.entries {
    is_approved(approved, at) or role_of_folder(places, at) == compared.roles[entry.parent]
  }
}

// The same after each step, since an undo can be cut short.
pub spec fn always_keeps_unapproved(compared: Comparison, approved: [Move], steps: [Step]) -> Bool {
  every taken in 0..=steps.size {
    keeps_unapproved(compared, approved, places_after(compared, steps[..taken]))
  }
}

// The entry, or the folder that it was merged into, is in a folder that stands for the one it left.
pub spec fn has_returned(was: Tree, places: [Place], move: Move) -> Bool {
  place = places.get(move.entry) else return false
  is_home_as(was, places, move.entry, move.original)
    or (place.successor is some(successor) and is_home_as(was, places, successor, move.original))
}

spec fn is_home_as(was: Tree, places: [Place], entry: Size, original: Size) -> Bool {
  was.entries.get(original) is some(before)
    and role_of(places, entry) == original
    and role_of_folder(places, entry) == before.parent
}

pub spec fn sets_aside(step: Step, entry: Size) -> Bool {
  step is :set_aside(duplicate, _, _, _, _) and duplicate == entry
}

// Whether a step sets a file aside, where the planned one would have moved it to its rival's
// folder.
pub spec fn diverts(step: Step, planned: Step) -> Bool {
  step is :set_aside(duplicate, source, rival, _, _)
    and planned is :move(entry, from, to)
    and duplicate == entry
    and source == from
    and rival.folder == to.folder
}
