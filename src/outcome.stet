// What a plan's steps do to today's tree, and the rules that they have to keep. Only claims use
// this.
import ./comparison { Move }
import ./draft { Step }
import ./tree { Tree, root }

pub spec fn is_approved(approved: [Move], entry: Int) -> Bool {
  any move in approved { move.entry == entry }
}

// Whether an entry is in today's tree, and is neither approved nor inside one that is.
pub spec fn is_bystander(now: Tree, approved: [Move], entry: Int) -> Bool {
  decreases entry

  if entry == root { return true }
  found = now.entries.get(entry) else return false
  not is_approved(approved, entry) and is_bystander(now, approved, found.parent)
}

pub spec fn spares_bystanders(now: Tree, approved: [Move], step: Step) -> Bool {
  match step {
    :move(entry, _, _) | :remove_folder(entry, _, _) => not is_bystander(now, approved, entry)
    :make_folder(_, _) => true
  }
}
