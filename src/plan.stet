// Works out the steps that reverse the approved moves. An entry goes back to the folder that it
// left, wherever that folder is now, so no other move is disturbed.
import ./comparison { Comparison, Move }
import ./draft { Draft, Spot, Step }
import ./names
import ./outcome { is_bystander, spares_bystanders }
import ./tree { Tree, root }

pub table Obstacle | text: Str {
  inside_itself    | "the folder that it left is now inside it, so that drag has to be approved too"
  home_taken       | "the folder that it left is gone, and something else has that folder's name"
}

pub data Blocked { move: Move, obstacle: Obstacle }

// An entry that's left under a spare name, and its rival, which has the name that it wanted. Both
// spots are as the plan leaves them. There's no rival if the plan's very last renames free that
// name.
pub data Clash { entry: Size, at: Spot, wanted: Spot, rival: Size? }

pub data Plan { steps: List<Step>, clashes: List<Clash> }

type Planner {
  draft: Draft,
  current: List<Size?>,                 // each original's entry in the draft
  lost_names: Map<Size, Text> = Map(),  // the names that entries gave up in a merge
}
  claim every move in @draft.approved {
    move.entry != root and @draft.role(move.entry) == move.original
  }
  claim every original, current in @current {
    if current is some(entry) { @draft.role(entry) == original }
  }
  claim every entry, _ in @lost_names { @draft.may_move(entry) }
  claim every method { @draft.follows(old @draft) }

// What to do about a name that's taken. The planner only goes on to a later tactic when the earlier
// ones are stuck, since the entry that has the name may be about to leave.
type Tactic = wait | merge | stand_beside

pub fn undo(compared: Comparison, approved: [Move]) -> Plan {
  require every move in approved {
    move.entry != root and compared.pairs.current.get(move.original) == some(some(move.entry))
  }

  // No step moves, renames or removes anything but an approved entry, or what's inside one.
  claim if succeeds {
    every step in result.steps { spares_bystanders(compared.now, approved, step) }
  }

  // A move that wasn't approved is never undone, and what's in a returning folder comes along.
  claim if succeeds {
    outcome.always_keeps_unapproved(compared, approved, result.steps)
  }

  // Everything that was approved goes back.
  claim if succeeds {
    every move in approved {
      outcome.has_returned(compared.was, outcome.places_after(compared, result.steps), move)
    }
  }

  // Nothing leaves the tree, and only what's returning can be a clash.
  claim if succeeds {
    every step in result.steps { step is not :set_aside(_, _, _, _, _) }
  }

  claim if succeeds {
    every clash in result.clashes { not is_bystander(compared.now, approved, clash.entry) }
  }

  var planner = Planner { draft: Draft(compared, approved), current: compared.pairs.current }

  var waiting = approved.sorted_by(move => move.original)
  while planner.advance(waiting) {
    invariant every move in approved { waiting.has(move) or planner.draft.is_settled(move.entry) }

    waiting.retain(move => not planner.is_back(move))
  }

  // Those that aren't blocked are in their folders, under spare names.
  if planner.blockage(waiting) is some(blocked) { fail blocked }
  planner.restore_names()
  clashes = planner.clashes()
  Plan { steps: planner.draft.steps, clashes }
}

fn Planner.clashes(self) -> List<Clash> {
  claim every clash in result { @draft.may_move(clash.entry) }

  // An approved entry wants its old name, whatever it was called when a merge moved it.
  var wanted = copy @lost_names
  for move in @draft.approved {
    invariant every entry, _ in wanted { @draft.may_move(entry) }

    wanted[move.entry] = @draft.compared.was.entries[move.original].name
  }

  var clashes = List<Clash>()
  for entry, name in wanted {
    node = @draft.nodes[entry]
    if node.successor is not none or node.name == name { continue }
    at = @draft.spot(node.parent, node.name)
    rival = @draft.child(node.parent, name)
    clashes.push(Clash { entry, at, wanted: Spot { ..at, name }, rival })
  }

  clashes
}

// Names an innermost entry that's blocked, since one around it may only be waiting for it to leave.
fn Planner.blockage(self, waiting: [Move]) -> Blocked? {
  claim if result is none {
    every move in waiting { @obstacle(move) is none }
  }

  var found: Blocked? = none
  for move in waiting {
    obstacle = @obstacle(move) else continue
    if found is some(outer) and not @draft.is_within(move.entry, outer.move.entry) { continue }
    found = Blocked { move, obstacle }
  }

  found
}

// Returns false if nothing more can be done.
fn Planner.advance(edit self, waiting: [Move]) -> Bool {
  proved require every move in waiting { @draft.approved.has(move) }

  claim if not result {
    every move in waiting { @draft.is_settled(move.entry) or @obstacle(move) is not none }
  }

  @try_each(waiting, :wait)
    or @try_each(waiting, :merge)
    or @try_each(waiting, :stand_beside)
    or @make_way(waiting)
}

// Returns false if the tactic led to no step.
fn Planner.try_each(edit self, waiting: [Move], tactic: Tactic) -> Bool {
  proved require every move in waiting { @draft.approved.has(move) }

  claim if not result and tactic is :stand_beside {
    every move in waiting { @draft.is_settled(move.entry) or @obstacle(move) is not none }
  }

  spec start = self
  step_count = @draft.steps.size
  for at, move in waiting {
    invariant @draft.steps.size > step_count or identical(self, start)
    invariant if @draft.steps.size == step_count and tactic is :stand_beside {
      every tried in waiting[..at] {
        start.draft.is_settled(tried.entry) or start.obstacle(tried) is not none
      }
    }

    if not @is_back(move) and @obstacle(move) is none { @send_back(move, tactic) }
  }

  @draft.steps.size > step_count
}

// An entry that's waiting may have the name of a folder that has to be made before it can leave, as
// when "Photos/Photos" has become "Photos". This moves one aside, and returns false if there's
// none.
fn Planner.make_way(edit self, waiting: [Move]) -> Bool {
  proved require every move in waiting { @draft.approved.has(move) }

  claim result or identical(self, old self)

  leaving = Set.of(waiting.map(move => move.entry))
  for move in waiting {
    if @obstacle(move) != :home_taken { continue }
    if @occupant(@route_home(move)) is some(entry) and leaving.has(entry) {
      @put_beside(entry, @draft.nodes[entry].parent, @draft.nodes[entry].name)
      @send_back(move, :wait)
      return true
    }
  }

  false
}

fn Planner.send_back(edit self, move: Move, tactic: Tactic) {
  proved require @draft.approved.has(move)

  claim @draft.steps.size > old @draft.steps.size or identical(self, old self)
  claim if tactic is :stand_beside { @draft.is_settled(move.entry) }

  name = @draft.compared.was.entries[move.original].name
  home = @make_home(move)
  match @draft.child(home, name) {
    none => @draft.move(move.entry, home, name)
    some(occupant) if tactic is :merge and @can_merge(move.entry, occupant) =>
      @merge(move.entry, occupant)
    some(_) if tactic is :stand_beside and @draft.nodes[move.entry].parent != home =>
      @put_beside(move.entry, home, name)
    some(_) => return
  }

  _ = @lost_names.swap_remove(move.entry)
}

// A folder that only shares a name, because someone moved or renamed it there, has another role.
// Mixing the two couldn't be undone.
fn Planner.can_merge(self, source: Size, target: Size) -> Bool {
  [source, target].all(at => @draft.nodes[at].is_folder and not @draft.nodes[at].is_unread)
    and @draft.nodes[source].role == @draft.nodes[target].role
}

// Empties `source` into `target`, and removes it. What's already in `target` isn't touched.
fn Planner.merge(edit self, source: Size, target: Size) {
  proved require @draft.may_move(source) and @draft.role(source) == @draft.role(target)
  proved require target < @draft.nodes.size

  claim @draft.steps.size > old @draft.steps.size
  claim every at: Size { @draft.folder_role(at) == (old @draft).folder_role(at) }

  spec start = @draft
  var clashes = List<(Text, Size)>()
  children = @draft.nodes[source].children.map((name, child) => (Text(name), child)).sorted()
  prove every each in children {
    @draft.may_move(each.1) and @draft.folder_role(each.1) == @draft.role(target)
  }

  for (name, child) in children {
    invariant every clash in clashes { children.has(clash) }
    invariant @draft.follows(start)
      and every at: Size { @draft.folder_role(at) == start.folder_role(at) }

    match @draft.child(target, name) {
      none => @draft.move(child, target, name)
      some(occupant) if @can_merge(child, occupant) => @merge(child, occupant)
      some(_) => clashes.push((name, child))
    }
  }

  // These come last, so that a spare name can't take one that another entry has of its own.
  for (name, child) in clashes {
    invariant @draft.follows(start)
      and every at: Size { @draft.folder_role(at) == start.folder_role(at) }

    @put_beside(child, target, name)
    if not @lost_names.has(child) { @lost_names[child] = name }
  }

  @draft.remove_folder(source, target)
  if @draft.nodes[source].role is some(role) and @current[role] == source {
    @current[role] = target
  }
}

// The entry that had a name during a merge may have gone back to its own folder since.
fn Planner.restore_names(edit self) {
  for entry, name in @lost_names {
    node = @draft.nodes[entry]
    if node.successor is none and @draft.child(node.parent, name) is none {
      @draft.move(entry, node.parent, name)
    }
  }
}

fn Planner.put_beside(edit self, entry: Size, folder: Size, name: Str) {
  proved require @draft.may_move(entry) and @draft.may_enter(entry, folder)

  claim @draft.has_moved(old @draft, entry, folder)
  claim @draft.steps.size > old @draft.steps.size

  is_folder = @draft.nodes[entry].is_folder
  var attempt = 1
  while @draft.child(folder, names.spare(name, attempt, is_folder)) is not none { attempt += 1 }
  @draft.move(entry, folder, names.spare(name, attempt, is_folder))
}

fn Planner.is_back(self, move: Move) -> Bool {
  before = @draft.compared.was.entries[move.original]
  node = @draft.nodes[move.entry]
  node.successor is not none
    or (node.name == before.name and @draft.nodes[node.parent].role == before.parent)
}

// The way to the folder that an entry left. `reached` is the last folder on it that exists, and
// `missing` has the originals of the rest, from the innermost outward.
data Route { reached: Size, missing: List<Size> }

// Returns the original that belongs in the route's folder at this level, counting from the
// innermost.
spec fn next_inward(move: Move, missing: [Size], level: Int) -> Size {
  missing.get(level - 1) else move.original
}

spec fn leads_to(was: Tree, missing: [Size], move: Move) -> Bool {
  every level, folder in missing {
    was.entries.get(next_inward(move, missing, level))?.parent == folder
  }
}

fn Planner.route_home(self, move: Move) -> Route {
  claim leads_to(@draft.compared.was, result.missing, move)
  claim @draft.is_home_of(result.reached, next_inward(move, result.missing, result.missing.size))

  originals = @draft.compared.was.entries
  var missing = List<Size>(), folder = originals[move.original].parent
  while @current[folder] is none {
    invariant originals.get(next_inward(move, missing, missing.size))?.parent == folder

    missing.push(folder)
    folder = originals[folder].parent
  }

  var reached = @current[folder] else panic("the loop ends at a folder that exists")
  while missing.last() is some(next)
      and @draft.child(reached, originals[next].name) is some(namesake)
      and @draft.nodes[namesake].role == next {
    // The route goes on from the folder that has been reached, with no gap.
    invariant leads_to(@draft.compared.was, missing, move)

    // That folder is the home of the next one on the route.
    invariant @draft.is_home_of(reached, next_inward(move, missing, missing.size))

    reached = namesake
    _ = missing.pop()
  }

  Route { reached, missing }
}

fn Planner.obstacle(self, move: Move) -> Obstacle? {
  route = @route_home(move)
  if @draft.is_within(route.reached, move.entry) { return :inside_itself }
  if @occupant(route) is none { none } else { :home_taken }
}

// Returns the entry that has the name of the first folder to be made.
fn Planner.occupant(self, route: Route) -> Size? {
  @draft.child(route.reached, @draft.compared.was.entries[try route.missing.last()].name)
}

// Returns the folder that the entry left, after making it again if it has been deleted.
fn Planner.make_home(edit self, move: Move) -> Size {
  claim @draft.is_home_of(result, move.original)
  claim @draft.steps.size > old @draft.steps.size or identical(self, old self)

  route = @route_home(move)
  var home = route.reached
  for level, original in reverse route.missing {
    invariant @draft.is_home_of(home, next_inward(move, route.missing, level))

    folder = @draft.compared.was.entries[original]
    home = @draft.make_folder(home, folder.name, original, folder.access)
  }

  home
}
