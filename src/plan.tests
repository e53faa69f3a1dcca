import random
import system { FileTime }
import ./contents { Stamp, Stamps }
import ./drags
import ./duplicates { Duplicate, divert }
import ./histories { Change, History, crowded, site_after }
import ./recall
import ./sites { Item, Site, building, folder_of, name_of, path_in, site_of }
import ./summary { DescribedClash, Summary }
import ./witness { Trip, Witness }

// Takes the steps as a disk would that refuses to overwrite anything.
fn Site.take_steps(edit self, steps: [Step]) {
  for step in steps {
    match step {
      :move(_, from, to) => @move(from.path(), to.path())
      :make_folder(at, _, _) => {
        expect @can_create(at.path())
        @create(at.path(), is_folder: true)
      }
      :remove_folder(_, at, _) => {
        expect @item(at.path()).is_folder
        expect @paths().count(path => sites.is_within(path, at.path())) == 1
        @remove(at.path())
      }
      :set_aside(_, from, rival, _, _) => {
        expect not @item(from.path()).is_folder and not @item(rival.path()).is_folder
        @remove(from.path())
      }
    }
  }
}

// Undoes the moves of the entries that had these paths.
fn Site.undone(self, before: Site, paths: [Str]) -> Site {
  compared = Comparison(before.tree(), @tree())
  approved =
    compared.moves().filter(move => paths.any(path => path == compared.was.path(move.original)))
  expect approved.size == paths.size
  var site = copy self
  site.take_steps(undo(compared, approved).steps)
  site
}

test "a folder goes back with the work that was done in it since" {
  var site = building()
  site.move("Level 3", "Level 2/Level 3")
  site.add("Level 2/Level 3/plan.pdf")
  site.add("Level 2/Level 3/Photos/slab.jpg")

  var expected = building()
  expected.add("Level 3/plan.pdf")
  expected.add("Level 3/Photos/slab.jpg")
  expect site.undone(building(), ["Level 3"]) == expected
}

test "an entry returns to its folder, wherever an unapproved move has taken that" {
  var site = building()
  site.move("Level 3", "Archive/Level 3")
  expected = copy site
  site.move("Archive/Level 3/Electrical", "Level 1/Electrical")
  expect site.undone(building(), ["Level 3/Electrical"]) == expected
}

test "unapproved moves into and out of a returning folder stand" {
  var expected = building()
  expected.move("Level 3/Electrical", "Archive/Electrical")
  expected.move("Level 1", "Level 3/Level 1")
  var site = copy expected
  site.move("Level 3", "Level 2/Level 3")
  expect site.undone(building(), ["Level 3"]) == expected
}

test "a deleted folder is made again, once" {
  var site = building()
  for name in ["lights.dwg", "panel.dwg"] { site.move("Level 3/Electrical/{name}", name) }
  site.remove("Level 3")
  after = site.undone(building(), ["Level 3/Electrical/lights.dwg", "Level 3/Electrical/panel.dwg"])
  expect after.paths() == building().paths().filter(path => path != "Level 3/plan.pdf")

  site.add("Level 3")
  expect site.undone(building(), ["Level 3/Electrical/panel.dwg"]) fails Blocked {
    obstacle: :home_taken,
    ..,
  }
}

test "a folder can't go back inside itself, unless the other drag is undone too" {
  var site = building()
  site.move("Level 3/Electrical", "Electrical")
  site.move("Level 3", "Electrical/Level 3")
  expect site.undone(building(), ["Level 3/Electrical"]) fails Blocked {
    obstacle: :inside_itself,
    ..,
  }

  expect site.undone(building(), ["Level 3/Electrical", "Level 3"]) == building()
}

test "a file whose name has been taken goes beside the new one" {
  var site = building()
  site.move("Level 1/plan.pdf", "Archive/plan.pdf")
  site.add("Level 1/plan.pdf")
  site.add("Level 1/plan (put back).pdf")
  var expected = copy site
  expected.move("Archive/plan.pdf", "Level 1/plan (put back 2).pdf")
  expect site.undone(building(), ["Level 1/plan.pdf"]) == expected
}

test "two folders that changed places both go back, or one stands beside the other" {
  before = site_of(["East/Photos/a.jpg", "West/Photos/b.jpg"])
  var site = copy before
  site.move("East/Photos", "Photos")
  site.move("West/Photos", "East/Photos")
  site.move("Photos", "West/Photos")
  expect site.undone(before, ["East/Photos", "West/Photos"]) == before

  var expected = copy site
  expected.move("West/Photos", "East/Photos (put back)")
  expect site.undone(before, ["East/Photos"]) == expected
}

test "a folder is merged into its recreation, at every level" {
  var site = building()
  site.move("Level 3", "Level 2/Level 3")
  for path in ["Photos/old.jpg", "plan (put back).pdf"] { site.add("Level 2/Level 3/{path}") }
  for path in ["Photos/new.jpg", "plan.pdf", "Electrical/panel.dwg/"] { site.add("Level 3/{path}") }

  var expected = copy site
  for (from, to) in [
    ("Electrical/lights.dwg", "Electrical/lights.dwg"),
    ("Electrical/panel.dwg", "Electrical/panel (put back).dwg"),
    ("Photos/old.jpg", "Photos/old.jpg"),
    ("plan (put back).pdf", "plan (put back).pdf"),
    ("plan.pdf", "plan (put back 2).pdf"),
  ] {
    expected.move("Level 2/Level 3/{from}", "Level 3/{to}")
  }

  expected.remove("Level 2/Level 3")
  expect site.undone(building(), ["Level 3"]) == expected
}

test "a folder can be merged into a recreation that it was dropped in" {
  var site = building()
  site.add("New folder/")
  site.move("Level 3", "New folder/Level 3")
  site.move("New folder", "Level 3")
  expect site.undone(building(), ["Level 3"]).paths() == building().paths()
}

test "a folder isn't merged with another that was renamed to its name" {
  var site = building()
  site.move("Level 3", "Archive/Level 3")
  site.move("Level 2", "Level 3")
  var expected = copy site
  expected.move("Archive/Level 3", "Level 3 (put back)")
  expect site.undone(building(), ["Level 3"]) == expected
}

test "a folder that has taken the name of its deleted folder goes back inside that" {
  before = site_of(["Photos/Photos/slab.jpg"])
  var site = copy before
  site.move("Photos/Photos", "Inner")
  site.remove("Photos")
  site.move("Inner", "Photos")
  after = site.undone(before, ["Photos/Photos"])
  expect after.paths() == before.paths() and after.item("Photos/Photos") == site.item("Photos")
}

test "a refusal names the entry that's stuck, and not one that's waiting for it" {
  before = site_of(["Level 3/Electrical/", "Yard/Store/"])
  var site = copy before
  site.move("Level 3/Electrical", "Electrical")
  site.move("Yard/Store", "Electrical/Store")
  site.move("Level 3", "Electrical/Store/Level 3")
  site.remove("Yard")
  site.add("Yard")
  expect site.undone(before, ["Level 3/Electrical", "Yard/Store"]) fails Blocked {
    obstacle: :home_taken,
    ..,
  }
}

test "a merged file keeps its name if the entry that had it goes back too" {
  var site = building()
  site.move("Level 3", "Level 2/Level 3")
  site.add("Level 3/")
  site.move("Level 1/plan.pdf", "Level 3/plan.pdf")
  site.add("Level 1/plan.pdf")
  after = site.undone(building(), ["Level 1/plan.pdf", "Level 3"])
  expect after.path_of(building().item("Level 3/plan.pdf")) == "Level 3/plan.pdf"
  expect after.path_of(building().item("Level 1/plan.pdf")) == "Level 1/plan (put back).pdf"
}

test "a recreated folder inside a returning one gives way to the recreation that it meets" {
  var site = building()
  site.move("Level 3/Electrical", "Archive/Electrical")
  site.add("Level 3/Electrical/notes.txt")
  site.move("Level 3", "Level 2/Level 3")
  site.add("Level 3/Electrical/notes.txt")

  var expected = copy site
  expected.move("Level 2/Level 3/Electrical/notes.txt", "Level 3/Electrical/notes (put back).txt")
  expected.move("Level 2/Level 3/plan.pdf", "Level 3/plan.pdf")
  expected.remove("Level 2/Level 3")
  expect site.undone(building(), ["Level 3"]) == expected
}

test "an entry that a merge renamed on its way is named after its old name" {
  var site = building()
  site.move("Level 3", "Level 2/Level 3")
  site.move("Level 1/plan.pdf", "Level 2/Level 3/draft.pdf")
  site.add("Level 3/draft.pdf")
  site.add("Level 1/plan.pdf")
  after = site.undone(building(), ["Level 1/plan.pdf", "Level 3"])
  expect after.path_of(building().item("Level 1/plan.pdf")) == "Level 1/plan (put back).pdf"
}

test "a file that two merges renamed gets its own name back" {
  before = site_of(["Spares/panel.dwg", "Tower/Level 3/Electrical/panel.dwg"])
  var site = copy before
  site.move("Tower/Level 3/Electrical", "Electrical")
  site.move("Tower/Level 3", "Level 3")
  site.add("Level 3/Electrical/")
  site.move("Spares/panel.dwg", "Level 3/Electrical/panel.dwg")
  site.add("Tower/Level 3/Electrical/panel (put back).dwg")

  // Level 3 and the other panel have to wait, so Electrical is merged first.
  site.move("Tower", "Level 3/Tower")
  for path in ["Tower", "Spares/panel.dwg"] { site.add(path) }

  after =
    site.undone(before, ["Spares/panel.dwg", "Tower", "Tower/Level 3", "Tower/Level 3/Electrical"])
  expect after.path_of(site.item("Electrical/panel.dwg"))
    == "Tower (put back)/Level 3/Electrical/panel.dwg"
}

test "an entry keeps its spare name if only the last renames free its own" {
  own = "Level 3/Electrical/panel (put back).dwg"
  before = site_of([own, "Level 1/a", "Level 1/b", "Level 2/"])
  var site = copy before
  site.move(own, "panel (put back).dwg")

  // These two are in the way until the merges are over, since their own names are taken.
  site.move("Level 1/a", own)
  site.move("Level 3/Electrical", "Electrical")
  site.add("Level 3/Electrical/panel.dwg")
  site.move("Level 3", "Level 2/Level 3")
  site.add("Level 3/Electrical/")
  site.move("Level 1/b", "Level 3/Electrical/panel.dwg")
  for path in ["Level 1/a", "Level 1/b"] { site.add(path) }

  compared = Comparison(before.tree(), site.tree())
  planned = undo(compared, compared.moves())
  site.take_steps(planned.steps)
  expect site.path_of(before.item(own)) == "Level 3/Electrical/panel (put back) (put back).dwg"
  expect planned.clashes.any(clash => clash.wanted.path() == own) and not site.items.has(own)
}

test "a merge can clear the way to a deleted folder's recreation" {
  var site = building()
  site.move("Level 3/Electrical/panel.dwg", "panel.dwg")
  site.remove("Level 3/Electrical")
  site.add("Level 3/Electrical")
  site.move("Level 3", "Level 2/Level 3")
  site.add("Level 3/Electrical/")
  after = site.undone(building(), ["Level 3", "Level 3/Electrical/panel.dwg"])
  expect after.path_of(site.item("panel.dwg")) == "Level 3/Electrical/panel.dwg"
}

fn Site.path_of(self, item: Item) -> Text? { @paths().first_where(path => @item(path) == item) }
fn Site.holder(self, path: Str) -> Item { @item(folder_of(path)) }

test "undoing every drag restores the inventory's tree" (picks: List<(u8, u8)>) {
  var site = site_after(picks.map(((entry, folder)) => Change.drag(entry, folder, :rename)))
  compared = Comparison(crowded().tree(), site.tree())
  expect compared.moves().size <= picks.size
  site.take_steps(undo(compared, compared.moves()).steps)
  expect site == crowded()
}

test "undoing every drag brings back the latest revision of each file, and keeps its backup" (
  picks: List<(u8, u8)>,
  saves: u8,
) {
  var site = site_after(picks.map(((entry, folder)) => Change.drag(entry, folder, :rename)))
  var latest = crowded()
  for at, old_path in crowded().paths().filter(path => not crowded().item(path).is_folder) {
    if ((saves >> at) & 1) == 0 { continue }
    path = site.path_of(crowded().item(old_path)) else panic("a drag loses nothing")
    site.save_with_backup(path, "{name_of(path)}.bak")
    latest.item(old_path) = site.item(path)
  }

  dragged = copy site
  compared = Comparison(crowded().tree(), site.tree())
  site.take_steps(undo(compared, compared.moves()).steps)
  for path, item in latest.items { expect site.item(path) == item }
  for _, item in dragged.items { expect site.path_of(item) is not none }

  // A file that has come home beside a namesake's backup looks just like a new save of that one.
  is_beside_another = latest.paths()
    .any(path => site.items.get("{path}.bak") is some(backup) and backup != crowded().item(path))
  if not is_beside_another { expect sites.moves_between(crowded(), site) == [] }
}

// Approves the history's moves that the bits of `approvals` choose, and checks the outcome.
fn check_rules(history: [Change], approvals: u8) {
  (yesterday, today) = (crowded(), site_after(history))
  compared = Comparison(yesterday.tree(), today.tree())
  seen = Witness(yesterday, today, compared)
  approved =
    seen.trips().filter(trip => ((approvals >> (seen.move_of(trip).original % 8)) & 1) == 0)
  planned = undo(compared, approved.map(trip => seen.move_of(trip))) catch blocked {
    named = approved.first_where(trip => seen.move_of(trip) == blocked.move)
      else panic("it wasn't approved")
    expect seen.is_blocked(named, blocked.obstacle, approved)
    return
  }

  var after = copy today
  after.take_steps(planned.steps)
  check_the_rest(today, after, approved.map(trip => trip.to))
  check_folders(seen, after, approved)
  check_clashes(today, after, approved, planned.clashes)
  check_setting_aside(today, after, planned)
}

// Takes each clash of two files for a duplicate. `plain` is the outcome with nothing set aside.
fn check_setting_aside(before: Site, plain: Site, planned: Plan) {
  never_changed = FileTime.from_seconds(0)
  stamp = Stamp { inode: 0, size: 0, modified: never_changed, changed: never_changed }
  duplicates = planned.clashes
    .filter(clash => [clash.at, clash.wanted].all(spot => not plain.item(spot.path()).is_folder))
    .map(clash => Duplicate { clash, stamps: Stamps { file: stamp, rival: stamp } })
  if duplicates.is_empty() { return }
  amended = divert(planned.steps, duplicates, duplicates.map(each => each.clash.wanted.path()))

  var site = copy before
  for step in amended {
    // The file that ends up with the name has it already, in case the undo is cut short here.
    if step is :set_aside(_, _, rival, to, _) {
      expect site.item(rival.path()) == plain.item(to) and rival.name == name_of(to)
    }

    site.take_steps([step])
  }

  var expected = copy plain
  for duplicate in duplicates { expected.remove(duplicate.clash.at.path()) }
  expect site == expected

  described = planned.clashes.map(clash => DescribedClash { clash, state: :unchanged })
  summed_up = Summary(described, duplicates)
  expect summed_up.duplicate_count == plain.items.size - site.items.size
  expect summed_up.unsettled.map(each => each.clash)
    == planned.clashes.filter(clash => site.items.has(clash.at.path()))
}

test "a duplicate stays in the tree until its rival has the name" {
  var site = building()
  site.move("Level 3/Electrical", "Archive/Electrical")
  site.add("Level 3/Electrical/panel.dwg")
  site.move("Level 3", "Level 2/Level 3")

  // A third file has the name during both merges, and only goes back to its own folder after them.
  site.add("Level 3/Electrical/")
  site.move("Level 1/plan.pdf", "Level 3/Electrical/panel.dwg")
  site.add("Level 1/plan.pdf")

  compared = Comparison(building().tree(), site.tree())
  planned = undo(compared, compared.moves())
  expect planned.clashes.map(clash => clash.at.name)
    == ["panel (put back 2).dwg", "plan (put back).pdf"]
  var plain = copy site
  plain.take_steps(planned.steps)
  check_setting_aside(site, plain, planned)
}

// No name in a history is a spare one, so each that's in the tree now was given by this undo.
fn check_clashes(before: Site, after: Site, approved: [Trip], clashes: [Clash]) {
  expect clashes.map(clash => clash.at.path()).sorted()
    == after.paths().filter(path => name_of(path).contains(" (put back"))

  for clash in clashes {
    rival = after.item(clash.wanted.path())
    expect clash.rival is some(at) and before.paths().get(at) == before.path_of(rival)

    // Otherwise it's a folder that the undo made.
    path = before.paths().get(clash.entry) else continue
    name = name_of(approved.first_where(trip => trip.to == path)?.from else path)
    expect after.item(clash.at.path()) == before.item(path)
    expect clash.wanted.path() == path_in(folder_of(clash.at.path()), name)
  }
}

fn Witness.move_of(self, trip: Trip) -> Move {
  Move {
    original: @yesterday.paths().find(trip.from) else panic("no such path"),
    entry: @today.paths().find(trip.to) else panic("no such path"),
  }
}

// Whether the obstacle would still be there if every other approved entry were back.
fn Witness.is_blocked(self, trip: Trip, obstacle: Obstacle, approved: [Trip]) -> Bool {
  (reached, gone) = @way_home(trip)
  match obstacle {
    :inside_itself => {
      var at = reached
      for _ in 0..@today.items.size {
        if at == trip.to { return true }
        at = if approved.first_where(other => other.to == at) is some(other) {
          @way_home(other).0
        } else {
          folder_of(at)
        }
      }

      false
    }
    :home_taken => @today.paths().any(path => {
      folder = @stands_for(folder_of(path)) else return false
      taken = path_in(folder, name_of(path))
      if not gone.has(taken) or @stands_for(path) == taken { return false }

      // What's in a recreation of the surviving folder only counts if the two may be merged.
      way_down = taken[folder_of(gone[gone.size - 1]).size..].trim_prefix("/")
      may_merge = approved.any(other => sites.is_within(reached, other.to))
      (path == path_in(reached, way_down) or may_merge) and approved.all(other => other.to != path)
    })
  }
}

// Returns where the nearest of an entry's old folders that survives is, and those that are gone.
fn Witness.way_home(self, trip: Trip) -> (Text, List<Text>) {
  var folder = folder_of(trip.from), gone = List<Text>()
  loop {
    if @new_path(folder) is some(reached) { return (reached, gone) }
    gone.push(folder)
    folder = folder_of(folder)
  }
}

fn check_the_rest(before: Site, after: Site, approved_paths: [Text]) {
  for path, item in before.items {
    if path == "" { continue }
    is_carried = approved_paths.any(top => sites.is_within(path, top))
    if not is_carried { expect after.path_of(item) == path }

    // No file is lost. A folder may have been merged.
    new_path = after.path_of(item) else {
      expect item.is_folder
      continue
    }

    // What wasn't approved stays in its folder, or goes to the one that took that folder in.
    if approved_paths.has(path) { continue }
    if after.path_of(before.holder(path)) is not none {
      expect after.holder(new_path) == before.holder(path)
      expect name_of(new_path) == name_of(path)
    }

    for other, sibling in before.items {
      if other == "" or approved_paths.has(other) or before.holder(other) != before.holder(path) {
        continue
      }

      if after.path_of(sibling) is some(beside) {
        expect after.holder(beside) == after.holder(new_path)
      }
    }
  }
}

fn check_folders(seen: Witness, after: Site, approved: [Trip]) {
  for path, item in seen.today.items {
    if path == "" or approved.any(trip => trip.to == path) { continue }
    new_path = after.path_of(item) else continue

    // So a move that wasn't approved stands, even if the folder that it led to was merged.
    expect seen.stands_for_after(after, folder_of(new_path)) == seen.stands_for(folder_of(path))

    // It only gives up its name to another entry.
    expect after.items.has(path_in(folder_of(new_path), name_of(path)))
  }

  for trip in approved {
    new_path = after.path_of(seen.today.item(trip.to)) else {
      expect after.paths().any(
        path => name_of(path) == name_of(trip.from)
          and seen.stands_for_after(after, path) == trip.from
          and seen.stands_for_after(after, folder_of(path)) == folder_of(trip.from)
      )
      continue
    }

    // It's in the very folder that it left, if that still exists.
    home = folder_of(new_path)
    expect seen.stands_for_after(after, home) == folder_of(trip.from)
    if after.path_of(seen.yesterday.holder(trip.from)) is some(survivor) { expect home == survivor }

    // It has its old name, unless something else has.
    expect name_of(new_path).starts_with(name_of(trip.from))
    expect after.items.has(path_in(home, name_of(trip.from)))
  }
}

// A folder that the undo made stands for the one that had its place.
fn Witness.stands_for_after(self, after: Site, path: Str) -> Text? {
  if @today.path_of(after.item(path)) is some(earlier) { return @stands_for(earlier) }
  path_in(try @stands_for_after(after, folder_of(path)), name_of(path).cut(' ').0)
}

test "the rules hold whatever happened, and whatever is approved" (
  history: History,
  approvals: u8,
) {
  check_rules(history, approvals)
}

test "the rules hold after long histories" (seed: u64) {
  var rng = random.new(seed)
  for _ in 0..10 {
    for history in [
      histories.draw(edit rng, 20, [:rename]),
      histories.draw(edit rng, 20, histories.Means.all),
    ] {
      for approvals in [0, u8(rng.below(256))] { check_rules(history, approvals) }
    }
  }
}

// Plans as the undo command does.
fn Site.steps_for(self, given: Text) -> List<Step> {
  compared = recall.by_codes(Comparison(crowded().tree(), @tree()), [given])
  undo(compared, drags.approve(compared, [given]).moves()).steps
}

// A second run can't tell a spare name that the first gave from a rename, and so leaves it.
fn gives_name_back(step: Step, earlier: [Step]) -> Bool {
  step is :move(entry, from, to)
    and from.folder == to.folder
    and earlier.any(other => other is :move(moved, _, _) and moved == entry)
}

data Guess { original: Size, inode: Int }

fn guess(compared: Comparison, move: Move) -> Guess {
  Guess { original: move.original, inode: compared.now.entries[move.entry].identity.inode }
}

// Returns the other folders that a report would list as copies.
fn Site.copies_besides(self, approved: Guess) -> List<Guess> {
  compared = Comparison(crowded().tree(), @tree())
  compared.moves()
    .filter(move => not compared.survives[move.original])
    .filter(move => compared.now.entries[move.entry].kind is :folder)
    .map(move => guess(compared, move))
    .filter(other => other != approved)
}

test "a code still sends its entry back after a recreation, or an undo that was cut short" (
  seed: u64,
) {
  var rng = random.new(seed)
  today = site_after(histories.draw(edit rng, 8, histories.Means.all))
  reported = Comparison(crowded().tree(), today.tree())
  for move in reported.moves() {
    (given, approved) = (drags.code(reported, [move]), guess(reported, move))
    steps = (undo(reported, [move]) catch _ { continue }).steps
    for taken in 0..steps.size {
      var site = copy today
      site.take_steps(steps[..taken])

      // A step may move the files that another copy is recognized by, and so change the right plan.
      if site.copies_besides(approved) != today.copies_besides(approved) { continue }
      var finished = copy site
      finished.take_steps(steps[taken..].filter(step => not gives_name_back(step, steps[..taken])))
      site.take_steps(site.steps_for(given))
      expect site == finished
    }

    [:move(_, from, to)] = steps else continue
    var site = copy today
    site.create(to.path(), today.item(from.path()).is_folder)
    if site.copies_besides(approved) != today.copies_besides(approved) { continue }
    site.take_steps(site.steps_for(given))
    expect site.path_of(today.item(from.path())) != from.path()
  }
}

test "running a merge again doesn't take the recreation for a copy of another folder" {
  var site = crowded()
  site.move("a/b", "c/b")
  site.replace_with_copy("c/b", keeps_times: false)
  site.add("a/b/")
  site.move("c/b/b/c", "a/b/c")
  site.add("c/b/b/c")
  reported = Comparison(crowded().tree(), site.tree())
  given = drags.code(reported, reported.moves())
  finished = site.undone(crowded(), ["a/b"])

  site.take_steps(site.steps_for(given)[..1])
  site.take_steps(site.steps_for(given))
  expect site == finished
}

test "an approved drawing that was saved anew goes back, whatever becomes of its backup" {
  var site = crowded()
  site.move("b/c", "b/b/c")
  site.save_with_backup("b/b/c", "c.bak")
  reported = Comparison(crowded().tree(), site.tree())
  given = drags.code(reported, reported.moves())

  site.move("b/b/c.bak", each("b/c.bak", "c.bak", "b/b/c (put back).bak", "b/b/c~", "b/b/old"))
  var expected = copy site
  expected.move("b/b/c", "b/c")
  site.take_steps(site.steps_for(given))
  expect site == expected
}

test "an approved file with a backup's name goes back though it was recreated after the report" {
  var site = crowded()
  site.move("b/c", "b/b/c.bak")
  reported = Comparison(crowded().tree(), site.tree())
  given = drags.code(reported, reported.moves())

  site.add("b/c")
  var expected = copy site
  expected.move("b/b/c.bak", "b/c (put back)")
  site.take_steps(site.steps_for(given))
  expect site == expected
}

test "a code from before a save, or from the middle of one, doesn't send the backup back" {
  var site = crowded()
  name = each("c", "c.bak")
  site.move("b/c", "b/b/{name}")
  reported = Comparison(crowded().tree(), site.tree())
  given = drags.code(reported, reported.moves())

  if name == "c" { site.move("b/b/c", "b/b/c.bak") }
  site.add("b/b/c")
  expect site.steps_for(given) fails drags.UnknownCode { .. }
}

test "a copied file goes back though its recreation passes for the original" {
  var site = crowded()
  site.move("b/c", "b/b/c")
  site.replace_with_copy("b/b/c", keeps_times: true)
  reported = Comparison(crowded().tree(), site.tree())
  given = drags.code(reported, reported.moves())

  // It has the old inode number, so a scan takes its birth time from the inventory.
  site.items["b/c"] = Item { ..crowded().item("b/c"), size: 100, modified: 100 }
  var expected = copy site
  expected.move("b/b/c", "b/c (put back)")
  site.take_steps(site.steps_for(given))
  expect site == expected
}

test "an edited file that's back, and still has its other name too, isn't sent back again" {
  var site = crowded()
  site.move("b/c", "b/b/c")
  site.item("b/b/c").size += 1
  reported = Comparison(crowded().tree(), site.tree())
  site.items["b/c"] = site.item("b/b/c")
  expect site.steps_for(drags.code(reported, reported.moves())) == []
}
