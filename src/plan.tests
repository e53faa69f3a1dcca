import random
import ./histories { Change, History, crowded, site_after }
import ./sites { Item, Site, building, site_of }

// Takes the steps as a disk would that refuses to overwrite anything.
fn Site.take_steps(edit self, steps: [Step]) {
  for step in steps {
    match step {
      :move(_, from, to) => @move(from.path(), to.path())
      :make_folder(at, _) => {
        expect @can_create(at.path())
        @create(at.path(), is_folder: true)
      }
      :remove_folder(_, at, _) => {
        expect @item(at.path()).is_folder
        expect @paths().count(path => sites.is_within(path, at.path())) == 1
        @remove(at.path())
      }
    }
  }
}

// Undoes the moves of the entries that had these paths.
fn Site.undone(self, before: Site, paths: [Str]) -> Site {
  compared = Comparison(before.tree(), @tree())
  approved =
    compared.moves().filter(move => paths.any(path => path == compared.was.path(move.original)))
  expect approved.size == paths.size
  var site = copy self
  site.take_steps(undo(compared, approved))
  site
}

test "a folder goes back with the work that was done in it since" {
  var site = building()
  site.move("Level 3", "Level 2/Level 3")
  site.add("Level 2/Level 3/plan.pdf")
  site.add("Level 2/Level 3/Photos/slab.jpg")

  var expected = building()
  expected.add("Level 3/plan.pdf")
  expected.add("Level 3/Photos/slab.jpg")
  expect site.undone(building(), ["Level 3"]) == expected
}

test "an entry returns to its folder, wherever an unapproved move has taken that" {
  var site = building()
  site.move("Level 3", "Archive/Level 3")
  expected = copy site
  site.move("Archive/Level 3/Electrical", "Level 1/Electrical")
  expect site.undone(building(), ["Level 3/Electrical"]) == expected
}

test "unapproved moves into and out of a returning folder stand" {
  var expected = building()
  expected.move("Level 3/Electrical", "Archive/Electrical")
  expected.move("Level 1", "Level 3/Level 1")
  var site = copy expected
  site.move("Level 3", "Level 2/Level 3")
  expect site.undone(building(), ["Level 3"]) == expected
}

test "a deleted folder is made again, once" {
  var site = building()
  for name in ["lights.dwg", "panel.dwg"] { site.move("Level 3/Electrical/{name}", name) }
  site.remove("Level 3")
  after = site.undone(building(), ["Level 3/Electrical/lights.dwg", "Level 3/Electrical/panel.dwg"])
  expect after.paths() == building().paths().filter(path => path != "Level 3/plan.pdf")

  site.add("Level 3")
  expect site.undone(building(), ["Level 3/Electrical/panel.dwg"]) fails Blocked {
    obstacle: :home_taken,
    ..,
  }
}

test "a folder can't go back inside itself, unless the other drag is undone too" {
  var site = building()
  site.move("Level 3/Electrical", "Electrical")
  site.move("Level 3", "Electrical/Level 3")
  expect site.undone(building(), ["Level 3/Electrical"]) fails Blocked {
    obstacle: :inside_itself,
    ..,
  }

  expect site.undone(building(), ["Level 3/Electrical", "Level 3"]) == building()
}

test "a file whose name has been taken goes beside the new one" {
  var site = building()
  site.move("Level 1/plan.pdf", "Archive/plan.pdf")
  site.add("Level 1/plan.pdf")
  site.add("Level 1/plan (put back).pdf")
  var expected = copy site
  expected.move("Archive/plan.pdf", "Level 1/plan (put back 2).pdf")
  expect site.undone(building(), ["Level 1/plan.pdf"]) == expected
}

test "two folders that changed places both go back, or one stands beside the other" {
  before = site_of(["East/Photos/a.jpg", "West/Photos/b.jpg"])
  var site = copy before
  site.move("East/Photos", "Photos")
  site.move("West/Photos", "East/Photos")
  site.move("Photos", "West/Photos")
  expect site.undone(before, ["East/Photos", "West/Photos"]) == before

  var expected = copy site
  expected.move("West/Photos", "East/Photos (put back)")
  expect site.undone(before, ["East/Photos"]) == expected
}

test "a folder is merged into its recreation, at every level" {
  var site = building()
  site.move("Level 3", "Level 2/Level 3")
  for path in ["Photos/old.jpg", "plan (put back).pdf"] { site.add("Level 2/Level 3/{path}") }
  for path in ["Photos/new.jpg", "plan.pdf", "Electrical/panel.dwg/"] { site.add("Level 3/{path}") }

  var expected = copy site
  for (from, to) in [
    ("Electrical/lights.dwg", "Electrical/lights.dwg"),
    ("Electrical/panel.dwg", "Electrical/panel (put back).dwg"),
    ("Photos/old.jpg", "Photos/old.jpg"),
    ("plan (put back).pdf", "plan (put back).pdf"),
    ("plan.pdf", "plan (put back 2).pdf"),
  ] {
    expected.move("Level 2/Level 3/{from}", "Level 3/{to}")
  }

  expected.remove("Level 2/Level 3")
  expect site.undone(building(), ["Level 3"]) == expected
}

test "a folder can be merged into a recreation that it was dropped in" {
  var site = building()
  site.add("New folder/")
  site.move("Level 3", "New folder/Level 3")
  site.move("New folder", "Level 3")
  expect site.undone(building(), ["Level 3"]).paths() == building().paths()
}

test "a folder isn't merged with another that was renamed to its name" {
  var site = building()
  site.move("Level 3", "Archive/Level 3")
  site.move("Level 2", "Level 3")
  var expected = copy site
  expected.move("Archive/Level 3", "Level 3 (put back)")
  expect site.undone(building(), ["Level 3"]) == expected
}

fn Site.path_of(self, item: Item) -> Text? { @paths().first_where(path => @item(path) == item) }
fn Site.holder(self, path: Str) -> Item { @item(sites.folder_of(path)) }

test "undoing every drag restores the inventory's tree" (drags: List<(u8, u8)>) {
  var site = site_after(drags.map(((entry, folder)) => Change.drag(entry, folder, :rename)))
  compared = Comparison(crowded().tree(), site.tree())
  expect compared.moves().size <= drags.size
  site.take_steps(undo(compared, compared.moves()))
  expect site == crowded()
}

// Approves the moves that the bits of `approvals` choose, and checks the rules on the outcome.
fn check_rules(history: [Change], approvals: u8) {
  yesterday = crowded()
  before = site_after(history)
  compared = Comparison(yesterday.tree(), before.tree())
  approved = compared.moves().filter(move => ((approvals >> (move.original % 8)) & 1) == 0)
  var after = copy before
  after.take_steps(undo(compared, approved) catch _ { return })

  approved_paths = approved.map(move => compared.now.path(move.entry))
  for path, item in before.items {
    if path == "" { continue }
    is_carried = approved_paths.any(top => sites.is_within(path, top))
    if not is_carried { expect after.path_of(item) == path }

    // No file is lost. A folder may have been merged.
    new_path = after.path_of(item) else {
      expect item.is_folder
      continue
    }

    // What wasn't approved stays in its folder, or goes to the one that took that folder in.
    if approved_paths.has(path) { continue }
    if after.path_of(before.holder(path)) is not none {
      expect after.holder(new_path) == before.holder(path)
      expect sites.name_of(new_path) == sites.name_of(path)
    }

    for other, sibling in before.items {
      if other == "" or approved_paths.has(other) or before.holder(other) != before.holder(path) {
        continue
      }

      if after.path_of(sibling) is some(beside) {
        expect after.holder(beside) == after.holder(new_path)
      }
    }
  }

  // What was approved is in the folder that it left, if that still exists.
  for move in approved {
    new_path = after.path_of(before.item(compared.now.path(move.entry))) else continue
    old_path = compared.was.path(move.original)
    expect sites.name_of(new_path).starts_with(sites.name_of(old_path))
    if after.path_of(yesterday.holder(old_path)) is some(home) {
      expect sites.folder_of(new_path) == home
    }
  }
}

test "the rules hold whatever happened, and whatever is approved" (
  history: History,
  approvals: u8,
) {
  check_rules(history, approvals)
}

test "the rules hold after long histories" (seed: u64) {
  var rng = random.new(seed)
  for _ in 0..10 {
    for history in [
      histories.draw(edit rng, 20, [:rename]),
      histories.draw(edit rng, 20, histories.Means.all),
    ] {
      for approvals in [0, u8(rng.below(256))] { check_rules(history, approvals) }
    }
  }
}
