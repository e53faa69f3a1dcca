import ./sites { Site, building, moves_between, site_of }

test "a folder that was copied and deleted is one move, even if it's edited and recreated" {
  var site = building()
  site.move("Level 3", "Level 2/Level 3")
  site.replace_with_copy("Level 2/Level 3", keeps_times: each(true, false))
  for name in ["plan.pdf", "Electrical/panel.dwg", "new.txt"] { site.add("Level 2/Level 3/{name}") }
  if each(false, true) { site.add("Level 3/Electrical/lights.dwg") }
  expect moves_between(building(), site) == ["Level 3 > Level 2/Level 3"]
}

test "a folder that a sync client moved a file at a time is one move" {
  var site = building()
  site.add("Level 2/Level 3/Electrical/")
  for name in ["plan.pdf", "Electrical/lights.dwg", "Electrical/panel.dwg"] {
    site.move("Level 3/{name}", "Level 2/Level 3/{name}")
  }

  site.remove("Level 3")
  expect moves_between(building(), site) == ["Level 3 > Level 2/Level 3"]
}

test "a tree that was restored from a backup has only its real moves" {
  var site = building()
  for top in ["Archive", "Level 1", "Level 2", "Level 3"] {
    site.replace_with_copy(top, keeps_times: true)
  }

  expect moves_between(building(), site) == []

  site.move("Level 3", "Level 2/Level 3")
  site.move("Level 1/plan.pdf", "Archive/plan.pdf")
  expect moves_between(building(), site)
    == ["Level 1/plan.pdf > Archive/plan.pdf", "Level 3 > Level 2/Level 3"]
}

test "a new folder that only has a deleted one's names isn't that folder" {
  var site = building()
  site.remove("Level 3/Electrical")
  for name in ["lights.dwg", "panel.dwg"] { site.add("Level 1/Electrical/{name}") }
  expect moves_between(building(), site) == []
}

test "a copy that could be of either of two folders isn't guessed at" {
  var before = site_of(["East/Forms/permit.pdf", "West/Forms/permit.pdf", "Yard/"])
  before.item("West/Forms/permit.pdf").size = before.item("East/Forms/permit.pdf").size
  var site = copy before
  site.move("East/Forms", "Yard/Forms")
  site.replace_with_copy("Yard/Forms", keeps_times: false)
  expect moves_between(before, site) == ["East/Forms > Yard/Forms"]

  site.remove("West/Forms")
  expect moves_between(before, site) == []
}

test "a copied tower is one move, though all its floors use the same names" {
  var before = site_of(["Yard/"])
  for floor in 0..=max_lookalikes { before.add("Tower/Level {floor}/Electrical/panel.dwg") }
  if each(false, true) {
    for path in before.paths() { before.item(path).size = 1 }
  }

  var site = copy before
  site.move("Tower", "Yard/Tower")
  site.replace_with_copy("Yard/Tower", keeps_times: false)
  expect moves_between(before, site) == ["Tower > Yard/Tower"]
}

test "a copy is found though the recreated folder reuses the deleted one's inode number" {
  var before = building()
  before.has_birth_times = each(true, false)
  var site = copy before
  site.move("Level 3", "Level 2/Level 3")
  site.replace_with_copy("Level 2/Level 3", keeps_times: false)
  site.add("Level 3/")
  site.item("Level 3").inode = before.item("Level 3").inode
  expect moves_between(before, site) == ["Level 3 > Level 2/Level 3"]
}

test "a folder that was dragged out of a copied one is found, though it was recreated there" {
  var site = building()
  site.add("Level 3/notes.txt")
  site.add("Level 3/section.pdf")
  before = copy site
  site.move("Level 3", "Level 2/Level 3")
  site.replace_with_copy("Level 2/Level 3", keeps_times: each(true, false))
  site.move("Level 2/Level 3/Electrical", "Level 1/Electrical")
  site.add("Level 2/Level 3/Electrical/{each("", "panel.dwg")}")
  expect moves_between(before, site)
    == ["Level 3 > Level 2/Level 3", "Level 3/Electrical > Level 1/Electrical"]
}

test "a lone copied file is only recognized by a unique name, size and time" {
  var site = building()
  site.move("Level 1/plan.pdf", "Archive/plan.pdf")
  site.replace_with_copy("Archive/plan.pdf", keeps_times: true)
  expect moves_between(building(), site) == ["Level 1/plan.pdf > Archive/plan.pdf"]

  var resized = copy site, touched = copy site, doubled = copy site
  resized.item("Archive/plan.pdf").size += 100
  touched.item("Archive/plan.pdf").modified += 100
  doubled.items["plan.pdf"] = site.item("Archive/plan.pdf")
  doubled.replace_with_copy("plan.pdf", keeps_times: true)
  for unclear in [resized, touched, doubled] { expect moves_between(building(), unclear) == [] }
}

test "a file that many new folders have, such as Thumbs.db, doesn't count against a copy" {
  (home, away) = (each("", "Level 1/", "Tower/Level 1/"), each("Yard", "Yard/New"))
  before = site_of(["{home}Photos/slab.jpg", "{home}Photos/Thumbs.db", "Yard/"])
  var site = copy before
  site.add("Yard/New/")
  site.move("{home}Photos", "{away}/Photos")
  site.replace_with_copy("{away}/Photos", keeps_times: false)
  for flat in 0..each(0, max_lookalikes - 1, max_lookalikes) {
    site.add("Flat {flat}/Photos/Thumbs.db")
  }

  expect moves_between(before, site) == ["{home}Photos > {away}/Photos"]
}

table Sheet | halves: Int {
  absent    | 0
  edited    | 1
  intact    | 2
}

const sheet_paths: [Str] = ["a.pdf", "b.pdf", "Photos/p.jpg"]

fn tower() -> Site {
  var site = site_of(["Issued/", "Yard/"])
  for path in sheet_paths { site.add("Tower/Floor/{path}") }
  for permit in 0..4 { site.add("Tower/permit {permit}.pdf") }
  site
}

// Makes a new folder with copies of the floor's files.
fn Site.add_floor(edit self, folder: Str, sheets: [Sheet]) {
  @add("{folder}/")
  for at, path in sheet_paths {
    if sheets[at] is :absent { continue }
    @add("{folder}/{path}")
    if sheets[at] is :intact {
      @item("{folder}/{path}").size = tower().item("Tower/Floor/{path}").size
    }
  }
}

test "a copy needs more of a folder than its old place has, and most of what's missing" {
  kept = List.filled_by(3, _ => each(Sheet.all))
  issued = List.filled_by(3, _ => each(Sheet.all))
  (parent, is_copied) = (each("Tower", "Yard/Tower"), each(false, true))
  var site = tower()
  site.remove("Tower/Floor")
  if parent != "Tower" { site.move("Tower", parent) }
  if is_copied { site.replace_with_copy(parent, keeps_times: true) }
  site.add_floor("{parent}/Floor", kept)
  site.add_floor("Issued/Floor", issued)

  // A tower that was dragged by copying is recognized with any floor that has most of its files.
  has_tower_left = is_copied and parent != "Tower"
  goes_with_tower = has_tower_left and kept.sum(sheet => sheet.halves) > 3
  missing = [0, 1, 2].filter(at => kept[at] is not :intact or has_tower_left)
  is_dragged = issued.sum(sheet => sheet.halves) > kept.sum(sheet => sheet.halves)
    and (kept.has(:absent) or not is_copied)
    and missing.sum(at => issued[at].halves) > missing.size
    and not goes_with_tower
  expect moves_between(tower(), site).has("Tower/Floor > Issued/Floor") == is_dragged
}

test "a merged floor holds its own files under any name, and at any depth" {
  var site = tower()
  site.create("Tower/Floor", is_folder: true)
  site.add_floor("Issued/Floor", [:intact, :intact, :edited])
  site.add("Tower/Floor/a.pdf")
  site.move("Tower/Floor/b.pdf", "Tower/Floor/{each("b (put back).pdf", "Photos/b.pdf")}")
  site.move("Tower/Floor/Photos", "Tower/Floor/Pictures")
  expect not moves_between(tower(), site).any(move => move.contains("Issued"))
}

test "a copy is found though the files that were restored have their old inode numbers" {
  var site = tower()
  site.move("Tower/Floor", "Yard/Floor")
  site.replace_with_copy("Yard/Floor", keeps_times: true)
  site.add("Tower/Floor/")

  // They have their old times too, so a scan takes their birth times from the inventory.
  for path in ["Tower/Floor/a.pdf", "Tower/Floor/b.pdf"] { site.items[path] = tower().item(path) }
  expect moves_between(tower(), site) == ["Tower/Floor > Yard/Floor"]
}

test "a floor that was moved a file at a time into its own recreation is one move" {
  var site = tower()
  site.move("Tower/Floor", "Floor")
  site.create("Floor", is_folder: true)
  site.add("Tower/Floor/")
  site.move("Floor", "Tower/Floor/Floor")
  expect moves_between(tower(), site) == ["Tower/Floor > Tower/Floor/Floor"]
}

test "another floor's drawing of the same name and size doesn't hide a drag by copying" {
  var before = building()
  before.item("Level 2/plan.pdf").size = before.item("Level 1/plan.pdf").size
  var site = copy before
  site.move("Level 1", "Archive/Level 1")
  site.replace_with_copy("Archive/Level 1", keeps_times: false)
  site.move("Level 2", "Level 1")
  expect moves_between(before, site) == ["Level 1 > Archive/Level 1"]
}

test "a folder that had no files is followed by its folders, though it was recreated" {
  before = site_of(["Floor/Photos/", "Yard/"])
  var site = copy before
  site.move("Floor", "Yard/Floor")
  site.create("Yard/Floor", is_folder: true)
  site.add("Floor/")
  if each(false, true) { site.create("", is_folder: true) }
  expect moves_between(before, site) == ["Floor > Yard/Floor"]
}

test "an old place is found in a copied parent that has fewer votes than the folder's copy" {
  before = site_of(["Floor/Photos/p.jpg", "Floor/Photos/q.jpg", "Issued/", "Yard/"])
  var site = copy before
  site.move("Floor", "Yard/Floor")
  site.replace_with_copy("Yard/Floor", keeps_times: true)
  for path in ["Photos/p.jpg", "Photos/q.jpg"] {
    site.add("Issued/{path}")
    site.item("Issued/{path}").size = before.item("Floor/{path}").size
  }

  site.add("Yard/Floor/Photos/p.jpg")
  expect moves_between(before, site) == ["Floor > Yard/Floor"]
}
