import ./sites { Site, building, moves_between }

// Level 1's plan has been dragged to the archive, and has become a backup there.
fn with_backup() -> Site {
  var site = building()
  site.move("Level 1/plan.pdf", "Archive/plan.bak")
  site
}

const renamed = "Level 1/plan.pdf > Archive/plan.bak"

test "a new file in the folder that a backup left is the drawing, wherever that folder is" {
  var site = with_backup()
  site.add("Level 1/plan.pdf")
  expect moves_between(building(), site) == []

  site.move("Level 1", "Level 2/Level 1")
  expect moves_between(building(), site) == ["Level 1 > Level 2/Level 1"]
}

test "only a new file in one of those two places is taken for the drawing" {
  var site = with_backup()
  site.add(each("plan.pdf", "Archive/plan.pdf/", "Archive/Inner/plan.pdf", "Archive/plan.dwg"))
  expect moves_between(building(), site) == [renamed]
}

test "another drawing that came beside the backup isn't taken for this one" {
  var site = with_backup()
  site.move("Level 2/plan.pdf", "Archive/plan.pdf")
  if each(false, true) {
    site.replace_with_copy("Archive/plan.pdf", keeps_times: true)
  }

  expect moves_between(building(), site) == [renamed, "Level 2/plan.pdf > Archive/plan.pdf"]
}

test "a new file that's beside the backups of two drawings is neither" {
  var site = with_backup()
  site.move("Level 2/plan.pdf", "Archive/plan.pdf~")
  site.add("Archive/plan.pdf")
  if each(false, true) { site.add("Level 1/plan.pdf") }
  expect moves_between(building(), site) == [renamed, "Level 2/plan.pdf > Archive/plan.pdf~"]
}

test "a new file belongs to the backup beside it, and not to one that left its folder" {
  var site = with_backup()
  site.move("Level 2/plan.pdf", "Level 1/plan.pdf")
  site.save_with_backup("Level 1/plan.pdf", "plan.bak")
  expect moves_between(building(), site) == [renamed, "Level 2/plan.pdf > Level 1/plan.pdf"]
}

test "a folder has no backup" {
  var site = building()
  site.move("Level 1", "Archive/Level 1.bak")
  site.add("Archive/Level 1/")
  expect moves_between(building(), site) == ["Level 1 > Archive/Level 1.bak"]
}
