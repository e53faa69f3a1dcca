import random
import ./histories { Change, History, Means, crowded, site_after }
import ./sites { Item, Site, building, moves_between, name_of }
import ./witness { Witness }

test "a folder that moved whole is one move, whatever was done in it since" {
  before = Site { ..building(), has_birth_times: each(true, false) }
  var site = copy before
  site.move("Level 3", "Level 2/Level 3")
  site.add("Level 2/Level 3/plan.pdf")
  site.add("Level 2/Level 3/Photos/slab.jpg")
  site.remove("Level 2/Level 3/Electrical/panel.dwg")
  if each(false, true) { site.add("Level 3/plan.pdf") }
  expect moves_between(before, site) == ["Level 3 > Level 2/Level 3"]
}

test "a drag out of a dragged folder is a move of its own" {
  var site = building()
  site.move("Level 3", "Level 2/Level 3")
  site.move("Level 2/Level 3/Electrical", "Level 1/Electrical")
  expect moves_between(building(), site)
    == ["Level 3 > Level 2/Level 3", "Level 3/Electrical > Level 1/Electrical"]
}

test "saving, adding, deleting and renaming aren't moves" {
  before = Site { ..building(), has_birth_times: each(true, false) }
  var site = copy before
  site.add("Level 1/plan.pdf")
  site.add("Level 4/plan.pdf")
  site.remove("Level 2")
  site.move("Level 3", "Third floor")
  site.item("Third floor").modified += 100
  expect moves_between(before, site) == []
}

test "what someone carried back to a recreated folder is at home" {
  var site = building()
  site.move("Level 3", "Level 2/Level 3")
  site.add("Level 3/")
  site.move("Level 2/Level 3/plan.pdf", "Level 3/plan.pdf")
  expect moves_between(building(), site) == ["Level 3 > Level 2/Level 3"]
}

test "a new file that reuses an inode number isn't the deleted one" {
  (has_birth_times, path) = each((true, "Archive/plan.pdf"), (false, "Archive/other.pdf"))
  before = Site { ..building(), has_birth_times }
  var site = copy before
  site.remove("Level 1/plan.pdf")
  site.add(path)
  site.item(path).inode = before.item("Level 1/plan.pdf").inode
  expect moves_between(before, site) == []
}

test "a new hard link isn't a move" {
  var site = building()
  site.items["Archive/plan.pdf"] = site.item("Level 1/plan.pdf")
  expect moves_between(building(), site) == []
}

test "a file that has its old path in the folder that replaced its own hasn't moved" {
  var site = building()
  site.move("Level 1/plan.pdf", "Archive/plan.pdf")
  site.remove("Level 1")
  site.move("Archive", "Level 1")
  expect moves_between(building(), site) == []
}

fn check_moves(history: [Change]) {
  (yesterday, today) = (crowded(), site_after(history))
  seen = Witness(yesterday, today, Comparison(yesterday.tree(), today.tree()))
  expect moves_between(yesterday, today) == seen.trips().map(trip => "{trip.from} > {trip.to}")
}

test "the moves are those that the history made" (history: History) { check_moves(history) }

test "the moves are those that a long history has made, at each point in it" (seed: u64) {
  var rng = random.new(seed)
  history = histories.draw(edit rng, 20, Means.all)
  for length in 1..=history.size { check_moves(history[..length]) }
}

test "a file that has its old path has moved, if its own folder is still somewhere" {
  var site = building()
  site.move("Level 1/plan.pdf", "Archive/plan.pdf")
  site.move("Level 1", "First floor")
  site.move("Archive", "Level 1")
  expect moves_between(building(), site) == ["Level 1/plan.pdf > Level 1/plan.pdf"]
}

test "a new folder that has a dragged file's name isn't its recreation" {
  var site = building()
  site.move("Level 1/plan.pdf", "Archive/plan.pdf")
  site.add("Level 1/plan.pdf/")
  expect Comparison(building().tree(), site.tree()).recreated.is_empty()
}

test "a dragged folder is found though it can no longer be opened" {
  var site = building()
  site.move("Level 3", "Level 2/Level 3")
  site.deny("Level 2/Level 3")
  if each(false, true) { site.add("Level 3/") }
  expect moves_between(building(), site) == ["Level 3 > Level 2/Level 3"]
}

test "any entry is known for itself, whichever day it couldn't be opened" (history: History) {
  today = site_after(history)
  for path, item in today.items {
    old_path = crowded().paths().first_where(other => crowded().item(other) == item) else continue
    var before = crowded(), after = copy today
    before.deny(old_path)
    after.deny(path)
    for (was, now) in [(before, today), (crowded(), after)] {
      compared = Comparison(was.tree(), now.tree())
      original = was.paths().find(old_path) else panic("no such path")
      if compared.backups.get(original) is some(backup) {
        expect backup == now.paths().find(path) and name_of(path) != name_of(old_path)
      } else {
        expect compared.pairs.current[original] == now.paths().find(path)
        expect compared.survives[original]
      }
    }
  }
}

test "a dragged file that has a second link is found, though it was edited or recreated" {
  var before = building()
  before.items["Archive/issued.pdf"] = before.item("Level 1/plan.pdf")
  var site = copy before
  site.move("Level 1/plan.pdf", "plan.pdf")
  if each(false, true) {
    site.add("Level 1/plan.pdf")
  } else {
    for link in ["plan.pdf", "Archive/issued.pdf"] { site.item(link).size += 1 }
  }

  expect moves_between(before, site) == ["Level 1/plan.pdf > plan.pdf"]
}

test "a second link to every file changes none of a history's moves" (seed: u64) {
  var rng = random.new(seed)
  var yesterday = crowded(), today = site_after(histories.draw(edit rng, 8, Means.all))
  expected = moves_between(yesterday, today)
  for _, item in crowded().items {
    if item.is_folder { continue }
    yesterday.items["link {item.inode}"] = item
    today.items["link {item.inode}"] = item
  }

  expect moves_between(yesterday, today) == expected
}

test "a history of drags has the same moves on a disk without birth times" (picks: List<(u8, u8)>) {
  today = site_after(picks.map(((entry, folder)) => Change.drag(entry, folder, :rename)))
  expected = moves_between(crowded(), today)

  // A folder that has moved and yet has its old path looks like a recreation with a reused inode.
  if expected.any(move => move.cut_text(" > ") is (from, some(to)) and from == to) { return }

  // A drag changes the times of its folders.
  var site = Site { ..today, has_birth_times: false }
  for path in site.paths() {
    if site.item(path).is_folder { site.item(path).modified += 100 }
  }

  expect moves_between(Site { ..crowded(), has_birth_times: false }, site) == expected
}

test "replacing links where they stand changes no move, whichever inode numbers they get" (
  picks: List<(u8, u8)>,
  shift: u8,
  keeps_time: Bool,
) {
  var yesterday = crowded()
  var today = site_after(picks.map(((entry, folder)) => Change.drag(entry, folder, :rename)))
  for _, edit item in yesterday.items { item.is_special = not item.is_folder }
  for _, edit item in today.items { item.is_special = not item.is_folder }
  expected = moves_between(yesterday, today)

  standing = today.paths().filter(
    path => today.item(path).is_special and not expected.any(move => move.ends_with("> {path}"))
  )
  removed = standing.map(path => copy today.item(path))
  for at, path in standing {
    earlier = removed[(at + Int(shift)) % removed.size]
    today.item(path) = if keeps_time {
      Item { ..earlier, size: 100 }
    } else {
      Item { ..earlier, modified: 100 }
    }
  }

  expect moves_between(yesterday, today) == expected
}

test "a dragged pipe is still found once it has been written to" {
  var before = building()
  before.add("Level 1/pipe")
  before.item("Level 1/pipe").is_special = true
  before.item("Level 1/pipe").size = 0
  var site = copy before
  site.move("Level 1/pipe", "Archive/pipe")
  site.item("Archive/pipe").modified += 100
  expect moves_between(before, site) == ["Level 1/pipe > Archive/pipe"]
}
