import random
import ./histories { Means, crowded, site_after }
import ./sites { Site, building }

fn codes(site: Site) -> List<Text> {
  compared = Comparison(building().tree(), site.tree())
  find(compared).map(drag => code(compared, drag))
}

test "files that went the same way are one drag, and each folder is its own" {
  var site = building()
  site.move("Level 1", "Archive/Level 1")
  site.move("Level 2", "Archive/Level 2")
  site.move("Level 3/Electrical/lights.dwg", "Archive/lights.dwg")
  site.move("Level 3/Electrical/panel.dwg", "Archive/panel.dwg")
  site.move("Level 3/plan.pdf", "Archive/plan.pdf")
  expect find(Comparison(building().tree(), site.tree())).map(drag => drag.size) == [1, 1, 2, 1]
}

test "a code lasts through new work and other drags, until its entry moves again" {
  var site = building()
  site.move("Level 3", "Level 2/Level 3")
  first = codes(site)[0]
  site.add("Level 2/Level 3/new.pdf")
  site.add("Level 3/")
  site.move("Level 2", "Level 1/Level 2")
  expect codes(site).has(first)

  site.move("Level 1/Level 2/Level 3", each("Archive/Level 3", "Level 1/Level 2/Third"))
  expect not codes(site).has(first)
}

test "a code approves its whole drag, or one of its files, and nothing else" {
  var site = building()
  site.move("Level 1", "Archive/Level 1")
  for name in ["lights.dwg", "panel.dwg"] { site.move("Level 3/Electrical/{name}", name) }
  compared = Comparison(building().tree(), site.tree())
  files = find(compared)[1]
  (both, second) = (code(compared, files), code(compared, files[1..]))

  expect approve(compared, [second, second]) == Approval { drags: [[files[1]]], in_place: [] }
  expect approve(compared, [both]) == Approval { drags: [files], in_place: [] }
  expect approve(compared, [both, second]).moves() == files
  expect approve(compared, [both, each("", "1", second[..8])]) fails UnknownCode { .. }
}

test "the code of an entry that's back is accepted, but not that of one that was deleted" {
  (from, to) = each(("Level 3", "Archive/Level 3"), ("Level 1/plan.pdf", "Archive/plan.pdf"))
  var site = building()
  site.move(from, to)
  given = codes(site)

  back = Comparison(building().tree(), building().tree())
  approval = approve(back, given)
  expect approval.drags == [] and approval.in_place.map(at => back.was.path(at)) == [from]

  site.remove(to)
  expect approve(Comparison(building().tree(), site.tree()), given) fails UnknownCode { .. }
}

test "a code never approves other files than the ones that it was given for" {
  var one = building()
  one.move("Level 3/Electrical/lights.dwg", "lights.dwg")
  var two = copy one
  two.move("Level 3/Electrical/panel.dwg", "panel.dwg")
  expect approve(Comparison(building().tree(), one.tree()), codes(two)) fails UnknownCode { .. }

  // A lone file's code is also its own, so it goes on approving that file, and no other.
  compared = Comparison(building().tree(), two.tree())
  expect approve(compared, codes(one)).moves().map(move => compared.now.path(move.entry))
    == ["lights.dwg"]
}

test "with any day's inventory, a code only stands for the entry that it was given for" (
  seed: u64,
) {
  var rng = random.new(seed)
  history = histories.draw(edit rng, 6, Means.all)
  reported = Comparison(crowded().tree(), site_after(history).tree())
  for day in 1..=history.size {
    compared = Comparison(site_after(history[..day]).tree(), reported.now)
    for move in reported.moves() {
      approval = approve(compared, [code(reported, [move])]) catch _ { continue }
      originals = approval.in_place + approval.moves().map(approved => approved.original)
      expect originals.map(original => compared.was.entries[original].identity)
        == [reported.was.entries[move.original].identity]
    }
  }
}
