import ./drags { UnknownCode, approve, code }
import ./sites { Site, building }

test "a code doesn't approve another entry that has taken the same name and place" {
  (has_birth_times, reuses_inode) = each((true, false), (false, false), (true, true))
  (from, to) = each(("Level 3", "Archive/Level 3"), ("Level 1/plan.pdf", "Archive/plan.pdf"))
  before = Site { ..building(), has_birth_times }
  var site = copy before
  site.move(from, to)
  reported = Comparison(before.tree(), site.tree())
  given = code(reported, reported.moves())

  site.replace_with_copy(to, keeps_times: true)
  if reuses_inode { site.item(to).inode = before.item(from).inode }
  compared = by_codes(Comparison(before.tree(), site.tree()), [given])
  expect compared.moves() == reported.moves()
  expect approve(compared, [given]) fails UnknownCode { .. }
}

// Returns the code that Level 3 would have if it were this folder.
fn code_at(site: Site, path: Str) -> Text {
  original = building().paths().find("Level 3") else panic("no such path")
  entry = site.paths().find(path) else panic("no such path")
  code(Comparison(building().tree(), site.tree()), [Move { original, entry }])
}

test "a code doesn't approve a namesake that happens to have its second half" {
  (dragged, namesake) = ("Level 2/Level 3", "Archive/Level 3")
  var site = building()
  site.move("Level 3", dragged)
  site.replace_with_copy(dragged, keeps_times: true)
  site.add("{namesake}/")

  // That half is short, so a few thousand inode numbers for each are enough to find a match.
  var inodes = Map<Text, Int>()
  for inode in 100..4000 {
    site.item(dragged).inode = inode
    inodes[code_at(site, dragged)] = inode
  }

  while not inodes.has(code_at(site, namesake)) { site.item(namesake).inode += 1 }
  given = code_at(site, namesake)
  site.item(dragged).inode = inodes.get(given) else panic("the loop ends at a match")

  compared = by_codes(Comparison(building().tree(), site.tree()), [given])
  expect approve(compared, [given]).moves().map(move => compared.now.path(move.entry)) == [dragged]
}
