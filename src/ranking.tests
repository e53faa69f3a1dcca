import random
import ./sites { Site, folder_of, name_of, site_of }

fn tower() -> Site {
  site_of([
    "Archive/",
    "Basement/",
    "Level 1/",
    "Level 8/Electrical/",
    "Level 9/Photos/",
    "Level 10/",
    "Level 9 notes.txt",
    "Old Mill/Doors/",
    "Old Mill/Walls/",
    "Roof/",
    "agenda.txt",
  ])
}

fn ranked(site: Site) -> List<Ranked> {
  compared = Comparison(tower().tree(), site.tree())
  rank(compared, drags.find(compared))
}

fn judged(from: Str, to: Str) -> Text {
  var site = tower()
  site.add("Handover/")
  site.move(from, to)
  [only] = ranked(site) else panic("one move is one drag")
  "{only.verdict()}: {only.clues.map(clue => clue.name).join(" ")}"
}

test judged {
  "Level 9", "Level 10/Level 9"                     => "likely accidental: adjacent series"
  "Level 10", "Level 1/Level 10"                    => "likely accidental: same_list series"
  "Old Mill/Doors", "Old Mill/Walls/Doors"          => "likely accidental: adjacent"
  "agenda.txt", "Roof/agenda.txt"                   => "likely accidental: adjacent"
  "Level 9 notes.txt", "Level 10/Level 9 notes.txt" => "likely accidental: adjacent"
  "Level 9", "Level 8/Electrical/Level 9"           => "unclear: below_adjacent"
  "Level 9", "Roof/Level 9"                         => "unclear: same_list"
  "Level 9/Photos", "Photos"                        => "unclear: one_level_up"
  "Level 9/Photos", "Roof/Photos"                   => "unclear: "
  "Basement", "Archive/Basement"                    => "unclear: adjacent filed_away"
  "Level 9", "Archive/Level 9"                      => "likely deliberate: same_list filed_away"
  "Level 9", "Handover/Level 9"                     => "likely deliberate: new_folder"
  "Level 9", "Roof/Plant room"                      => "likely deliberate: same_list renamed"
}

test "the most suspicious drag comes first" {
  var site = tower()
  site.move("Level 1", "Archive/Level 1")
  site.move("Level 8", "Roof/Level 8")
  site.add("Level 8/")
  site.move("Level 9", "Level 10/Level 9")
  site.move("agenda.txt", "Roof/agenda.txt")
  site.move("Level 9 notes.txt", "Roof/Level 9 notes.txt")
  expect ranked(site).map(each => each.clues.map(clue => clue.name).join(" "))
    == ["adjacent series", "recreated same_list", "adjacent several", "same_list filed_away"]
}

fn clues_of(before: Site, after: Site, path: Str) -> List<Clue> {
  compared = Comparison(before.tree(), after.tree())
  found = rank(compared, drags.find(compared))
    .first_where(each => compared.was.path(each.drag[0].original) == path)
  (found else panic("it was dragged")).clues
}

test "a new folder of an entry's series and list is judged as if it were old, and no other is" (
  seed: u64,
) {
  var rng = random.new(seed)
  var unused: List<Text> = [
    "Level 1", "Level 02", "Level 2", "level 2", "Level 2 notes", "Level 3", "Level 9", "Level 10",
    "Annex", "Roof", "Zone 1",
  ]
  rng.shuffle(edit unused)

  // Some are files, which a browser may list after the folders.
  var before = site_of(["Yard/"])
  for name in unused[3..5 + rng.below(7)] { before.add("Tower/{name}{["", "/"][rng.below(2)]}") }
  (first, second) = ("Tower/{unused[3]}", "Tower/{unused[4]}")

  // The other new folders, and a drag into one of them, mustn't make a difference.
  var site = copy before
  for name in unused[..2] { site.add("Tower/{name}/") }
  site.move(second, "Tower/{unused[0]}/{unused[4]}")
  target = "{["Tower", "Tower", "Yard", "Tower/{unused[1]}"][rng.below(4)]}/{unused[2]}"
  site.add("{target}/")
  site.move(first, "{target}/{unused[3]}")

  clues = clues_of(before, site, first)
  is_floor = [first, target].all(
    path => name_of(path).lower_ascii().trim_prefix("level ").to_int() is not none
  )
  if is_floor and folder_of(target) == "Tower" {
    before.items[target] = site.item(target)
    expect clues == clues_of(before, site, first) and not clues.has(:new_folder)
  } else {
    expect clues.filter(clue => clue is not :series) == [:new_folder]
  }
}
