import ./sites { Site, site_of }

fn tower() -> Site {
  site_of([
    "Archive/",
    "Basement/",
    "Level 1/",
    "Level 8/Electrical/",
    "Level 9/Photos/",
    "Level 10/",
    "Level 9 notes.txt",
    "Old Mill/Doors/",
    "Old Mill/Walls/",
    "Roof/",
    "agenda.txt",
  ])
}

fn ranked(site: Site) -> List<Ranked> {
  compared = Comparison(tower().tree(), site.tree())
  rank(compared, drags.find(compared))
}

fn judged(from: Str, to: Str) -> Text {
  var site = tower()
  site.add("Handover/")
  site.move(from, to)
  [only] = ranked(site) else panic("one move is one drag")
  "{only.verdict()}: {only.clues.map(clue => clue.name).join(" ")}"
}

test judged {
  "Level 9", "Level 10/Level 9"                     => "likely accidental: adjacent series"
  "Level 10", "Level 1/Level 10"                    => "likely accidental: same_list series"
  "Old Mill/Doors", "Old Mill/Walls/Doors"          => "likely accidental: adjacent"
  "agenda.txt", "Roof/agenda.txt"                   => "likely accidental: adjacent"
  "Level 9 notes.txt", "Level 10/Level 9 notes.txt" => "likely accidental: adjacent"
  "Level 9", "Level 8/Electrical/Level 9"           => "unclear: below_adjacent"
  "Level 9", "Roof/Level 9"                         => "unclear: same_list"
  "Level 9/Photos", "Photos"                        => "unclear: one_level_up"
  "Level 9/Photos", "Roof/Photos"                   => "unclear: "
  "Basement", "Archive/Basement"                    => "unclear: adjacent filed_away"
  "Level 9", "Archive/Level 9"                      => "likely deliberate: same_list filed_away"
  "Level 9", "Handover/Level 9"                     => "likely deliberate: new_folder"
  "Level 9", "Roof/Plant room"                      => "likely deliberate: same_list renamed"
}

test "the most suspicious drag comes first" {
  var site = tower()
  site.move("Level 1", "Archive/Level 1")
  site.move("Level 8", "Roof/Level 8")
  site.add("Level 8/")
  site.move("Level 9", "Level 10/Level 9")
  site.move("agenda.txt", "Roof/agenda.txt")
  site.move("Level 9 notes.txt", "Roof/Level 9 notes.txt")
  expect ranked(site).map(each => each.clues.map(clue => clue.name).join(" "))
    == ["adjacent series", "recreated same_list", "adjacent several", "same_list filed_away"]
}
