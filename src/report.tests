import ./histories { History, crowded, site_after }
import ./recall
import ./sites { building, folder_of, is_within, site_of }
import ./witness { Witness }

test "a long drag lists its first files, or all of them on request" {
  before = site_of(["in/1", "in/2", "in/3", "in/4", "in/5", "in/6", "in/7"])
  var site = copy before
  for number in 1..=6 { site.move("in/{number}", "{number}") }
  site.move("in/7", "seven")
  compared = Comparison(before.tree(), site.tree())

  short = of_drags(compared, shows_all: false)
  expect short.contains("  7 files from \"in\" into the top folder\n")
  expect short.contains("  \"5\"\n    and 2 more, which --all lists\n")
  expect of_drags(compared, shows_all: true).contains("  \"7\", now \"seven\"\n")
}

test "a name can't forge a line of the report" {
  var site = building()
  site.move("Level 1/plan.pdf", "x\nforged")
  expect of_drags(Comparison(building().tree(), site.tree()), shows_all: false)
    .contains("  file \"Level 1/plan.pdf\" -> \"x\u{fffd}forged\"\n")
}

test "a report says when a drag was only recognized as a copy" {
  var site = building()
  site.move("Level 3", "Level 2/Level 3")
  is_copy = each(false, true)
  if is_copy { site.replace_with_copy("Level 2/Level 3", keeps_times: true) }
  expect of_drags(Comparison(building().tree(), site.tree()), shows_all: false).contains("? a copy")
    == is_copy
}

test "a drag of several files says each way in which one was guessed at" {
  var site = building()
  for name in ["lights.dwg", "panel.dwg"] { site.move("Level 3/Electrical/{name}", name) }
  site.save_with_backup("panel.dwg", "panel.bak")
  has_copy = each(false, true)
  if has_copy { site.replace_with_copy("lights.dwg", keeps_times: true) }
  text = of_drags(Comparison(building().tree(), site.tree()), shows_all: false)
  expect text.contains("2 files from") and text.contains("? saved anew")
  expect text.contains("? a copy") == has_copy
}

test "what was added or deleted is counted, and what was dragged or saved isn't" {
  var site = building()
  site.move("Level 3", "Level 2/Level 3")
  site.add("Level 2/Level 3/plan.pdf")
  expect of_other_changes(Comparison(building().tree(), site.tree())) == ""

  site.remove("Level 1")
  site.add("Roof/Photos/leak.jpg")
  expect of_other_changes(Comparison(building().tree(), site.tree()))
    == "\nOther changes: 3 entries new, 2 gone.\n"
}

test "the report has one code for each drag of a history, which approves just that" (
  history: History,
) {
  (yesterday, today) = (crowded(), site_after(history))
  compared = Comparison(yesterday.tree(), today.tree())
  gestures = Witness(yesterday, today, compared).trips().group_by(trip => {
    if today.item(trip.to).is_folder {
      "{trip.from}"
    } else {
      "{folder_of(trip.from)} > {folder_of(trip.to)}"
    }
  })

  report = of_drags(compared, shows_all: true)
  approved = report.split_text("\n\n").list()[1..].map(part => {
    codes: List<Text> = [part.cut(' ').0]
    recalled = recall.by_codes(compared, codes)
    drags.approve(recalled, codes).moves().map(move => recalled.now.path(move.entry))
  })

  expect approved.sorted() == gestures.map((_, trips) => trips.map(trip => trip.to)).sorted()
}

test "only the very entry is said to be back, and another's lost files are counted" (
  history: History,
) {
  (yesterday, today) = (crowded(), site_after(history))
  compared = Comparison(yesterday.tree(), today.tree())
  seen = Witness(yesterday, today, compared)
  for original, old_path in yesterday.paths() {
    if old_path == "" or not compared.is_in_place(original) { continue }
    path = seen.new_path(old_path) else panic("what's in place exists")
    is_same = today.item(path).inode == yesterday.item(old_path).inode
    lost = yesterday.items.count(
      (inner, item) => is_within(inner, old_path)
        and not item.is_folder
        and seen.new_path(inner) is none
    )

    said = of_in_place(compared, original)
    expect said.contains("is already back") == is_same
    expect said.contains("has lost {lost} file") == (not is_same and lost > 0)
  }
}

fn entries_at(tree: Tree, paths: [Text]) -> Set<Size> {
  Set.of(paths.filter_map(path => {
    var at = 0
    for name in path.split('/') { at = try tree.child(at, name) }
    some(at)
  }))
}

test "open files are named in byte order, and a name can't forge a line" {
  var site = building()
  site.move("Level 3", "Level 2/Level 3")

  // As text, a byte that isn't UTF-8 would come after every letter.
  odd = system.decode_file_name([0xb0])
  names: List<Text> = ["é", odd, "x\nforged", "a/b", "a b"]
  paths: List<Text> = names.map(name => "Level 2/Level 3/{name}")
  for path in paths { site.add(path) }
  compared = Comparison(building().tree(), site.tree())
  expect of_drags(compared, shows_all: false, being_written: entries_at(compared.now, paths))
    == of_drags(compared, shows_all: false)
      + ["a b", "a/b", "x\u{fffd}forged", "\u{fffd}", "é"]
        .map(name => "  ! open for writing: \"Level 2/Level 3/{name}\"\n")
        .join("")
}

test "each section of a history's report only gains the open files that its drag holds" (
  history: History,
  closed: List<u8>,
  shows_all: Bool,
) {
  today = site_after(history)
  compared = Comparison(crowded().tree(), today.tree())
  paths = today.paths()
  open = paths.filter(path => closed.all(pick => paths[Int(pick) % paths.size] != path))

  parts = of_drags(compared, shows_all).trim_suffix("\n").split_text("\n\n").list()
  var expected = "{parts[0]}\n"
  for part in parts[1..] {
    codes: List<Text> = [part.cut(' ').0]
    tops = drags.approve(compared, codes).moves().map(move => compared.now.path(move.entry))
    held =
      open.filter(path => not today.item(path).is_folder and tops.any(top => is_within(path, top)))

    expected.add("\n{part}\n")
    for at, path in held {
      if at < 5 or shows_all { expected.add("  ! open for writing: \"{path}\"\n") }
    }

    if held.size > 5 and not shows_all {
      expected.add("  ! and {held.size - 5} more, which --all lists\n")
    }
  }

  expect of_drags(compared, shows_all, entries_at(compared.now, open)) == expected
}
