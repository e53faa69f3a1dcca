// The tests that run whole commands are in src/scenes, by subject.
import file_details
import io
import tasks
import server/scenarios { CommandResult, check_all_or_nothing, read_file, run_command, write_file }
import ./sites { Site, site_of }
import ./scenes/helpers {
  after_a_drag, codes, drag_floor, expect_no_drags, files_in, first_code, floor_files, routes,
  save_in, site_files, undo_command, undo_first, whole_report, with_floors, with_one_drawing,
  with_site,
}
import ./scenes/sweeps { run_failing_at_each_change }

// Runs a scene on a machine that has undrag installed, and these files.
pub fn with_program(files: [(Str, [u8])], scene: fn()) {
  scenarios.run(main, autostart: false, files: files, scene)
}

test "an inventory counts every entry, and follows no link" with scenarios {
  with_site(() => {
    file_details.make_symlink("Level 3", "site/latest")
    expect run_command("inventory site monday") == CommandResult { stdout: "Recorded 9 entries.\n" }
  })
}

test "an inventory never replaces a file" with scenarios {
  with_site(() => {
    write_file("monday", "precious")
    expect run_command("inventory site monday")
      == CommandResult { exit_code: 1, stderr: "undrag: \"monday\": it already exists\n" }
    expect read_file("monday") == "precious"
  })
}

test "a folder that can't be read is named, and the rest is recorded" with scenarios {
  with_site(() => {
    file_details.chmod("site/Level 3", 0)
    expect run_command("inventory site monday") == CommandResult {
      exit_code: 3,
      stdout: "Recorded 5 entries.\n",
      stderr: "undrag: left out \"site/Level 3\": access is denied\n",
    }
  })
}

test "whatever fails, an inventory is saved whole or not at all" with scenarios {
  with_site(() => check_all_or_nothing("inventory site monday"))
}

test "a report lists a dragged folder once" with scenarios {
  after_a_drag(() => {
    lines = run_command("report site monday").stdout.lines().map(line => Text(line))
    expect lines[0] == "1 drag since the inventory."
    expect lines[3] == `  folder "Level 3" -> "Level 2/Level 3" (2 files)`
    expect lines[2].ends_with("  likely accidental")
    expect lines[4] == "  + dropped into the folder listed next to it"
  })
}

test "a file that isn't an inventory is refused" with scenarios {
  with_site(() => {
    expect run_command("report site 'site/Level 1/plan.pdf'") == CommandResult {
      exit_code: 1,
      stderr: "undrag: the inventory is damaged, or isn't an inventory\n",
    }
  })
}

test "a copied file goes back though it was recreated after the report" with scenarios {
  with_site(() => {
    expect run_command("inventory site monday").exit_code == 0
    top = io.Folder.open_to_edit("site")
    modified = file_details.metadata_of(top.open("Level 1/plan.pdf")).modified
    top.save("plan.pdf", "one")
    file_details.set_metadata(top, "plan.pdf", modified: modified)
    top.remove("Level 1/plan.pdf")
    code = first_code()

    top.save("Level 1/plan.pdf", "redrawn")
    expect run_command("undo site monday {code}")
      == CommandResult { stdout: "moved \"plan.pdf\" -> \"Level 1/plan (put back).pdf\"\n" }
  })
}

test "a copied folder that had only stepped aside goes back when the undo is run again"
    with scenarios {
  with_site(() => {
    write_file("site/Level 3/Photos/Photos/slab.jpg", "slab")
    expect run_command("inventory site monday").exit_code == 0
    write_file("site/Level 2/Level 3/plan.pdf", "three")
    write_file("site/Level 2/Level 3/Electrical/panel.dwg", "panel")
    write_file("site/Level 2/Level 3/Photos/slab.jpg", "slab")
    io.remove_tree("site/Level 3")
    command = undo_command([codes()[1]])
    expect run_command("{command} --dry-run").stdout.lines()[0]
      == `would move "Level 2/Level 3/Photos" -> "Level 2/Level 3/Photos (put back)"`

    io.rename("site/Level 2/Level 3/Photos", "site/Level 2/Level 3/Photos (put back)")
    expect run_command(command).exit_code == 0
    expect read_file("site/Level 2/Level 3/Photos/Photos/slab.jpg") == "slab"
  })
}

test "a drawing that was dragged and saved anew goes back, and its backup stays" with scenarios {
  with_one_drawing(() => {
    backup = each("plan.bak", "plan.dwg.bak", "plan.dwg~")
    io.rename("site/Level 3/plan.dwg", "site/Level 3/Photos/{backup}")
    io.save("site/Level 3/Photos/plan.dwg", "BB")
    expect whole_report() == """
      1 drag since the inventory.

      CODE  likely accidental
        file "Level 3/plan.dwg" -> "Level 3/Photos/plan.dwg"
        ? saved anew, recognized by its backup
        + dropped into the folder listed next to it

      Other changes: 1 entry new, 0 gone.

      """
    expect run_command(undo_first()).exit_code == 0
    expect site_files() == ["Level 3/Photos/{backup}=A", "Level 3/plan.dwg=BB"]
    expect run_command("report site monday").stdout.starts_with("No drags")
  })
}

test "a drawing that was saved anew goes back beside one that was redrawn" with scenarios {
  with_one_drawing(() => {
    io.rename("site/Level 3/plan.dwg", "site/Level 3/Photos/plan.bak")
    io.save("site/Level 3/Photos/plan.dwg", "BB")
    io.save("site/Level 3/plan.dwg", "CCC")
    expect whole_report().contains(`file "Level 3/plan.dwg" -> "Level 3/Photos/plan.dwg"`)
    expect run_command(undo_first()).exit_code == 0
    expect site_files()
      == ["Level 3/Photos/plan.bak=A", "Level 3/plan (put back).dwg=BB", "Level 3/plan.dwg=CCC"]
    expect run_command("report site monday").stdout.starts_with("No drags")
  })
}

test "a file with a backup's name and no successor was only renamed" with scenarios {
  with_one_drawing(() => {
    io.rename("site/Level 3/plan.dwg", "site/Level 3/Photos/plan.bak")
    expect whole_report().starts_with("1 drag ") and whole_report().ends_with("- also renamed\n")
    expect run_command(undo_first()).exit_code == 0
    expect site_files() == ["Level 3/plan.dwg=A"]
  })
}

const other_trees: [(Str, [u8])] = [
  ("site/Level 1/a.pdf", "a"),
  ("site/Level 1/b.pdf", "bb"),
  ("site/Level 2/c.pdf", "ccc"),
  ("site/Level 2/d.pdf", "dddd"),
  ("restored/Level 1/a.pdf", "a"),
  ("restored/Level 1/b.pdf", "bb"),
  ("restored/Level 2/c.pdf", "ccc"),
  ("restored/Level 2/d.pdf", "dddd"),
  ("half/Level 1/a.pdf", "a"),
  ("half/Level 1/b.pdf", "bb"),
  ("other/Level 1/a.pdf", "a"),
  ("other/Level 1/x.pdf", "xxxxx"),
  ("other/Level 2/y.pdf", "yyyyyy"),
]

fn refusal_of_another_tree() -> CommandResult {
  CommandResult { exit_code: 1, stderr: "undrag: the inventory seems to be of another tree\n" }
}

test "another site and an empty folder are refused, but a restored backup isn't" with scenarios {
  with_program(other_trees, () => {
    io.make_folders("empty")
    expect run_command("inventory site inv") == CommandResult { stdout: "Recorded 6 entries.\n" }
    for wrong in ["other", "empty"] {
      expect run_command("report {wrong} inv") == refusal_of_another_tree()
      expect run_command("undo {wrong} inv 00000000-000000") == refusal_of_another_tree()
    }

    expect run_command("report restored inv")
      == CommandResult { stdout: "No drags since the inventory.\n" }
    expect run_command("report half inv") == CommandResult {
      stdout: "No drags since the inventory.\n\nOther changes: 0 entries new, 3 gone.\n",
    }
  })
}

const lookalike_trees: [(Str, [u8])] = [
  ("site/Issued/keep.txt", "KKKKKK"),
  ("site/Level 2/d.pdf", "DDDD"),
  ("site/Level 3/a.pdf", "A"),
  ("site/Level 3/b.pdf", "BB"),
  ("template/Issued/keep.txt", "another site's note"),
  ("template/Level 2/d.pdf", "another d"),
  ("template/Level 3/a.pdf", "another a."),
  ("template/Level 3/b.pdf", "another b.."),
  ("saved/Issued/keep.txt", "KKKKKK"),
  ("saved/Level 2/d.pdf", "DDDD"),
  ("saved/Level 3/a.bak", "A"),
  ("saved/Level 3/a.pdf", "A revised"),
  ("saved/Level 3/b.pdf", "BB"),
  ("renamed/Issued/keep.txt", "KKKKKK"),
  ("renamed/Level 2/d.pdf", "DDDD"),
  ("renamed/Level 3/a rev B.pdf", "A"),
  ("renamed/Level 3/b.pdf", "BB"),
  ("redrawn/Issued/keep.txt", "KKKKKK"),
  ("redrawn/Level 2/d.pdf", "DDDD"),
  ("redrawn/Level 2/Level 3/a.pdf", "A redrawn"),
  ("redrawn/Level 2/Level 3/b.pdf", "BB redrawn"),
]

// The scene begins after an inventory of the site.
fn with_lookalikes(scene: fn()) {
  with_program(lookalike_trees, () => {
    expect run_command("inventory site inv") == CommandResult { stdout: "Recorded 7 entries.\n" }
    scene()
  })
}

test "a command that's given the wrong file, or no code, leaves the inventory as it was"
    with scenarios {
  with_lookalikes(() => {
    before = io.read("inv")
    (command, exit_code, word) = each(
      ("inventory saved inv", 1, "exists"),
      ("report site site/Issued/keep.txt", 1, "damaged"),
      ("undo site inv", 2, "CODES"),
    )

    refused = run_command(command)
    expect refused.exit_code == exit_code and refused.stdout == ""
    expect refused.stderr.contains(word) and io.read("inv") == before
  })
}

test "a template, a backup, a rename and a namesake make up no drag in a restored tree"
    with scenarios {
  with_lookalikes(() => {
    (top, changes) = each(
      ("template", ""),
      ("saved", "\nOther changes: 1 entry new, 0 gone.\n"),
      ("renamed", "\nOther changes: 1 entry new, 1 gone.\n"),
      ("redrawn", "\nOther changes: 3 entries new, 3 gone.\n"),
    )

    expect run_command("report {top} inv")
      == CommandResult { stdout: "No drags since the inventory.\n{changes}" }
  })
}

test "the inventoried folder isn't refused, however much it has lost" with scenarios {
  with_one_drawing(() => {
    for floor in 1..=3 { io.remove_tree("site/Level {floor}") }
    expect run_command("report site monday") == CommandResult {
      stdout: "No drags since the inventory.\n\nOther changes: 0 entries new, 5 gone.\n",
    }
  })
}

test "a tree is refused just if it has another top, and has fewer than half of the files" {
  (total, has_birth_times) = (each(0..=5), each(true, false))
  (kept, top) = (each(0..=total), each("same", "new", "new, with the old inode number"))
  var before = Site { ..site_of(["Archive/", "Level 1/", "Level 2/"]), has_birth_times }
  for sheet in 0..total { before.add("Level 1/{sheet}.pdf") }

  // Neither folders nor new files count, and a file that was dragged does.
  var site = copy before
  for sheet in kept..total { site.remove("Level 1/{sheet}.pdf") }
  for sheet in 0..each(0, 9) { site.add("Level 2/new {sheet}.pdf") }
  if each(false, true) { site.move("Level 1", "Archive/Level 1") }
  if each(false, true) {
    for folder in ["Archive", "Level 1"] { site.replace_with_copy(folder, keeps_times: true) }
  }

  if top != "same" { site.create("", is_folder: true) }
  if top.contains("old inode") { site.item("").inode = before.item("").inode }

  is_another_top = top == "new" or (top != "same" and has_birth_times)
  refusal = {
    _ = compare(before.tree(), site.tree())
    ""
  } catch e {
    "{e}"
  }

  expect (refusal == "the inventory seems to be of another tree")
    == (is_another_top and kept < total - kept)
}

test "a good code is refused in another tree, and nothing changes there" with scenarios {
  with_site(() => {
    expect run_command("inventory site monday").exit_code == 0
    io.rename("site/Level 1", "site/Level 2/Level 1")
    code = first_code()
    io.rename("site", "former")
    io.make_folders("site/Level 2")
    io.rename("former/Level 2/Level 1", "site/Level 2/Level 1")
    expect run_command("undo site monday {code}{each("", " --dry-run")}")
      == refusal_of_another_tree()
    expect site_files() == ["Level 2/Level 1/plan.pdf=one"]
  })
}

test "a slip into today's new floor is likely accidental, but not one into any new folder"
    with scenarios {
  with_one_drawing(() => {
    series = "  + put inside another of its numbered series\n"
    (floor, target, verdict, clues) = each(
      (
        "Level 3",
        "Level 4",
        "accidental",
        "  + dropped into the folder listed next to it\n{series}",
      ),
      (
        "Level 1",
        "Level 4",
        "accidental",
        "  + dropped into another folder of the same list\n{series}",
      ),
      ("Level 3", "Handover", "deliberate", "  - put in a new folder\n"),
    )

    io.make_folders("site/{target}")
    io.rename("site/{floor}", "site/{target}/{floor}")
    expect whole_report().contains("CODE  likely {verdict}\n")
    expect whole_report().ends_with(")\n{clues}\nOther changes: 1 entry new, 0 gone.\n")
  })
}

test "a restored floor isn't taken to have gone where some of its files were issued"
    with scenarios {
  with_program([], () => {
    trees: [Path] = ["site", "issued", "archived", "thinned", "tied"]
    for top in trees {
      save_in(top, ["Issued/keep.txt=KKKKKK", "Level 2/d.pdf=DDDD"])
      save_in("{top}/Level 3", floor_files)
    }

    save_in("archived", ["Level 3/Photos/p.jpg=PPPPP marked up", "Issued/Photos/p.jpg=PPPPP"])
    marked_up: [Path] = ["issued", "thinned", "tied"]
    for top in marked_up {
      save_in(top, ["Level 3/a.pdf=A marked up", "Issued/Level 3/a.pdf=A"])
    }

    save_in("thinned", ["Issued/Level 3/c.pdf=CCC marked up"])
    save_in("tied", ["Level 3/b.pdf=BB marked up", "Issued/Level 3/b.pdf=BB"])
    io.remove("thinned/Level 3/c.pdf")
    io.remove("tied/Level 3/c.pdf")

    expect run_command("inventory site inv") == CommandResult { stdout: "Recorded 10 entries.\n" }
    (top, added, gone) =
      each(("issued", 2, 0), ("archived", 2, 0), ("thinned", 3, 1), ("tied", 3, 1))
    expect run_command("report {top} inv") == CommandResult {
      stdout: "No drags since the inventory.\n\nOther changes: {added} entries new, {gone} gone.\n",
    }
  })
}

fn make_issued() { io.make_folders("site/Issued") }

test "a merged floor isn't taken to have gone where one of its drawings was issued" with scenarios {
  with_floors(prepare: make_issued, () => {
    save_in("site/Issued/Level 3", ["transmittal.txt=sent"])
    io.rename("site/Level 3/a.pdf", "site/Issued/Level 3/a.pdf")
    drag_floor()
    io.make_folders("site/Level 3")
    undo_issue = undo_command([codes()[1]])
    expect run_command(undo_first()).exit_code == 0
    expect whole_report().starts_with("1 drag since the inventory.\n\nCODE  likely deliberate\n")
    expect routes() == [`file "Level 3/a.pdf" -> "Issued/Level 3/a.pdf"`]

    expect run_command(undo_issue).exit_code == 0
    expect files_in("site/Level 3") == floor_files
    expect files_in("site/Issued") == ["Level 3/transmittal.txt=sent"]
  })
}

fn drag_floor_by_copying() {
  save_in("site/Level 2/Level 3", floor_files)

  // This disk has no birth times, so the old inode numbers are kept from being used again.
  io.rename("site/Level 3", "deleted")
}

test "a copied floor's folder isn't taken to have gone to an archived copy" with scenarios {
  with_floors(prepare: make_issued, () => {
    drag_floor_by_copying()
    save_in("site", ["Issued/Photos/p.jpg=PPPPP", "Level 2/Level 3/Photos/p.jpg=PPPPP marked up"])
    expect routes() == [`folder "Level 3" -> "Level 2/Level 3" (4 files)`]
    expect run_command(undo_first()).exit_code == 0
    expect_no_drags()
    expect files_in("site/Issued") == ["Photos/p.jpg=PPPPP"]
  })
}

test "a copied floor's code finishes its undo, though most of the floor is back" with scenarios {
  with_floors(prepare: make_issued, () => {
    drag_floor_by_copying()
    save_in("site/Level 3", ["a.pdf=A redrawn", "b.pdf=BB"])
    expect whole_report().starts_with("1 drag since the inventory.\n\nCODE  likely accidental\n")
    expect routes() == [`folder "Level 3" -> "Level 2/Level 3" (4 files)`]

    command = undo_first()
    _ = run_failing_at_each_change(command, last_change: 20)
    expect run_command(command).exit_code == 0
    expect io.list_names("site/Level 2") == ["d.pdf"]
    expect files_in("site/Level 3") == [
      "Photos/p.jpg=PPPPP",
      "a (put back).pdf=A",
      "a.pdf=A redrawn",
      "b (put back).pdf=BB",
      "b.pdf=BB",
      "c.pdf=CCC",
    ]
  })
}

fn link_floors() {
  file_details.make_symlink("d.pdf", "site/Level 2/latest.pdf")
  file_details.make_symlink("a.pdf", "site/Level 3/latest.pdf")
}

test "links that are replaced where they stand aren't drags" with scenarios {
  with_floors(prepare: link_floors, () => {
    _ = tasks.sleep(1s)
    first = file_details.metadata("site/Level 2/latest.pdf", follow: false)?.inode
    for floor in 2..=3 {
      file_details.make_symlink("e.pdf", "site/Level {floor}/new")
      io.rename("site/Level {floor}/new", "site/Level {floor}/latest.pdf")
    }

    expect file_details.metadata("site/Level 3/latest.pdf", follow: false)?.inode == first
    expect run_command("report site monday")
      == CommandResult { stdout: "No drags since the inventory.\n" }
  })
}

test "a dragged link goes back, but not a newer one that has its place and inode number"
    with scenarios {
  with_floors(prepare: link_floors, () => {
    astray: Path = "site/Level 3/Photos/latest.pdf"
    io.rename("site/Level 3/latest.pdf", astray)
    expect routes() == [`file "Level 3/latest.pdf" -> "Level 3/Photos/latest.pdf"`]
    command = undo_first()

    is_replaced = each(false, true)
    if is_replaced {
      _ = tasks.sleep(1s)
      inode = file_details.metadata(astray, follow: false)?.inode
      io.remove(astray)
      file_details.make_symlink("p.jpg", astray)
      expect file_details.metadata(astray, follow: false)?.inode == inode
    }

    expect run_command(command).exit_code == Int(is_replaced)
    expect io.list_names("site/Level 3").has("latest.pdf") != is_replaced
  })
}
