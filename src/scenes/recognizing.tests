// Copies, files that were saved anew and symbolic links, which an inode number doesn't identify.
import file_details
import io
import tasks
import server/scenarios { CommandResult, read_file, run_command, write_file }
import /src/main { with_program }
import ./helpers {
  codes, drag_floor, expect_no_drags, files_in, first_code, floor_files, routes, save_in,
  site_files, undo_command, undo_first, whole_report, with_floors, with_one_drawing, with_site,
}
import ./sweeps { run_failing_at_each_change }

fn make_issued() { io.make_folders("site/Issued") }

fn drag_floor_by_copying() {
  save_in("site/Level 2/Level 3", floor_files)

  // This disk has no birth times, so the old inode numbers are kept from being used again.
  io.rename("site/Level 3", "deleted")
}

test "a restored floor isn't taken to have gone where some of its files were issued"
    with scenarios {
  with_program([], () => {
    trees: [Path] = ["site", "issued", "archived", "thinned", "tied"]
    for top in trees {
      save_in(top, ["Issued/keep.txt=KKKKKK", "Level 2/d.pdf=DDDD"])
      save_in("{top}/Level 3", floor_files)
    }

    save_in("archived", ["Level 3/Photos/p.jpg=PPPPP marked up", "Issued/Photos/p.jpg=PPPPP"])
    marked_up: [Path] = ["issued", "thinned", "tied"]
    for top in marked_up {
      save_in(top, ["Level 3/a.pdf=A marked up", "Issued/Level 3/a.pdf=A"])
    }

    save_in("thinned", ["Issued/Level 3/c.pdf=CCC marked up"])
    save_in("tied", ["Level 3/b.pdf=BB marked up", "Issued/Level 3/b.pdf=BB"])
    io.remove("thinned/Level 3/c.pdf")
    io.remove("tied/Level 3/c.pdf")

    expect run_command("inventory site inv") == CommandResult { stdout: "Recorded 10 entries.\n" }
    (top, added, gone) =
      each(("issued", 2, 0), ("archived", 2, 0), ("thinned", 3, 1), ("tied", 3, 1))
    expect run_command("report {top} inv") == CommandResult {
      stdout: "No drags since the inventory.\n\nOther changes: {added} entries new, {gone} gone.\n",
    }
  })
}

test "a merged floor isn't taken to have gone where one of its drawings was issued" with scenarios {
  with_floors(prepare: make_issued, () => {
    save_in("site/Issued/Level 3", ["transmittal.txt=sent"])
    io.rename("site/Level 3/a.pdf", "site/Issued/Level 3/a.pdf")
    drag_floor()
    io.make_folders("site/Level 3")
    undo_issue = undo_command([codes()[1]])
    expect run_command(undo_first()).exit_code == 0
    expect whole_report().starts_with("1 drag since the inventory.\n\nCODE  likely deliberate\n")
    expect routes() == [`file "Level 3/a.pdf" -> "Issued/Level 3/a.pdf"`]

    expect run_command(undo_issue).exit_code == 0
    expect files_in("site/Level 3") == floor_files
    expect files_in("site/Issued") == ["Level 3/transmittal.txt=sent"]
  })
}

test "a copied floor's folder isn't taken to have gone to an archived copy" with scenarios {
  with_floors(prepare: make_issued, () => {
    drag_floor_by_copying()
    save_in("site", ["Issued/Photos/p.jpg=PPPPP", "Level 2/Level 3/Photos/p.jpg=PPPPP marked up"])
    expect routes() == [`folder "Level 3" -> "Level 2/Level 3" (4 files)`]
    expect run_command(undo_first()).exit_code == 0
    expect_no_drags()
    expect files_in("site/Issued") == ["Photos/p.jpg=PPPPP"]
  })
}

test "a copied floor's code finishes its undo, though most of the floor is back" with scenarios {
  with_floors(prepare: make_issued, () => {
    drag_floor_by_copying()
    save_in("site/Level 3", ["a.pdf=A redrawn", "b.pdf=BB"])
    expect whole_report().starts_with("1 drag since the inventory.\n\nCODE  likely accidental\n")
    expect routes() == [`folder "Level 3" -> "Level 2/Level 3" (4 files)`]

    command = undo_first()
    _ = run_failing_at_each_change(command, last_change: 20)
    expect run_command(command).exit_code == 0
    expect io.list_names("site/Level 2") == ["d.pdf"]
    expect files_in("site/Level 3") == [
      "Photos/p.jpg=PPPPP",
      "a (put back).pdf=A",
      "a.pdf=A redrawn",
      "b (put back).pdf=BB",
      "b.pdf=BB",
      "c.pdf=CCC",
    ]
  })
}

test "a copied file goes back though it was recreated after the report" with scenarios {
  with_site(() => {
    expect run_command("inventory site monday").exit_code == 0
    top = io.Folder.open_to_edit("site")
    modified = file_details.metadata_of(top.open("Level 1/plan.pdf")).modified
    top.save("plan.pdf", "one")
    file_details.set_metadata(top, "plan.pdf", modified: modified)
    top.remove("Level 1/plan.pdf")
    code = first_code()

    top.save("Level 1/plan.pdf", "redrawn")
    expect run_command("undo site monday {code}")
      == CommandResult { stdout: "moved \"plan.pdf\" -> \"Level 1/plan (put back).pdf\"\n" }
  })
}

test "a copied folder that had only stepped aside goes back when the undo is run again"
    with scenarios {
  with_site(() => {
    write_file("site/Level 3/Photos/Photos/slab.jpg", "slab")
    expect run_command("inventory site monday").exit_code == 0
    write_file("site/Level 2/Level 3/plan.pdf", "three")
    write_file("site/Level 2/Level 3/Electrical/panel.dwg", "panel")
    write_file("site/Level 2/Level 3/Photos/slab.jpg", "slab")
    io.remove_tree("site/Level 3")
    command = undo_command([codes()[1]])
    expect run_command("{command} --dry-run").stdout.lines()[0]
      == `would move "Level 2/Level 3/Photos" -> "Level 2/Level 3/Photos (put back)"`

    io.rename("site/Level 2/Level 3/Photos", "site/Level 2/Level 3/Photos (put back)")
    expect run_command(command).exit_code == 0
    expect read_file("site/Level 2/Level 3/Photos/Photos/slab.jpg") == "slab"
  })
}

test "a drawing that was dragged and saved anew goes back, and its backup stays" with scenarios {
  with_one_drawing(() => {
    backup = each("plan.bak", "plan.dwg.bak", "plan.dwg~")
    io.rename("site/Level 3/plan.dwg", "site/Level 3/Photos/{backup}")
    io.save("site/Level 3/Photos/plan.dwg", "BB")
    expect whole_report() == """
      1 drag since the inventory.

      CODE  likely accidental
        file "Level 3/plan.dwg" -> "Level 3/Photos/plan.dwg"
        ? saved anew, recognized by its backup
        + dropped into the folder listed next to it

      Other changes: 1 entry new, 0 gone.

      """
    expect run_command(undo_first()).exit_code == 0
    expect site_files() == ["Level 3/Photos/{backup}=A", "Level 3/plan.dwg=BB"]
    expect run_command("report site monday").stdout.starts_with("No drags")
  })
}

test "a drawing that was saved anew goes back beside one that was redrawn" with scenarios {
  with_one_drawing(() => {
    io.rename("site/Level 3/plan.dwg", "site/Level 3/Photos/plan.bak")
    io.save("site/Level 3/Photos/plan.dwg", "BB")
    io.save("site/Level 3/plan.dwg", "CCC")
    expect whole_report().contains(`file "Level 3/plan.dwg" -> "Level 3/Photos/plan.dwg"`)
    expect run_command(undo_first()).exit_code == 0
    expect site_files()
      == ["Level 3/Photos/plan.bak=A", "Level 3/plan (put back).dwg=BB", "Level 3/plan.dwg=CCC"]
    expect run_command("report site monday").stdout.starts_with("No drags")
  })
}

test "a file with a backup's name and no successor was only renamed" with scenarios {
  with_one_drawing(() => {
    io.rename("site/Level 3/plan.dwg", "site/Level 3/Photos/plan.bak")
    expect whole_report().starts_with("1 drag ") and whole_report().ends_with("- also renamed\n")
    expect run_command(undo_first()).exit_code == 0
    expect site_files() == ["Level 3/plan.dwg=A"]
  })
}

fn link_floors() {
  file_details.make_symlink("d.pdf", "site/Level 2/latest.pdf")
  file_details.make_symlink("a.pdf", "site/Level 3/latest.pdf")
}

test "links that are replaced where they stand aren't drags" with scenarios {
  with_floors(prepare: link_floors, () => {
    _ = tasks.sleep(1s)
    first = file_details.metadata("site/Level 2/latest.pdf", follow: false)?.inode
    for floor in 2..=3 {
      file_details.make_symlink("e.pdf", "site/Level {floor}/new")
      io.rename("site/Level {floor}/new", "site/Level {floor}/latest.pdf")
    }

    expect file_details.metadata("site/Level 3/latest.pdf", follow: false)?.inode == first
    expect run_command("report site monday")
      == CommandResult { stdout: "No drags since the inventory.\n" }
  })
}

test "a dragged link goes back, but not a newer one that has its place and inode number"
    with scenarios {
  with_floors(prepare: link_floors, () => {
    astray: Path = "site/Level 3/Photos/latest.pdf"
    io.rename("site/Level 3/latest.pdf", astray)
    expect routes() == [`file "Level 3/latest.pdf" -> "Level 3/Photos/latest.pdf"`]
    command = undo_first()

    is_replaced = each(false, true)
    if is_replaced {
      _ = tasks.sleep(1s)
      inode = file_details.metadata(astray, follow: false)?.inode
      io.remove(astray)
      file_details.make_symlink("p.jpg", astray)
      expect file_details.metadata(astray, follow: false)?.inode == inode
    }

    expect run_command(command).exit_code == Int(is_replaced)
    expect io.list_names("site/Level 3").has("latest.pdf") != is_replaced
  })
}
