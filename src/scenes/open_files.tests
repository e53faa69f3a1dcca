// A report warns of the dragged files that someone has open for writing.
import file_details
import io
import server/scenarios { CommandResult, check_concurrent, run_command }
import ./helpers {
  drag_floor, expect_no_drags, first_code, floor_files, save_in, undo_first, with_floors,
}
import ./sweeps { run_pausing_at_each_operation }

// Keeps these files of the site open for writing during the scene, and makes any that are missing.
fn holding(paths: [Text], scene: fn()) {
  top = io.Folder.open_to_edit("site")
  _held = paths.map(path => top.open_to_write(path))
  scene()
}

fn warning_lines(options: Str = "") -> List<Text> {
  result = run_command("report site monday{options}")
  expect (result.exit_code, result.stderr) == (0, "")
  result.stdout.lines().filter(line => line.contains("!")).map(line => Text(line))
}

fn warning_of(path: Str) -> Text { "  ! open for writing: \"{path}\"" }

test "a report with no drags warns of nothing, even in a restored tree" with scenarios {
  with_floors(() => {
    expect run_command("inventory site again") == CommandResult { stdout: "Recorded 8 entries.\n" }
    save_in("restored", ["Level 2/d.pdf=DDDD", "Level 3/snags.txt=snags!"])
    save_in("restored/Level 3", floor_files)
    holding(each([], ["Level 3/b.pdf"]), () => {
      expect run_command("report site monday{each("", " --all")}")
        == CommandResult { stdout: "No drags since the inventory.\n" }
      expect run_command("report restored monday --all") == CommandResult {
        stdout: "No drags since the inventory.\n\nOther changes: 1 entry new, 0 gone.\n",
      }
    })
  })
}

test "a section ends with a drawing that's open for writing, until it's closed" with scenarios {
  with_floors(() => {
    drag_floor()
    closed = """
      1 drag since the inventory.

      {first_code()}  likely accidental
        folder "Level 3" -> "Level 2/Level 3" (4 files)
        + dropped into the folder listed next to it
        + put inside another of its numbered series

      """
    holding(["Level 2/Level 3/b.pdf"], () => {
      expect run_command("report site monday")
        == CommandResult { stdout: closed + "  ! open for writing: \"Level 2/Level 3/b.pdf\"\n" }
    })

    expect run_command("report site monday") == CommandResult { stdout: closed }
  })
}

test "new and deeper files are warned of, and an undo still moves them" with scenarios {
  with_floors(() => {
    drag_floor()
    paths = ["Photos/p.jpg", "b.pdf", "snags.txt"].map(path => "Level 2/Level 3/{path}")
    holding(paths, () => {
      expect warning_lines() == paths.map(path => warning_of(path))
      expect run_command(undo_first())
        == CommandResult { stdout: "moved \"Level 2/Level 3\" -> \"Level 3\"\n" }
      expect_no_drags()
      expect warning_lines() == []
    })
  })
}

test "there's no warning for a recreation's file, a link's target or a reader" with scenarios {
  with_floors(() => {
    drag_floor()
    io.make_folders("site/Level 3")
    file_details.make_symlink("site/Level 2/d.pdf", "site/Level 2/Level 3/link")
    _reader = io.open("site/Level 2/Level 3/a.pdf")
    holding(["Level 3/b.pdf", "Level 2/d.pdf"], () => { expect warning_lines() == [] })
  })
}

test "a drag of files only warns of those files" with scenarios {
  with_floors(() => {
    for name in ["a.pdf", "b.pdf"] { io.rename("site/Level 3/{name}", "site/Level 2/{name}") }
    holding(["Level 2/b.pdf", "Level 3/c.pdf", "Level 2/d.pdf"], () => {
      expect warning_lines() == [warning_of("Level 2/b.pdf")]
    })
  })
}

test "an open file that's in two drags ends both sections" with scenarios {
  with_floors(() => {
    io.rename("site/Level 3/a.pdf", "site/Level 3/Photos/a.pdf")
    drag_floor()
    path = "Level 2/Level 3/Photos/a.pdf"
    holding([path], () => {
      report = run_command("report site monday").stdout
      expect report.split_text("\n\n").list()[1..].map(part => Text(part.lines().last() else ""))
        == [warning_of(path), warning_of(path)]
    })
  })
}

test "a section names five open files, or all of them on request" with scenarios {
  with_floors(() => {
    drag_floor()
    count = each(5, 6, 7)
    paths = List.filled_by(count, at => "Level 2/Level 3/n{at + 1}.txt")
    holding(paths, () => {
      var lines = paths.map(path => warning_of(path))
      expect warning_lines(" --all") == lines
      lines.truncate(5)
      if count > 5 { lines.push("  ! and {count - 5} more, which --all lists") }
      expect warning_lines() == lines
    })
  })
}

test "an open file that can't be checked gets no line, warning or exit code" with scenarios {
  with_floors(() => {
    drag_floor()
    holding(["Level 2/Level 3/a.pdf", "Level 2/Level 3/b.pdf"], () => {
      file_details.chmod("site/Level 2/Level 3/a.pdf", 0)
      expect warning_lines() == [warning_of("Level 2/Level 3/b.pdf")]
    })
  })
}

test "a report and an undo at once act as if one ran after the other, with a file open"
    with scenarios {
  with_floors(() => {
    drag_floor()
    holding(["Level 2/Level 3/b.pdf"], () => {
      check_concurrent("report site monday", undo_first())
    })
  })
}

test "an undo that begins during a report doesn't cost it its warning" with scenarios {
  with_floors(() => {
    drag_floor()
    holding(["Level 2/Level 3/b.pdf"], () => {
      (undoing, whole) = (undo_first(), run_command("report site monday"))
      (reported, undone) =
        run_pausing_at_each_operation("report site monday", () => run_command(undoing))
      expect undone is none or undone?.exit_code == 0
      expect reported == whole
        or reported == CommandResult { stdout: "No drags since the inventory.\n" }
    })
  })
}
