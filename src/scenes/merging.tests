// An undo merges a dragged folder into the one that someone has recreated.
import file_details
import io
import server/scenarios { CommandResult, read_file, run_command }
import ./helpers { after_a_drag, site_files, undo_first, with_site }
import ./sweeps { run_failing_at_each_change, run_pausing_at_each_operation }

fn recreate_level_3() {
  io.make_folders("site/Level 3/Electrical")
  io.save("site/Level 3/plan.pdf", "redrawn")
}

const merged: List<Text> = [
  "Level 1/plan.pdf=one",
  "Level 2/plan.pdf=two",
  "Level 3/Electrical/panel.dwg=panel",
  "Level 3/plan (put back).pdf=three",
  "Level 3/plan.pdf=redrawn",
]

fn site_contents() -> List<Text> {
  Set.of(site_files().map(file => Text(file.cut('=').1 else ""))).keys().sorted()
}

test "a merge prints its steps, and warns if the recreated folder has other rights" with scenarios {
  after_a_drag(() => {
    recreate_level_3()
    file_details.chmod("site/Level 2/Level 3", 0o700)
    result = run_command(undo_first())
    expect result.exit_code == 0 and site_files() == merged
    expect result.stdout == """
      moved "Level 2/Level 3/Electrical/panel.dwg" -> "Level 3/Electrical/panel.dwg"
      removed the emptied folder "Level 2/Level 3/Electrical"
      moved "Level 2/Level 3/plan.pdf" -> "Level 3/plan (put back).pdf"
      removed the emptied folder "Level 2/Level 3"

      """
    expect result.stderr
      == `undrag: "Level 3" has mode 755 and group 0, `
        + "but \"Level 2/Level 3\" had mode 700 and group 0\n"
  })
}

test "a merge that's cut short loses nothing, and the same command finishes it" with scenarios {
  after_a_drag(() => {
    recreate_level_3()
    command = undo_first()
    result = simulate(() => run_command(command))
    if result.exit_code == 0 { expect site_files() == merged }
    expect site_contents() == ["one", "panel", "redrawn", "three", "two"]
    expect read_file("site/Level 3/plan.pdf") == "redrawn"

    // On a disk with no journal, a power cut can leave a file under both names of its rename. No
    // file is ever deleted, so both names then come back.
    var expected = copy merged
    for second_name in [
      "Level 3/Electrical/panel (put back).dwg=panel",
      "Level 3/plan (put back 2).pdf=three",
    ] {
      if site_files().count(file => file.cut('=').1 == second_name.cut('=').1) == 2 {
        expected.push(second_name)
      }
    }

    expect run_command(command).exit_code == 0
    expect site_files() == expected.sorted() and not io.exists("site/Level 2/Level 3")
  })
}

test "a merge of a copied folder that's cut short is finished by the same command" with scenarios {
  with_site(() => {
    expect run_command("inventory site monday").exit_code == 0
    io.make_folders("site/Level 2/Level 3/Electrical")
    io.save("site/Level 2/Level 3/Electrical/panel.dwg", "panel")
    io.save("site/Level 2/Level 3/plan.pdf", "three")
    io.save("site/Level 2/Level 3/snags.txt", "added")
    io.remove_tree("site/Level 3")
    recreate_level_3()

    command = undo_first()
    _ = run_failing_at_each_change(command, last_change: 30)
    expect run_command(command).exit_code == 0
    expect site_files() == merged + ["Level 3/snags.txt=added"]
    expect not io.exists("site/Level 2/Level 3")
  })
}

test "a file that's saved during an undo is never lost" with scenarios {
  after_a_drag(() => {
    recreate_level_3()
    path: Path = if each(true, false) {
      "site/Level 3/Electrical/panel.dwg"
    } else {
      "site/Level 2/Level 3/late.txt"
    }

    (_, was_saved) = run_pausing_at_each_operation(undo_first(), () => {
      io.save_new(path, "late") catch _ { return false }
      true
    })

    expect site_contents().join(" ")
      == "{if was_saved == true { "late " } else { "" }}one panel redrawn three two"
  })
}

test "a merge takes along a file that this user may not read" with scenarios {
  after_a_drag(() => {
    recreate_level_3()
    file_details.chmod("site/Level 2/Level 3/Electrical/panel.dwg", 0)
    expect run_command(undo_first()).exit_code == 0
    file_details.chmod("site/Level 3/Electrical/panel.dwg", 0o644)
    expect site_files() == merged
  })
}

test "a folder that can't be listed goes back whole, beside its recreation" with scenarios {
  after_a_drag(() => {
    recreate_level_3()
    file_details.chmod("site/Level 2/Level 3", 0o300)
    expect run_command(undo_first()) == CommandResult {
      stdout: "moved \"Level 2/Level 3\" -> \"Level 3 (put back)\"\n",
      stderr: "undrag: left out \"site/Level 2/Level 3\": access is denied\n",
    }
  })
}

test "a folder isn't merged into a recreation whose entries can't be listed or examined"
    with scenarios {
  after_a_drag(() => {
    recreate_level_3()
    file_details.chmod("site/Level 3", each(0o300, 0o600))
    result = run_command(undo_first())
    expect result.exit_code == 0
    expect result.stdout == "moved \"Level 2/Level 3\" -> \"Level 3 (put back)\"\n"
  })
}
