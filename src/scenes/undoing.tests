// An undo takes codes, puts their drags back, and can be run again.
import file_details
import io
import server/scenarios {
  CommandResult, check_all_or_nothing, check_concurrent, main_host, run_command,
}
import ./helpers { after_a_drag, first_code, site_files, undo_first, with_one_drawing }

test "an approved drag is undone once, with the work since" with scenarios {
  after_a_drag(() => {
    command = undo_first()
    io.save("site/Level 2/Level 3/plan.pdf", "revised")
    io.save("site/Level 2/Level 3/snags.txt", "added")
    dragged = site_files()
    expect run_command("{command} --dry-run")
      == CommandResult { stdout: "would move \"Level 2/Level 3\" -> \"Level 3\"\n" }
    expect site_files() == dragged

    expect run_command(command)
      == CommandResult { stdout: "moved \"Level 2/Level 3\" -> \"Level 3\"\n" }
    expect run_command(command)
      == CommandResult { stdout: "\"Level 3\" is already back in its folder\n" }
    expect run_command("report site monday").stdout
      == "No drags since the inventory.\n\nOther changes: 1 entry new, 0 gone.\n"
    expect site_files() == [
      "Level 1/plan.pdf=one",
      "Level 2/plan.pdf=two",
      "Level 3/Electrical/panel.dwg=panel",
      "Level 3/plan.pdf=revised",
      "Level 3/snags.txt=added",
    ]
  })
}

test "an approval lapses if the folder is moved again" with scenarios {
  after_a_drag(() => {
    code = first_code()
    io.rename("site/Level 2/Level 3", "site/Level 1/Level 3")
    moved = site_files()
    expect run_command("undo site monday {code}") == CommandResult {
      exit_code: 1,
      stderr: "undrag: no drag has the code {code} now, so see a new report\n",
    }

    expect site_files() == moved
  })
}

test "a code is refused with an inventory that was taken after its drag" with scenarios {
  after_a_drag(() => {
    io.make_folders("site/Level 3")
    code = first_code()
    expect run_command("inventory site tuesday").exit_code == 0
    expect run_command("undo site tuesday {code}") == CommandResult {
      exit_code: 1,
      stderr: "undrag: no drag has the code {code} now, so see a new report\n",
    }
  })
}

test "a dragged folder that was deleted isn't said to be back because it was recreated"
    with scenarios {
  after_a_drag(() => {
    io.make_folders("site/Level 3")
    code = first_code()
    io.remove_tree("site/Level 2/Level 3")
    expect run_command("undo site monday {code}") == CommandResult {
      stdout: `"Level 3" may already be back: a newer entry has its name and place, `
        + "but it has lost 2 files\n",
    }
  })
}

test "a file that's back, and has changed, comes with a warning that it may be another"
    with scenarios {
  with_one_drawing(() => {
    io.rename("site/Level 3/plan.dwg", "site/plan.dwg")
    command = undo_first()
    expect run_command(command).exit_code == 0
    expect run_command(command)
      == CommandResult { stdout: "\"Level 3/plan.dwg\" is already back in its folder\n" }

    // This disk has no birth times, so the file is only known for itself at a new path.
    io.append_lines("site/Level 3/plan.dwg", "edited\n")
    io.rename("site/Level 3", "site/Third")
    expect run_command(command) == CommandResult {
      stdout: "\"Level 3/plan.dwg\" is already back in its folder\n",
      stderr: "undrag: \"Level 3/plan.dwg\" has changed since the inventory, and may be a newer file\n",
    }
  })
}

test "an undo can be run again where a folder can't be read, or can't be synced" with scenarios {
  after_a_drag(() => {
    command = undo_first()
    file_details.chmod("site/Level 1", each(0, 0o300, 0o600, 0o755))
    can_sync = each(true, false)
    main_host().edit_disk(disk => { disk.can_sync_folders = can_sync })
    for _ in 0..2 { expect run_command(command).exit_code == 0 }
  })
}

test "whatever fails, a folder is either back or where it was dropped" with scenarios {
  after_a_drag(() => check_all_or_nothing(undo_first()))
}

test "two commands at once act as if one ran after the other" with scenarios {
  after_a_drag(() => {
    undoing = undo_first()
    (first, second) =
      each((undoing, undoing), (undoing, "report site monday"), ("report site monday", undoing))
    check_concurrent(first, second)
  })
}
