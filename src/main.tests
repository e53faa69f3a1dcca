// These tests run the real main on a simulated machine, whose disk has no birth times.
import file_details
import io
import server/scenarios {
  CommandResult, check_all_or_nothing, main_host, read_file, run_command, write_file,
}

const drawings: [(Str, [u8])] = [
  ("site/Level 1/plan.pdf", "one"),
  ("site/Level 2/plan.pdf", "two"),
  ("site/Level 3/plan.pdf", "three"),
  ("site/Level 3/Electrical/panel.dwg", "panel"),
]

fn with_site(scene: fn()) {
  scenarios.run(main, autostart: false, files: drawings, scene)
}

test "an inventory counts every entry, and follows no link" with scenarios {
  with_site(() => {
    file_details.make_symlink("Level 3", "site/latest")
    expect run_command("inventory site monday") == CommandResult { stdout: "Recorded 9 entries.\n" }
  })
}

test "an inventory never replaces a file" with scenarios {
  with_site(() => {
    write_file("monday", "precious")
    expect run_command("inventory site monday")
      == CommandResult { exit_code: 1, stderr: "undrag: \"monday\": it already exists\n" }
    expect read_file("monday") == "precious"
  })
}

test "a folder that can't be read is named, and the rest is recorded" with scenarios {
  with_site(() => {
    file_details.chmod("site/Level 3", 0)
    expect run_command("inventory site monday") == CommandResult {
      exit_code: 3,
      stdout: "Recorded 5 entries.\n",
      stderr: "undrag: left out \"site/Level 3\": access is denied\n",
    }
  })
}

test "whatever fails, an inventory is saved whole or not at all" with scenarios {
  with_site(() => check_all_or_nothing("inventory site monday"))
}

// The scene begins after Monday's inventory, with Level 3 dropped in Level 2.
fn after_a_drag(scene: fn()) {
  with_site(() => {
    expect run_command("inventory site monday").exit_code == 0
    io.rename("site/Level 3", "site/Level 2/Level 3")
    scene()
  })
}

test "a report lists a dragged folder once" with scenarios {
  after_a_drag(() => {
    lines = run_command("report site monday").stdout.lines().map(line => Text(line))
    expect lines[0] == "1 drag since the inventory."
    expect lines[3] == `  folder "Level 3" -> "Level 2/Level 3" (2 files)`
    expect lines[2].ends_with("  likely accidental")
    expect lines[4] == "  + dropped into the folder listed next to it"
  })
}

test "a file that isn't an inventory is refused" with scenarios {
  with_site(() => {
    expect run_command("report site 'site/Level 1/plan.pdf'") == CommandResult {
      exit_code: 1,
      stderr: "undrag: the inventory is damaged, or isn't an inventory\n",
    }
  })
}
