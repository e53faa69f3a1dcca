// Taking an inventory, and which trees it can be used with.
import file_details
import io
import server/scenarios { CommandResult, check_all_or_nothing, read_file, run_command, write_file }
import /src/main { with_program }
import ./helpers { first_code, site_files, with_one_drawing, with_site }

test "an inventory counts every entry, and follows no link" with scenarios {
  with_site(() => {
    file_details.make_symlink("Level 3", "site/latest")
    expect run_command("inventory site monday") == CommandResult { stdout: "Recorded 9 entries.\n" }
  })
}

test "an inventory never replaces a file" with scenarios {
  with_site(() => {
    write_file("monday", "precious")
    expect run_command("inventory site monday")
      == CommandResult { exit_code: 1, stderr: "undrag: \"monday\": it already exists\n" }
    expect read_file("monday") == "precious"
  })
}

test "a folder that can't be read is named, and the rest is recorded" with scenarios {
  with_site(() => {
    file_details.chmod("site/Level 3", 0)
    expect run_command("inventory site monday") == CommandResult {
      exit_code: 3,
      stdout: "Recorded 5 entries.\n",
      stderr: "undrag: left out \"site/Level 3\": access is denied\n",
    }
  })
}

test "whatever fails, an inventory is saved whole or not at all" with scenarios {
  with_site(() => check_all_or_nothing("inventory site monday"))
}

test "a file that isn't an inventory is refused" with scenarios {
  with_site(() => {
    expect run_command("report site 'site/Level 1/plan.pdf'") == CommandResult {
      exit_code: 1,
      stderr: "undrag: the inventory is damaged, or isn't an inventory\n",
    }
  })
}

const other_trees: [(Str, [u8])] = [
  ("site/Level 1/a.pdf", "a"),
  ("site/Level 1/b.pdf", "bb"),
  ("site/Level 2/c.pdf", "ccc"),
  ("site/Level 2/d.pdf", "dddd"),
  ("restored/Level 1/a.pdf", "a"),
  ("restored/Level 1/b.pdf", "bb"),
  ("restored/Level 2/c.pdf", "ccc"),
  ("restored/Level 2/d.pdf", "dddd"),
  ("half/Level 1/a.pdf", "a"),
  ("half/Level 1/b.pdf", "bb"),
  ("other/Level 1/a.pdf", "a"),
  ("other/Level 1/x.pdf", "xxxxx"),
  ("other/Level 2/y.pdf", "yyyyyy"),
]

fn refusal_of_another_tree() -> CommandResult {
  CommandResult { exit_code: 1, stderr: "undrag: the inventory seems to be of another tree\n" }
}

test "another site and an empty folder are refused, but a restored backup isn't" with scenarios {
  with_program(other_trees, () => {
    io.make_folders("empty")
    expect run_command("inventory site inv") == CommandResult { stdout: "Recorded 6 entries.\n" }
    for wrong in ["other", "empty"] {
      expect run_command("report {wrong} inv") == refusal_of_another_tree()
      expect run_command("undo {wrong} inv 00000000-000000") == refusal_of_another_tree()
    }

    expect run_command("report restored inv")
      == CommandResult { stdout: "No drags since the inventory.\n" }
    expect run_command("report half inv") == CommandResult {
      stdout: "No drags since the inventory.\n\nOther changes: 0 entries new, 3 gone.\n",
    }
  })
}

test "the inventoried folder isn't refused, however much it has lost" with scenarios {
  with_one_drawing(() => {
    for floor in 1..=3 { io.remove_tree("site/Level {floor}") }
    expect run_command("report site monday") == CommandResult {
      stdout: "No drags since the inventory.\n\nOther changes: 0 entries new, 5 gone.\n",
    }
  })
}

test "a good code is refused in another tree, and nothing changes there" with scenarios {
  with_site(() => {
    expect run_command("inventory site monday").exit_code == 0
    io.rename("site/Level 1", "site/Level 2/Level 1")
    code = first_code()
    io.rename("site", "former")
    io.make_folders("site/Level 2")
    io.rename("former/Level 2/Level 1", "site/Level 2/Level 1")
    expect run_command("undo site monday {code}{each("", " --dry-run")}")
      == refusal_of_another_tree()
    expect site_files() == ["Level 2/Level 1/plan.pdf=one"]
  })
}

const lookalike_trees: [(Str, [u8])] = [
  ("site/Issued/keep.txt", "KKKKKK"),
  ("site/Level 2/d.pdf", "DDDD"),
  ("site/Level 3/a.pdf", "A"),
  ("site/Level 3/b.pdf", "BB"),
  ("template/Issued/keep.txt", "another site's note"),
  ("template/Level 2/d.pdf", "another d"),
  ("template/Level 3/a.pdf", "another a."),
  ("template/Level 3/b.pdf", "another b.."),
  ("saved/Issued/keep.txt", "KKKKKK"),
  ("saved/Level 2/d.pdf", "DDDD"),
  ("saved/Level 3/a.bak", "A"),
  ("saved/Level 3/a.pdf", "A revised"),
  ("saved/Level 3/b.pdf", "BB"),
  ("renamed/Issued/keep.txt", "KKKKKK"),
  ("renamed/Level 2/d.pdf", "DDDD"),
  ("renamed/Level 3/a rev B.pdf", "A"),
  ("renamed/Level 3/b.pdf", "BB"),
  ("redrawn/Issued/keep.txt", "KKKKKK"),
  ("redrawn/Level 2/d.pdf", "DDDD"),
  ("redrawn/Level 2/Level 3/a.pdf", "A redrawn"),
  ("redrawn/Level 2/Level 3/b.pdf", "BB redrawn"),
]

// The scene begins after an inventory of the site.
fn with_lookalikes(scene: fn()) {
  with_program(lookalike_trees, () => {
    expect run_command("inventory site inv") == CommandResult { stdout: "Recorded 7 entries.\n" }
    scene()
  })
}

test "a command that's given the wrong file, or no code, leaves the inventory as it was"
    with scenarios {
  with_lookalikes(() => {
    before = io.read("inv")
    (command, exit_code, word) = each(
      ("inventory saved inv", 1, "exists"),
      ("report site site/Issued/keep.txt", 1, "damaged"),
      ("undo site inv", 2, "CODES"),
    )

    refused = run_command(command)
    expect refused.exit_code == exit_code and refused.stdout == ""
    expect refused.stderr.contains(word) and io.read("inv") == before
  })
}

test "a template, a backup, a rename and a namesake make up no drag in a restored tree"
    with scenarios {
  with_lookalikes(() => {
    (top, changes) = each(
      ("template", ""),
      ("saved", "\nOther changes: 1 entry new, 0 gone.\n"),
      ("renamed", "\nOther changes: 1 entry new, 1 gone.\n"),
      ("redrawn", "\nOther changes: 3 entries new, 3 gone.\n"),
    )

    expect run_command("report {top} inv")
      == CommandResult { stdout: "No drags since the inventory.\n{changes}" }
  })
}
