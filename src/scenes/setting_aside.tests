// An undo with --set-aside moves duplicates out of the tree, and lists the other clashes.
import file_details
import io
import system
import server/scenarios { CommandResult, main_host, read_file, run_command, write_file }
import /src/duplicates
import /src/main { with_program }
import ./helpers {
  after_a_drag, codes, drag_floor, expect_no_drags, files_in, save_in, site_files, undo_command,
  whole_report, with_floors,
}
import ./sweeps { run_failing_at_each_change, run_pausing_at }

// Leaves Level 2 and Photos empty.
fn keep_only_drawings() {
  io.remove("site/Level 2/d.pdf")
  io.remove("site/Level 3/Photos/p.jpg")
}

// Brings back Level 3 as from a backup that was taken before it had its photo.
fn restore_drawings() {
  io.make_folders("site/Level 3/Photos")
  for (name, text) in [("a.pdf", "A"), ("b.pdf", "BB"), ("c.pdf", "CCC")] {
    io.save("site/Level 3/{name}", text)
  }
}

fn drag_and_restore_drawing() {
  io.rename("site/Level 3/a.pdf", "site/Level 3/Photos/a.pdf")
  io.save("site/Level 3/a.pdf", "A")
}

// Returns the command that approves each drag with these words, and sets duplicates aside.
fn undo_aside(words: Str = " -> ") -> Text { "{undo_command(codes(words))} --set-aside aside" }

test "a set-aside folder has to be a folder that's apart from the tree, on its disk"
    with scenarios {
  files: [(Str, [u8])] = [
    ("job/site/Level 2/d.pdf", "DDDD"),
    ("job/site/Level 3/a.pdf", "A"),
    ("job/site aside/keep.txt", "k"),
  ]

  with_program(files, () => {
    expect run_command("inventory job/site inv")
      == CommandResult { stdout: "Recorded 4 entries.\n" }
    file_details.make_symlink("job/site", "same")
    file_details.make_symlink("job/site/Level 2", "inside")
    file_details.make_symlink("job", "above")
    command =
      "undo {each("job/site", "same")} inv 00000000-000000{each("", " --dry-run")} --set-aside"
    for unfit in [
      "missing",
      "job/site aside/keep.txt",
      "job/site",
      "job/site/Level 2",
      "job",
      ".",
      "same",
      "inside",
      "above",
      "inside/..",
      "/tmp",
    ] {
      refused = run_command("{command} '{unfit}'")
      expect (refused.exit_code, refused.stdout) == (1, "")
      expect refused.stderr.contains("set-aside folder")
    }

    for fit in ["job/site aside", "above/site aside/"] {
      expect run_command("{command} '{fit}'") == CommandResult {
        exit_code: 1,
        stderr: "undrag: no drag has the code 00000000-000000 now, so see a new report\n",
      }
    }

    expect run_command("report job/site inv")
      == CommandResult { stdout: "No drags since the inventory.\n" }
  })
}

test "a restored floor's duplicate is set aside, and its real clashes are listed" with scenarios {
  with_floors(prepare: keep_only_drawings, () => {
    drag_floor()
    dragged = io.Folder.open_to_edit("site/Level 2/Level 3")
    dragged.save("b.pdf", "BBBB")
    dragged.save("snags.txt", "snags")
    restore_drawings()
    io.save("site/Level 3/c.pdf", "XXX")
    modified = dragged.open("c.pdf").stat().modified
    file_details.set_times("site/Level 3/c.pdf", modified, modified)

    name = each("a.pdf", "a (put back).pdf")
    if name != "a.pdf" { write_file("aside/Level 3/a.pdf", "old") }
    (command, duplicate, rival) =
      (undo_aside(), dragged.stat("a.pdf"), io.stat("site/Level 3/a.pdf"))
    step = "set aside \"Level 2/Level 3/a.pdf\" as \"Level 3/{name}\"\n"
    summary = """

      1 duplicate, 2 clashes to settle.
        "Level 3/b (put back).pdf" (edited) beside "Level 3/b.pdf"
        "Level 3/c (put back).pdf" (unchanged) beside "Level 3/c.pdf"

      """

    before = (site_files(), files_in("aside"), io.list_names("aside"))
    rehearsal = run_command("{command} --dry-run")
    expect rehearsal.stdout.contains("\nwould {step}") and rehearsal.stdout.ends_with(summary)
    expect (site_files(), files_in("aside"), io.list_names("aside")) == before

    result = run_command(command)
    expect (result.exit_code, result.stderr) == (0, "")
    expect result.stdout.contains("\n{step}") and result.stdout.ends_with(summary)
    expect site_files() == [
      "Level 3/a.pdf=A",
      "Level 3/b (put back).pdf=BBBB",
      "Level 3/b.pdf=BB",
      "Level 3/c (put back).pdf=CCC",
      "Level 3/c.pdf=XXX",
      "Level 3/snags.txt=snags",
    ]
    expect io.exists("site/Level 3/Photos") and io.list_names("site/Level 2") == []
    expect files_in("aside") == ["Level 3/{name}=A"] + before.1
    expect io.stat("aside/Level 3/{name}") == duplicate and io.stat("site/Level 3/a.pdf") == rival
    expect_no_drags()

    again = run_command(command)
    expect again.exit_code == 0 and again.stdout.ends_with("\n0 duplicates, 0 clashes to settle.\n")
  })
}

test "a drawing that was dragged alone, and restored, is set aside" with scenarios {
  with_floors(() => {
    drag_and_restore_drawing()
    expect run_command(undo_aside()) == CommandResult {
      stdout: `set aside "Level 3/Photos/a.pdf" as "Level 3/a.pdf"`
        + "\n1 duplicate, 0 clashes to settle.\n",
    }

    expect io.list_names("site/Level 3/Photos") == ["p.jpg"]
    expect_no_drags()
  })
}

test "new and empty files can be duplicates, but links can't" with scenarios {
  with_floors(() => {
    drag_floor()
    restore_drawings()
    floors: [Path] = ["site/Level 3", "site/Level 2/Level 3"]
    for floor in floors {
      io.save("{floor}/notes.txt", "")
      file_details.make_symlink("a.pdf", "{floor}/latest")
    }

    expect run_command(undo_aside()).stdout.lines().last_items(2) == [
      "4 duplicates, 1 clash to settle.",
      `  "Level 3/latest (put back)" (new) beside "Level 3/latest"`,
    ]
  })
}

test "a duplicate gets the path that its rival ends up with" with scenarios {
  with_floors(() => {
    drag_and_restore_drawing()
    drag_floor()

    // A merge renames the rival after the two were compared.
    if each(false, true) { io.make_folders("site/Level 3") }
    expect run_command(undo_aside()).exit_code == 0
    expect files_in("aside") == ["Level 3/a.pdf=A"]
  })
}

test "a summary describes each clash, in byte order" with scenarios {
  after_a_drag(() => {
    io.make_folders("site/Level 3")
    for name in ["plan.pdf", "Electrical", "é", "z", "z 2"] {
      io.save("site/Level 3/{name}", "redrawn")
    }

    for name in ["é", "z", "z 2"] { io.save("site/Level 2/Level 3/{name}", "added") }

    // As text, a byte that isn't UTF-8 would come after every letter.
    odd = system.decode_file_name([0xb0])
    io.save("site/Level 3/{odd}", "redrawn")
    io.save("site/Level 2/Level 3/{odd}", "added")
    io.make_folders("aside")
    result = run_command(undo_aside())
    expect result.exit_code == 0
    expect result.stdout.lines().last_items(7).join("\n") == """
      0 duplicates, 6 clashes to settle.
        "Level 3/Electrical (put back)" (folder) beside "Level 3/Electrical"
        "Level 3/plan (put back).pdf" (unchanged) beside "Level 3/plan.pdf"
        "Level 3/z (put back)" (new) beside "Level 3/z"
        "Level 3/z 2 (put back)" (new) beside "Level 3/z 2"
        "Level 3/� (put back)" (new) beside "Level 3/�"
        "Level 3/é (put back)" (new) beside "Level 3/é"
      """
  })
}

test "a file in a drag that wasn't approved isn't set aside" with scenarios {
  with_floors(() => {
    io.rename("site/Level 3/a.pdf", "site/Level 3/Photos/a.pdf")
    drag_floor()
    write_file("site/Level 3/Photos/a.pdf", "A")
    expect run_command(undo_aside(`folder "Level 3"`)).stdout.lines().last_items(2) == [
      "0 duplicates, 1 clash to settle.",
      `  "Level 3/Photos/a (put back).pdf" (unchanged) beside "Level 3/Photos/a.pdf"`,
    ]

    expect io.list_names("aside") == []
    expect whole_report().contains(`file "Level 3/a.pdf" -> "Level 3/Photos/a (put back).pdf"`)
  })
}

test "a file isn't set aside for a twin that was dragged there from another floor" with scenarios {
  with_floors(
    prepare: () => save_in("site", ["Level 2/spec.pdf=the spec", "Level 3/spec.pdf=the spec"]),
    () => {
      drag_floor()
      io.make_folders("site/Level 3")
      io.rename("site/Level 2/spec.pdf", "site/Level 3/spec.pdf")

      is_in_turn = each(true, false)
      if is_in_turn {
        expect run_command(undo_aside(`folder "Level 3"`)).stdout.lines().last_items(2) == [
          "0 duplicates, 1 clash to settle.",
          `  "Level 3/spec (put back).pdf" (unchanged) beside "Level 3/spec.pdf"`,
        ]
      }

      expect run_command(undo_aside()).exit_code == 0 and io.list_names("aside") == []
      expect site_files().filter(file => file.contains("spec")) == [
        "Level 2/spec.pdf=the spec",
        "Level 3/spec{if is_in_turn { " (put back)" } else { "" }}.pdf=the spec",
      ]
    },
  )
}

test "a file that's open for writing, or can't be compared, goes back with a warning"
    with scenarios {
  with_floors(() => {
    drag_and_restore_drawing()
    var writers = List<io.File>()
    hindrance = each(duplicates.Hindrance.all)
    match hindrance {
      :being_written => writers.push(io.open_to_write("site/Level 3/Photos/a.pdf"))
      :unreadable => file_details.chmod("site/Level 3/Photos/a.pdf", 0)
      :rival_unreadable => file_details.chmod("site/Level 3/a.pdf", 0)
    }

    expect run_command(undo_aside()) == CommandResult {
      stdout: """
        moved "Level 3/Photos/a.pdf" -> "Level 3/a (put back).pdf"
        0 duplicates, 1 clash to settle.
          "Level 3/a (put back).pdf" (unchanged) beside "Level 3/a.pdf"

        """,
      stderr: `undrag: "Level 3/Photos/a.pdf" isn't compared or set aside, `
        + "since {hindrance.text}\n",
    }

    writers.clear()
  })
}

test "an undo stops at a link or a file where the set-aside folder needs a folder" with scenarios {
  with_floors(() => {
    drag_and_restore_drawing()
    drag_floor()
    if each(true, false) {
      file_details.make_symlink("../site/Level 2", "aside/Level 3")
    } else {
      io.save("aside/Level 3", "in the way")
    }

    result = run_command(undo_aside())
    expect (result.exit_code, result.stdout) == (1, "moved \"Level 2/Level 3\" -> \"Level 3\"\n")
    expect result.stderr.contains("stopped before finishing")
    expect read_file("site/Level 3/Photos/a.pdf") == "A"
  })
}

// Returns the contents of each file in the site or the set-aside folder, by its inode number.
fn inodes() -> Map<Int, Text> {
  files = (io.walk("site", _ => true) + io.walk("aside", _ => true)).filter(
    entry => entry.stat.kind is :file
  )
  Map.of(files, file => (file.stat.inode, io.read_text(file.path)))
}

test "setting aside loses nothing if it's cut short, and the same command finishes it"
    with scenarios {
  with_floors(prepare: keep_only_drawings, () => {
    drag_floor()
    restore_drawings()
    io.save("site/Level 2/Level 3/c.pdf", "XXX")
    write_file("aside/{each("Level 3", "Level 4")}/a.pdf", "old")
    (command, before) = (undo_aside(), inodes())

    result = simulate(() => run_command(command))
    expect inodes() == before
    if result.exit_code == 0 { expect files_in("aside").size == 3 }

    // As in any merge, a power cut can leave a file under both names of its rename.
    expect run_command(command).exit_code == 0
    expect inodes() == before and io.list_names("site/Level 2") == []
    expect site_files().filter(file => file != "Level 3/c (put back 2).pdf=XXX") == [
      "Level 3/a.pdf=A",
      "Level 3/b.pdf=BB",
      "Level 3/c (put back).pdf=XXX",
      "Level 3/c.pdf=CCC",
    ]
  })
}

test "a duplicate survives a power cut after an undo that failed, and was run again"
    with scenarios {
  with_floors(() => {
    drag_and_restore_drawing()
    (command, before) = (undo_aside(), inodes())
    _ = run_failing_at_each_change(command, last_change: 8)
    expect run_command(command).exit_code == 0
    loss = each(0..10)
    main_host().edit_disk(disk => disk.restart(loss))
    expect inodes() == before and files_in("aside") == ["Level 3/a.pdf=A"]
  })
}

test "a drawing's code is still good if it was set aside in a merge that was cut short"
    with scenarios {
  with_floors(prepare: keep_only_drawings, () => {
    io.rename("site/Level 3/a.pdf", "site/Level 3/Photos/a.pdf")
    drag_floor()
    restore_drawings()
    command = undo_aside()
    _ = run_failing_at_each_change(command, last_change: 25)
    expect run_command(command).exit_code == 0
    expect site_files() == ["Level 3/a.pdf=A", "Level 3/b.pdf=BB", "Level 3/c.pdf=CCC"]
    expect files_in("aside") == site_files() and io.list_names("site/Level 2") == []
  })
}

test "an edit at any time before the last check keeps a duplicate in the tree" with scenarios {
  path: Path = if each(true, false) { "site/Level 3/a.pdf" } else { "site/Level 3/Photos/a.pdf" }
  var outcomes = List<Text>()
  with_floors(() => {
    for operation in 1..1000 {
      for made in ["site/Level 3", "aside/Level 3"] {
        io.Folder.open_to_edit(".").remove_tree(made)
      }

      io.remove("monday")
      restore_drawings()
      expect run_command("inventory site monday").exit_code == 0
      drag_and_restore_drawing()

      (result, was_in_tree) = run_pausing_at(operation, undo_aside(), () => {
        if not io.exists("site/Level 3/Photos/a.pdf") { return false }
        io.open_to_write(path).write_at(0, "Z")
        true
      })

      if was_in_tree != true { break }
      outcomes.push("exit {result.exit_code}, {files_in("aside").size} aside")
    }
  })

  // All that follows the rival's check is closing its folder, the duplicate's check and the rename.
  expect outcomes.count(outcome => outcome.ends_with("1 aside")) <= 3
  outcomes.dedup()
  expect outcomes == ["exit 0, 0 aside", "exit 1, 0 aside", "exit 0, 1 aside"]
}
