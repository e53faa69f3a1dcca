// An undo makes a folder again, since the one that an entry left has been deleted.
import file_details
import io
import server/scenarios { CommandResult, main_host, read_file, run_command, write_file }
import ./helpers {
  codes, drag_floor, save_in, site_files, undo_command, undo_first, with_floors, with_one_drawing,
  with_site,
}
import ./sweeps { run_failing_at, run_failing_at_each_change, run_pausing_at_each_operation }

// The scene begins with Electrical dragged out of Level 3, and that deleted.
fn after_a_deletion(scene: fn()) {
  with_site(() => {
    file_details.chown("site/Level 3", 7, 8)
    file_details.chmod("site/Level 3", 0o2770)
    expect run_command("inventory site monday").exit_code == 0
    io.rename("site/Level 3/Electrical", "site/Electrical")
    io.remove_tree("site/Level 3")
    scene()
  })
}

fn expect_level_3_remade() {
  made = file_details.metadata("site/Level 3", follow: false) else panic("it's missing")
  expect (made.mode, made.user, made.group) == (0o2770, 7, 8)
  expect io.list_names("site") == ["Level 1", "Level 2", "Level 3"]
}

test "a deleted folder comes back with its owner and mode, unless its name is taken"
    with scenarios {
  after_a_deletion(() => {
    io.save("site/Level 3", "in the way")
    refused = run_command(undo_first())
    expect refused.exit_code == 1
      and refused.stderr.contains("\"Level 3/Electrical\" can't go back")

    io.remove("site/Level 3")
    expect run_command(undo_first()).stdout
      == "made the folder \"Level 3\"\nmoved \"Electrical\" -> \"Level 3/Electrical\"\n"
    expect_level_3_remade()
  })
}

test "a folder gets its old rights though the first try to set them failed" with scenarios {
  after_a_deletion(() => {
    command = undo_first()
    expect run_failing_at(each(0..5), command).exit_code == 1
    expect run_command(command).exit_code == 0
    expect_level_3_remade()
  })
}

test "whatever fails, a deleted folder comes back with its old rights" with scenarios {
  after_a_deletion(() => {
    command = undo_first()
    if simulate(() => run_command(command)).exit_code == 0 { expect_level_3_remade() }
    expect run_command(command).exit_code == 0
    expect_level_3_remade()
    expect read_file("site/Level 3/Electrical/panel.dwg") == "panel"
  })
}

test "a folder is made again on a disk that gives all folders one mode" with scenarios {
  with_one_drawing(() => {
    io.rename("site/Level 3/plan.dwg", "site/plan.dwg")
    io.remove_tree("site/Level 3")
    main_host().edit_disk(disk => { disk.fixed_mode = 0o755 })
    expect run_command(undo_first()).exit_code == 0
    expect site_files() == ["Level 3/plan.dwg=A"]
  })
}

// Setting aside should make no difference to how a folder is made.
fn undo_all_with_or_without_aside() -> Text {
  io.make_folders("aside")
  undo_command(codes()) + each("", " --set-aside aside")
}

test "a folder is made again with the inode number of one that a merge has removed" with scenarios {
  with_site(() => {
    write_file("site/Level 3/Electrical/Old/panel.dwg", "old")
    expect run_command("inventory site monday").exit_code == 0
    io.make_folders("recreation/Electrical")
    io.rename("site/Level 3/Electrical/Old/panel.dwg", "site/panel.dwg")
    io.remove_tree("site/Level 3/Electrical")
    io.save("site/Level 3/Electrical", "in the way until the merge")
    drag_floor()
    io.rename("recreation", "site/Level 3")

    // These use up the numbers that are free already.
    for filler in 0..5 { io.make_folders("fillers/{filler}") }
    command = undo_all_with_or_without_aside()

    removed = io.stat("site/Level 2/Level 3")?.inode
    expect run_command(command).exit_code == 0
    expect io.stat("site/Level 3/Electrical/Old")?.inode == removed
  })
}

fn acl_warning(path: Str) -> Text {
  "undrag: \"{path}\": check who may open it, since its ACL may differ from before\n"
}

test "a folder that's made again comes with a warning, even in a dry run" with scenarios {
  with_floors(prepare: () => io.make_folders("site/Tender/Bids"), () => {
    io.rename("site/Tender/Bids", "site/Level 2/Bids")
    io.remove("site/Tender")
    command = undo_first()
    expect run_command("{command} --dry-run") == CommandResult {
      stdout: "would make the folder \"Tender\"\nwould move \"Level 2/Bids\" -> \"Tender/Bids\"\n",
      stderr: acl_warning("Tender"),
    }

    expect run_command(command) == CommandResult {
      stdout: "made the folder \"Tender\"\nmoved \"Level 2/Bids\" -> \"Tender/Bids\"\n",
      stderr: acl_warning("Tender"),
    }

    expect run_command(command).stderr == ""
  })
}

test "an undo warns of just the folders that it has made, wherever it stops" with scenarios {
  with_floors(prepare: () => save_in("site/Tender", ["bid.pdf=bidding"]), () => {
    io.rename("site/Level 3/Photos/p.jpg", "site/p.jpg")
    io.rename("site/Tender/bid.pdf", "site/bid.pdf")
    top = io.Folder.open_to_edit("site")
    deleted = ["Level 3", "Level 3/Photos", "Tender"][each(0..=3)..]
    for path in reverse deleted { top.remove_tree(path) }

    result = run_failing_at_each_change(undo_all_with_or_without_aside(), last_change: 40)
    expect result.stderr.cut_text("undrag: stopped").0
      == deleted.filter(path => top.exists(path)).map(path => acl_warning(path)).join("")
  })
}

test "a folder that someone makes during an undo keeps its own rights" with scenarios {
  after_a_deletion(() => {
    io.make_folders("mine")
    (_, was_made) = run_pausing_at_each_operation(undo_first(), () => {
      io.rename_new("mine", "site/Level 3") catch _ { return false }
      true
    })

    expect file_details.metadata("site/Level 3", follow: false)?.user
      == if was_made == true { 0 } else { 7 }
    expect io.list_names("site").filter(name => name != "Electrical")
      == ["Level 1", "Level 2", "Level 3"]
  })
}

fn state_of(folder: io.Folder) -> (Int, Int, Int, List<Text>) {
  found = file_details.metadata_of(folder)
  (found.user, found.group, found.mode, folder.list_names())
}

test "a folder that takes the unfinished one's place, at any time, is left as it is"
    with scenarios {
  after_a_deletion(() => {
    // Each of the first four differs from the undo's own folder in just one way.
    (user, mode, has_file, is_older) = each(
      (2000, 0o700, false, false),
      (0, 0o750, false, false),
      (0, 0o700, true, false),
      (0, 0o700, false, true),
      (2000, 0o700, true, true),
    )

    path: Path = if is_older { "site/Payroll" } else { "Payroll" }
    payroll = io.Folder.open_or_create(path)
    if has_file { payroll.save("wages", "private") }
    file_details.set_metadata(payroll, mode: mode, user: user)
    (command, before) = (undo_first(), state_of(payroll))

    (result, was_swapped) = run_pausing_at_each_operation(command, () => {
      if not io.exists("site/.undrag-unfinished") { return false }
      io.rename(path, "site/.undrag-unfinished")
      true
    })

    expect state_of(payroll) == before
    if was_swapped == true {
      expect (result.exit_code, result.stdout) == (1, "") and io.exists("site/Electrical")
      expect io.list("site")
        .any(entry => entry.stat.inode == file_details.metadata_of(payroll).inode)
    } else {
      expect result.exit_code == 0
    }
  })
}

test "an unfinished folder is only cleared if an earlier run could have left it" with scenarios {
  after_a_deletion(() => {
    (user, has_file) = (each(0, 7, 2000), each(false, true))
    left = io.Folder.open_or_create("site/.undrag-unfinished")
    if has_file { left.save("wages", "private") }
    file_details.set_metadata(left, mode: 0o700, user: user)
    before = state_of(left)

    result = run_command(undo_first())
    if user == 2000 or has_file {
      expect result.exit_code == 1
      expect state_of(io.Folder.open_to_read("site/.undrag-unfinished")) == before
    } else {
      expect result.exit_code == 0
      expect_level_3_remade()
    }
  })
}
