import system { FakeDisk }
import unix { FakeProcess }
import ./apply { Worksite }
import ./draft { Step }
import ./scan

with Fs, Disk, FileInfo, FileControl = FakeDisk.new(), Process = FakeProcess.new()

test "no two duplicates get one path, and a spare name takes none that's wanted" {
  folder = io.Folder.open_to_edit(".")
  folder.make_folders("x/a")
  file_details.make_symlink("nowhere", "b.pdf")
  expect free_paths(folder, [
    "b.pdf", "c.pdf", "c.pdf", "x/a", "x/a (put back)", "x/a (put back 2)/z",
  ])
    == [
      "b (put back).pdf", "c.pdf", "c (put back).pdf", "x/a (put back 3)", "x/a (put back)",
      "x/a (put back 2)/z",
    ]
}

// Returns the step that sets "astray/a" aside, as a duplicate of "home/a".
fn step_aside(top: io.Folder) -> Step {
  for folder in ["home", "astray"] {
    top.make_folders(folder)
    top.save("{folder}/a", "A")
  }

  now = scan.read(top).tree
  [from, rival] = ["astray", "home"].map(folder_path => {
    Spot {
      folder: now.child(tree.root, folder_path) else panic("it was made"),
      folder_path,
      name: "a",
    }
  }) else panic("there are two")

  live = LiveTree(top, now)
  stamps = Stamps { file: stamp_at(live, from), rival: stamp_at(live, rival) }
  :set_aside(now.child(from.folder, "a") else panic("it was saved"), from, rival, "x/y/a", stamps)
}

test "a duplicate is renamed into private folders, and an existing one keeps its mode" {
  (top, aside) = (io.Folder.open_or_create("site"), io.Folder.open_or_create("aside"))
  step = step_aside(top)
  outer_mode = each(0o700, 0o755)
  if outer_mode != 0o700 { aside.make_folders("x", mode: outer_mode) }
  (file, rival) = (top.stat("astray/a"), top.stat("home/a"))

  var worksite = Worksite(top, scan.read(top).tree, aside)
  worksite.apply(step)
  expect (top.stat("astray/a"), aside.stat("x/y/a"), top.stat("home/a")) == (none, file, rival)
  expect file_details.metadata_in(aside, "x")?.mode == outer_mode
  expect file_details.metadata_in(aside, "x/y")?.mode == 0o700
}

test "a duplicate stays if it or its rival has been changed, replaced or removed" {
  (top, aside) = (io.Folder.open_or_create("site"), io.Folder.open_or_create("aside"))
  step = step_aside(top)
  var worksite = Worksite(top, scan.read(top).tree, aside)

  path = each("home/a", "astray/a")
  modified = top.open(path).stat().modified
  match each("edited", "backdated", "replaced", "removed") {
    "edited" => top.open_to_write(path).add("B")
    "backdated" => {
      top.open_to_write(path).write_at(0, "B")
      file_details.set_metadata(top, path, modified: modified)
    }
    "replaced" => top.save(path, "A")
    else => top.remove(path)
  }

  expect worksite.apply(step) fails io.Error { reason: :changed, .. }
  expect aside.list_names() == []
}

test "a duplicate stays if something is in its way, or someone has begun to write to it" {
  (top, aside) = (io.Folder.open_or_create("site"), io.Folder.open_or_create("aside"))
  step = step_aside(top)
  var worksite = Worksite(top, scan.read(top).tree, aside)

  aside.make_folders("elsewhere")
  file_details.make_symlink("elsewhere", "aside/x")
  expect worksite.apply(step) fails io.Error { reason: :link, .. }
  aside.remove("x")
  aside.save("x", "a file")
  expect worksite.apply(step) fails io.Error { reason: :not_folder, .. }
  aside.remove("x")

  aside.make_folders("x/y")
  aside.save("x/y/a", "late")
  expect worksite.apply(step) fails io.Error { reason: :exists, .. }
  expect aside.read_text("x/y/a") == "late"
  aside.remove("x/y/a")

  _writer = top.open_to_write("astray/a")
  expect worksite.apply(step) fails io.Error { reason: :busy, .. }
  expect top.exists("astray/a") and aside.list_names("elsewhere") == []
}
