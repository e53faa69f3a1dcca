import system { FakeDisk }
import unix { FakeProcess }
import ./comparison { Comparison }
import ./plan
import ./scan

with Fs, Disk, FileInfo, FileControl = FakeDisk.new(), Process = FakeProcess.new()

test "a step is refused if its entry, or either folder, has been replaced since the plan" {
  top = io.Folder.open_to_edit(".")
  for folder in ["home/dragged", "astray"] { top.make_folders(folder) }
  was = scan.read(top).tree
  top.rename("home/dragged", "astray/dragged")
  compared = Comparison(was, scan.read(top).tree)
  [step] = plan.undo(compared, compared.moves()).steps else panic("one move is one step")

  replaced = each("home", "astray", "astray/dragged")
  top.rename(replaced, "elsewhere")
  top.make_folders(replaced)
  if replaced == "astray" { top.rename("elsewhere/dragged", "astray/dragged") }

  var worksite = Worksite(top, compared.now)
  expect worksite.apply(step) fails io.Error { reason: :changed, .. }
  expect top.exists("astray/dragged")
}

test "a folder isn't made if its name has been taken, or its parent replaced, since the plan" {
  top = io.Folder.open_to_edit(".")
  top.make_folders("tower/home/dragged")
  was = scan.read(top).tree
  top.rename("tower/home/dragged", "dragged")
  top.remove("tower/home")
  compared = Comparison(was, scan.read(top).tree)
  making = plan.undo(compared, compared.moves()).steps[0]
  var worksite = Worksite(top, compared.now)

  top.make_folders("tower/home", mode: 0o700)
  expect worksite.apply(making) fails io.Error { reason: :exists, .. }
  expect file_details.metadata_of(top.subfolder("tower/home")).mode == 0o700

  top.rename("tower", "elsewhere")
  top.make_folders("tower")
  expect worksite.apply(making) fails io.Error { reason: :changed, .. }
  expect not top.exists("tower/home")
}

test "a merged folder isn't removed if it has been added to, or replaced, since the plan" {
  top = io.Folder.open_to_edit(".")
  top.make_folders("home/dragged")
  was = scan.read(top).tree
  top.rename("home/dragged", "dragged")
  top.make_folders("home/dragged")
  compared = Comparison(was, scan.read(top).tree)
  [removal] = plan.undo(compared, compared.moves()).steps else panic("it has nothing to pass on")
  var worksite = Worksite(top, compared.now)

  top.make_folders("dragged/late")
  expect worksite.apply(removal) fails io.Error { reason: :not_empty, .. }

  top.rename("dragged", "elsewhere")
  top.make_folders("dragged")
  expect worksite.apply(removal) fails io.Error { reason: :changed, .. }
  expect top.exists("dragged")
}

// Returns the step that sets "astray/a" aside, as a duplicate of "home/a".
fn step_aside(top: io.Folder) -> Step {
  for folder in ["home", "astray"] {
    top.make_folders(folder)
    top.save("{folder}/a", "A")
  }

  now = scan.read(top).tree
  [from, rival] = ["astray", "home"].map(folder_path => {
    Spot {
      folder: now.child(tree.root, folder_path) else panic("it was made"),
      folder_path,
      name: "a",
    }
  }) else panic("there are two")

  worksite = Worksite(top, now)
  stamps = Stamps { file: worksite.stamp(from), rival: worksite.stamp(rival) }
  :set_aside(now.child(from.folder, "a") else panic("it was saved"), from, rival, "x/y/a", stamps)
}

test "a duplicate is renamed into private folders, and an existing one keeps its mode" {
  (top, aside) = (io.Folder.open_or_create("site"), io.Folder.open_or_create("aside"))
  step = step_aside(top)
  outer_mode = each(0o700, 0o755)
  if outer_mode != 0o700 { aside.make_folders("x", mode: outer_mode) }
  (file, rival) = (top.stat("astray/a"), top.stat("home/a"))

  var worksite = Worksite(top, scan.read(top).tree, aside)
  worksite.apply(step)
  expect (top.stat("astray/a"), aside.stat("x/y/a"), top.stat("home/a")) == (none, file, rival)
  expect file_details.metadata_in(aside, "x")?.mode == outer_mode
  expect file_details.metadata_in(aside, "x/y")?.mode == 0o700
}

test "a duplicate stays if it or its rival has been changed, replaced or removed" {
  (top, aside) = (io.Folder.open_or_create("site"), io.Folder.open_or_create("aside"))
  step = step_aside(top)
  var worksite = Worksite(top, scan.read(top).tree, aside)

  path = each("home/a", "astray/a")
  modified = top.open(path).stat().modified
  match each("edited", "backdated", "replaced", "removed") {
    "edited" => top.open_to_write(path).add("B")
    "backdated" => {
      top.open_to_write(path).write_at(0, "B")
      file_details.set_metadata(top, path, modified: modified)
    }
    "replaced" => top.save(path, "A")
    else => top.remove(path)
  }

  expect worksite.apply(step) fails io.Error { reason: :changed, .. }
  expect aside.list_names() == []
}

test "a duplicate stays if something is in its way, or someone has begun to write to it" {
  (top, aside) = (io.Folder.open_or_create("site"), io.Folder.open_or_create("aside"))
  step = step_aside(top)
  var worksite = Worksite(top, scan.read(top).tree, aside)

  aside.make_folders("elsewhere")
  file_details.make_symlink("elsewhere", "aside/x")
  expect worksite.apply(step) fails io.Error { reason: :link, .. }
  aside.remove("x")
  aside.save("x", "a file")
  expect worksite.apply(step) fails io.Error { reason: :not_folder, .. }
  aside.remove("x")

  aside.make_folders("x/y")
  aside.save("x/y/a", "late")
  expect worksite.apply(step) fails io.Error { reason: :exists, .. }
  expect aside.read_text("x/y/a") == "late"
  aside.remove("x/y/a")

  _writer = top.open_to_write("astray/a")
  expect worksite.apply(step) fails io.Error { reason: :busy, .. }
  expect top.exists("astray/a") and aside.list_names("elsewhere") == []
}
