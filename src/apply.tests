import file_details
import system { FakeDisk }
import unix { FakeProcess }
import ./comparison { Comparison }
import ./plan
import ./scan

with Fs, Disk, FileInfo, FileControl = FakeDisk.new(), Process = FakeProcess.new()

test "a step is refused if its entry, or either folder, has been replaced since the plan" {
  top = io.Folder.open_to_edit(".")
  for folder in ["home/dragged", "astray"] { top.make_folders(folder) }
  was = scan.read(top).tree
  top.rename("home/dragged", "astray/dragged")
  compared = Comparison(was, scan.read(top).tree)
  [step] = plan.undo(compared, compared.moves()).steps else panic("one move is one step")

  replaced = each("home", "astray", "astray/dragged")
  top.rename(replaced, "elsewhere")
  top.make_folders(replaced)
  if replaced == "astray" { top.rename("elsewhere/dragged", "astray/dragged") }

  var worksite = Worksite(top, compared.now)
  expect worksite.apply(step) fails io.Error { reason: :changed, .. }
  expect top.exists("astray/dragged")
}

test "a folder isn't made if its name has been taken, or its parent replaced, since the plan" {
  top = io.Folder.open_to_edit(".")
  top.make_folders("tower/home/dragged")
  was = scan.read(top).tree
  top.rename("tower/home/dragged", "dragged")
  top.remove("tower/home")
  compared = Comparison(was, scan.read(top).tree)
  making = plan.undo(compared, compared.moves()).steps[0]
  var worksite = Worksite(top, compared.now)

  top.make_folders("tower/home", mode: 0o700)
  expect worksite.apply(making) fails io.Error { reason: :exists, .. }
  expect file_details.metadata_of(top.subfolder("tower/home")).mode == 0o700

  top.rename("tower", "elsewhere")
  top.make_folders("tower")
  expect worksite.apply(making) fails io.Error { reason: :changed, .. }
  expect not top.exists("tower/home")
}

test "a merged folder isn't removed if it has been added to, or replaced, since the plan" {
  top = io.Folder.open_to_edit(".")
  top.make_folders("home/dragged")
  was = scan.read(top).tree
  top.rename("home/dragged", "dragged")
  top.make_folders("home/dragged")
  compared = Comparison(was, scan.read(top).tree)
  [removal] = plan.undo(compared, compared.moves()).steps else panic("it has nothing to pass on")
  var worksite = Worksite(top, compared.now)

  top.make_folders("dragged/late")
  expect worksite.apply(removal) fails io.Error { reason: :not_empty, .. }

  top.rename("dragged", "elsewhere")
  top.make_folders("dragged")
  expect worksite.apply(removal) fails io.Error { reason: :changed, .. }
  expect top.exists("dragged")
}
