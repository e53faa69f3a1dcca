import system { FakeDisk }
import ./comparison { Comparison }
import ./plan
import ./scan

test "a step is refused if its entry, or either folder, has been replaced since the plan"
    with Fs, Disk, FileInfo, FileControl = FakeDisk.new() {
  top = io.Folder.open_to_edit(".")
  for folder in ["home/dragged", "astray"] { top.make_folders(folder) }
  was = scan.read(top).tree
  top.rename("home/dragged", "astray/dragged")
  compared = Comparison(was, scan.read(top).tree)
  [step] = plan.undo(compared, compared.moves()) else panic("one move is one step")

  replaced = each("home", "astray", "astray/dragged")
  top.rename(replaced, "elsewhere")
  top.make_folders(replaced)
  if replaced == "astray" { top.rename("elsewhere/dragged", "astray/dragged") }

  var worksite = Worksite(top, compared.now)
  expect worksite.apply(step) fails io.Error { reason: :changed, .. }
  expect top.exists("astray/dragged")
}
