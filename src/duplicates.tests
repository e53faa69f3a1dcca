import system { FakeDisk }
import ./scan

with Fs, Disk, FileInfo, FileControl = FakeDisk.new()

// Drags "floor" into "astray", and restores it. Then `change` has its turn.
fn findings_after<E>(change: fn(io.Folder) fails E) -> Findings {
  top = io.Folder.open_to_edit(".")
  for folder in ["floor", "astray"] { top.make_folders(folder) }
  top.save("floor/a", "A")
  was = scan.read(top).tree
  top.rename("floor", "astray/floor")
  top.make_folders("floor")
  top.save("floor/a", "A")
  change(top)

  compared = Comparison(was, scan.read(top).tree)
  clashes = plan.undo(compared, compared.moves()).clashes
  expect clashes.size == 1
  find(top, compared, compared.moves(), clashes)
}

test "a clash is a duplicate only if its rival is a file with the same bytes" {
  rival = each("A", "B", "AA", "", "a folder", "a link")
  findings = findings_after(top => {
    top.remove("floor/a")
    top.save("floor/A", "A")
    match rival {
      "a folder" => top.make_folders("floor/a")
      "a link" => file_details.make_symlink("A", "floor/a")
      else => top.save("floor/a", rival)
    }
  })

  expect findings.duplicates.size == Int(rival == "A") and findings.uncompared == []
}

test "a pair that may not be read is named, unless their sizes already tell them apart" {
  (denied, hindrance) =
    each(("astray/floor/a", Hindrance.unreadable), ("floor/a", Hindrance.rival_unreadable))
  rival = each("A", "AA")
  findings = findings_after(top => {
    top.save("floor/a", rival)
    file_details.set_metadata(top, denied, mode: 0)
  })

  expect findings.duplicates == []
  expect findings.uncompared.map(file => file.hindrance)
    == List.filled(Int(rival == "A"), hindrance)
}

test "a file stays if its spare name makes it another's rival" {
  top = io.Folder.open_to_edit(".")
  top.make_folders("floor/trade")
  for name in ["a", "a (put back)"] { top.save("floor/trade/{name}", "A") }
  was = scan.read(top).tree
  for (from, to) in [("floor/trade", "trade"), ("floor", "astray/floor")] {
    top.make_folders("astray")
    top.rename(from, to)
    top.make_folders("floor/trade")
    top.save("floor/trade/a", "A")
  }

  compared = Comparison(was, scan.read(top).tree)
  clashes = plan.undo(compared, compared.moves()).clashes
  expect clashes.map(clash => clash.at.name)
    == ["a (put back)", "a (put back 2)", "a (put back) (put back)"]
  expect find(top, compared, compared.moves(), clashes).duplicates.map(found => found.clash)
    == clashes[1..]
}
