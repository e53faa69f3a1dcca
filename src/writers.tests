import system { FakeDisk }
import unix { FileInfo }
import ./scan

with Fs, Disk, FileInfo, FileControl = FakeDisk.new()

// Holds a and b open for writing, and scans. Then `change` has its turn.
fn found_after<E>(change: fn(io.Folder) fails E) -> List<Text> {
  Fs.write_file("/proc/locks", "")
  top = io.Folder.open_to_edit(".")
  _held = [top.open_to_write("a"), top.open_to_write("b")]
  top.save("closed", "")
  now = scan.read(top).tree
  change(top)
  find(top, now, now.below(tree.root)).map(at => now.path(at)).sorted()
}

test "a file that has gone, or can't be checked, is left out, and the others aren't" {
  fate = each("kept", "removed", "unreadable")
  found = found_after(top => match fate {
    "removed" => top.remove("a")
    "unreadable" => file_details.set_metadata(top, "a", mode: 0)
    else => {}
  })

  expect found == if fate == "kept" { ["a", "b"] } else { ["b"] }
}

test "a check that fails, or can't tell, only leaves out its own file" {
  FileInfo.has_writer_in.answer_next(each(:unknown, :failed(:busy), :failed(:denied)))
  expect found_after(_ => {}) == ["b"]
}

test "a path that has come to name another open file is left out" {
  expect found_after(top => top.rename("b", "a")) == []
}

test "a file with a lease isn't opened, and counts only if its holder is writing" {
  (flags, expected) = each(("00", "b"), ("02", "a b"))
  found = found_after(top => {
    file = file_details.metadata_in(top, "a") else panic("it was just made")
    lease = "1: LEASE  ACTIVE    WRITE 9 00:{file.device.hex(2)}:{file.inode} 0 EOF\n"
    Fs.write_file("/proc/locks", lease)
    Fs.write_file("/proc/9/fdinfo/3", "flags:\t{flags}\nlock:\t{lease}")
  })

  expect found.join(" ") == expected
  expect FileInfo.has_writer_in.calls.size == 2
}

test "no file is opened if the leases can't be read" {
  expect found_after(_ => io.remove("/proc/locks")) == []
  expect FileInfo.has_writer_in never called
}
