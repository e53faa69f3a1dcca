import system { FakeDisk }

test "no two duplicates get one path, and a spare name takes none that's wanted"
    with Fs, Disk, FileInfo, FileControl = FakeDisk.new() {
  folder = io.Folder.open_to_edit(".")
  folder.make_folders("x/a")
  file_details.make_symlink("nowhere", "b.pdf")
  expect free_paths(folder, [
    "b.pdf", "c.pdf", "c.pdf", "x/a", "x/a (put back)", "x/a (put back 2)/z",
  ])
    == [
      "b (put back).pdf", "c.pdf", "c (put back).pdf", "x/a (put back 3)", "x/a (put back)",
      "x/a (put back 2)/z",
    ]
}
