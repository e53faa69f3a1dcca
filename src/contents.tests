import system { FakeDisk }

with Fs, Disk, FileInfo, FileControl = FakeDisk.new()

fn are_same_when_saved(first: [u8], second: [u8]) -> Bool {
  Fs.write_file("first", first)
  Fs.write_file("second", second)
  are_same(io.open("first"), io.open("second"))
}

test "one byte tells two files apart, wherever it is in a chunk" {
  size = each(0, 1, chunk_bytes - 1, chunk_bytes, chunk_bytes + 1, 2 * chunk_bytes + 7)
  drawing = List.filled_by(size, at => u8(at % 251))
  expect are_same_when_saved(drawing, drawing)
  expect not are_same_when_saved(drawing, drawing + [0])
  expect not are_same_when_saved(drawing + [0], drawing)

  for at in [0, chunk_bytes - 1, chunk_bytes, size - 1].filter(place => 0 <= place < size) {
    var revised = copy drawing
    revised[at] = 255
    expect not are_same_when_saved(drawing, revised)
  }
}
