import file_details
import system { FakeDisk }

with Fs, Disk, FileInfo, FileControl = FakeDisk.new()

test "a lease counts if it would hold up a reader" {
  lease = Lease { holder: 2511, device: 0xfe00, inode: 77 }
  for kind in ["LEASE", "DELEG"] {
    for state in ["ACTIVE    WRITE", "BREAKING  READ", "BREAKING  UNLCK"] {
      expect parse_lease("1: {kind}  {state} 2511 fe:00:77 0 EOF") == lease
    }
  }

  for line in [
    "1: LEASE  ACTIVE    READ 2511 fe:00:77 0 EOF",
    "1: -> LEASE  BREAKER   READ 2600 <none>:0 0 EOF",
    "2: FLOCK  ADVISORY  WRITE 2511 fe:00:77 0 EOF",
    "3: POSIX  ADVISORY  WRITE 2511 fe:00:77 0 EOF",
    "4: OFDLCK ADVISORY  WRITE -1 fe:00:77 0 EOF",
    "",
  ] {
    expect parse_lease(line) is none
  }
}

test "large device and inode numbers are read as stat gives them" {
  expect parse_lease("1: LEASE  ACTIVE    WRITE 9 103:12345:18446744073709551615 0 EOF")
    == Lease { holder: 9, device: 0x1231_0345, inode: u64.wrap(-1) }
}

test "a leased file only has a writer if its holder is seen to have it open for writing" {
  (flags, is_written) =
    each(("02100000", false), ("0102001", true), ("02120002", true), ("", false))
  lease = "1: LEASE  ACTIVE    WRITE 9 fe:00:77 0 EOF\n"
  Fs.write_file("/proc/locks", lease)
  if flags != "" {
    Fs.write_file("/proc/9/fdinfo/1", "pos:\t0\nflags:\t01\nino:\t78\n")
    Fs.write_file("/proc/9/fdinfo/3", "pos:\t0\nflags:\t{flags}\nino:\t77\nlock:\t{lease}")
  }

  found = read([77, 78])
  expect found.may_cover(77) and not found.may_cover(78)

  any_file = try file_details.metadata("/proc/locks", follow: false)
  expect found.has_writer(Metadata { ..any_file, device: 0xfe00, inode: 77 }) == is_written
  expect not found.has_writer(Metadata { ..any_file, device: 0xfe01, inode: 77 })
  expect not found.has_writer(Metadata { ..any_file, device: 0xfe00, inode: 78 })
}
