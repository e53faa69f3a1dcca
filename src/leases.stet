// Learns of write leases from /proc. Opening a file that has one would break it.
import io
import unix { Metadata }

// `inodes` leaves out the device, since on btrfs a file's own isn't the one that /proc gives.
// `written` has the device and inode of each file whose holder has it open for writing.
pub type Leases { inodes: Set<u64>, written: Set<(Int, u64)> }

data Lease { holder: Int, device: Int, inode: u64 }

// Returns the leases that these inodes have now.
pub fn read(inodes: [Int]) -> Leases {
  wanted = Set.of(inodes.map(inode => u64.wrap(inode)))
  found = io.read_text("/proc/locks")
    .lines()
    .filter_map(line => parse_lease(line))
    .filter(lease => wanted.has(lease.inode))

  var written = Set<(Int, u64)>()
  for holder in Set.of(found.map(lease => lease.holder)) {
    for lease in written_by(holder) { written.add((lease.device, lease.inode)) }
  }

  Leases { inodes: Set.of(found.map(lease => lease.inode)), written }
}

pub fn Leases.may_cover(self, inode: Int) -> Bool { @inodes.has(u64.wrap(inode)) }

// Nobody else can have a file open while it has a write lease, but its holder may be only reading.
pub fn Leases.has_writer(self, file: Metadata) -> Bool {
  @written.has((file.device, u64.wrap(file.inode)))
}

// The holder may be another user's process, or may have just ended or closed a file.
fn written_by(holder: Int) -> List<Lease> {
  var leases = List<Lease>()
  descriptors = io.list_names("/proc/{holder}/fdinfo") catch _ { return [] }
  for descriptor in descriptors {
    details = io.read_text("/proc/{holder}/fdinfo/{descriptor}") catch _ { continue }
    if not is_for_writing(details) { continue }
    leases.extend(details.lines().filter_map(line => parse_lease(try line.strip_prefix("lock:"))))
  }

  leases
}

const access_mode = 0o3
const read_only = 0

fn is_for_writing(details: Str) -> Bool {
  details.lines().any(line => {
    line.strip_prefix("flags:")?.trim().parse_digits(8) is some(flags)
      and (flags & access_mode) != read_only
  })
}

// Reads a line such as "1: LEASE  ACTIVE    WRITE 2511 fe:00:9977940 0 EOF". Returns none for a
// lock that doesn't hold up a reader. A lease that's being broken only shows what it's to become.
fn parse_lease(line: Str) -> Lease? {
  [_, "LEASE" | "DELEG", state, access, holder, file, ..] = line.words().list() else return none
  if state == "ACTIVE" and access == "READ" { return none }
  [major, minor, inode] = file.split(':').list() else return none
  Lease {
    holder: try holder.to_int(),
    device: device_number(
      try u16.of(try major.parse_digits(16)),
      try u32.of(try minor.parse_digits(16)),
    ),
    inode: try inode.to_u64(),
  }
}

// As stat gives it, with the major number between two parts of the minor.
fn device_number(major: Int, minor: Int) -> Int {
  minor / 0x100 * 0x10_0000 + major * 0x100 + minor % 0x100
}
