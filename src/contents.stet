// Compares what's in two files, and tells whether one has changed since.
import io
import system { FileTime }
import unix { Metadata }

const chunk_bytes = 65_536

pub fn are_same(first: io.File, second: io.File) -> Bool {
  claim never uses files except [files.read]

  // The answer is right if nobody changes either file while it's read.
  claim every ours: List<u8> {
    every theirs: List<u8> {
      if succeeds and io.holds(first.name, ours) and io.holds(second.name, theirs) {
        result == (ours == theirs)
      }
    }
  }

  size = first.size()
  if second.size() != size { return false }

  var done = 0
  while done < size {
    invariant 0 <= done <= size
    invariant every ours: List<u8> {
      every theirs: List<u8> {
        if io.holds(first.name, ours) and io.holds(second.name, theirs) {
          ours.size == size and theirs.size == size and ours[..done] == theirs[..done]
        }
      }
    }

    count = min(chunk_bytes, size - done)
    chunk = first.read_exact(done, count) else return false
    other = second.read_exact(done, count) else return false
    if chunk != other { return false }
    done += count
  }

  true
}

// A file at one moment. Anyone can put `modified` back, but not `changed`, which a rename also
// moves.
pub data Stamp { inode: Int, size: Int, modified: FileTime, changed: FileTime }

pub fn Stamp.new(file: Metadata) -> Stamp {
  Stamp { inode: file.inode, size: file.size, modified: file.modified, changed: file.changed }
}

// A duplicate and its rival, just before they were compared.
pub data Stamps { file: Stamp, rival: Stamp }
