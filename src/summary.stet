// What an undo with --set-aside ends by saying: how many duplicates it found, and which clashes it
// has left for someone to settle.
import io
import ./comparison { Comparison }
import ./duplicates { Duplicate }
import ./plan { Clash }

// How a returning entry compares with the inventory.
pub type State = folder | new | unchanged | edited

pub data DescribedClash { clash: Clash, state: State }

pub data Summary { duplicate_count: Size, unsettled: List<DescribedClash> }

pub fn Summary.new(described: [DescribedClash], set_aside: [Duplicate]) -> Summary {
  // Only a duplicate is left out.
  claim every each in described {
    result.unsettled.has(each)
      or any duplicate in set_aside { duplicate.clash.entry == each.clash.entry }
  }

  settled = Set.of(set_aside.map(duplicate => duplicate.clash.entry))
  Summary {
    duplicate_count: set_aside.size,
    unsettled: described.filter(each => not settled.has(each.clash.entry)),
  }
}

// It has to be called after the pairs are compared, and before any step changes today's paths.
pub fn describe(top: io.Folder, compared: Comparison, clashes: [Clash]) -> List<DescribedClash> {
  claim never uses files except [files.read]

  claim if succeeds {
    every clash in clashes {
      any each in result { each.clash == clash }
    }
  }

  clashes.map(clash => DescribedClash { clash, state: state_of(top, compared, clash.entry) })
}

fn state_of(top: io.Folder, compared: Comparison, entry: Size) -> State {
  // What isn't in today's tree is a folder that the undo makes.
  scanned = compared.now.entries.get(entry) else return :folder
  if scanned.kind is :folder { return :folder }
  before = compared.was.entries[compared.pairs.original[entry] else return :new]

  // The holder of a lease may have saved an edit since the scan, when it was asked for the file.
  path = compared.now.path(entry)
  after = top.stat(path) else fail top.error(path, :changed)
  if before.size == after.size and before.modified == after.modified { :unchanged } else { :edited }
}
