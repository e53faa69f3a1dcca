// The inventory file: a heading, a checksum, and then the entries.
import bytes { Bytes }
import crc
import ./tree { Entry, Tree }

const heading = "undrag inventory\n"

data Inventory { entries: List<Entry> }
Inventory is Bytes { is_saved = true }

pub fn encode(tree: Tree) -> List<u8> {
  body = bytes.encode(Inventory { entries: tree.entries })
  concat([heading, crc.crc32c(0, body).be_bytes(), body])
}

// Returns none if the file is damaged, or isn't an inventory.
pub fn decode(file: [u8]) -> Tree? {
  rest = try file.strip_prefix(heading)
  checksum = try rest.be32(0)
  if checksum != crc.crc32c(0, rest[4..]) { return none }
  inventory = try bytes.try_decode<Inventory>(rest[4..])
  Tree.of(inventory.entries)
}
