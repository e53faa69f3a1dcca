// Tells a scan which files have stayed where the inventory has them, so that it needn't open them.
import ./pairs
import ./tree { Entry, Identity, Tree, root }

pub type Homes {
  was: read Tree,
  folders: Map<Identity, List<Size>>,  // the inventory's, of which a snapshot's may share one
  roles: Map<Size, Size>,  // the original that each of today's folders is, or has the place of
}

pub fn Homes.new(was: Tree) -> Homes {
  var folders = Map<Identity, List<Size>>()
  for original, before in was.entries {
    if before.kind is :folder { folders.get_or_insert(before.identity, []).push(original) }
  }

  Homes { was, folders, roles: Map.of_pairs([(root, root)]) }
}

pub fn Homes.add_folder(edit self, at: Size, folder: Entry) {
  role = @folders.get(folder.identity)?.first() else @namesake(folder) else return
  @roles[at] = role
}

// Returns the identity that a file had in the inventory, if it has stayed. Its own birth time isn't
// known, so one that has changed could also be a newer file that has been given the inode number.
pub fn Homes.identity_of(self, file: Entry, folder: Entry) -> Identity? {
  if @folders.get(folder.identity) is some(homes) {
    for home in homes {
      before = @was.entries[@was.child(home, file.name) else continue]
      if before.kind is :file and before.identity.inode == file.identity.inode {
        return before.identity
      }
    }
  }

  // A merge takes a file to a recreated folder. But there a newer file often has both the name and
  // the number of one that was dragged by copying, so it has to be unchanged too.
  before = @was.entries[try @namesake(file)]
  if before.kind is :file and pairs.is_untouched(before, file) { before.identity } else { none }
}

fn Homes.namesake(self, entry: Entry) -> Size? {
  @was.child(try @roles.get(entry.parent), entry.name)
}
