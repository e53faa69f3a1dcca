// Takes a plan's steps on the disk.
import io
import ./aside
import ./draft { Spot, Step }
import ./live_tree { LiveTree }
import ./remake { Remaker }
import ./tree { Tree }

pub type Worksite { live: LiveTree, remaker: Remaker, aside: aside.Mover? }

pub fn Worksite.new(top: io.Folder, now: Tree, aside_folder: read io.Folder? = none) -> Worksite {
  Worksite {
    live: LiveTree(top, now),
    remaker: Remaker(now),
    aside: if aside_folder is some(folder) { aside.Mover(folder) } else { none },
  }
}

pub fn Worksite.apply(edit self, step: Step) {
  match step {
    :move(entry, from, to) => @move(entry, from, to)
    :make_folder(at, _, access) => @remaker.make(edit @live, at, access)
    :remove_folder(entry, at, _) => @remove_folder(entry, at)
    :set_aside(_, from, rival, to, stamps) => {
      edit mover = @aside else panic("only an undo with a set-aside folder plans this step")
      mover.set_aside(edit @live, from, rival, to, stamps)
    }
  }
}

// Both folders stay open from their check to the rename, so neither can be swapped for another.
fn Worksite.move(edit self, entry: Size, from: Spot, to: Spot) {
  top = @live.top
  top.with_parent(from.path(), (source, _) => top.with_parent(to.path(), (target, _) => {
    @live.check_folder(source, from.folder)
    @live.check_folder(target, to.folder)
    @live.check_entry(source, from.name, entry)
    live_tree.rename(source, from.name, target, to.name)
  }))

  @live.note_renamed(@live.identities[entry].inode)
}

fn Worksite.remove_folder(edit self, entry: Size, at: Spot) {
  @live.top.with_parent(at.path(), (parent, name) => {
    @live.check_entry(parent, name, entry)
    if not parent.remove_folder_if_empty(name) { fail parent.error(name, :not_empty) }
  })

  @remaker.note_removed(@live.identities[entry])
}

// Syncing the whole tree would open its files, and so break their leases.
pub fn Worksite.sync_folders(self, now: Tree) {
  var paths = List<Text>()
  for at, entry in now.entries {
    if entry.kind is :folder and not entry.is_unread { paths.push(now.path(at)) }
  }

  if @aside is some(mover) { mover.sync(paths) }
  @live.top.sync_all(paths)
}
