// Takes a plan's steps on the disk.
import file_details
import io
import ./contents { Stamp, Stamps }
import ./draft { Spot, Step }
import ./live_tree { LiveTree, rename }
import ./remake { Remaker }
import ./tree { Tree }

pub type Worksite {
  live: LiveTree,
  aside: read io.Folder?,
  remaker: Remaker,
  made_aside: Set<Text> = Set(),  // the folders that they have needed in `aside`
}

pub fn Worksite.new(top: io.Folder, now: Tree, aside: read io.Folder? = none) -> Worksite {
  Worksite { live: LiveTree(top, now), aside, remaker: Remaker(now) }
}

pub fn Worksite.apply(edit self, step: Step) {
  match step {
    :move(entry, from, to) => @move(entry, from, to)
    :make_folder(at, _, access) => @remaker.make(edit @live, at, access)
    :remove_folder(entry, at, _) => @live.top.with_parent(at.path(), (parent, name) => {
      @live.check_entry(parent, name, entry)
      if not parent.remove_folder_if_empty(name) { fail parent.error(name, :not_empty) }
      @remaker.note_removed(@live.identities[entry])
    })
    :set_aside(_, from, rival, to, stamps) => @set_aside(from, rival, to, stamps)
  }
}

// Both folders stay open from their check to the rename, so neither can be swapped for another.
fn Worksite.move(edit self, entry: Size, from: Spot, to: Spot) {
  @live.top.with_parent(
    from.path(),
    (source, _) => @live.top.with_parent(to.path(), (target, _) => {
      @live.check_folder(source, from.folder)
      @live.check_folder(target, to.folder)
      @live.check_entry(source, from.name, entry)
      rename(source, from.name, target, to.name)
    }),
  )

  @live.note_renamed(@live.identities[entry].inode)
}

fn Worksite.set_aside(edit self, from: Spot, rival: Spot, to: Str, compared: Stamps) {
  // A file only leaves the tree once it has been found to have the same bytes as its rival.
  claim before rename(_, _, _, _) {
    last contents.are_same(first, second) returned true
      and first.name == (old @live.top).name_of(from.path())
      and second.name == (old @live.top).name_of(rival.path())
  }

  aside = @aside else panic("only an undo with a set-aside folder plans this step")
  stamps = Stamps { file: @renew(compared.file, from), rival: @renew(compared.rival, rival) }

  // They're read again, since a write through a mapping, or within a tick, leaves a stamp as it
  // was.
  if not contents.are_same(@live.top.open(from.path()), @live.top.open(rival.path())) {
    fail @live.top.error(from.path(), :changed)
  }

  (folder, _) = tree.split(to)
  if not folder.is_empty() and not @made_aside.has(folder) {
    aside.make_folders(folder, mode: 0o700)
    @made_aside.add(folder)
  }

  @live.top.with_parent(from.path(), (source, _) => aside.with_parent(to, (target, name) => {
    @live.check_folder(source, from.folder)
    if source.is_open_for_writing(from.name) == true { fail source.error(from.name, :busy) }
    if @stamp(rival) != stamps.rival { fail @live.top.error(rival.path(), :changed) }
    if stamp_in(source, from.name) != stamps.file { fail source.error(from.name, :changed) }
    rename(source, from.name, target, name)
  }))

  @live.note_renamed(stamps.file.inode)
}

// Fails if the file has changed, except that an earlier step may have renamed it, or a link to it.
fn Worksite.renew(self, earlier: Stamp, at: Spot) -> Stamp {
  stamp = @stamp(at)
  changed = if @live.renamed.has(earlier.inode) { stamp.changed } else { earlier.changed }
  if stamp != (Stamp { ..earlier, changed }) { fail @live.top.error(at.path(), :changed) }
  stamp
}

fn Worksite.stamp(self, at: Spot) -> Stamp {
  @live.top.with_parent(at.path(), (parent, name) => {
    @live.check_folder(parent, at.folder)
    stamp_in(parent, name)
  })
}

fn stamp_in(folder: io.Folder, name: Str) -> Stamp {
  Stamp(file_details.metadata_in(folder, name) else fail folder.error(name, :changed))
}
