// A plain model of a shared tree, for tests. It's a table of paths, which people change as they
// would a disk.
import system { FileTime }
import ./comparison { Comparison }
import ./tree { Access, Entry, Identity, Tree }

// `serial` says which entry this really is. A copy keeps it, and the program never sees it. A
// special entry is a symbolic link or a pipe.
pub data Item {
  serial: Int,
  inode: Int,
  born: Int?,
  is_folder: Bool,
  size: Int,
  modified: Int,
  is_special: Bool = false,
}

pub data Site { items: Map<Text, Item> = Map(), clock: Int = 0, has_birth_times: Bool = true }

// A path that ends in a slash is a folder.
pub fn site_of(paths: [Str]) -> Site {
  var site = Site {}
  site.create("", is_folder: true)
  for path in paths { site.add(path) }
  site
}

pub fn building() -> Site {
  site_of([
    "Archive/",
    "Level 1/plan.pdf",
    "Level 2/plan.pdf",
    "Level 3/plan.pdf",
    "Level 3/Electrical/lights.dwg",
    "Level 3/Electrical/panel.dwg",
  ])
}

pub fn folder_of(path: Str) -> Str {
  (before, after) = path.cut_last('/')
  if after is none { "" } else { before }
}

pub fn name_of(path: Str) -> Str { path.cut_last('/').1 else path }

pub fn path_in(folder: Str, name: Str) -> Text { "{folder}/{name}".trim_prefix("/") }

pub fn is_within(path: Str, top: Str) -> Bool { path == top or path.starts_with("{top}/") }

// Makes a new entry. Over a file, that's how most editors save.
pub fn Site.create(edit self, path: Str, is_folder: Bool) {
  @clock += 1
  @items[path] = Item {
    serial: @clock,
    inode: @clock,
    born: @clock,
    is_folder,
    size: @clock,
    modified: @clock,
  }
}

// Saves a file or makes a folder, with any missing folders above it.
pub fn Site.add(edit self, path: Str) {
  bare = path.trim_suffix("/")
  if not @items.has(folder_of(bare)) { @add("{folder_of(bare)}/") }
  @create(bare, is_folder: path.ends_with("/"))
}

pub fn Site.item(self, path: Str) -> edit Item { @items.get(path) else panic("no such path") }

pub fn Site.can_create(self, path: Str) -> Bool {
  not @items.has(path) and @items.get(folder_of(path))?.is_folder == true
}

pub fn Site.can_move(self, from: Str, to: Str) -> Bool {
  from != "" and @items.has(from) and @can_create(to) and not is_within(to, from)
}

pub fn Site.move(edit self, from: Str, to: Str) {
  expect @can_move(from, to)
  for path in @paths() {
    if is_within(path, from) { @items["{to}{path[from.size..]}"] = @item(path) }
  }

  @remove(from)
}

// Saves a file as an editor does that keeps the old revision beside it.
pub fn Site.save_with_backup(edit self, path: Str, backup_name: Str) {
  backup = path_in(folder_of(path), backup_name)
  @remove(backup)
  @move(path, backup)
  @create(path, is_folder: false)
}

pub fn Site.replace_with_copy(edit self, top: Str, keeps_times: Bool) {
  for path in @paths().filter(path => is_within(path, top)) {
    @clock += 1
    item = @item(path)
    modified = if keeps_times { item.modified } else { @clock }
    @items[path] = Item { ..item, inode: @clock, born: @clock, modified }
  }
}

pub fn Site.remove(edit self, top: Str) { @items.retain((path, _) => not is_within(path, top)) }

// Leaves what a scan sees of an entry that it may not open.
pub fn Site.deny(edit self, top: Str) {
  @item(top).born = none
  @items.retain((path, _) => path == top or not is_within(path, top))
}

pub fn Site.paths(self) -> List<Text> { @items.keys().sorted() }

pub fn Site.tree(self) -> Tree {
  paths = @paths()
  entries = paths.map(path => {
    item = @item(path)
    Entry {
      parent: paths.find_where(other => other == folder_of(path)) else panic("no parent"),
      name: name_of(path),
      kind: if item.is_folder { :folder } else if item.is_special { :other } else { :file },
      identity: Identity {
        inode: item.inode,
        born: if @has_birth_times and not item.is_special { item.born } else { none },
      },
      size: item.size,
      modified: FileTime.from_seconds(item.modified),
      access: Access { mode: 0o775, user: 0, group: 0 },
    }
  })

  Tree.of(entries) else panic("a site is a tree")
}

pub fn moves_between(before: Site, after: Site) -> List<Text> {
  compared = Comparison(before.tree(), after.tree())
  compared.moves()
    .map(move => "{compared.was.path(move.original)} > {compared.now.path(move.entry)}")
}
