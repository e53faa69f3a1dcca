// What someone who watched a history would say has moved, for tests. It goes by NOTES.md, on paths,
// and shares no code with the comparison.
import ./comparison { Comparison }
import ./sites { Site, folder_of, is_within, name_of, path_in }

// `old_paths` has yesterday's path for each of today's that isn't new.
pub data Witness { yesterday: Site, today: Site, old_paths: Map<Text, Text> = Map() }

// An entry that kept its inode is known from the history. One that didn't may have left too little
// evidence, so there the program's guess stands, if it's a fair one and misses nothing plain.
pub fn Witness.new(yesterday: Site, today: Site, compared: Comparison) -> Witness {
  var witness = Witness { yesterday, today }
  for path, item in today.items {
    for old_path, old_item in yesterday.items {
      if old_item.inode == item.inode { witness.old_paths[path] = old_path }
    }
  }

  old_paths = yesterday.paths()
  guesses: List<Text?> = compared.pairs.original.map(guess => guess.map(at => old_paths[at]))
  for at, path in today.paths() {
    old_path = guesses[at] else continue
    if witness.old_paths.has(path) or witness.new_path(old_path) is not none { continue }
    expect witness.is_fair_guess(path, old_path)
    witness.old_paths[path] = old_path
  }

  for path, old_path in witness.old_paths { expect not witness.loses_to_old_place(path, old_path) }
  for path, _ in today.items {
    for old_path in old_paths { witness.expect_recognized_if_plain(path, old_path) }
  }

  witness.prefer_saved_files()
  for at, path in today.paths() { expect guesses[at] == witness.old_paths.get(path) }
  witness
}

data Save { old_path: Text, backup: Text, saved: Text }

fn Witness.prefer_saved_files(edit self) {
  var saves = List<Save>()
  for backup, old_path in @old_paths {
    name = name_of(old_path)
    (stem, extension) = name.cut_last('.')
    is_backup = name_of(backup) == "{name}.bak"
      or name_of(backup) == "{name}~"
      or (name_of(backup) == "{stem}.bak" and stem != "" and extension != "bak")
    if not is_backup or @today.item(backup).is_folder { continue }

    var places: List<Text> = [path_in(folder_of(backup), name)]
    if @new_path(folder_of(old_path)) is some(left) { places.push(path_in(left, name)) }
    saved = places.first_where(
      path => @today.items.get(path)?.is_folder == false and not @old_paths.has(path)
    ) else continue
    saves.push(Save { old_path, backup, saved })
  }

  for save in saves {
    is_rivaled = saves.any(
      other => other != save
        and other.saved == save.saved
        and (other.is_beside() or not save.is_beside())
    )
    if is_rivaled { continue }
    _ = @old_paths.swap_remove(save.backup)
    @old_paths[save.saved] = save.old_path
  }
}

fn Save.is_beside(self) -> Bool { folder_of(@backup) == folder_of(@saved) }

fn Witness.is_fair_guess(self, path: Str, old_path: Str) -> Bool {
  @are_namesakes(path, old_path)
    and (@today.item(path).serial == @yesterday.item(old_path).serial
      or @has_place_of(path, old_path)
      or @holds_some_of(path, old_path))
}

// Whether something that was below the old folder is at the same place below this one.
fn Witness.holds_some_of(self, path: Str, old_path: Str) -> Bool {
  @yesterday.items.any((old_inner, old_item) => {
    if not is_within(folder_of(old_inner), old_path) { return false }
    place = "{path}{folder_of(old_inner)[old_path.size..]}"
    @today.items.any((inner, item) => item.serial == old_item.serial and folder_of(inner) == place)
  })
}

fn Witness.expect_recognized_if_plain(self, path: Str, old_path: Str) {
  if not @are_namesakes(path, old_path) { return }
  (item, old_item) = (@today.item(path), @yesterday.item(old_path))
  is_same = item.serial == old_item.serial
  if @has_place_of(path, old_path)
      or (is_same and not item.is_folder and item.modified == old_item.modified) {
    expect @old_paths.has(path) or @new_path(old_path) is not none
  }

  if is_same
      and item.is_folder
      and @is_whole(path, old_path)
      and @is_somewhere_new(path)
      and not @has_rival(path, old_path)
      and not @loses_to_old_place(path, old_path) {
    expect @old_paths.get(path) == old_path
  }
}

// Whether this is a copy that has no better claim to be the old folder than what's in its place.
fn Witness.loses_to_old_place(self, path: Str, old_path: Str) -> Bool {
  if not @has_lost_its_inode(old_path) { return false }
  home = path_in(@new_path(folder_of(old_path)) else return false, name_of(old_path))
  if home == path or @today.items.get(home)?.is_folder != true { return false }
  files = @yesterday.paths()
    .filter(inner => is_within(folder_of(inner), old_path) and not @yesterday.item(inner).is_folder)
  if files.is_empty() { return false }

  has_every_path =
    files.all(file => @today.items.get("{home}{file[old_path.size..]}")?.is_folder == false)
  if has_every_path and @has_lost_its_inode(folder_of(old_path)) { return true }

  files.sum(file => @share_of(file, path, file[old_path.size..], home))
    <= files.sum(file => @share_of(file, home, file[old_path.size..], path))
}

// Returns how many halves of yesterday's file a folder holds, leaving out `other` if that's inside.
fn Witness.share_of(self, file: Str, folder: Str, way_down: Str, other: Str) -> Int {
  before = @yesterday.item(file)
  var halves = 0
  for path, item in @today.items {
    if item.is_folder or not is_within(path, folder) { continue }
    is_itself =
      item.inode == before.inode and not (is_within(other, folder) and is_within(path, other))
    is_namesake = path == "{folder}{way_down}"
      and @yesterday.items.all((_, old_item) => old_item.inode != item.inode)
    if is_itself or is_namesake {
      halves = max(halves, if item.size == before.size { 2 } else { 1 })
    }
  }

  halves
}

fn Witness.are_namesakes(self, path: Str, old_path: Str) -> Bool {
  name_of(path) == name_of(old_path)
    and @today.item(path).is_folder == @yesterday.item(old_path).is_folder
}

fn Witness.has_place_of(self, path: Str, old_path: Str) -> Bool {
  @old_paths.get(folder_of(path)) == folder_of(old_path)
}

// Whether a folder had some files, and still has all its entries in their places.
fn Witness.is_whole(self, path: Str, old_path: Str) -> Bool {
  contents = @yesterday.paths().filter(inner => is_within(inner, old_path))
  contents.any(inner => not @yesterday.item(inner).is_folder) and contents.all(inner => {
    @today.items.get("{path}{inner[old_path.size..]}")?.serial == @yesterday.item(inner).serial
  })
}

// A copy that has landed where a deleted folder of its name was may pass for that one.
fn Witness.is_somewhere_new(self, path: Str) -> Bool {
  @old_paths.all((above, old_above) => {
    if above == path or not (above == "" or is_within(path, above)) { return true }
    place = path_in(old_above, path[above.size..].trim_prefix("/"))
    @yesterday.items.get(place)?.is_folder != true or not @has_lost_its_inode(place)
  })
}

// So may one that has been given the entries of another lost folder of its name.
fn Witness.has_rival(self, path: Str, old_path: Str) -> Bool {
  @yesterday.paths().any(
    other => other != old_path
      and @are_namesakes(path, other)
      and @has_lost_its_inode(other)
      and @holds_some_of(path, other)
  )
}

fn Witness.has_lost_its_inode(self, old_path: Str) -> Bool {
  @today.items.all((_, item) => item.inode != @yesterday.item(old_path).inode)
}

pub fn Witness.new_path(self, old_path: Str) -> Text? {
  for path, known in @old_paths {
    if known == old_path { return path }
  }

  none
}

// Returns the path that an entry had, or that of the folder which it recreates.
pub fn Witness.stands_for(self, path: Str) -> Text? {
  if @old_paths.get(path) is some(old_path) { return old_path }
  place = path_in(try @stands_for(folder_of(path)), name_of(path))
  if @today.item(path).is_folder and @yesterday.items.get(place)?.is_folder == true {
    place
  } else {
    none
  }
}

pub data Trip { from: Text, to: Text }

pub fn Witness.trips(self) -> List<Trip> {
  @old_paths
    .map((to, from) => Trip { from, to })
    .filter(trip => @stands_for(folder_of(trip.to)) != folder_of(trip.from))
    .filter(trip => trip.from != trip.to or @new_path(folder_of(trip.from)) is not none)
    .sorted_by(trip => trip.from[..])
}
