// Generated histories of what people do in a shared tree, for tests.
import random
import ./sites { Site, name_of, path_in, site_of }

// There are few names, so that entries often want the same one. A u8 picks a path.
pub type Name = a | b | c

pub type Means = rename | copy_with_times | copy_without_times

pub table Backup | ending: Str {
  bak            | ".bak"
  tilde          | "~"
}

pub type Change =
  | drag(u8, u8, Means)
  | drag_and_recreate(u8, u8, Means)
  | rename(u8, Name)
  | save(u8, Name)
  | save_with_backup(u8, Backup)
  | make_folder(u8, Name)
  | delete(u8)

pub type History = List<Change> where it.size <= 24

pub fn crowded() -> Site {
  site_of(["a/a/a", "a/b/a", "a/b/b/c", "b/a/b", "b/b/", "b/c", "c/a/c/a"])
}

pub fn site_after(history: [Change]) -> Site {
  var site = crowded()
  for change in history { make(edit site, change) }
  site
}

// Generated lists are mostly short, and the hard cases take several drags that cross.
pub fn draw(edit rng: random.Rng, length: Size, means: [Means]) -> List<Change> {
  List.filled_by(length, _ => {
    (first, second, name) = (u8(rng.below(256)), u8(rng.below(256)), Name.all[rng.below(3)])
    match rng.below(14) {
      0..=2 => Change.drag(first, second, means[rng.below(means.size)])
      3..=6 => :drag_and_recreate(first, second, means[rng.below(means.size)])
      7 => :rename(first, name)
      8 => :save(first, name)
      9..=10 => :make_folder(first, name)
      11..=12 => :save_with_backup(first, Backup.all[rng.below(2)])
      else => :delete(first)
    }
  })
}

fn make(edit site: Site, change: Change) {
  match change {
    :drag(entry, folder, means) | :drag_and_recreate(entry, folder, means) => {
      from = pick(site, entry)
      to = pick_place(site, folder, name_of(from))
      if not site.can_move(from, to) { return }
      site.move(from, to)
      if means is not :rename {
        site.replace_with_copy(to, keeps_times: means is :copy_with_times)
      }

      if change is :drag_and_recreate(_, _, _) { site.create(from, site.item(to).is_folder) }
    }
    :rename(entry, name) => {
      from = pick(site, entry)
      to = "{from.trim_suffix(name_of(from))}{name}"
      if site.can_move(from, to) { site.move(from, to) }
    }
    :save(folder, name) => {
      path = pick_place(site, folder, name.name)
      if site.items.get(path)?.is_folder != true { site.create(path, is_folder: false) }
    }
    :save_with_backup(choice, backup) => {
      files = site.paths().filter(path => not site.item(path).is_folder)
      if files.is_empty() { return }
      path = files[Int(choice) % files.size]
      site.save_with_backup(path, "{name_of(path)}{backup.ending}")
    }
    :make_folder(folder, name) => {
      path = pick_place(site, folder, name.name)
      if site.can_create(path) { site.create(path, is_folder: true) }
    }
    :delete(entry) => if pick(site, entry) != "" { site.remove(pick(site, entry)) }
  }
}

fn pick(site: Site, choice: u8, only_folders: Bool = false) -> Text {
  paths = site.paths().filter(path => site.item(path).is_folder or not only_folders)
  paths[Int(choice) % paths.size]
}

fn pick_place(site: Site, choice: u8, name: Str) -> Text {
  path_in(pick(site, choice, only_folders: true), name)
}
