// The words that the commands print.
import printf
import system
import ./comparison { Comparison }
import ./draft { Spot, Step }
import ./drags { Drag }
import ./duplicates { Uncompared }
import ./plan { Blocked }
import ./ranking { Ranked }
import ./summary { DescribedClash, Summary }
import ./tree { Access, Tree }

const files_shown = 5

// `being_written` has those of today's entries that someone has open for writing.
pub fn of_drags(compared: Comparison, shows_all: Bool, being_written: Set<Size> = Set()) -> Text {
  // After its heading, the report has a section for each drag, in the ranking's order. All that an
  // open file can do is add to the end of one.
  claim result.bytes
    == heading(drags.find(compared).size).bytes
      + ranking.rank(compared, drags.find(compared)).flat_map(
        ranked => section(compared, ranked, shows_all).bytes
          + open_file_lines(compared.now, ranked.drag, being_written, shows_all).bytes
      )

  found = drags.find(compared)
  var report = heading(found.size)
  for ranked in ranking.rank(compared, found) {
    report.add(section(compared, ranked, shows_all))
    report.add(open_file_lines(compared.now, ranked.drag, being_written, shows_all))
  }

  report
}

fn heading(count: Size) -> Text {
  if count == 0 { return "No drags since the inventory.\n" }
  "{count.with_noun("drag", "drags")} since the inventory.\n"
}

fn section(compared: Comparison, ranked: Ranked, shows_all: Bool) -> Text {
  drag = ranked.drag
  var text = "\n{drags.code(compared, drag)}  {ranked.verdict()}\n"
  text.add(
    if drag.size == 1 { one_entry(compared, drag) } else { many_files(compared, drag, shows_all) }
  )
  guessed = drag.filter(move => not compared.survives[move.original])
  if guessed.any(move => not compared.backups.has(move.original)) {
    text.add("  ? a copy, recognized by names and sizes\n")
  }

  if guessed.any(move => compared.backups.has(move.original)) {
    text.add("  ? saved anew, recognized by its backup\n")
  }

  for clue in ranked.clues {
    text.add("  {if clue.points > 0 { "+" } else { "-" }} {clue.text}\n")
  }

  text
}

fn first_shown<T: Equal>(files: [T], shows_all: Bool) -> [T] {
  claim result == if shows_all { files } else { files[..min(files.size, 5)] }

  files.first_items(if shows_all { files.size } else { files_shown })
}

fn open_file_lines(now: Tree, drag: Drag, being_written: Set<Size>, shows_all: Bool) -> Text {
  // There's a line for each file that's shown, and then only the count of the rest.
  claim result.bytes
    == first_shown(open_files(now, drag, being_written), shows_all)
        .flat_map(at => open_file_line(now, at).bytes)
      + more_open_files_line(open_files(now, drag, being_written), shows_all).bytes

  files = open_files(now, drag, being_written)
  var text = ""
  for at in first_shown(files, shows_all) { text.add(open_file_line(now, at)) }
  text + more_open_files_line(files, shows_all)
}

fn open_files(now: Tree, drag: Drag, being_written: Set<Size>) -> List<Size> {
  // A section only names regular files that its drag holds, and that were found to be open.
  claim every at in result {
    drags.holds(now, drag, at) and now.entries.get(at)?.kind == :file and being_written.has(at)
  }

  drags.files_in(now, drag)
    .filter(at => being_written.has(at))
    .sorted_by(at => system.raw_name_bytes(now.path(at)))
}

fn open_file_line(now: Tree, file: Size) -> Text {
  "  ! open for writing: {quoted(now.path(file))}\n"
}

fn more_open_files_line(files: [Size], shows_all: Bool) -> Text {
  rest = files.size - first_shown(files, shows_all).size
  if rest == 0 { "" } else { "  ! and {rest} more, which --all lists\n" }
}

// Counts what no drag explains, so that a move that wasn't recognized doesn't go unnoticed.
pub fn of_other_changes(compared: Comparison) -> Text {
  gone = compared.pairs.current.count(entry => entry is none)
  added = compared.pairs.original.count(original => original is none)
  if gone == 0 and added == 0 { return "" }
  "\nOther changes: {added.with_noun("entry", "entries")} new, {gone.with_commas()} gone.\n"
}

fn one_entry(compared: Comparison, drag: Drag) -> Text {
  move = drag[0]
  route = "{quoted(compared.was.path(move.original))} -> {quoted(compared.now.path(move.entry))}"
  if compared.now.entries[move.entry].kind is not :folder { return "  file {route}\n" }

  files = compared.now.below(move.entry).count(at => compared.now.entries[at].kind is not :folder)
  "  folder {route} ({files.with_noun("file", "files")})\n"
}

fn many_files(compared: Comparison, drag: Drag, shows_all: Bool) -> Text {
  from = quoted_parent(compared.was, drag[0].original)
  to = quoted_parent(compared.now, drag[0].entry)
  var text = "  {drag.size} files from {from} into {to}\n"

  shown = first_shown(drag, shows_all)
  for move in shown {
    old_name = compared.was.entries[move.original].name
    name = compared.now.entries[move.entry].name
    text.add("    {drags.code(compared, [move])}  {quoted(old_name)}")
    text.add(if name == old_name { "\n" } else { ", now {quoted(name)}\n" })
  }

  if shown.size < drag.size {
    text.add("    and {drag.size - shown.size} more, which --all lists\n")
  }

  text
}

pub fn of_step(step: Step, is_done: Bool) -> Text {
  (done, planned, object) = match step {
    :move(_, from, to) => ("moved", "move", "{quoted(from.path())} -> {quoted(to.path())}")
    :make_folder(at, _, _) => ("made", "make", "the folder {quoted(at.path())}")
    :remove_folder(_, at, _) => ("removed", "remove", "the emptied folder {quoted(at.path())}")
    :set_aside(_, from, _, to, _) => ("set", "set", "aside {quoted(from.path())} as {quoted(to)}")
  }

  if is_done { "{done} {object}" } else { "would {planned} {object}" }
}

pub fn of_summary(summed_up: Summary) -> Text {
  // After the counts, the summary has a line for each clash.
  claim result.bytes
    == counts_line(summed_up).bytes
      + in_byte_order(summed_up.unsettled).flat_map(each => clash_line(each).bytes)

  var text = counts_line(summed_up)
  for each in in_byte_order(summed_up.unsettled) { text.add(clash_line(each)) }
  text
}

fn in_byte_order(clashes: [DescribedClash]) -> List<DescribedClash> {
  claim is_permutation(result, clashes)

  clashes.sorted_by(each => system.raw_name_bytes(each.clash.at.path()))
}

fn counts_line(summed_up: Summary) -> Text {
  set_aside = summed_up.duplicate_count.with_noun("duplicate", "duplicates")
  "{set_aside}, {summed_up.unsettled.size.with_noun("clash", "clashes")} to settle."
}

fn clash_line(described: DescribedClash) -> Text {
  clash = described.clash
  "\n  {quoted(clash.at.path())} ({described.state}) beside {quoted(clash.wanted.path())}"
}

pub fn of_uncompared(now: Tree, file: Uncompared) -> Text {
  "{quoted(now.path(file.entry))} isn't compared or set aside, since {file.hindrance.text}"
}

// Returns a warning if the step may change who can open a folder.
pub fn of_rights_after(now: Tree, step: Step) -> Text? {
  match step {
    :make_folder(at, _, _) => of_remade_folder(at)
    :remove_folder(entry, _, successor) => of_merged_folder(now, entry, successor)
    :move(_, _, _) | :set_aside(_, _, _, _, _) => none
  }
}

// A merge leaves the recreated folder's rights as they are, which may let other people in.
fn of_merged_folder(now: Tree, entry: Size, successor: Size) -> Text? {
  // A folder that this undo made isn't in today's tree, and has the inventory's rights.
  before = (try now.entries.get(entry)).access
  after = (try now.entries.get(successor)).access
  if before.mode == after.mode and before.group == after.group { return none }
  "{quoted(now.path(successor))} has {rights(after)}, but {quoted(now.path(entry))} had {rights(before)}"
}

// An inventory doesn't record ACLs, and a new folder inherits its parent's default one.
pub fn of_remade_folder(at: Spot) -> Text {
  "{quoted(at.path())}: check who may open it, since its ACL may differ from before"
}

fn rights(access: Access) -> Text { "mode {access.mode.to_radix(8, 3)} and group {access.group}" }

pub fn of_blocked(was: Tree, blocked: Blocked) -> Text {
  "{quoted(was.path(blocked.move.original))} can't go back: {blocked.obstacle.text}"
}

// A finished merge looks just like a folder that was recreated, and whose original was deleted.
pub fn of_in_place(compared: Comparison, original: Size) -> Text {
  path = quoted(compared.was.path(original))
  if compared.survives[original] { return "{path} is already back in its folder" }

  text = "{path} may already be back: a newer entry has its name and place"
  lost = compared.was.below(original).count(
    at => compared.was.entries[at].kind is not :folder and compared.pairs.current[at] is none
  )
  if lost == 0 { text } else { "{text}, but it has lost {lost.with_noun("file", "files")}" }
}

pub fn of_doubt(compared: Comparison, original: Size) -> Text? {
  if not compared.may_be_replaced(original) { return none }
  "{quoted(compared.was.path(original))} has changed since the inventory, and may be a newer file"
}

fn quoted_parent(tree: Tree, entry: Size) -> Text { quoted(tree.path(tree.entries[entry].parent)) }

// Anyone can name a file, so a name mustn't be able to start a line or move the cursor.
fn quoted(path: Str) -> Text {
  if path.is_empty() { "the top folder" } else { "\"{printf.replace_control_chars(path)}\"" }
}
