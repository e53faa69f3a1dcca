// The command line, and what each command does.
part undo

import cli
import file_details
import io
import system
import ./apply { Worksite }
import ./aside
import ./comparison { Comparison }
import ./draft { Step }
import ./drags { Approval }
import ./duplicates
import ./inventory
import ./outcome
import ./plan { Plan }
import ./recall
import ./remake { Unsynced }
import ./report
import ./scan { Scan }
import ./summary { Summary }
import ./tree { Tree }
import ./writers

// No call that can overwrite or delete a file is ever made.
claim never uses files except [
  files.read,
  io.save_new_private,
  io.Folder.open_to_edit,
  io.Folder.lock,
  io.Folder.sync,
  io.Folder.sync_all,
  io.Folder.sync_tree,
  io.Folder.rename_new,
  io.Folder.make_folders,
  io.Folder.remove_folder_if_empty,
  file_details.set_metadata,
]

// Only one function sets an owner, a group or a mode.
claim never uses file_details.set_metadata except [remake.Remaker.make_unfinished]

// Finds what was dragged astray in a shared tree since an inventory, and puts it back.
type Command =
  | inventory(tree: cli.File, inventory: cli.File)  // record where everything is, in a new file
  | report(tree: cli.File, inventory: cli.File, Report)  // list the drags since that inventory
  // reverse the drags with these codes
  | undo(tree: cli.File, inventory: cli.File, codes: Codes, Undo)

type Codes = List<Text> where it.size > 0

data Report {
  all: Bool,  // list every file of a drag, and not just the first few
}

data Undo {
  dry_run: Bool,         // print the steps, and change nothing
  set_aside: cli.File?,  // move duplicates into this folder, and list the other clashes
}

Command is cli.Cli
Undo is cli.Cli { set_aside as "--set-aside FOLDER" }

table Problem   | message: LogLine {
  bad_inventory | "the inventory is damaged, or isn't an inventory"
  wrong_level   | "the inventory is of a folder above or below this one"
  another_tree  | "the inventory seems to be of another tree"
}

Problem is Shown {
  fn text(self) -> LogLine { @message }
}

fn main() -> u8 {
  command = cli.read<Command>("undrag") catch e { return cli.report(e) }
  run(command) catch e {
    warn("{e}")
    1
  }
}

fn run(command: Command) -> u8 {
  // Only an undo that the user didn't call a dry run takes a step.
  claim before Worksite.apply(_, _) { command is :undo(_, _, _, options) and not options.dry_run }

  match command {
    :inventory(tree, file) => take_inventory(tree.path(), file.path())
    :report(tree, file, options) => report_drags(tree.path(), file.path(), options.all)
    :undo(tree, file, codes, options) =>
      undo(tree.path(), file.path(), codes, options.dry_run, options.set_aside?.path())
  }
}

fn take_inventory(tree: Path, file: Path) -> u8 {
  (top, lock) = open_to_look(tree)
  now = scan_and_warn(top, none)
  drop(lock)

  // It's private because it names what's in folders that not everyone may open.
  io.save_new_private(file, inventory.encode(now.tree))
  Console.print("Recorded {(now.tree.entries.size - 1).with_noun("entry", "entries")}.")
  exit_code(now)
}

fn report_drags(tree: Path, file: Path, shows_all: Bool) -> u8 {
  claim never uses files except [files.read, io.Folder.lock]

  // The wrong tree never gets a report.
  claim before report.of_drags(reported, _, _) { not reported.seems_another_tree() }

  was = load_inventory(file)
  (top, lock) = open_to_look(tree)
  now = scan_and_warn(top, was)
  code = exit_code(now)
  compared = compare(was, now.tree)
  being_written = writers.find(top, compared.now, drags.files_in(compared.now, compared.moves()))
  drop(lock)  // A slow reader of the report mustn't hold up an undo.

  text = report.of_drags(compared, shows_all, being_written) + report.of_other_changes(compared)
  io.with_stdout(add => add(text))
  code
}

fn load_inventory(file: Path) -> Tree {
  inventory.decode(io.read(file)) else fail Problem.bad_inventory
}

fn compare(take was: Tree, take now: Tree) -> Comparison {
  // Everything would seem to have been dragged up or down a level.
  if was.surrounds(now) or now.surrounds(was) { fail Problem.wrong_level }
  compared = Comparison(was, now)
  if compared.seems_another_tree() { fail Problem.another_tree }
  compared
}

// Waits for any undo to finish, so that it doesn't see half of one.
fn open_to_look(tree: Path) -> (io.Folder, io.Lock) {
  top = io.Folder.open_to_read(tree)
  lock = top.lock(shared: true)
  (top, lock)
}

fn scan_and_warn(top: io.Folder, was: read Tree?) -> Scan {
  now = scan.read(top, was)
  for failure in now.failures { warn("left out {failure}") }
  now
}

fn exit_code(now: Scan) -> u8 {
  if now.failures.is_empty() { 0 } else { 3 }
}

fn warn(message: Str) { Log.line("undrag: {system.unquoted_line(message)}") }
