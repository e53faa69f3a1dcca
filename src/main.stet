// The command line, and what each command does.
import cli
import io
import system
import ./comparison { Comparison }
import ./inventory
import ./report
import ./scan { Scan }
import ./tree { Tree }

// Finds what was dragged astray in a shared tree since an inventory, and puts it back.
type Command =
  | inventory(tree: cli.File, inventory: cli.File)  // record where everything is, in a new file
  | report(tree: cli.File, inventory: cli.File, Report)  // list the drags since that inventory

data Report {
  all: Bool,  // list every file of a drag, and not just the first few
}

Command is cli.Cli

table Problem   | message: LogLine {
  bad_inventory | "the inventory is damaged, or isn't an inventory"
  wrong_level   | "the inventory is of a folder above or below this one"
}

Problem is Shown {
  fn text(self) -> LogLine { @message }
}

fn main() -> u8 {
  command = cli.read<Command>("undrag") catch e { return cli.report(e) }
  run(command) catch e {
    warn("{e}")
    1
  }
}

fn run(command: Command) -> u8 {
  match command {
    :inventory(tree, file) => take_inventory(tree.path(), file.path())
    :report(tree, file, options) => report_drags(tree.path(), file.path(), options.all)
  }
}

fn take_inventory(tree: Path, file: Path) -> u8 {
  now = look_at(tree)

  // It's private because it names what's in folders that not everyone may open.
  io.save_new_private(file, inventory.encode(now.tree))
  Console.print("Recorded {(now.tree.entries.size - 1).with_noun("entry", "entries")}.")
  exit_code(now)
}

fn report_drags(tree: Path, file: Path, shows_all: Bool) -> u8 {
  was = load_inventory(file)
  now = look_at(tree)
  code = exit_code(now)
  text = report.of_drags(compare(was, now.tree), shows_all)
  io.with_stdout(add => add(text))
  code
}

fn load_inventory(file: Path) -> Tree {
  inventory.decode(io.read(file)) else fail Problem.bad_inventory
}

fn compare(take was: Tree, take now: Tree) -> Comparison {
  // Everything would seem to have been dragged up or down a level.
  if was.surrounds(now) or now.surrounds(was) { fail Problem.wrong_level }
  Comparison(was, now)
}

// Waits for any undo to finish, so that it doesn't see half of one.
fn look_at(tree: Path) -> Scan {
  top = io.Folder.open_to_read(tree)
  _lock = top.lock(shared: true)
  scan_and_warn(top)
}

fn scan_and_warn(top: io.Folder) -> Scan {
  now = scan.read(top)
  for failure in now.failures { warn("left out {failure}") }
  now
}

fn exit_code(now: Scan) -> u8 {
  if now.failures.is_empty() { 0 } else { 3 }
}

fn warn(message: Str) { Log.line("undrag: {system.unquoted_line(message)}") }
