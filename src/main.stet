// The command line, and what each command does.
import cli
import io
import system
import ./inventory
import ./scan { Scan }

// Finds what was dragged astray in a shared tree since an inventory, and puts it back.
type Command =
  | inventory(tree: cli.File, inventory: cli.File)  // record where everything is, in a new file

Command is cli.Cli

fn main() -> u8 {
  command = cli.read<Command>("undrag") catch e { return cli.report(e) }
  run(command) catch e {
    warn("{e}")
    1
  }
}

fn run(command: Command) -> u8 {
  match command {
    :inventory(tree, file) => take_inventory(tree.path(), file.path())
  }
}

fn take_inventory(tree: Path, file: Path) -> u8 {
  now = look_at(tree)

  // It's private because it names what's in folders that not everyone may open.
  io.save_new_private(file, inventory.encode(now.tree))
  Console.print("Recorded {(now.tree.entries.size - 1).with_noun("entry", "entries")}.")
  exit_code(now)
}

// Waits for any undo to finish, so that it doesn't see half of one.
fn look_at(tree: Path) -> Scan {
  top = io.Folder.open_to_read(tree)
  _lock = top.lock(shared: true)
  scan_and_warn(top)
}

fn scan_and_warn(top: io.Folder) -> Scan {
  now = scan.read(top)
  for failure in now.failures { warn("left out {failure}") }
  now
}

fn exit_code(now: Scan) -> u8 {
  if now.failures.is_empty() { 0 } else { 3 }
}

fn warn(message: Str) { Log.line("undrag: {system.unquoted_line(message)}") }
