// The command line, and what each command does.
import cli
import file_details
import io
import system
import ./apply { Worksite }
import ./aside
import ./comparison { Comparison }
import ./drags
import ./duplicates { Findings }
import ./inventory
import ./outcome
import ./plan
import ./remake { Unsynced }
import ./report
import ./scan { Scan }
import ./summary { Summary }
import ./tree { Tree }
import ./writers

// No call that can overwrite or delete a file is ever made.
claim never uses files except [
  files.read,
  io.save_new_private,
  io.Folder.open_to_edit,
  io.Folder.lock,
  io.Folder.sync,
  io.Folder.sync_all,
  io.Folder.sync_tree,
  io.Folder.rename_new,
  io.Folder.make_folders,
  io.Folder.remove_folder_if_empty,
  file_details.set_metadata,
]

// Only one function sets an owner, a group or a mode.
claim never uses file_details.set_metadata except [remake.Remaker.make_unfinished]

// Finds what was dragged astray in a shared tree since an inventory, and puts it back.
type Command =
  | inventory(tree: cli.File, inventory: cli.File)  // record where everything is, in a new file
  | report(tree: cli.File, inventory: cli.File, Report)  // list the drags since that inventory
  // reverse the drags with these codes
  | undo(tree: cli.File, inventory: cli.File, codes: Codes, Undo)

type Codes = List<Text> where it.size > 0

data Report {
  all: Bool,  // list every file of a drag, and not just the first few
}

data Undo {
  dry_run: Bool,         // print the steps, and change nothing
  set_aside: cli.File?,  // move duplicates into this folder, and list the other clashes
}

Command is cli.Cli
Undo is cli.Cli { set_aside as "--set-aside FOLDER" }

table Problem   | message: LogLine {
  bad_inventory | "the inventory is damaged, or isn't an inventory"
  wrong_level   | "the inventory is of a folder above or below this one"
  another_tree  | "the inventory seems to be of another tree"
}

Problem is Shown {
  fn text(self) -> LogLine { @message }
}

fn main() -> u8 {
  command = cli.read<Command>("undrag") catch e { return cli.report(e) }
  run(command) catch e {
    warn("{e}")
    1
  }
}

fn run(command: Command) -> u8 {
  // Only an undo that the user didn't call a dry run takes a step.
  claim before Worksite.apply(_, _) { command is :undo(_, _, _, options) and not options.dry_run }

  match command {
    :inventory(tree, file) => take_inventory(tree.path(), file.path())
    :report(tree, file, options) => report_drags(tree.path(), file.path(), options.all)
    :undo(tree, file, codes, options) =>
      undo(tree.path(), file.path(), codes, options.dry_run, options.set_aside?.path())
  }
}

fn take_inventory(tree: Path, file: Path) -> u8 {
  (top, lock) = open_to_look(tree)
  now = scan_and_warn(top, none)
  drop(lock)

  // It's private because it names what's in folders that not everyone may open.
  io.save_new_private(file, inventory.encode(now.tree))
  Console.print("Recorded {(now.tree.entries.size - 1).with_noun("entry", "entries")}.")
  exit_code(now)
}

fn report_drags(tree: Path, file: Path, shows_all: Bool) -> u8 {
  claim never uses files except [files.read, io.Folder.lock]

  // The wrong tree never gets a report.
  claim before report.of_drags(reported, _, _) { not reported.seems_another_tree() }

  was = load_inventory(file)
  (top, lock) = open_to_look(tree)
  now = scan_and_warn(top, was)
  code = exit_code(now)
  compared = compare(was, now.tree)
  being_written = writers.find(top, compared.now, drags.files_in(compared.now, compared.moves()))
  drop(lock)  // A slow reader of the report mustn't hold up an undo.

  text = report.of_drags(compared, shows_all, being_written) + report.of_other_changes(compared)
  io.with_stdout(add => add(text))
  code
}

fn undo(tree: Path, file: Path, codes: [Text], is_dry_run: Bool, aside_path: Path?) -> u8 {
  claim never uses files except [
    files.read,
    io.Folder.open_to_edit,
    io.Folder.lock,
    io.Folder.sync_all,
    Worksite.apply,
  ]
  claim if is_dry_run { Worksite.apply never called }

  // The wrong tree is refused before any code is looked at, and so before anything changes.
  claim before drags.recall(first, _, _) { not first.seems_another_tree() }
  claim before drags.approve(recalled, _) { last drags.recall returned recalled }

  // Nothing changes until every code has been accepted, and then only by the plan for those codes.
  claim before plan.undo(_, moves) {
    last drags.approve(_, codes) returned accepted and moves == accepted.moves()
  }

  // That plan is only amended with --set-aside, and then by the duplicates among its own clashes.
  claim before duplicates.find(_, _, moves, clashes) {
    last plan.undo(_, moves) returned planned and clashes == planned.clashes
  }

  claim before duplicates.divert(steps, chosen, _) {
    last plan.undo returned plain
      and steps == plain.steps
      and if aside_path is none {
        chosen.is_empty()
      } else {
        last duplicates.find returned findings and chosen == findings.duplicates
      }
  }

  claim before Worksite.apply(_, taken) {
    last duplicates.divert returned steps and steps.has(taken)
  }

  // The steps are taken in order, each once, and none follows one that failed.
  claim before Worksite.apply(_, taken) {
    last duplicates.divert returned steps and steps.get(Worksite.apply.calls.size) == taken
  }

  claim before Worksite.apply(_, _) { Worksite.apply never failed }

  // An undo that reports success has taken them all.
  claim if succeeds and result == 0 and not is_dry_run {
    Worksite.apply never failed
      and last duplicates.divert returned steps
      and Worksite.apply.calls.size == steps.size
  }

  // It has warned of each folder that its plan makes, and so has a dry run.
  claim if succeeds and result == 0 {
    last duplicates.divert returned steps and every step in steps {
      if step is :make_folder(spot, _, _) { warn(report.of_remade_folder(spot)) called }
    }
  }

  // With --set-aside, it has printed a summary of each clash that it hasn't set aside.
  claim if succeeds and result == 0 and aside_path is not none {
    last plan.undo returned plain
      and last duplicates.divert returned steps
      and last report.of_summary(summed_up) returned text
      and Console.print(text) called
      and every clash in plain.clashes {
        (any step in steps { outcome.sets_aside(step, clash.entry) })
          or any each in summed_up.unsettled { each.clash == clash }
      }
  }

  was = load_inventory(file)
  top = io.Folder.open_to_edit(tree)
  aside_folder: io.Folder? = if aside_path is some(path) {
    aside.open(path, tree, top)
  } else {
    none
  }

  _lock = top.lock()
  now = scan_and_warn(top, was)
  compared = drags.recall(compare(was, now.tree), codes, sets_aside: aside_folder is not none)
  approval = drags.approve(compared, codes)
  plain = plan.undo(compared, approval.moves()) catch blocked {
    warn(report.of_blocked(compared.was, blocked))
    return 1
  }

  var found = Findings {}, described = List<summary.DescribedClash>(), paths = List<Text>()
  if aside_folder is some(folder) {
    found = duplicates.find(top, compared, approval.moves(), plain.clashes)
    described = summary.describe(top, compared, plain.clashes)
    for each in found.uncompared { warn(report.of_uncompared(compared.now, each)) }
    paths = aside.free_paths(folder, found.duplicates.map(each => each.clash.wanted.path()))
  }

  undoing = duplicates.divert(plain.steps, found.duplicates, paths)

  // An earlier run may have been stopped between a rename and its sync.
  if not is_dry_run and not approval.in_place.is_empty() {
    sync_folders(top, aside_folder, compared.now)
  }

  for original in approval.in_place {
    Console.print(report.of_in_place(compared, original))
    if report.of_doubt(compared, original) is some(warning) { warn(warning) }
  }

  var worksite = Worksite(top, compared.now, aside_folder)
  for at, step in undoing {
    invariant is_dry_run or Worksite.apply.calls.size == at
    invariant every done in undoing[..at] {
      if done is :make_folder(spot, _, _) { warn(report.of_remade_folder(spot)) called }
    }

    if not is_dry_run {
      worksite.apply(step) catch e {
        cause = match e {
          io.Error(cause) => cause
          Unsynced(made) => {
            if step is :make_folder(spot, _, _) { warn(report.of_remade_folder(spot)) }
            made.cause
          }
        }

        warn("stopped before finishing: {cause}")
        return 1
      }
    }

    Console.print(report.of_step(step, is_done: not is_dry_run))
    if step is :make_folder(spot, _, _) { warn(report.of_remade_folder(spot)) }
    if report.of_changed_rights(compared.now, step) is some(warning) { warn(warning) }
  }

  if aside_folder is not none {
    Console.print(report.of_summary(Summary(described, found.duplicates)))
  }

  0
}

// Syncing the whole tree would open its files, and so break their leases.
fn sync_folders(top: io.Folder, aside_folder: read io.Folder?, now: Tree) {
  var paths = List<Text>()
  for at, entry in now.entries {
    if entry.kind is :folder and not entry.is_unread { paths.push(now.path(at)) }
  }

  if aside_folder is some(folder) { aside.sync(folder, paths) }
  top.sync_all(paths)
}

fn load_inventory(file: Path) -> Tree {
  inventory.decode(io.read(file)) else fail Problem.bad_inventory
}

fn compare(take was: Tree, take now: Tree) -> Comparison {
  // Everything would seem to have been dragged up or down a level.
  if was.surrounds(now) or now.surrounds(was) { fail Problem.wrong_level }
  compared = Comparison(was, now)
  if compared.seems_another_tree() { fail Problem.another_tree }
  compared
}

// Waits for any undo to finish, so that it doesn't see half of one.
fn open_to_look(tree: Path) -> (io.Folder, io.Lock) {
  top = io.Folder.open_to_read(tree)
  lock = top.lock(shared: true)
  (top, lock)
}

fn scan_and_warn(top: io.Folder, was: read Tree?) -> Scan {
  now = scan.read(top, was)
  for failure in now.failures { warn("left out {failure}") }
  now
}

fn exit_code(now: Scan) -> u8 {
  if now.failures.is_empty() { 0 } else { 3 }
}

fn warn(message: Str) { Log.line("undrag: {system.unquoted_line(message)}") }
