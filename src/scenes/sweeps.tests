// Runs a command with a disk error, or with someone else's change, at each point in its work.
import sim
import server/scenarios { CommandResult, main_host, run_command }

// Runs a command on a disk that fails one change, after making this many.
pub fn run_failing_at(changes_made: Int, command: Str) -> CommandResult {
  main_host().edit_disk(disk => { disk.failing_changes = [changes_made] })
  result = run_command(command)
  main_host().edit_disk(disk => { disk.failing_changes = [] })
  result
}

// The test is repeated for each change that the command makes.
pub fn run_failing_at_each_change(command: Str, last_change: Int) -> CommandResult {
  changes_made = each(0..=last_change)
  result = run_failing_at(changes_made, command)
  if changes_made == last_change { expect result.exit_code == 0 }  // So no change was left out.
  result
}

// Runs a command, and lets someone else act just before one of its file operations. The second
// result is none if the command ended first.
pub fn run_pausing_at<T>(
  operation: Int,
  command: Str,
  meanwhile: concurrent fn() -> T,
) -> (CommandResult, T?) {
  // A minute's pause would time out the read of /proc/locks, and then no file can be checked.
  sim.pause_at_file_operation(operation, 10s, () => run_command(command), _ => meanwhile())
}

const last_operation = 130

// The test is repeated for each of the command's file operations.
pub fn run_pausing_at_each_operation<T>(
  command: Str,
  meanwhile: concurrent fn() -> T,
) -> (CommandResult, T?) {
  operation = each(1..=last_operation)
  (result, acted) = run_pausing_at(operation, command, meanwhile)
  if operation == last_operation { expect acted is none }  // So no operation was left out.
  (result, acted)
}
