// The undo command.
part of main

fn undo(tree: Path, file: Path, codes: [Text], is_dry_run: Bool, aside_path: Path?) -> u8 {
  claim never uses files except [
    files.read,
    io.Folder.open_to_edit,
    io.Folder.lock,
    io.Folder.sync_all,
    Worksite.apply,
  ]
  claim if is_dry_run { Worksite.apply never called }

  // The wrong tree is refused before any code is looked at, and so before anything changes.
  claim before recall.by_codes(first, _, _) { not first.seems_another_tree() }
  claim before drags.approve(recalled, _) { last recall.by_codes returned recalled }

  // Nothing changes until every code has been accepted, and then only by the plan for those codes.
  claim before plan.undo(_, moves) {
    last drags.approve(_, codes) returned accepted and moves == accepted.moves()
  }

  // That plan is only amended by the duplicates among its own clashes.
  claim before duplicates.find(_, _, moves, clashes) {
    last plan.undo(_, moves) returned planned and clashes == planned.clashes
  }

  claim before duplicates.divert(steps, chosen, _) {
    last plan.undo returned planned
      and steps == planned.steps
      and last duplicates.find returned findings
      and chosen == findings.duplicates
  }

  // One call of take_steps takes every step, and an undo only succeeds if it does. So its claims
  // hold of the whole undo.
  claim never uses Worksite.apply except [take_steps]
  claim take_steps.calls.size <= 1
  claim if succeeds and result == 0 { take_steps returned _ }

  // It's given the plan's steps, which are only amended with --set-aside.
  claim before take_steps(_, _, steps, only_prints) {
    only_prints == is_dry_run
      and if aside_path is none {
        last plan.undo returned planned and steps == planned.steps
      } else {
        last duplicates.divert returned amended and steps == amended
      }
  }

  // With --set-aside, an undo that succeeds has set each clash aside, or printed it in its summary.
  claim if succeeds and result == 0 and aside_path is not none {
    last plan.undo returned planned
      and last duplicates.divert returned steps
      and last report.of_summary(summed_up) returned text
      and Console.print(text) called
      and every clash in planned.clashes {
        (any step in steps { outcome.sets_aside(step, clash.entry) })
          or any each in summed_up.unsettled { each.clash == clash }
      }
  }

  was = load_inventory(file)
  top = io.Folder.open_to_edit(tree)
  aside_folder: io.Folder? = if aside_path is some(path) {
    aside.open(path, tree, top)
  } else {
    none
  }

  _lock = top.lock()
  now = scan_and_warn(top, was)
  compared = recall.by_codes(compare(was, now.tree), codes, sets_aside: aside_folder is not none)
  approval = drags.approve(compared, codes)
  plain = plan.undo(compared, approval.moves()) catch blocked {
    warn(report.of_blocked(compared.was, blocked))
    return 1
  }

  approved = ApprovedUndo { top, compared, approval, is_dry_run }
  match aside_folder {
    none => approved.carry_out(plain.steps, Worksite(top, compared.now))
    some(folder) => approved.carry_out_setting_aside(plain, folder)
  }

  0
}

data ApprovedUndo {
  top: read io.Folder,
  compared: read Comparison,
  approval: read Approval,
  is_dry_run: Bool,
}

fn ApprovedUndo.carry_out_setting_aside(self, plain: Plan, folder: io.Folder) {
  found = duplicates.find(@top, @compared, @approval.moves(), plain.clashes)
  summed_up = Summary(summary.describe(@top, @compared, plain.clashes), found.duplicates)
  for each in found.uncompared { warn(report.of_uncompared(@compared.now, each)) }

  paths = aside.free_paths(folder, found.duplicates.map(each => each.clash.wanted.path()))
  steps = duplicates.divert(plain.steps, found.duplicates, paths)
  @carry_out(steps, Worksite(@top, @compared.now, folder))
  Console.print(report.of_summary(summed_up))
}

fn ApprovedUndo.carry_out(self, steps: [Step], take worksite: Worksite) {
  // An earlier run may have been stopped between a rename and its sync.
  if not @is_dry_run and not @approval.in_place.is_empty() { worksite.sync_folders(@compared.now) }

  for original in @approval.in_place {
    Console.print(report.of_in_place(@compared, original))
    if report.of_doubt(@compared, original) is some(warning) { warn(warning) }
  }

  take_steps(edit worksite, @compared.now, steps, @is_dry_run) catch cause {
    fail Stopped { cause }
  }
}

data Stopped { cause: io.Error }

Stopped is Shown {
  fn text(self) -> LogLine { "stopped before finishing: {@cause}" }
}

fn take_steps(edit worksite: Worksite, now: Tree, steps: [Step], is_dry_run: Bool) {
  claim if is_dry_run { Worksite.apply never called }

  // Only these steps are taken, in order and each once, and none follows one that failed.
  claim before Worksite.apply(_, taken) { steps.has(taken) }
  claim before Worksite.apply(_, taken) { steps.get(Worksite.apply.calls.size) == taken }
  claim before Worksite.apply(_, _) { Worksite.apply never failed }

  // If it succeeds, it has taken them all.
  claim if succeeds and not is_dry_run {
    Worksite.apply never failed and Worksite.apply.calls.size == steps.size
  }

  // It has warned of each folder that they make, and so has a dry run.
  claim if succeeds {
    every step in steps {
      if step is :make_folder(spot, _, _) { warn(report.of_remade_folder(spot)) called }
    }
  }

  for at, step in steps {
    invariant is_dry_run or Worksite.apply.calls.size == at
    invariant every done in steps[..at] {
      if done is :make_folder(spot, _, _) { warn(report.of_remade_folder(spot)) called }
    }

    // A folder that was made needs its warning even if its sync failed, so that failure waits.
    var failed_sync: io.Error? = none
    if not is_dry_run {
      worksite.apply(step) catch Unsynced(made) { failed_sync = made.cause }
    }

    if failed_sync is none { Console.print(report.of_step(step, is_done: not is_dry_run)) }
    if report.of_rights_after(now, step) is some(warning) { warn(warning) }
    if failed_sync is some(cause) { fail cause }
  }
}
