// The rules on the record of commands that were allowed, and their outcomes.
part of state

fn run_matches_an_available_step(before: State, after: State, edit tx: Tx) {
  holds = after.runs.all_changes(before.runs, (_, old_row, new_row) => {
    (none, some(run)) = (old_row, new_row) else return true
    key = (run.elevation, run.host)
    run.outcome is none
      and before.is_open(run.elevation, tx.now)
      and before.elevations.get(run.elevation) is some(elevation)
      and elevation.plan.arguments(run.attempt) == run.arguments
      and before.repairs.get(key) is some(was)
      and was.progress.available(elevation.plan).has(run.attempt)
      and after.repairs.get(key)?.progress == Progress.running(run.attempt)
  })

  kept = tx.keeps_rule("a run matches an available step, and uses it up", holds)
  proved require kept
}

fn run_is_for_the_present_holder(before: State, after: State, edit tx: Tx) {
  holds = after.runs.all_changes(before.runs, (_, old_row, new_row) => {
    (none, some(run)) = (old_row, new_row) else return true
    before.elevations.read(run.elevation, row => row.holder_name) == run.user
  })

  kept = tx.keeps_rule("a run is on record for its elevation's present holder", holds)
  proved require kept
}

fn run_only_gains_its_outcome(before: State, after: State, edit tx: Tx) {
  holds = after.runs.all_changes(before.runs, (_, old_row, new_row) => {
    was = old_row else return true
    was.outcome is none and new_row is some(run) and Run { ..run, outcome: none } == was
  })

  kept = tx.keeps_rule("a run is only ever given its outcome, once", holds)
  proved require kept
}

fn exit_code_decides_progress(before: State, after: State, edit tx: Tx) {
  holds = after.runs.all_changes(before.runs, (_, old_row, new_row) => {
    (some(_), some(run)) = (old_row, new_row) else return true
    outcome = run.outcome else return true
    key = (run.elevation, run.host)
    before.repairs.get(key) is some(was)
      and after.repairs.get(key) is some(repair)
      and follows_exit_code(was.progress, repair.progress, run.attempt, outcome.exit_code)
  })

  kept = tx.keeps_rule("a run's exit code decides its host's progress", holds)
  proved require kept
}

// A host that was released while its command ran stays released.
fn follows_exit_code(from: Progress, to: Progress, attempt: Attempt, exit_code: Int) -> Bool {
  if from is :released { return to is :released }
  from == :running(attempt)
    and if exit_code == 0 { to is :succeeded(_) | :repaired | :undone } else { to is :failed(_) }
}

fn every_command_is_on_record(before: State, after: State, edit tx: Tx) {
  holds = after.repairs.all_changes(before.repairs, (key, old_row, new_row) => {
    match (old_row?.progress, new_row?.progress) {
      (_, some(:running(_))) => outcomes_owed_change(before, after, key) == 1
      (_, some(:released)) => true
      (some(:running(_)), _) => outcomes_owed_change(before, after, key) == -1
      else => true
    }
  })

  kept = tx.keeps_rule("a command begins with a run, and ends with a report", holds)
  proved require kept
}

// How many more of this repair's runs are unreported after the change than before it.
fn outcomes_owed_change(before: State, after: State, repair: (Text, Text)) -> i128 {
  after.runs.total_change(before.runs, run => {
    if (run.elevation, run.host) == repair and run.outcome is none { 1 } else { 0 }
  })
}
