// The rules on counting a runbook's failed steps, and on halting and resuming it.
part of state

fn only_seniors_resume(before: State, after: State, edit tx: Tx) {
  tx.guard_rule(
    "only senior staff lower a count of failures",
    after.failures.all_changes(
      before.failures,
      (_, was, count) => access.is_senior(tx.role) or (was else 0) <= (count else 0),
    ),
  )
}

fn no_host_begins_during_a_halt(before: State, after: State, edit tx: Tx) {
  holds = after.repairs.all_changes(before.repairs, (_, old_row, _) => {
    was = old_row else return true
    was.progress is not :waiting or not before.is_halted(was.runbook)
  })

  kept = tx.keeps_rule("no host begins a runbook that's halted", holds)
  proved require kept
}

// A change either moves each count by the failed steps that it records, or only resets counts.
fn each_failed_step_counts_once(before: State, after: State, edit tx: Tx) {
  failures_add_up = after.runs.totals_match(
    before.runs,
    key: run => before.elevations.get(run.elevation)?.runbook else "",
    amount: run => if is_failed_step(run) { 1 } else { 0 },
    totals: after.failures,
    totals_before: before.failures,
    total: count => count,
  )

  // This implies that they add up, and is much easier to prove of a change that begins a run.
  only_begins = after.runs.all_changes(
    before.runs,
    (_, old_row, new_row) => old_row is none and new_row?.outcome is none,
  ) and after.failures.all_changes(before.failures, (_, _, _) => false)

  only_resumes = after.runs.all_changes(before.runs, (_, _, _) => false)
    and after.failures.all_changes(before.failures, (_, _, count) => count is none)
  kept = tx.keeps_rule(
    "each failed step counts once, until its runbook is resumed",
    only_begins or failures_add_up or only_resumes,
  )
  proved require kept
}

fn is_failed_step(run: Run) -> Bool {
  not run.attempt.is_undo and run.outcome is some(outcome) and outcome.exit_code != 0
}
