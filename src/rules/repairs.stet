// The rules on how a host's progress may move, and who may move it.
part of state

fn only_seniors_release(before: State, after: State, edit tx: Tx) {
  tx.guard_rule(
    "only senior staff release a host",
    after.repairs.all_new_values(
      before.repairs,
      row => row.progress is :released,
      is_released => access.is_senior(tx.role) or not is_released,
    ),
  )
}

fn only_holder_or_senior_finishes_or_aborts(before: State, after: State, edit tx: Tx) {
  holds = after.repairs.all_changes(before.repairs, ((id, _), old_row, new_row) => {
    (some(was), some(repair)) = (old_row, new_row) else return true
    is_agents_move = (was.progress is :running(_) or repair.progress is :running(_))
      and repair.progress is not :released
    is_agents_move or is_holder_or_senior(before, id, tx)
  })

  kept = tx.keeps_rule("only its holder or senior staff finish or abort a repair", holds)
  proved require kept
}

fn progress_follows_the_plan(before: State, after: State, edit tx: Tx) {
  holds = after.repairs.all_changes(before.repairs, ((id, _), old_row, new_row) => {
    (some(was), some(repair)) = (old_row, new_row) else return true
    before.elevations.get(id) is some(elevation)
      and may_move(elevation.plan, was.progress, repair.progress)
  })

  kept = tx.keeps_rule("a host's progress follows the plan, and never goes back", holds)
  proved require kept
}

// Every way in which one change may move a host's progress.
fn may_move(plan: Plan, from: Progress, to: Progress) -> Bool {
  match (from, to) {
    (_, :running(attempt)) => from.available(plan).has(attempt)
    (:running(begun), :succeeded(ended) | :failed(ended)) => ended == begun
    (:succeeded(last), :failed(aborted)) => aborted == last and not last.is_undo
    (:running(last) | :succeeded(last), :repaired) =>
      not last.is_undo and last.step + 1 >= plan.steps.size
    (:running(last) | :succeeded(last), :undone) =>
      last.is_undo and plan.undo_before(last.step) is none
    (_, :released) => from.is_partway()
    else => false
  }
}

fn partway_hosts_are_within_the_limit(before: State, after: State, edit tx: Tx) {
  holds = after.repairs.all_changes(before.repairs, (_, old_row, new_row) => {
    repair = new_row else return true
    if not repair.progress.is_partway() { return true }
    if old_row is some(was) and was.progress.is_partway() { return true }
    after.runbooks.get(repair.runbook) is some(published)
      and after.repairs.count_by(it => it.partway, repair.runbook)
        <= published.runbook.max_hosts_at_once
  })

  kept = tx.keeps_rule("no more hosts are partway than the runbook permits", holds)
  proved require kept
}

fn no_host_begins_if_withdrawn_or_partway(before: State, after: State, edit tx: Tx) {
  holds = after.repairs.all_changes(before.repairs, ((_, host), old_row, _) => {
    was = old_row else return true
    if was.progress is not :waiting { return true }
    before.runbooks.get(was.runbook)?.is_withdrawn == false
      and before.repairs.count_by(it => it.partway_host, (was.runbook, host)) == 0
  })

  kept = tx.keeps_rule("no host begins a runbook that's withdrawn, or that it's in", holds)
  proved require kept
}

fn failed_host_only_undoes(before: State, after: State, edit tx: Tx) {
  holds = after.repairs.all_changes(before.repairs, (_, old_row, new_row) => {
    (some(was), some(repair)) = (old_row, new_row) else return true
    not has_failed(was.progress) or has_failed(repair.progress) or repair.progress is :released
  })

  kept = tx.keeps_rule("a host that has failed only runs undos", holds)
  proved require kept
}

// This doesn't ask what's available, so that it doesn't share a mistake in the order of steps.
fn has_failed(progress: Progress) -> Bool {
  match progress {
    :failed(_) | :undone => true
    :running(attempt) | :succeeded(attempt) => attempt.is_undo
    :waiting | :repaired | :released => false
  }
}
