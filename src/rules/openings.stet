// The rules on what a new elevation is saved with, and what it costs.
part of state

fn opening_is_within_a_current_runbook(before: State, after: State, edit tx: Tx) {
  holds = after.elevations.all_changes(before.elevations, (_, old_row, new_row) => {
    (none, some(elevation)) = (old_row, new_row) else return true
    before.runbooks.get(elevation.runbook) is some(published)
      and not published.is_withdrawn
      and elevation.opened_at == tx.now
      and elevation.minutes <= published.runbook.max_minutes
  })

  kept = tx.keeps_rule("an elevation is for a current runbook, within its minutes", holds)
  proved require kept
}

// A new elevation's plan is its runbook, filled with the values that it saves. This is proved but
// not checked, since that would fill in every command a second time.
spec fn plan_is_the_runbook_filled_in(before: State, after: State) -> Bool {
  every id: Text {
    if before.elevations.row(id) is none and after.elevations.row(id) is some(elevation) {
      after.runbooks.row(elevation.runbook) is some(published)
        and published.runbook.is_filled_as(elevation.plan, elevation.values)
    }
  }
}

fn opener_is_the_first_holder(before: State, after: State, edit tx: Tx) {
  holds = after.elevations.all_changes(before.elevations, (_, old_row, new_row) => {
    (none, some(elevation)) = (old_row, new_row) else return true
    elevation.holder_id == tx.user_id
      and tx.members.get(tx.user_id)?.name == elevation.holder_name
      and elevation.opened_by == elevation.holder_name
  })

  kept = tx.keeps_rule("an elevation's first holder is the person who opens it", holds)
  proved require kept
}

fn hosts_are_fixed_at_opening(before: State, after: State, edit tx: Tx) {
  holds = after.repairs.all_changes(before.repairs, ((id, _), old_row, new_row) => {
    repair = new_row else return false
    match old_row {
      some(was) => repair.runbook == was.runbook
      none => repair.progress is :waiting
        and not before.elevations.has(id)
        and after.elevations.get(id)?.runbook == repair.runbook
    }
  })

  kept = tx.keeps_rule("an elevation keeps the hosts that it was opened for", holds)
  proved require kept
}

fn key_stands_for_its_own_opening(before: State, after: State, edit tx: Tx) {
  holds = after.keyed_openings.all_changes(before.keyed_openings, ((person_id, _), _, new_row) => {
    id = new_row else return false
    person_id == tx.user_id and not before.elevations.has(id) and after.elevations.has(id)
  })

  tx.guard_rule("a key stands for an elevation that its sender opened with it", holds)
}

fn opener_is_charged(before: State, after: State, edit tx: Tx) {
  added = after.elevations.total_change(before.elevations, row => allowance.size_of(row))
    + after.repairs.total_change(before.repairs, _ => allowance.host_size)
  charged = after.spent(tx.user_id, tx.now) - before.spent(tx.user_id, tx.now)
  tx.guard_rule("an elevation comes out of its opener's allowance", added <= charged)
}

fn allowance_is_never_refunded(before: State, after: State, edit tx: Tx) {
  holds =
    after.spending.all_changes(before.spending, (_, was, spent) => (was else 0) <= (spent else 0))
  kept = tx.keeps_rule("what's spent of an allowance isn't given back", holds)
  proved require kept
}
