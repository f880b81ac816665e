// The rules on writing and withdrawing a runbook.
part of state

fn only_seniors_write_runbooks(before: State, after: State, edit tx: Tx) {
  tx.guard_rule(
    "only senior staff write and withdraw runbooks",
    after.runbooks.all_changes(before.runbooks, (_, _, _) => access.is_senior(tx.role)),
  )
}

fn runbooks_never_change(before: State, after: State, edit tx: Tx) {
  holds = after.runbooks.all_changes(before.runbooks, (_, old_row, new_row) => {
    was = old_row else return true
    new_row is some(row)
      and row.runbook == was.runbook
      and (row.is_withdrawn or not was.is_withdrawn)
  })

  kept = tx.keeps_rule("a runbook never changes, and stays withdrawn", holds)
  proved require kept
}
