test "nobody changes a runbook" {
  var before = state_with(:waiting)
  _ = before.runbooks.update("r", row => { row.is_withdrawn = true })
  expect not is_allowed(before, 2, state => state.runbooks.remove("r"))
  expect not is_allowed(before, 2, state => {
    _ = state.runbooks.update("r", row => { row.is_withdrawn = false })
  })

  expect not is_allowed(before, 2, state => {
    _ = state.runbooks.update("r", row => row.runbook.edit_value(it => it.max_hosts_at_once = 2))
  })
}
