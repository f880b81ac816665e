test "progress never skips, goes back or forgets a failure" {
  expect is_allowed(state_with(:succeeded(first)), 0, state => begin(edit state, second, "/two"))
  expect is_allowed(state_with(:failed(second)), 0, state => begin(edit state, first_undo, "/undo"))

  rule = "a host's progress follows the plan, and never goes back"
  expect rule_against(:waiting, :running(second)) == rule
  for to in [Progress.waiting, :running(first), :running(first_undo), :repaired, :undone] {
    expect rule_against(:succeeded(first), to) == rule
  }

  for to in [Progress.running(second), :succeeded(first), :undone] {
    expect rule_against(:failed(first), to) == rule
  }

  expect rule_against(each(Progress.repaired, :undone, :released), :running(first)) == rule
}

test "a second host can't begin while the first is partway" {
  expect is_allowed(state_with(:repaired), 0, state => begin(edit state, first, "/one", "b"))
  before = state_with(each(Progress.running(first), :succeeded(first), :failed(first_undo)))
  expect broken_rule(before, 2, state => begin(edit state, first, "/one", "b"))
    == "no more hosts are partway than the runbook permits"
}

test "a host can't begin a withdrawn runbook, or one that it's already partway through" {
  var before = state_with(:waiting)
  is_withdrawn = each(true, false)
  _ = before.runbooks.update("r", row => {
    row.is_withdrawn = is_withdrawn
    row.runbook.edit_value(it => it.max_hosts_at_once = 2)
  })

  if not is_withdrawn {
    before.repairs.put(("earlier", "a"), Repair { runbook: "r", progress: :failed(first) })
  }

  expect broken_rule(before, 0, state => begin(edit state, first, "/one"))
    == "no host begins a runbook that's withdrawn, or that it's in"
}
