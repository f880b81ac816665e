test "a halt stops a host from beginning, and not from going on" {
  (count, max_failures) = (each(0..4), each(1..3))
  (progress, attempt, program) = each(
    (Progress.waiting, first, "/one"),
    (Progress.succeeded(first), second, "/two"),
    (Progress.failed(first), first_undo, "/undo"),
  )

  var before = state_with(progress)
  _ = before.runbooks.update(
    "r",
    row => row.runbook.edit_value(it => it.max_failures = max_failures),
  )
  before.failures.put("r", count)
  broken = broken_rule(before, 2, state => begin(edit state, attempt, program))
  if progress is :waiting and count >= max_failures {
    expect broken == "no host begins a runbook that's halted"
  } else {
    expect broken is none
  }
}

test "a failed step adds one to its own runbook's count, and no other outcome adds any" {
  (attempt, exit_code) = (each(first, first_undo), each(0, 1, -9))
  (counted, added) = (each("r", "other"), each(0..3))
  var before = state_with(:released)
  before.runs.put("1", run_of(attempt, "/one"))
  is_right = if attempt == first and exit_code != 0 {
    counted == "r" and added == 1
  } else {
    added == 0
  }

  expect is_right == is_allowed(before, 0, state => {
    report(edit state, exit_code)
    state.failures.put(counted, added)
  })
}

test "only senior staff lower a count of failures, and only to zero" {
  role = each(0, 1)
  var before = state_with(:released)
  before.runs.put("1", run_of(first, "/one"))
  before.failures.put("r", 2)
  expect is_allowed(before, role, state => state.failures.remove("r")) == (role == 1)
  expect not is_allowed(before, role, state => state.failures.put("r", 1))
  expect not is_allowed(before, role, state => {
    report(edit state, 1)
    state.failures.remove("r")
  })
}
