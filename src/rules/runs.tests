test "a run has an available step's arguments, in an open elevation" {
  var before = state_with(:waiting)
  expect is_allowed(before, 0, state => begin(edit state, first, "/one"))
  expect not is_allowed(before, 0, state => begin(edit state, first, "/two"))
  expect not is_allowed(before, 0, state => state.runs.put("1", run_of(first, "/one")))
  before.leases.remove("e")
  expect not is_allowed(before, 0, state => begin(edit state, first, "/one"))
}

test "a run is on record for the holder, and stays so" {
  (user, before) = (each(some("bo"), some("Ann"), none), state_with(:waiting))
  expect broken_rule(before, 0, state => {
    begin(edit state, first, "/one")
    _ = state.runs.update("1", run => { run.user = user })
  }) == "a run is on record for its elevation's present holder"

  var released = state_with(:released)
  released.runs.put("1", run_of(first, "/one"))
  expect broken_rule(released, 2, state => {
    report(edit state, 0)
    _ = state.runs.update("1", run => { run.user = user })
  }) == "a run is only ever given its outcome, once"
}

test "the record of a run can't be rewritten" {
  var before = state_with(:waiting)
  begin(edit before, first, "/one")
  expect not is_allowed(before, 2, state => state.runs.remove("1"))
  expect not is_allowed(before, 2, state => state.runs.put("1", run_of(first, "/two")))

  outcome = Outcome { exit_code: 1, reported_at: Moment.epoch() }
  before.runs.put("1", Run { ..run_of(first, "/one"), outcome })
  expect broken_rule(before, 2, state => state.runs.put("1", run_of(first, "/one")))
    == "a run is only ever given its outcome, once"
}

fn may_report(before: State, exit_code: Int, next: Progress) -> Bool {
  is_allowed(before, 0, state => {
    report(edit state, exit_code)
    state.set_progress("e", "a", next)
    if exit_code != 0 { state.failures.put("r", 1) }
  })
}

test "an exit code of 0 is a success, and any other is a failure" {
  exit_code = each(0, 1, 256, -9)
  var before = state_with(:succeeded(first))
  begin(edit before, second, "/two")
  expect may_report(before, exit_code, :succeeded(second)) == (exit_code == 0)
  expect may_report(before, exit_code, :repaired) == (exit_code == 0)
  expect may_report(before, exit_code, :failed(second)) == (exit_code != 0)
  expect not may_report(before, exit_code, :running(second))
}

test "an outcome counts only for the command that's running" {
  var before = state_with(:running(second))
  before.runs.put("1", run_of(first, "/one"))
  expect not may_report(before, 0, :repaired)

  before.set_progress("e", "a", :released)
  expect may_report(before, each(0, 1), :released)
  expect not may_report(before, 0, :succeeded(first))
}

test "a run can't begin with an outcome" {
  expect broken_rule(state_with(:waiting), 0, state => {
    begin(edit state, first, "/one")
    report(edit state, 1)
  }) == "a run matches an available step, and uses it up"
}

test "a host starts running only with one run of its own, and stops only with its report" {
  rule = "a command begins with a run, and ends with a report"
  expect rule_against(:waiting, :running(first)) == rule
  expect broken_rule(state_with(:waiting), 0, state => {
    begin(edit state, first, "/one")
    state.runs.put("2", run_of(first, "/one"))
  }) == rule

  for to in [Progress.succeeded(second), :failed(second), :repaired] {
    expect rule_against(:running(second), to, 2) == rule
  }

  expect rule_against(:running(second), :released, 1) is none
}
