// These tests break each rule in `State.rules` on purpose. The routes never do, so nothing else
// would notice if a rule were weakened.
import ./plan { Command, Step }
import ./runbook

const first = Attempt { step: 0 }
const second = Attempt { step: 1 }
const first_undo = Attempt { step: 0, is_undo: true }

fn command(program: Str) -> Command { Command { arguments: [program], max_runs: 1 } }

// Elevation e has two steps, and is for hosts a and b, of which one may be partway.
fn state_with(progress: Progress) -> State {
  var state = State {}
  written = Runbook {
    title: "Repair",
    steps: [runbook.Step { command: "/one" }],
    max_hosts_at_once: 1,
  }

  (opened_at, expires_at) = (Moment.epoch(), Moment.epoch() + 1h)
  state.runbooks.put("r", Publication {
    runbook: Frozen.of(written),
    author: "sam",
    written_at: opened_at,
  })

  steps: List<Step> = [
    Step { command: command("/one"), undo: command("/undo") },
    Step { command: command("/two") },
  ]
  state.elevations.put("e", Elevation {
    runbook: "r",
    holder_id: "1",
    holder_name: "ann",
    values: Map(),
    plan: Frozen.of(Plan { steps }),
    opened_at,
    expires_at,
  })

  state.leases.put("e", Lease { holder_id: "1", expires_at })
  state.repairs.put(("e", "a"), Repair { runbook: "r", progress })
  state.repairs.put(("e", "b"), Repair { runbook: "r" })
  state
}

fn is_allowed(before: State, role: Int = 0, make_edit: fn(edit State)) -> Bool {
  var after = copy before, tx = saved_state.fake_tx("1", Moment.epoch(), role)
  make_edit(edit after)
  saved_state.run_rules(before, after, edit tx)
  tx.broken_rule is none
}

fn may_go(from: Progress, to: Progress, role: Int = 0) -> Bool {
  is_allowed(state_with(from), role, state => state.set_progress("e", "a", to))
}

fn run_of(attempt: Attempt, program: Str) -> Run {
  Run { elevation: "e", host: "a", attempt, arguments: [program], allowed_at: Moment.epoch() }
}

fn begin(edit state: State, attempt: Attempt, program: Str) {
  state.set_progress("e", "a", :running(attempt))
  state.runs.put("1", run_of(attempt, program))
}

fn report(edit state: State, exit_code: Int) {
  outcome = Outcome { exit_code, reported_at: Moment.epoch() }
  _ = state.runs.update("1", run => { run.outcome = outcome })
}

test "only senior staff invite, change hosts and runbooks, or release a host" {
  (role, before) = (each(0, 1), state_with(:waiting))
  host = Host { enrolled_at: Moment.epoch() }
  expect is_allowed(before, role, state => state.hosts.put("c", host)) == (role == 1)
  expect is_allowed(before, role, state => {
    _ = state.runbooks.update("r", row => { row.is_withdrawn = true })
  }) == (role == 1)

  expect is_allowed(before, role, state => state.inviters.put("2", "1")) == (role == 1)
  expect not is_allowed(before, role, state => state.inviters.put("2", "3"))
  expect may_go(:failed(first), :released, role) == (role == 1)
}

test "nobody changes a runbook" {
  var before = state_with(:waiting)
  _ = before.runbooks.update("r", row => { row.is_withdrawn = true })
  expect not is_allowed(before, 2, state => state.runbooks.remove("r"))
  expect not is_allowed(before, 2, state => {
    _ = state.runbooks.update("r", row => { row.is_withdrawn = false })
  })

  expect not is_allowed(before, 2, state => {
    _ = state.runbooks.update("r", row => row.runbook.edit_value(it => it.max_hosts_at_once = 2))
  })
}

test "an elevation can only be ended" {
  before = state_with(:waiting)
  later = Lease { holder_id: "1", expires_at: Moment.epoch() + 2h }
  expect is_allowed(before, 2, state => state.leases.remove("e"))
  expect not is_allowed(before, 2, state => state.leases.put("e", later))
  expect not is_allowed(before, 2, state => state.repairs.put(("e", "c"), Repair { runbook: "r" }))
  expect not is_allowed(before, 2, state => state.repairs.remove(("e", "a")))
  expect not is_allowed(before, 2, state => {
    _ = state.elevations.update("e", row => { row.values["unit"] = "db" })
  })
}

test "progress never skips, goes back or forgets a failure" {
  expect may_go(:succeeded(first), :running(second))
    and may_go(:failed(second), :running(first_undo))
  expect not may_go(:waiting, :running(second))
  expect not may_go(
    :succeeded(first),
    each(Progress.waiting, :running(first), :running(first_undo), :repaired, :undone),
  )
  expect not may_go(:failed(first), each(Progress.running(second), :succeeded(first), :undone))
  expect not may_go(each(Progress.repaired, :undone, :released), :running(first))
}

test "a second host can't begin while the first is partway" {
  expect is_allowed(
    state_with(:repaired),
    0,
    state => state.set_progress("e", "b", :running(first)),
  )
  before = state_with(each(Progress.running(first), :succeeded(first), :failed(first_undo)))
  expect not is_allowed(before, 2, state => state.set_progress("e", "b", :running(first)))
}

test "a run has an available step's arguments, in an open elevation" {
  var before = state_with(:waiting)
  expect is_allowed(before, 0, state => begin(edit state, first, "/one"))
  expect not is_allowed(before, 0, state => begin(edit state, first, "/two"))
  expect not is_allowed(before, 0, state => state.runs.put("1", run_of(first, "/one")))
  before.leases.remove("e")
  expect not is_allowed(before, 0, state => begin(edit state, first, "/one"))
}

test "the record of a run can't be rewritten" {
  var before = state_with(:waiting)
  begin(edit before, first, "/one")
  expect not is_allowed(before, 2, state => state.runs.remove("1"))
  expect not is_allowed(before, 2, state => state.runs.put("1", run_of(first, "/two")))

  outcome = Outcome { exit_code: 1, reported_at: Moment.epoch() }
  before.runs.put("1", Run { ..run_of(first, "/one"), outcome })
  expect not is_allowed(before, 2, state => state.runs.put("1", run_of(first, "/one")))
}

fn may_report(before: State, exit_code: Int, next: Progress) -> Bool {
  is_allowed(before, 0, state => {
    report(edit state, exit_code)
    state.set_progress("e", "a", next)
  })
}

test "an exit code of 0 is a success, and any other is a failure" {
  exit_code = each(0, 1, 256, -9)
  var before = state_with(:succeeded(first))
  begin(edit before, second, "/two")
  expect may_report(before, exit_code, :succeeded(second)) == (exit_code == 0)
  expect may_report(before, exit_code, :repaired) == (exit_code == 0)
  expect may_report(before, exit_code, :failed(second)) == (exit_code != 0)
  expect not may_report(before, exit_code, :running(second))
}

test "an outcome counts only for the command that's running" {
  var before = state_with(:running(second))
  before.runs.put("1", run_of(first, "/one"))
  expect not may_report(before, 0, :repaired)

  before.set_progress("e", "a", :released)
  expect may_report(before, each(0, 1), :released)
  expect not may_report(before, 0, :succeeded(first))
}

test "a run can't begin with an outcome" {
  expect not is_allowed(state_with(:waiting), 0, state => {
    begin(edit state, first, "/one")
    report(edit state, 1)
  })
}
