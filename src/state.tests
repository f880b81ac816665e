// The tests in rules/ break each rule on purpose. The routes never do, so nothing else would notice
// if a rule were weakened. This file has what they share, and a test that spans their subjects.
import system { FakeDisk }
import server/members
import ./plan { Command, Step }
import ./review { Approval, Denial, Verdict }
import ./runbook

const first = Attempt { step: 0 }
const second = Attempt { step: 1 }
const first_undo = Attempt { step: 0, is_undo: true }

fn command(program: Str) -> Command { Command { arguments: [program], max_runs: 1 } }

// Elevation e has two steps, and is for hosts a and b, of which one may be partway.
fn state_with(progress: Progress) -> State {
  var state = State {}
  written = Runbook {
    title: "Repair",
    steps: [runbook.Step { command: "/one" }],
    max_hosts_at_once: 1,
  }

  (opened_at, expires_at) = (Moment.epoch(), Moment.epoch() + 1h)
  state.runbooks.put("r", Publication {
    runbook: Frozen.of(written),
    author: "sam",
    written_at: opened_at,
  })

  steps: List<Step> = [
    Step { command: command("/one"), undo: command("/undo") },
    Step { command: command("/two") },
  ]
  state.elevations.put("e", Elevation {
    runbook: "r",
    holder_id: "1",
    holder_name: "ann",
    values: Map(),
    plan: Frozen.of(Plan { steps }),
    opened_by: "ann",
    opened_at,
    minutes: 60,
  })

  state.leases.put("e", Lease { holder_id: "1", expires_at })
  state.repairs.put(("e", "a"), Repair { runbook: "r", progress })
  state.repairs.put(("e", "b"), Repair { runbook: "r" })
  state
}

fn first_broken_rule(before: State, after: State, edit tx: Tx) -> Text? {
  saved_state.run_rules(before, after, edit tx)
  tx.broken_rule.map(rule => "{rule.text()}")
}

fn broken_rule(before: State, role: Int = 0, make_edit: fn(edit State)) -> Text? {
  var after = copy before, tx = saved_state.fake_tx("1", Moment.epoch(), role)
  make_edit(edit after)
  first_broken_rule(before, after, edit tx)
}

fn is_allowed(before: State, role: Int = 0, make_edit: fn(edit State)) -> Bool {
  broken_rule(before, role, make_edit) is none
}

fn rule_against(from: Progress, to: Progress, role: Int = 0) -> Text? {
  broken_rule(state_with(from), role, state => state.set_progress("e", "a", to))
}

// A senior has to have joined, and hashing their password takes a store.
fn any_password() -> members.PasswordHash {
  with Fs, Disk, FileInfo, FileControl = FakeDisk.new() {
    with saved_state.Store = database.open() { members.hash_password("a long password", database) }
  }
}

// Adds an account, and returns its id and a change that can see it. The change is made in `role`,
// by that account unless another `user` is given.
fn tx_with_account(
  name: Str,
  has_joined: Bool = true,
  account_role: Int? = none,
  user: Str? = none,
  role: Int = 0,
) -> (Text, Tx) {
  var joining = saved_state.fake_tx("", Moment.epoch())
  password = if has_joined { any_password() } else { members.no_password() }
  id = members.add_account(edit joining, name, password, database).id
  if account_role is some(rank) {
    members.set_role(edit joining, id, rank, members.allowed_by_app(), database)
  }

  var tx = saved_state.fake_tx(user else id, Moment.epoch(), role)
  swap(edit tx.members, edit joining.members)
  (id, tx)
}

fn run_of(attempt: Attempt, program: Str) -> Run {
  Run {
    elevation: "e",
    host: "a",
    user: "ann",
    attempt,
    arguments: [program],
    allowed_at: Moment.epoch(),
  }
}

fn begin(edit state: State, attempt: Attempt, program: Str, host: Str = "a") {
  state.set_progress("e", host, :running(attempt))
  state.runs.put("1", Run { ..run_of(attempt, program), host })
}

fn report(edit state: State, exit_code: Int) {
  outcome = Outcome { exit_code, reported_at: Moment.epoch() }
  _ = state.runs.update("1", run => { run.outcome = outcome })
}

// Ann opens a copy of elevation e, with this change to it.
fn rule_against_opening(
  before: State,
  charge: Spent = 10_000,
  change: fn(edit Elevation, edit Lease),
) -> Text? {
  var (ann_id, tx) = tx_with_account("ann", has_joined: false)
  var after = copy before
  sample = before.elevations.get("e") else panic("every test has elevation e")
  var elevation = Elevation { ..sample, holder_id: ann_id }
  var lease = Lease { holder_id: ann_id, expires_at: Moment.epoch() + 1h }
  change(edit elevation, edit lease)
  after.elevations.put("new", elevation)
  after.leases.put("new", lease)
  after.repairs.put(("new", "a"), Repair { runbook: elevation.runbook })
  after.spending.put((ann_id, 0), charge)
  first_broken_rule(before, after, edit tx)
}

// Elevation e has this verdict and no lease, and its runbook needs this many approvals.
fn under_review(verdict: Verdict, needed: runbook.ApprovalCount = 1) -> State {
  var state = state_with(:waiting)
  _ = state.runbooks.update("r", row => row.runbook.edit_value(it => it.approvals_needed = needed))
  state.leases.remove("e")
  state.reviews.put("e", Review { holder_id: "1", verdict })
  state
}

const undecided = Verdict.pending(Moment.epoch() + 1h)
const by_sam = Approval { by: "sam", at: Moment.epoch() }
const denied_by_sam = Verdict.denied(Denial { by: "sam", at: Moment.epoch(), reason: "no" })

fn dismiss(edit state: State, is_removal: Bool) {
  if is_removal {
    state.dismissals.remove("2", Moment.epoch())
  } else {
    state.dismissals.end_term("2", Moment.epoch())
  }
}

test "only senior staff invite, change hosts and runbooks, or release a host" {
  (role, before) = (each(0, 1), state_with(:waiting))
  host = Host { enrolled_at: Moment.epoch() }
  expect is_allowed(before, role, state => state.hosts.put("c", host)) == (role == 1)
  expect is_allowed(before, role, state => {
    _ = state.runbooks.update("r", row => { row.is_withdrawn = true })
  }) == (role == 1)

  expect is_allowed(before, role, state => state.inviters.put("2", "1")) == (role == 1)
  expect not is_allowed(before, role, state => state.inviters.put("2", "3"))
  expect (rule_against(:failed(first), :released, role) is none) == (role == 1)
}
