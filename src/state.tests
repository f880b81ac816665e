// These tests break each rule in `State.rules` on purpose. The routes never do, so nothing else
// would notice if a rule were weakened.
import system { FakeDisk }
import server/members
import ./plan { Command, Step }
import ./review { Approval, Denial, Verdict }
import ./runbook

const first = Attempt { step: 0 }
const second = Attempt { step: 1 }
const first_undo = Attempt { step: 0, is_undo: true }

fn command(program: Str) -> Command { Command { arguments: [program], max_runs: 1 } }

// Elevation e has two steps, and is for hosts a and b, of which one may be partway.
fn state_with(progress: Progress) -> State {
  var state = State {}
  written = Runbook {
    title: "Repair",
    steps: [runbook.Step { command: "/one" }],
    max_hosts_at_once: 1,
  }

  (opened_at, expires_at) = (Moment.epoch(), Moment.epoch() + 1h)
  state.runbooks.put("r", Publication {
    runbook: Frozen.of(written),
    author: "sam",
    written_at: opened_at,
  })

  steps: List<Step> = [
    Step { command: command("/one"), undo: command("/undo") },
    Step { command: command("/two") },
  ]
  state.elevations.put("e", Elevation {
    runbook: "r",
    holder_id: "1",
    holder_name: "ann",
    values: Map(),
    plan: Frozen.of(Plan { steps }),
    opened_by: "ann",
    opened_at,
    minutes: 60,
  })

  state.leases.put("e", Lease { holder_id: "1", expires_at })
  state.repairs.put(("e", "a"), Repair { runbook: "r", progress })
  state.repairs.put(("e", "b"), Repair { runbook: "r" })
  state
}

fn first_broken_rule(before: State, after: State, edit tx: Tx) -> Text? {
  saved_state.run_rules(before, after, edit tx)
  tx.broken_rule.map(rule => "{rule.text()}")
}

fn broken_rule(before: State, role: Int = 0, make_edit: fn(edit State)) -> Text? {
  var after = copy before, tx = saved_state.fake_tx("1", Moment.epoch(), role)
  make_edit(edit after)
  first_broken_rule(before, after, edit tx)
}

fn is_allowed(before: State, role: Int = 0, make_edit: fn(edit State)) -> Bool {
  broken_rule(before, role, make_edit) is none
}

fn rule_against(from: Progress, to: Progress, role: Int = 0) -> Text? {
  broken_rule(state_with(from), role, state => state.set_progress("e", "a", to))
}

// A senior has to have joined, and hashing their password takes a store.
fn any_password() -> members.PasswordHash {
  with Fs, Disk, FileInfo, FileControl = FakeDisk.new() {
    with saved_state.Store = database.open() { members.hash_password("a long password", database) }
  }
}

// Adds an account, and returns its id and a change that can see it. The change is made in `role`,
// by that account unless another `user` is given.
fn tx_with_account(
  name: Str,
  has_joined: Bool = true,
  account_role: Int? = none,
  user: Str? = none,
  role: Int = 0,
) -> (Text, Tx) {
  var joining = saved_state.fake_tx("", Moment.epoch())
  password = if has_joined { any_password() } else { members.no_password() }
  id = members.add_account(edit joining, name, password, database).id
  if account_role is some(rank) {
    members.set_role(edit joining, id, rank, members.allowed_by_app(), database)
  }

  var tx = saved_state.fake_tx(user else id, Moment.epoch(), role)
  swap(edit tx.members, edit joining.members)
  (id, tx)
}

fn run_of(attempt: Attempt, program: Str) -> Run {
  Run {
    elevation: "e",
    host: "a",
    user: "ann",
    attempt,
    arguments: [program],
    allowed_at: Moment.epoch(),
  }
}

fn begin(edit state: State, attempt: Attempt, program: Str, host: Str = "a") {
  state.set_progress("e", host, :running(attempt))
  state.runs.put("1", Run { ..run_of(attempt, program), host })
}

fn report(edit state: State, exit_code: Int) {
  outcome = Outcome { exit_code, reported_at: Moment.epoch() }
  _ = state.runs.update("1", run => { run.outcome = outcome })
}

test "only senior staff invite, change hosts and runbooks, or release a host" {
  (role, before) = (each(0, 1), state_with(:waiting))
  host = Host { enrolled_at: Moment.epoch() }
  expect is_allowed(before, role, state => state.hosts.put("c", host)) == (role == 1)
  expect is_allowed(before, role, state => {
    _ = state.runbooks.update("r", row => { row.is_withdrawn = true })
  }) == (role == 1)

  expect is_allowed(before, role, state => state.inviters.put("2", "1")) == (role == 1)
  expect not is_allowed(before, role, state => state.inviters.put("2", "3"))
  expect (rule_against(:failed(first), :released, role) is none) == (role == 1)
}

test "another administrator can't close, finish or abort, and a job only ends what has expired" {
  (user, role) = each(("1", 0), ("2", 0), ("2", 1), ("", 0))
  (now, verb) = (Moment.epoch() + each(1h - 1ms, 1h), each("close", "finish", "abort"))
  before = state_with(:succeeded(second))
  var after = copy before, tx = saved_state.fake_tx(user, now, role)
  match verb {
    "close" => after.leases.remove("e")
    "finish" => after.set_progress("e", "a", :repaired)
    else => after.set_progress("e", "a", :failed(second))
  }

  (may_manage, has_expired) = (user == "1" or role == 1, now == Moment.epoch() + 1h)
  expect (first_broken_rule(before, after, edit tx) is none) == match verb {
    "close" => may_manage or has_expired
    "finish" => may_manage
    else => may_manage and not has_expired
  }
}

test "nobody changes a runbook" {
  var before = state_with(:waiting)
  _ = before.runbooks.update("r", row => { row.is_withdrawn = true })
  expect not is_allowed(before, 2, state => state.runbooks.remove("r"))
  expect not is_allowed(before, 2, state => {
    _ = state.runbooks.update("r", row => { row.is_withdrawn = false })
  })

  expect not is_allowed(before, 2, state => {
    _ = state.runbooks.update("r", row => row.runbook.edit_value(it => it.max_hosts_at_once = 2))
  })
}

// Ann opens a copy of elevation e, with this change to it.
fn rule_against_opening(
  before: State,
  charge: Spent = 10_000,
  change: fn(edit Elevation, edit Lease),
) -> Text? {
  var (ann_id, tx) = tx_with_account("ann", has_joined: false)
  var after = copy before
  sample = before.elevations.get("e") else panic("every test has elevation e")
  var elevation = Elevation { ..sample, holder_id: ann_id }
  var lease = Lease { holder_id: ann_id, expires_at: Moment.epoch() + 1h }
  change(edit elevation, edit lease)
  after.elevations.put("new", elevation)
  after.leases.put("new", lease)
  after.repairs.put(("new", "a"), Repair { runbook: elevation.runbook })
  after.spending.put((ann_id, 0), charge)
  first_broken_rule(before, after, edit tx)
}

test "an elevation is opened in its holder's name, for no longer than a current runbook allows" {
  var before = state_with(:waiting)
  expect rule_against_opening(before, (_, _) => {}) is none

  holder = "an elevation's first holder is the person who opens it"
  expect rule_against_opening(before, (row, _) => { row.holder_id = "other" }) == holder
  expect rule_against_opening(before, (row, _) => { row.holder_name = "root" }) == holder
  expect rule_against_opening(before, (row, _) => { row.opened_by = "root" }) == holder
  expect rule_against_opening(before, (_, lease) => { lease.holder_id = "other" }) is not none
  expect rule_against_opening(before, (_, lease) => { lease.expires_at += 1ms }) is not none

  terms = "an elevation is for a current runbook, within its minutes"
  expect rule_against_opening(before, (row, _) => { row.minutes += 1 }) == terms
  expect rule_against_opening(before, (row, _) => { row.opened_at += 1ms }) == terms
  expect rule_against_opening(before, (row, _) => { row.runbook = "other" }) == terms
  _ = before.runbooks.update("r", row => { row.is_withdrawn = true })
  expect rule_against_opening(before, (_, _) => {}) == terms
}

test "a key can't be pointed at an elevation that's already there" {
  expect broken_rule(state_with(:waiting), 1, state => state.keyed_openings.put(("1", "k"), "e"))
    == "a key stands for an elevation that its sender opened with it"
}

test "an elevation is charged for its commands, values and hosts, with no refund" {
  var before = state_with(:waiting)
  rule = "an elevation comes out of its opener's allowance"

  // That's 2,000 for itself, 400 for its host, and 163 for three arguments.
  expect rule_against_opening(before, 2_563, (_, _) => {}) is none
  expect rule_against_opening(before, 2_562, (_, _) => {}) == rule
  expect rule_against_opening(before, 2_563, (row, _) => { row.values["unit"] = "db" }) == rule

  before.spending.put(("1", 0), 5)
  expect not is_allowed(before, 2, state => state.spending.put(("1", 0), 4))
  expect not is_allowed(before, 2, state => state.spending.remove(("1", 0)))
}

test "an elevation can only be ended" {
  before = state_with(:waiting)
  later = Lease { holder_id: "1", expires_at: Moment.epoch() + 2h }
  expect is_allowed(before, 2, state => state.leases.remove("e"))
  expect not is_allowed(before, 2, state => state.leases.put("e", later))
  expect not is_allowed(before, 2, state => state.repairs.put(("e", "c"), Repair { runbook: "r" }))
  expect not is_allowed(before, 2, state => state.repairs.remove(("e", "a")))
  expect not is_allowed(before, 2, state => {
    _ = state.elevations.update("e", row => { row.values["unit"] = "db" })
  })
}

test "progress never skips, goes back or forgets a failure" {
  expect is_allowed(state_with(:succeeded(first)), 0, state => begin(edit state, second, "/two"))
  expect is_allowed(state_with(:failed(second)), 0, state => begin(edit state, first_undo, "/undo"))

  rule = "a host's progress follows the plan, and never goes back"
  expect rule_against(:waiting, :running(second)) == rule
  for to in [Progress.waiting, :running(first), :running(first_undo), :repaired, :undone] {
    expect rule_against(:succeeded(first), to) == rule
  }

  for to in [Progress.running(second), :succeeded(first), :undone] {
    expect rule_against(:failed(first), to) == rule
  }

  expect rule_against(each(Progress.repaired, :undone, :released), :running(first)) == rule
}

test "a second host can't begin while the first is partway" {
  expect is_allowed(state_with(:repaired), 0, state => begin(edit state, first, "/one", "b"))
  before = state_with(each(Progress.running(first), :succeeded(first), :failed(first_undo)))
  expect broken_rule(before, 2, state => begin(edit state, first, "/one", "b"))
    == "no more hosts are partway than the runbook permits"
}

test "a host can't begin a withdrawn runbook, or one that it's already partway through" {
  var before = state_with(:waiting)
  is_withdrawn = each(true, false)
  _ = before.runbooks.update("r", row => {
    row.is_withdrawn = is_withdrawn
    row.runbook.edit_value(it => it.max_hosts_at_once = 2)
  })

  if not is_withdrawn {
    before.repairs.put(("earlier", "a"), Repair { runbook: "r", progress: :failed(first) })
  }

  expect broken_rule(before, 0, state => begin(edit state, first, "/one"))
    == "no host begins a runbook that's withdrawn, or that it's in"
}

test "a run has an available step's arguments, in an open elevation" {
  var before = state_with(:waiting)
  expect is_allowed(before, 0, state => begin(edit state, first, "/one"))
  expect not is_allowed(before, 0, state => begin(edit state, first, "/two"))
  expect not is_allowed(before, 0, state => state.runs.put("1", run_of(first, "/one")))
  before.leases.remove("e")
  expect not is_allowed(before, 0, state => begin(edit state, first, "/one"))
}

test "a run is on record for the holder, and stays so" {
  (user, before) = (each(some("bo"), some("Ann"), none), state_with(:waiting))
  expect broken_rule(before, 0, state => {
    begin(edit state, first, "/one")
    _ = state.runs.update("1", run => { run.user = user })
  }) == "a run is on record for its elevation's present holder"

  var released = state_with(:released)
  released.runs.put("1", run_of(first, "/one"))
  expect broken_rule(released, 2, state => {
    report(edit state, 0)
    _ = state.runs.update("1", run => { run.user = user })
  }) == "a run is only ever given its outcome, once"
}

test "the record of a run can't be rewritten" {
  var before = state_with(:waiting)
  begin(edit before, first, "/one")
  expect not is_allowed(before, 2, state => state.runs.remove("1"))
  expect not is_allowed(before, 2, state => state.runs.put("1", run_of(first, "/two")))

  outcome = Outcome { exit_code: 1, reported_at: Moment.epoch() }
  before.runs.put("1", Run { ..run_of(first, "/one"), outcome })
  expect broken_rule(before, 2, state => state.runs.put("1", run_of(first, "/one")))
    == "a run is only ever given its outcome, once"
}

fn may_report(before: State, exit_code: Int, next: Progress) -> Bool {
  is_allowed(before, 0, state => {
    report(edit state, exit_code)
    state.set_progress("e", "a", next)
    if exit_code != 0 { state.failures.put("r", 1) }
  })
}

test "an exit code of 0 is a success, and any other is a failure" {
  exit_code = each(0, 1, 256, -9)
  var before = state_with(:succeeded(first))
  begin(edit before, second, "/two")
  expect may_report(before, exit_code, :succeeded(second)) == (exit_code == 0)
  expect may_report(before, exit_code, :repaired) == (exit_code == 0)
  expect may_report(before, exit_code, :failed(second)) == (exit_code != 0)
  expect not may_report(before, exit_code, :running(second))
}

test "an outcome counts only for the command that's running" {
  var before = state_with(:running(second))
  before.runs.put("1", run_of(first, "/one"))
  expect not may_report(before, 0, :repaired)

  before.set_progress("e", "a", :released)
  expect may_report(before, each(0, 1), :released)
  expect not may_report(before, 0, :succeeded(first))
}

test "a run can't begin with an outcome" {
  expect broken_rule(state_with(:waiting), 0, state => {
    begin(edit state, first, "/one")
    report(edit state, 1)
  }) == "a run matches an available step, and uses it up"
}

test "a host starts running only with one run of its own, and stops only with its report" {
  rule = "a command begins with a run, and ends with a report"
  expect rule_against(:waiting, :running(first)) == rule
  expect broken_rule(state_with(:waiting), 0, state => {
    begin(edit state, first, "/one")
    state.runs.put("2", run_of(first, "/one"))
  }) == rule

  for to in [Progress.succeeded(second), :failed(second), :repaired] {
    expect rule_against(:running(second), to, 2) == rule
  }

  expect rule_against(:running(second), :released, 1) is none
}

test "a halt stops a host from beginning, and not from going on" {
  (count, max_failures) = (each(0..4), each(1..3))
  (progress, attempt, program) = each(
    (Progress.waiting, first, "/one"),
    (Progress.succeeded(first), second, "/two"),
    (Progress.failed(first), first_undo, "/undo"),
  )

  var before = state_with(progress)
  _ = before.runbooks.update(
    "r",
    row => row.runbook.edit_value(it => it.max_failures = max_failures),
  )
  before.failures.put("r", count)
  broken = broken_rule(before, 2, state => begin(edit state, attempt, program))
  if progress is :waiting and count >= max_failures {
    expect broken == "no host begins a runbook that's halted"
  } else {
    expect broken is none
  }
}

test "a failed step adds one to its own runbook's count, and no other outcome adds any" {
  (attempt, exit_code) = (each(first, first_undo), each(0, 1, -9))
  (counted, added) = (each("r", "other"), each(0..3))
  var before = state_with(:released)
  before.runs.put("1", run_of(attempt, "/one"))
  is_right = if attempt == first and exit_code != 0 {
    counted == "r" and added == 1
  } else {
    added == 0
  }

  expect is_right == is_allowed(before, 0, state => {
    report(edit state, exit_code)
    state.failures.put(counted, added)
  })
}

test "only senior staff lower a count of failures, and only to zero" {
  role = each(0, 1)
  var before = state_with(:released)
  before.runs.put("1", run_of(first, "/one"))
  before.failures.put("r", 2)
  expect is_allowed(before, role, state => state.failures.remove("r")) == (role == 1)
  expect not is_allowed(before, role, state => state.failures.put("r", 1))
  expect not is_allowed(before, role, state => {
    report(edit state, 1)
    state.failures.remove("r")
  })
}

// Elevation e has this verdict and no lease, and its runbook needs this many approvals.
fn under_review(verdict: Verdict, needed: runbook.ApprovalCount = 1) -> State {
  var state = state_with(:waiting)
  _ = state.runbooks.update("r", row => row.runbook.edit_value(it => it.approvals_needed = needed))
  state.leases.remove("e")
  state.reviews.put("e", Review { holder_id: "1", verdict })
  state
}

const undecided = Verdict.pending(Moment.epoch() + 1h)
const by_sam = Approval { by: "sam", at: Moment.epoch() }
const denied_by_sam = Verdict.denied(Denial { by: "sam", at: Moment.epoch(), reason: "no" })

// Sam makes this change to elevation e's review, and opens the elevation if that approves it.
fn rule_against_deciding(
  state: State,
  role: Int = 1,
  is_holder: Bool = false,
  change: fn(edit Review, Text),
) -> Text? {
  var (sam_id, tx) = tx_with_account("sam", account_role: max(role, 1), role: role)
  var before = copy state
  if is_holder {
    _ = before.elevations.update("e", row => { row.holder_id = sam_id })
  }

  var after = copy before
  _ = after.reviews.update("e", row => change(edit row, sam_id))
  if after.reviews.get("e")?.verdict is some(:approved(_)) { open(edit after) }
  first_broken_rule(before, after, edit tx)
}

fn open(edit state: State) {
  elevation = state.elevations.get("e") else panic("every test has elevation e")
  state.grant("e", elevation, Moment.epoch())
}

fn approve_and_open(edit row: Review, sam_id: Text) {
  row.approvals[sam_id] = by_sam
  row.verdict = :approved(Moment.epoch())
}

test "an elevation doesn't open without its approvals" {
  rule = "an elevation opens only with the approvals that it needs"
  expect rule_against_opening(under_review(undecided), (_, _) => {}) == rule
  expect broken_rule(under_review(undecided), 2, open) == rule
  expect rule_against_deciding(under_review(undecided, needed: 2), change: approve_and_open) == rule
}

test "only senior staff other than the holder decide, and only while it's pending" {
  (role, is_holder) = (each(0..3), each(true, false))
  before = under_review(each(undecided, :pending(Moment.epoch()), :lapsed))
  may_decide = role > 0 and not is_holder and before.reviews.get("e")?.verdict == undecided
  approving = rule_against_deciding(before, role, is_holder, approve_and_open)
  denying =
    rule_against_deciding(before, role, is_holder, (row, _) => { row.verdict = denied_by_sam })
  expect (approving is none) == may_decide and (denying is none) == may_decide
}

test "an approval has its giver's id, name and time, and doesn't count once they're gone" {
  var before = under_review(undecided)
  expect rule_against_deciding(before, change: (row, id) => { row.approvals[id] = by_sam }) is none
  expect rule_against_deciding(before, change: (row, _) => { row.approvals["2"] = by_sam })
    is not none
  for forged in [Approval { ..by_sam, by: "sue" }, Approval { ..by_sam, at: by_sam.at + 1ms }] {
    expect rule_against_deciding(before, change: (row, id) => { row.approvals[id] = forged })
      == "only senior staff other than the holder approve, once each"
  }

  _ = before.reviews.update("e", row => { row.approvals["removed"] = by_sam })
  expect rule_against_deciding(before, change: approve_and_open)
    == "an approval counts only while its giver is senior staff"
}

test "a verdict is final, and a wait is never extended or begun later" {
  before = under_review(each(denied_by_sam, :lapsed, :approved(Moment.epoch()), undecided))
  later = Review { holder_id: "1", verdict: :pending(Moment.epoch() + 24h) }
  expect not is_allowed(before, 2, open)
  expect not is_allowed(before, 2, state => state.reviews.remove("e"))
  expect not is_allowed(before, 2, state => state.reviews.put("e", later))
  expect not is_allowed(state_with(:waiting), 2, state => state.reviews.put("e", later))
}

test "an owner can demote someone else, and not themselves" {
  is_own = each(true, false)
  user: Str? = if is_own { none } else { "otto" }
  var (_, tx) = tx_with_account("olga", account_role: each(0, 1), user: user, role: 2)
  expected: Text? = if is_own {
    "nobody removes themselves, or lowers their own role"
  } else {
    none
  }

  expect first_broken_rule(State {}, State {}, edit tx) == expected
}

test "only senior staff remove or demote someone, for good, and never themselves" {
  rule = "only senior staff remove or demote someone, for good"
  var before = state_with(:waiting)
  is_removal = each(true, false)
  for role in 0..2 {
    expected: Text? = if role == 0 { rule } else { none }
    expect broken_rule(before, role, state => dismiss(edit state, is_removal)) == expected
  }

  expect broken_rule(before, 2, state => state.dismissals.remove("1", Moment.epoch()))
    == "nobody removes themselves, or lowers their own role"

  dismiss(edit before, is_removal)
  expect broken_rule(before, 2, state => { state.dismissals = Dismissals() }) == rule
}

fn dismiss(edit state: State, is_removal: Bool) {
  if is_removal {
    state.dismissals.remove("2", Moment.epoch())
  } else {
    state.dismissals.end_term("2", Moment.epoch())
  }
}

test "a dropped approval isn't saved again, and a removed holder's elevation isn't decided" {
  var before = under_review(undecided)
  _ = before.reviews.update("e", row => { row.approvals["2"] = by_sam })
  dismiss(edit before, is_removal: false)
  expect is_allowed(before, make_edit: state => { _ = state.end("e", Moment.epoch()) })
  rule = "a review is decided once, before its deadline"
  expect broken_rule(before, make_edit: state => {
    _ = state.reviews.update("e", row => { row.verdict = :lapsed })
  }) == rule

  var abandoned = under_review(undecided)
  abandoned.dismissals.remove("1", Moment.epoch())
  expect rule_against_deciding(abandoned, change: (row, _) => { row.verdict = denied_by_sam })
    == rule
}

// This user hands elevation e to Bo, and makes this other change with it.
fn rule_against_handover(
  before: State,
  user: Str = "1",
  role: Int = 0,
  has_joined: Bool = true,
  change: fn(edit State),
) -> Text? {
  var (bo_id, tx) = tx_with_account("bo", has_joined, user: user, role: role)
  var after = copy before
  _ = after.elevations.update("e", row => {
    row.holder_id = bo_id
    row.holder_name = "bo"
  })

  _ = after.leases.update("e", row => { row.holder_id = bo_id })
  _ = after.reviews.update("e", row => { row.holder_id = bo_id })
  change(edit after)
  first_broken_rule(before, after, edit tx)
}

test "only the holder or a senior hands an elevation over, and only while it's open or pending" {
  (user, role) = each(("1", 0), ("2", 0), ("2", 1), ("", 0))
  rule = "only its holder or senior staff hand it over, before it ends"
  expected: Text? = if user == "1" or role == 1 { none } else { rule }
  for before in [state_with(:succeeded(first)), under_review(undecided)] {
    expect rule_against_handover(before, user, role, change: _ => {}) == expected
  }

  for verdict in [denied_by_sam, :lapsed, :pending(Moment.epoch())] {
    expect rule_against_handover(under_review(verdict), user, role, change: _ => {}) == rule
  }
}

test "a handover is to someone who has joined, and changes nothing but the holder" {
  before = state_with(:waiting)
  joined = "an elevation is handed to someone who has joined"
  expect rule_against_handover(before, has_joined: false, change: _ => {}) == joined
  expect rule_against_handover(before, change: state => {
    _ = state.elevations.update("e", row => { row.holder_name = "root" })
  }) == joined

  expect rule_against_handover(before, change: state => {
    _ = state.elevations.update("e", row => { row.opened_by = "bo" })
  }) == "only an elevation's holder ever changes"

  expect rule_against_handover(before, change: state => {
    _ = state.leases.update("e", row => { row.expires_at += 1ms })
  }) == "an elevation is never extended or opened again"
}

test "a lease or a wait changes hands with its elevation, and never by itself" {
  before = if each(true, false) { state_with(:waiting) } else { under_review(undecided) }
  expect rule_against_handover(before, change: state => set_indexed_holder(edit state, "1"))
    == "a lease or a wait goes with its elevation"
  expect not is_allowed(before, 2, state => set_indexed_holder(edit state, "2"))
}

fn set_indexed_holder(edit state: State, person_id: Str) {
  _ = state.leases.update("e", row => { row.holder_id = person_id })
  _ = state.reviews.update("e", row => { row.holder_id = person_id })
}
