// The routes with which an administrator opens an elevation and follows it.
import error
import format
import json { Json }
import shlex
import tasks
import server/http { Created, Reply, Request, Response, SignedIn }
import server/jobs
import server/rules
import server/saved_state { Tx }
import server/verbs { Verbs }
import ./access
import ./allowance { Spent }
import ./blanks { Values }
import ./decision { Refusal }
import ./fields
import ./new_work { Adder }
import ./pages { Page, Wanted }
import ./plan { Attempt, Command, Plan, Step }
import ./progress { Stage }
import ./receipts
import ./review { Denial, Reason, Review }
import ./runbook { Minutes, Runbook }
import ./state { database, Elevation, HostName, Repair, State, Status }

pub fn add_routes(edit router: http.Router<Text>) {
  router.read("GET /elevations", list)
  router.read("GET /elevations/:id", show)
  router.write("POST /elevations", open)
  router.write("POST /elevations/:id/close", close)
  router.background(
    () => jobs.when_due(database, state => state.leases.times(it => it.expiry), expire)
  )
  router.background(
    () => jobs.when_due(database, state => state.reviews.times(it => it.deadline), expire)
  )
}

// ## Replies

pub data ApprovalView { by: Text, at: Moment }

pub data Summary {
  id: Text,
  runbook: Text,
  holder: Text,
  values: Values,
  reason: Reason?,
  minutes: Minutes,
  opened_by: Text,
  opened_at: Moment,
  expires_at: Moment?,
  status: Status,
  is_open: Bool,
  approvals: List<ApprovalView>,
  denial: Denial?,
}

pub Summary is Json { writes_null = true }

pub fn summary(state: State, id: Str, elevation: Elevation, now: Moment) -> Summary {
  Elevation { runbook, holder_name, values, reason, minutes, opened_by, opened_at, .. } = elevation
  status = state.status(id, now)
  review = state.review(id, now)
  granted_at: Moment? = match review?.verdict {
    none => opened_at
    some(:approved(at)) => at
    some(:pending(_) | :denied(_) | :lapsed) => none
  }

  approvals = review.map(row => row.approvals.values()) else []
  Summary {
    id,
    runbook,
    holder: holder_name,
    values,
    reason,
    minutes,
    opened_by,
    opened_at,
    expires_at: granted_at.map(start => start + 1m * minutes),
    status,
    is_open: status is :open,
    approvals: approvals.map(given => ApprovalView { by: given.by, at: given.at }),
    denial: if review?.verdict is some(:denied(denial)) { denial } else { none },
  }
}

fn quoted(arguments: List<Text>) -> Text { shlex.join(arguments.map(argument => argument[..])) }

data Right is Json { attempt: format.Flat<Attempt>, command: Text }

fn right(plan: Plan, attempt: Attempt) -> Right {
  arguments = plan.arguments(attempt) else panic("an available attempt is in the plan")
  Right { attempt: format.Flat { value: attempt }, command: quoted(arguments) }
}

data HostView is Json { host: Text, stage: Stage, available: List<Right>, blocked_by: Refusal? }

fn host_view(state: State, plan: Plan, status: Status, host: Str, repair: Repair) -> HostView {
  progress = repair.progress
  blocked_by: Refusal? = if decision.refusal_for(status) is some(why) {
    why
  } else if progress is :waiting {
    decision.reason_to_wait(state, repair.runbook, host)
  } else {
    none
  }

  available: List<Attempt> = if blocked_by is none { progress.available(plan) } else { [] }
  HostView {
    host,
    stage: progress.stage(plan),
    available: available.map(attempt => right(plan, attempt)),
    blocked_by,
  }
}

pub data Details is Json { summary: format.Flat<Summary>, hosts: List<HostView> }

fn details(state: State, id: Str, elevation: Elevation, now: Moment) -> Details {
  overall = summary(state, id, elevation, now)
  hosts = state.repairs.all().under(id).to_list().map((((_, host), repair)) => {
    host_view(state, elevation.plan, overall.status, host, repair)
  })

  Details { summary: format.Flat { value: overall }, hosts }
}

data CommandView is Json { command: Text, max_runs: Int }
data StepView is Json { command: format.Flat<CommandView>, undo: CommandView? }

fn command_view(command: Command) -> CommandView {
  CommandView { command: quoted(command.arguments), max_runs: command.max_runs }
}

fn step_view(step: Step) -> StepView {
  StepView {
    command: format.Flat { value: command_view(step.command) },
    undo: step.undo.map(command_view),
  }
}

// The reply to opening leaves out the steps, since they can be large.
pub data WithSteps is Json { details: format.Flat<Details>, steps: List<StepView> }

type Listed = pending

data Filter { status: Listed? = none }
Filter is http.Query { null_is_none = false }

fn summaries_for(
  state: State,
  person_id: Str,
  rank: Int,
  filter: Filter,
  wanted: Wanted,
  now: Moment,
) -> Page<Summary> {
  claim every item in result.items {
    access.may_see(state, person_id, rank, item.id)
      and state.elevations.row(item.id) is some(row)
      and identical(item, summary(state, item.id, row, now))
  }

  if filter.status is some(:pending) { return pending_for(state, person_id, rank, wanted, now) }

  page = if access.is_senior(rank) {
    all = state.elevations.all().reversed()
    all.page(wanted.from, wanted.limit, (id, row) => summary(state, id, row, now))
  } else {
    own = state.elevations.all_with_key(it => it.holder, person_id).reversed()
    own.page(wanted.from, wanted.limit, (id, row) => summary(state, id, row, now))
  }

  Page { items: page.items, next: page.next }
}

fn pending_for(
  state: State,
  person_id: Str,
  rank: Int,
  wanted: Wanted,
  now: Moment,
) -> Page<Summary> {
  page = if access.is_senior(rank) {
    all = state.reviews.all_by(it => it.elevation).reversed()
    all.page(wanted.from, wanted.limit, (id, _) => if_pending(state, person_id, rank, id, now))
  } else {
    own = state.reviews.all_with_key(it => it.holder, person_id).reversed()
    own.page(wanted.from, wanted.limit, (id, _) => if_pending(state, person_id, rank, id, now))
  }

  Page { items: page.items, next: page.next }
}

fn if_pending(state: State, person_id: Str, rank: Int, id: Str, now: Moment) -> Summary? {
  if not state.is_pending(id, now) { return none }
  elevation = access.elevation(state, person_id, rank, id) catch _ {
    panic("a review is saved with its elevation, and has the same holder")
  }

  summary(state, id, elevation, now)
}

pub fn details_for(state: State, person_id: Str, rank: Int, id: Str, now: Moment) -> WithSteps {
  claim succeeds == access.may_see(state, person_id, rank, id)

  // An approver is shown every step and undo that could run.
  claim if succeeds {
    state.elevations.row(id) is some(row)
      and result.steps.size == row.plan.steps.size
      and every at, step in row.plan.steps { shows_step(result.steps[at], step) }
  }

  elevation = access.elevation(state, person_id, rank, id)
  WithSteps {
    details: format.Flat { value: details(state, id, elevation, now) },
    steps: elevation.plan.steps.map(step_view),
  }
}

spec fn shows_step(view: StepView, step: Step) -> Bool {
  shows_command(view.command.value, step.command) and match (view.undo, step.undo) {
    (some(shown), some(undo)) => shows_command(shown, undo)
    (none, none) => true
    else => false
  }
}

spec fn shows_command(view: CommandView, command: Command) -> Bool {
  view.command == quoted(command.arguments) and view.max_runs == command.max_runs
}

// ## Routes

fn list(caller: SignedIn<Text>, request: Request, filter: Filter, wanted: Wanted) -> Page<Summary> {
  claim before summaries_for(_, person_id, rank, _, _, _) {
    person_id == caller.id and rank == caller.role
  }

  now = Clock.now()
  database.read(request, state => summaries_for(state, caller.id, caller.role, filter, wanted, now))
}

fn show(caller: SignedIn<Text>, request: Request, id: Str) -> WithSteps {
  claim before details_for(_, person_id, rank, _, _) {
    person_id == caller.id and rank == caller.role
  }

  now = Clock.now()
  database.read(request, state => details_for(state, caller.id, caller.role, id, now))
}

type Hosts = List<HostName> where 1 <= it.size <= 1_000, "must have 1 to 1,000 hosts"

// With no `minutes`, it lasts as long as the runbook allows.
data Opening is Json {
  runbook: Text,
  hosts: Hosts,
  values: Values = Map(),
  minutes: Minutes? = none,
  reason: Reason? = none,
}

fn open(caller: Adder<0>, request: Request, opening: Opening) -> Response {
  claim before add_elevation(_, _, _, saved) { identical(saved, opening) }

  (person_id, rank) = rules.name_and_role(caller.actor)
  key = request.header("idempotency-key").map(sent => (copy person_id, fingerprint(sent, opening)))
  receipt = database.write(request, caller.actor, (state, tx) => {
    id = tx.new_id()
    add_elevation(edit state, tx, id, opening)
    if key is some(keyed) and access.is_senior(tx.role) { state.keyed_openings.put(keyed, id) }
    receipts.of(id)
  }) catch e {
    // The store withholds the receipt from a caller who has since been demoted.
    if e.server_kind() is not :role_lowered { fail e }
    receipts.of(database.state().keyed_openings.get(key else fail e) else fail e).as_repeat()
  }

  (id, state, now) = (receipts.id_in(receipt), database.state(), Clock.now())
  elevation = access.elevation(state, person_id, rank, id)
  reply = tasks.isolated(() => {
    request.run_time_sliced(() => Created(details(state, id, elevation, now)).respond())
  }) catch stop {
    if stop.reason is :panic { panic("making an opening's reply panicked") }

    // Its hosts' commands may be too large for the memory that's left, and it has been saved.
    Created(summary(state, id, elevation, now)).respond()
  }

  if receipt.is_repeat { reply.as_repeat() } else { reply }
}

fn fingerprint(idempotency_key: Str, opening: Opening) -> Text {
  rules.hash_key(json.encode(opening) + idempotency_key)
}

fn add_elevation(edit state: State, tx: Tx, id: Str, opening: Opening) {
  // It's for the runbook, the values and the time that were asked for, and for just those hosts.
  claim if succeeds {
    state.elevations.row(id) is some(saved)
      and saved.runbook == opening.runbook
      and identical(saved.values, opening.values)
      and if opening.minutes is some(minutes) { saved.minutes == minutes }
  }

  claim every host: Text {
    if succeeds and (old state).repairs.row((id, host)) is none {
      (state.repairs.row((id, host)) is not none) == opening.hosts.any(named => named == host)
    }
  }

  runbook = current_runbook(state, opening.runbook)
  elevation = new_elevation(runbook, tx, opening)
  charge(edit state, tx, allowance.size_of(elevation) + opening.hosts.size * allowance.host_size)
  state.elevations.insert(id, elevation)
  if runbook.approvals_needed == 0 {
    state.grant(id, elevation, tx.now)
  } else {
    deadline = tx.now + 1m * runbook.max_wait_minutes
    state.reviews.insert(id, Review { holder_id: tx.user_id, verdict: :pending(deadline) })
  }

  for host in opening.hosts {
    if not state.hosts.has(host) { fail fields.bad("hosts", "has a host that isn't enrolled") }
    if state.repairs.has((id, host)) { fail fields.bad("hosts", "has a host twice") }
    state.repairs.insert((id, host), Repair { runbook: opening.runbook })
  }
}

fn charge(edit state: State, tx: Tx, size: Int) {
  spent = Spent.of(state.spent(tx.user_id, tx.now) + size)
    else fail error.forbidden("this would go over your allowance for today", code: "over_allowance")
  state.spending.put((tx.user_id, allowance.day_of(tx.now)), spent)
}

pub fn current_runbook(state: State, id: Str) -> Frozen<Runbook> {
  published = state.runbooks.get(id) else fail fields.bad("runbook", "wasn't found")
  if published.is_withdrawn {
    fail error.conflict("the runbook was withdrawn", code: "withdrawn")
  }

  published.runbook
}

fn new_elevation(runbook: Runbook, tx: Tx, opening: Opening) -> Elevation {
  minutes = opening.minutes else runbook.max_minutes
  if minutes > runbook.max_minutes {
    fail fields.bad("minutes", "is more than the runbook allows")
  }

  if runbook.approvals_needed > 0 and opening.reason is none {
    fail fields.bad("reason", "is needed, since the runbook needs approval")
  }

  name = access.writer_name(tx)
  Elevation {
    runbook: opening.runbook,
    holder_id: tx.user_id,
    holder_name: name,
    values: opening.values,
    plan: Frozen.of(runbook.plan(opening.values)),
    opened_by: name,
    opened_at: tx.now,
    minutes,
    reason: opening.reason,
  }
}

// Hosts that are partway stay so, and go on counting toward the runbook's limit.
fn close(caller: SignedIn<Text>, request: Request, id: Str) -> Response {
  database.write(request, caller, (state, tx) => {
    tx.allow_when_full()
    elevation = access.elevation(state, tx.user_id, tx.role, id)
    has_changed = state.end(id, tx.now)
    if not has_changed { tx.rollback() }  // Otherwise its idempotency key would take up room.
    http.json_of(200, summary(state, id, elevation, tx.now))
  })
}

fn expire(edit state: State, edit tx: Tx, id: Str) {
  tx.allow_when_full()
  if state.status(id, tx.now) is :ended { _ = state.end(id, tx.now) }
}
