// The route that opens an elevation.
import error
import json { Json }
import tasks
import server/http { Created, Reply, Request, Response }
import server/rules
import server/saved_state { Tx }
import server/verbs { Verbs }
import ./access
import ./allowance { Spent }
import ./blanks { Values }
import ./elevation_views { details, summary }
import ./fields
import ./new_work
import ./retries
import ./review { Reason, Review }
import ./runbook { Minutes, Runbook }
import ./state { database, Elevation, HostName, Repair, State }

pub fn add_routes(edit router: http.Router<Text>) { router.write("POST /elevations", open) }

type Hosts = List<HostName> where 1 <= it.size <= 1_000, "must have 1 to 1,000 hosts"

// With no `minutes`, it lasts as long as the runbook allows.
data Opening is Json {
  runbook: Text,
  hosts: Hosts,
  values: Values = Map(),
  minutes: Minutes? = none,
  reason: Reason? = none,
}

fn open(caller: new_work.Administrator, request: Request, opening: Opening) -> Response {
  claim before add_elevation(_, _, _, saved) { identical(saved, opening) }

  receipt = retries.open_once(request, caller.actor, opening, (state, tx) => {
    id = tx.new_id()
    add_elevation(edit state, tx, id, opening)
    id
  })

  receipt.mark(show_opened(request, caller, receipt.id))
}

// The 201 that shows the elevation as it now stands. It has been saved by now, so if there's no
// memory to list its hosts' commands, this leaves out the hosts instead of failing.
fn show_opened(request: Request, caller: new_work.Administrator, id: Str) -> Response {
  (person_id, rank) = rules.name_and_role(caller.actor)
  (state, now) = (database.state(), Clock.now())
  elevation = access.elevation(state, person_id, rank, id)
  tasks.isolated(() => {
    request.run_time_sliced(() => Created(details(state, id, elevation, now)).respond())
  }) catch stop {
    if stop.reason is :panic { panic("making an opening's reply panicked") }
    Created(summary(state, id, elevation, now)).respond()
  }
}

fn add_elevation(edit state: State, tx: Tx, id: Str, opening: Opening) {
  // It's for the runbook, the values and the time that were asked for, and for just those hosts.
  claim if succeeds {
    state.elevations.row(id) is some(saved)
      and saved.runbook == opening.runbook
      and identical(saved.values, opening.values)
      and if opening.minutes is some(minutes) { saved.minutes == minutes }
  }

  claim every host: Text {
    if succeeds and (old state).repairs.row((id, host)) is none {
      (state.repairs.row((id, host)) is not none) == opening.hosts.any(named => named == host)
    }
  }

  runbook = access.current_runbook(state, opening.runbook)
  elevation = new_elevation(runbook, tx, opening)
  charge(edit state, tx, allowance.size_of(elevation) + opening.hosts.size * allowance.host_size)
  state.elevations.insert(id, elevation)
  if runbook.approvals_needed == 0 {
    state.grant(id, elevation, tx.now)
  } else {
    deadline = tx.now + 1m * runbook.max_wait_minutes
    state.reviews.insert(id, Review { holder_id: tx.user_id, verdict: :pending(deadline) })
  }

  for host in opening.hosts {
    if not state.hosts.has(host) { fail fields.bad("hosts", "has a host that isn't enrolled") }
    if state.repairs.has((id, host)) { fail fields.bad("hosts", "has a host twice") }
    state.repairs.insert((id, host), Repair { runbook: opening.runbook })
  }
}

fn charge(edit state: State, tx: Tx, size: Int) {
  spent = Spent.of(state.spent(tx.user_id, tx.now) + size)
    else fail error.forbidden("this would go over your allowance for today", code: "over_allowance")
  state.spending.put((tx.user_id, allowance.day_of(tx.now)), spent)
}

fn new_elevation(runbook: Runbook, tx: Tx, opening: Opening) -> Elevation {
  minutes = opening.minutes else runbook.max_minutes
  if minutes > runbook.max_minutes {
    fail fields.bad("minutes", "is more than the runbook allows")
  }

  if runbook.approvals_needed > 0 and opening.reason is none {
    fail fields.bad("reason", "is needed, since the runbook needs approval")
  }

  name = access.writer_name(tx)
  Elevation {
    runbook: opening.runbook,
    holder_id: tx.user_id,
    holder_name: name,
    values: opening.values,
    plan: Frozen.of(runbook.plan(opening.values)),
    opened_by: name,
    opened_at: tx.now,
    minutes,
    reason: opening.reason,
  }
}
