// Decides whether a command may run.
import ./plan { Attempt }
import ./state { State, Status }

pub table Refusal | message: Literal {
  no_elevation    | "this user has no such elevation on this host"
  ended           | "the elevation has expired or been closed"
  not_approved    | "the elevation is waiting for approval"
  still_running   | "the last command's outcome hasn't been reported"
  not_available   | "the command doesn't match a step that's available"
  withdrawn       | "the runbook was withdrawn, so no more hosts may begin it"
  halted          | "too many steps have failed, so no host may begin until the runbook is resumed"
  already_partway | "this host is partway through the runbook in another elevation"
  too_many_hosts  | "as many hosts are partway as the runbook permits"
}

// Why an elevation with this status allows nothing, unless it's open.
pub table refusal_for(status: Status) -> Refusal? {
  :open             => none
  :pending          => :not_approved
  :denied or :ended => :ended
}

// What an agent asks: may this user run these arguments on this host?
pub data Question { elevation: Text, host: Text, user: Text, arguments: List<Text> }

// Returns the attempt that the command would be.
pub fn decide(state: State, question: Question, now: Moment) -> Attempt {
  claim if succeeds { is_permitted(state, question, now, result) }
  claim if fails {
    every attempt: Attempt { not is_permitted(state, question, now, attempt) }
  }

  // Nothing that has happened to its runbook takes a command from a host that's partway.
  claim if state.elevations.row(question.elevation) is some(opened)
      and opened.holder_name == question.user
      and state.is_open(question.elevation, now)
      and state.repairs.row((question.elevation, question.host))?.progress is some(progress)
      and progress.is_partway() {
    succeeds == (progress.match_command(opened.plan, question.arguments) is not none)
  }

  elevation = state.elevations.get(question.elevation) else fail Refusal.no_elevation
  repair = state.repairs.get((question.elevation, question.host)) else fail Refusal.no_elevation
  if question.user != elevation.holder_name { fail Refusal.no_elevation }
  if refusal_for(state.status(question.elevation, now)) is some(why) { fail why }
  if repair.progress is :running(_) { fail Refusal.still_running }

  attempt = repair.progress.match_command(elevation.plan, question.arguments)
    else fail Refusal.not_available
  if repair.progress is :waiting
      and reason_to_wait(state, repair.runbook, question.host) is some(why) {
    fail why
  }

  attempt
}

pub spec fn is_permitted(state: State, question: Question, now: Moment, attempt: Attempt) -> Bool {
  state.elevations.row(question.elevation) is some(elevation)
    and elevation.holder_name == question.user
    and state.leases.row(question.elevation) is some(lease)
    and now < lease.expires_at
    and state.dismissals.removals.row(lease.holder_id) is none
    and state.repairs.row((question.elevation, question.host)) is some(repair)
    and repair.progress.leads_to(elevation.plan, attempt)
    and elevation.plan.arguments(attempt) == question.arguments
    and (repair.progress is not :waiting or may_begin(state, repair.runbook, question.host))
}

spec fn may_begin(state: State, runbook: Str, host: Str) -> Bool {
  state.runbooks.row(runbook) is some(published)
    and not published.is_withdrawn
    and (state.failures.row(runbook) else 0) < published.runbook.failure_limit()
    and state.repairs.count_by(it => it.partway_host, (runbook, host)) == 0
    and state.repairs.count_by(it => it.partway, runbook) < published.runbook.max_hosts_at_once
}

// Why this host may not begin the runbook now, if it may not.
pub fn reason_to_wait(state: State, runbook: Str, host: Str) -> Refusal? {
  claim (result is none) == may_begin(state, runbook, host)

  (is_withdrawn, limit) =
    state.read_runbook(runbook, row => (row.is_withdrawn, row.runbook.max_hosts_at_once))
  if is_withdrawn { return :withdrawn }
  if state.is_halted(runbook) { return :halted }
  if state.repairs.count_by(it => it.partway_host, (runbook, host)) > 0 { return :already_partway }
  if state.repairs.count_by(it => it.partway, runbook) >= limit { return :too_many_hosts }
  none
}
