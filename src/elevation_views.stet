// How an elevation is shown in a reply. Callers have to check that the reader may see it.
import format
import json { Json }
import shlex
import ./blanks { Values }
import ./decision { Refusal }
import ./plan { Attempt, Command, Plan, Step }
import ./progress { Stage }
import ./review { Denial, Reason }
import ./runbook { Minutes }
import ./state { Elevation, Repair, State, Status }

pub data ApprovalView { by: Text, at: Moment }

pub data Summary {
  id: Text,
  runbook: Text,
  holder: Text,
  values: Values,
  reason: Reason?,
  minutes: Minutes,
  opened_by: Text,
  opened_at: Moment,
  expires_at: Moment?,
  status: Status,
  is_open: Bool,
  approvals: List<ApprovalView>,
  denial: Denial?,
}

pub Summary is Json { writes_null = true }

pub fn summary(state: State, id: Str, elevation: Elevation, now: Moment) -> Summary {
  Elevation { runbook, holder_name, values, reason, minutes, opened_by, opened_at, .. } = elevation
  status = state.status(id, now)
  review = state.review(id, now)
  granted_at: Moment? = match review?.verdict {
    none => opened_at
    some(:approved(at)) => at
    some(:pending(_) | :denied(_) | :lapsed) => none
  }

  approvals = review.map(row => row.approvals.values()) else []
  Summary {
    id,
    runbook,
    holder: holder_name,
    values,
    reason,
    minutes,
    opened_by,
    opened_at,
    expires_at: granted_at.map(start => start + 1m * minutes),
    status,
    is_open: status is :open,
    approvals: approvals.map(given => ApprovalView { by: given.by, at: given.at }),
    denial: if review?.verdict is some(:denied(denial)) { denial } else { none },
  }
}

fn quoted(arguments: List<Text>) -> Text { shlex.join(arguments.map(argument => argument[..])) }

data Right is Json { attempt: format.Flat<Attempt>, command: Text }

fn right(plan: Plan, attempt: Attempt) -> Right {
  arguments = plan.arguments(attempt) else panic("an available attempt is in the plan")
  Right { attempt: format.Flat { value: attempt }, command: quoted(arguments) }
}

data HostView is Json { host: Text, stage: Stage, available: List<Right>, blocked_by: Refusal? }

fn host_view(state: State, plan: Plan, status: Status, host: Str, repair: Repair) -> HostView {
  progress = repair.progress
  blocked_by: Refusal? = if decision.refusal_for(status) is some(why) {
    why
  } else if progress is :waiting {
    decision.reason_to_wait(state, repair.runbook, host)
  } else {
    none
  }

  available: List<Attempt> = if blocked_by is none { progress.available(plan) } else { [] }
  HostView {
    host,
    stage: progress.stage(plan),
    available: available.map(attempt => right(plan, attempt)),
    blocked_by,
  }
}

pub data Details is Json { summary: format.Flat<Summary>, hosts: List<HostView> }

pub fn details(state: State, id: Str, elevation: Elevation, now: Moment) -> Details {
  overall = summary(state, id, elevation, now)
  hosts = state.repairs.all().under(id).to_list().map((((_, host), repair)) => {
    host_view(state, elevation.plan, overall.status, host, repair)
  })

  Details { summary: format.Flat { value: overall }, hosts }
}

data CommandView is Json { command: Text, max_runs: Int }
data StepView is Json { command: format.Flat<CommandView>, undo: CommandView? }

fn command_view(command: Command) -> CommandView {
  CommandView { command: quoted(command.arguments), max_runs: command.max_runs }
}

pub fn step_view(step: Step) -> StepView {
  StepView {
    command: format.Flat { value: command_view(step.command) },
    undo: step.undo.map(command_view),
  }
}

// The reply to opening leaves out the steps, since they can be large.
pub data WithSteps is Json { details: format.Flat<Details>, steps: List<StepView> }

pub spec fn shows_step(view: StepView, step: Step) -> Bool {
  shows_command(view.command.value, step.command) and match (view.undo, step.undo) {
    (some(shown), some(undo)) => shows_command(shown, undo)
    (none, none) => true
    else => false
  }
}

spec fn shows_command(view: CommandView, command: Command) -> Bool {
  view.command == quoted(command.arguments) and view.max_runs == command.max_runs
}
