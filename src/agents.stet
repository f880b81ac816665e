// The routes for host agents, which ask before running a command and report its outcome.
import error
import json { Json }
import server/http { Created, Reply, Request, Response, SignedIn }
import server/verbs { Verbs }
import ./access
import ./command_line
import ./decision { Question }
import ./fields
import ./pages { Page, Wanted }
import ./plan { Attempt }
import ./progress
import ./retries
import ./runs
import ./state { database, Outcome, Run, State }

pub fn add_routes(edit router: http.Router<Text>) {
  // Only a host's key works on these, and it works nowhere else.
  router.with(http.Options { caller_kinds: ["team_key"] }, group => {
    group.read("GET /agent/runs", list_unreported)
    group.write("POST /agent/runs", ask)
    group.write("PUT /agent/runs/:id/outcome", report)
  })
}

// An agent that has crashed, or lost a reply, finds out here which outcomes it still owes.
fn list_unreported(agent: SignedIn<Text>, request: Request, wanted: Wanted) -> Page<runs.RunView> {
  host = access.host_of(database.members(), agent)
  database.read(request, state => {
    rows = state.runs.all_with_key(it => it.unreported, host)
    pages.of(rows.page(wanted.from, wanted.limit, (id, run) => runs.view(state, id, run)))
  })
}

data Asking is Json { elevation: Text, user: Text, command: Text }

fn ask(agent: SignedIn<Text>, request: Request, asking: Asking) -> Response {
  // What's decided is what the agent sent, for the host that its key belongs to.
  claim before begin_run(_, question, _) {
    question.elevation == asking.elevation
      and question.user == asking.user
      and any command_line.split(line) returned words {
        line == asking.command and words == question.arguments
      }
      and any access.host_of(_, caller) returned name {
        caller.id == agent.id and name == question.host
      }
  }

  arguments = command_line.split(asking.command) catch e {
    fail fields.bad("command", e.message, code: "bad_command")
  }

  receipt = retries.write_once(request, agent, (state, tx) => {
    host = access.host_of(tx.members, agent)
    question = Question { elevation: asking.elevation, host, user: asking.user, arguments }
    run = begin_run(edit state, question, tx.now) catch refusal {
      fail error.forbidden("{refusal.message}", code: "{refusal}")
    }

    // Running out of room stops more hosts from beginning, but mustn't leave one half repaired.
    is_beginning = run.attempt == Attempt { step: 0 }
    if not is_beginning { tx.allow_when_full() }

    id = tx.new_id()
    state.runs.insert(id, run)
    id
  })

  state = database.state()
  run = state.run(receipt.id)
  if receipt.is_retry { retries.check_not_spent(state, run, Clock.now()) }
  receipt.mark(Created(runs.view(state, receipt.id, run)).respond())
}

// The right is used up here, and not when the outcome comes, so it can't be granted twice.
fn begin_run(edit state: State, question: Question, now: Moment) -> Run {
  claim if succeeds {
    decision.is_permitted(old state, question, now, result.attempt)
      and result.elevation == question.elevation
      and result.host == question.host
      and result.user == question.user
      and result.arguments == question.arguments
      and result.outcome is none
  }

  attempt = decision.decide(state, question, now)
  state.set_progress(question.elevation, question.host, :running(attempt))
  Question { elevation, host, user, arguments } = question
  Run { elevation, host, user, attempt, arguments, allowed_at: now }
}

data Report is Json { exit_code: Int }

fn report(agent: SignedIn<Text>, request: Request, id: Str, sent: Report) -> Response {
  claim before end_run(_, run_id, host, outcome) {
    run_id == id
      and outcome.exit_code == sent.exit_code
      and any access.host_of(_, caller) returned name { caller.id == agent.id and name == host }
  }

  database.write(request, agent, (state, tx) => {
    tx.allow_when_full()  // The command has already run.
    outcome = Outcome { exit_code: sent.exit_code, reported_at: tx.now }
    run = end_run(edit state, id, access.host_of(tx.members, agent), outcome)
    http.json_of(200, runs.view(state, id, run))
  })
}

fn end_run(edit state: State, id: Str, host: Str, outcome: Outcome) -> Run {
  // A host reports only its own runs, and can't change its story.
  claim succeeds
    == ((old state).runs.row(id) is some(was)
      and was.host == host
      and (was.outcome is none or was.outcome?.exit_code == outcome.exit_code))
  claim if succeeds { state.runs.row(id)?.outcome?.exit_code == outcome.exit_code }

  var run = error.found(state.runs.get(id))
  if run.host != host { fail error.not_found() }

  if run.outcome is some(first) {
    if first.exit_code != outcome.exit_code {
      fail error.conflict("another outcome was already reported", code: "already_reported")
    }
  } else {
    run.outcome = outcome
    state.runs.put(id, run)
    advance(edit state, run, has_succeeded: outcome.exit_code == 0)
    if outcome.exit_code != 0 and not run.attempt.is_undo { count_failure(edit state, run) }
  }

  run
}

fn advance(edit state: State, run: Run, has_succeeded: Bool) {
  current = state.progress_of(run)
  if current is :released { return }
  if current != :running(run.attempt) { panic("an unreported run is still running") }

  plan = state.read_elevation(run.elevation, row => row.plan)
  next = progress.after_outcome(plan, run.attempt, has_succeeded)
  state.set_progress(run.elevation, run.host, next)
}

fn count_failure(edit state: State, run: Run) {
  runbook = state.read_elevation(run.elevation, row => row.runbook)
  state.failures.put(runbook, state.failure_count(runbook) + 1)
}
