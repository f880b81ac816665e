// The routes for host agents, which ask before running a command and report its outcome.
import error
import json { Json }
import server/http { Created, Reply, Request, Response, SignedIn }
import server/verbs { Verbs }
import ./access
import ./command_line
import ./decision { Question }
import ./pages { Page, Wanted }
import ./progress
import ./runs
import ./state { database, Outcome, Run, State }

pub fn add_routes(edit router: http.Router<Text>) {
  // Only a host's key works on these, and it works nowhere else.
  router.with(http.Options { caller_kinds: ["team_key"] }, group => {
    group.read("GET /agent/runs", list_unreported)
    group.write("POST /agent/runs", ask)
    group.write("PUT /agent/runs/:id/outcome", report)
  })
}

// An agent that has crashed, or lost a reply, finds out here which outcomes it still owes.
fn list_unreported(agent: SignedIn<Text>, request: Request, wanted: Wanted) -> Page<runs.RunView> {
  host = access.host_of(database.members(), agent)
  database.read(request, state => {
    rows = state.runs.all_with_key(it => it.unreported, host)
    page = rows.page(wanted.from, wanted.limit, (id, run) => runs.view(id, run))
    Page { items: page.items, next: page.next }
  })
}

data Asking is Json { elevation: Text, user: Text, command: Text }

fn ask(agent: SignedIn<Text>, request: Request, asking: Asking) -> Response {
  arguments = command_line.split(asking.command) catch e {
    fail error.with_field(error.bad_request("{e.message}", code: "bad_command"), "command")
  }

  response = database.write(request, agent, (state, tx) => {
    host = access.host_of(tx.members, agent)
    question = Question { elevation: asking.elevation, host, user: asking.user, arguments }
    run = begin_run(edit state, question, tx.now) catch refusal {
      fail error.forbidden("{refusal.message}", code: "{refusal}")
    }

    id = tx.new_id()
    state.runs.insert(id, run)
    Created(runs.view(id, run)).respond()
  })

  if response.is_repeat { check_still_granted(response) }
  response
}

// A retry with the same idempotency key gets the first reply, which mustn't outlive the right that
// it grants.
fn check_still_granted(first_reply: Response) {
  body = first_reply.bytes() else panic("a stored reply has its body")
  granted = json.decode<runs.RunView>(body) catch _ { panic("a stored reply is a RunView") }
  state = database.state()
  repair =
    state.repairs.get((granted.elevation, granted.host)) else panic("a repair is never removed")
  if repair.progress != :running(granted.attempt.value)
      or not state.is_open(granted.elevation, Clock.now()) {
    fail error.conflict("that command was allowed earlier, but no longer is", code: "spent")
  }
}

// The right is used up here, and not when the outcome comes, so it can't be granted twice.
fn begin_run(edit state: State, question: Question, now: Moment) -> Run {
  attempt = decision.decide(state, question, now)
  state.set_progress(question.elevation, question.host, :running(attempt))
  Question { elevation, host, arguments, .. } = question
  Run { elevation, host, attempt, arguments, allowed_at: now }
}

data Report is Json { exit_code: Int }

fn report(agent: SignedIn<Text>, request: Request, id: Str, sent: Report) -> Response {
  database.write(request, agent, (state, tx) => {
    tx.allow_when_full()  // The command has already run.
    var run = error.found(state.runs.get(id))
    if run.host != access.host_of(tx.members, agent) { fail error.not_found() }

    if run.outcome is some(first) {
      if first.exit_code != sent.exit_code {
        fail error.conflict("another outcome was already reported", code: "already_reported")
      }
    } else {
      run.outcome = Outcome { exit_code: sent.exit_code, reported_at: tx.now }
      state.runs.put(id, run)
      advance(edit state, run, has_succeeded: sent.exit_code == 0)
    }

    http.json_of(200, runs.view(id, run))
  })
}

fn advance(edit state: State, run: Run, has_succeeded: Bool) {
  elevation = state.elevations.get(run.elevation) else panic("a run's elevation is never removed")
  repair = state.repairs.get((run.elevation, run.host)) else panic("a repair is never removed")
  if repair.progress is :released { return }
  if repair.progress != :running(run.attempt) { panic("an unreported run is still running") }

  next = progress.after_outcome(elevation.plan, run.attempt, has_succeeded)
  state.set_progress(run.elevation, run.host, next)
}
