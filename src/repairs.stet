// The routes with which people move one host's repair along, without running a command.
import error
import json { Json }
import server/http { Request, Response, SignedIn, Staff }
import server/saved_state { Tx }
import server/verbs { Verbs }
import ./access
import ./plan { Plan }
import ./progress { Progress, Stage }
import ./state { database, State }

pub fn add_routes(edit router: http.Router<Text>) {
  router.write("POST /elevations/:id/hosts/:host/finish", finish)
  router.write("POST /elevations/:id/hosts/:host/abort", abort)
  router.write("POST /elevations/:id/hosts/:host/release", release)
}

fn finish(caller: SignedIn<Text>, request: Request, id: Str, host: Str) -> Response {
  database.write(request, caller, (state, tx) => {
    tx.allow_when_full()
    (plan, progress) = find(state, tx, id, host)
    next = progress.finished(plan) else fail wrong_stage("the host's last command hasn't succeeded")
    save(edit state, id, host, plan, next)
  })
}

fn abort(caller: SignedIn<Text>, request: Request, id: Str, host: Str) -> Response {
  database.write(request, caller, (state, tx) => {
    tx.allow_when_full()
    (plan, progress) = find(state, tx, id, host)
    if state.is_pending(id, tx.now) { fail wrong_stage("the elevation is waiting for approval") }
    if not state.is_open(id, tx.now) {
      fail error.conflict("the elevation has ended, so no undo could run", code: "ended")
    }

    next = progress.aborted() else fail wrong_stage("the host isn't between steps of the repair")
    save(edit state, id, host, plan, next)
  })
}

// This frees a place under the runbook's limit on a person's word, so it's for senior staff alone.
fn release(senior: Staff<Text>, request: Request, id: Str, host: Str) -> Response {
  database.write(request, senior, (state, tx) => {
    (plan, progress) = find(state, tx, id, host)
    if not progress.is_partway() { fail wrong_stage("the host isn't partway") }
    save(edit state, id, host, plan, :released)
  })
}

fn find(state: State, tx: Tx, id: Str, host: Str) -> (Plan, Progress) {
  elevation = access.elevation(state, tx.user_id, tx.role, id)
  (elevation.plan, error.found(state.repairs.get((id, host))).progress)
}

data Moved is Json { host: Text, stage: Stage }

fn save(edit state: State, id: Str, host: Str, plan: Plan, next: Progress) -> Response {
  state.set_progress(id, host, next)
  http.json_of(200, Moved { host, stage: next.stage(plan) })
}

fn wrong_stage(reason: Literal) -> error.Error { error.conflict("{reason}", code: "wrong_stage") }
