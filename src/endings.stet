// The route that closes an elevation, and the jobs that end one whose time is up.
import server/http { Request, Response, SignedIn }
import server/jobs
import server/saved_state { Tx }
import server/verbs { Verbs }
import ./access
import ./elevation_views { summary }
import ./state { database, State }

pub fn add_routes(edit router: http.Router<Text>) {
  router.write("POST /elevations/:id/close", close)
  router.background(
    () => jobs.when_due(database, state => state.leases.times(it => it.expiry), expire)
  )
  router.background(
    () => jobs.when_due(database, state => state.reviews.times(it => it.deadline), expire)
  )
}

// Hosts that are partway stay so, and go on counting toward the runbook's limit.
fn close(caller: SignedIn<Text>, request: Request, id: Str) -> Response {
  database.write(request, caller, (state, tx) => {
    tx.allow_when_full()
    elevation = access.elevation(state, tx.user_id, tx.role, id)
    has_changed = state.end(id, tx.now)
    if not has_changed { tx.rollback() }  // Otherwise its idempotency key would take up room.
    http.json_of(200, summary(state, id, elevation, tx.now))
  })
}

fn expire(edit state: State, edit tx: Tx, id: Str) {
  tx.allow_when_full()
  if state.status(id, tx.now) is :ended { _ = state.end(id, tx.now) }
}
