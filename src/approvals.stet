// The routes with which senior staff decide on someone else's pending elevation.
import error
import json { Json }
import server/http { Request, Response, Staff }
import server/saved_state { Tx }
import server/verbs { Verbs }
import ./access
import ./elevation_views { summary }
import ./review { Approval, Denial, Reason, Review }
import ./state { database, Elevation, State }

pub fn add_routes(edit router: http.Router<Text>) {
  router.write("POST /elevations/:id/approve", approve)
  router.write("POST /elevations/:id/deny", deny)
}

fn approve(senior: Staff<Text>, request: Request, id: Str) -> Response {
  database.write(request, senior, (state, tx) => {
    (elevation, review) = find_to_decide(state, tx, id)
    needed = access.current_runbook(state, elevation.runbook).approvals_needed
    if not review.approvals.has(tx.user_id) {
      var next = review
      term = state.dismissals.latest_term(tx.user_id)
      next.approvals[tx.user_id] = Approval { by: access.writer_name(tx), at: tx.now, term }
      if next.approvals.size >= needed {
        next.verdict = :approved(tx.now)
        state.grant(id, elevation, tx.now)
      }

      state.reviews.put(id, next)
    }

    http.json_of(200, summary(state, id, elevation, tx.now))
  })
}

data Objection is Json { reason: Reason }

fn deny(senior: Staff<Text>, request: Request, id: Str, body: http.Later<Objection>) -> Response {
  database.write(request, senior, (state, tx) => {
    (elevation, review) = find_to_decide(state, tx, id)
    denial = Denial { by: access.writer_name(tx), at: tx.now, reason: body.read().reason }
    state.reviews.put(id, Review { ..review, verdict: :denied(denial) })
    http.json_of(200, summary(state, id, elevation, tx.now))
  })
}

// Fails unless the person who is making this change may decide on this elevation now.
fn find_to_decide(state: State, tx: Tx, id: Str) -> (Elevation, Review) {
  access.check_senior(tx)
  elevation = access.elevation(state, tx.user_id, tx.role, id)
  if elevation.holder_id == tx.user_id {
    fail error.forbidden("someone else has to decide on your elevation", code: "own_elevation")
  }

  review = state.pending_review(id, tx.now)
    else fail error.conflict("the elevation isn't waiting for approval", code: "not_pending")
  (elevation, review)
}
