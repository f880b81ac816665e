// The routes with which senior staff decide on someone else's pending elevation.
import error
import json { Json }
import server/http { Request, Response, Staff }
import server/saved_state { Tx }
import server/verbs { Verbs }
import ./access
import ./elevations
import ./review { Approval, Denial, Reason, Review }
import ./state { database, Elevation, State }

pub fn add_routes(edit router: http.Router<Text>) {
  router.write("POST /elevations/:id/approve", approve)
  router.write("POST /elevations/:id/deny", deny)
}

fn approve(senior: Staff<Text>, request: Request, id: Str) -> Response {
  database.write(request, senior, (state, tx) => {
    (elevation, review) = find_to_decide(state, tx, id)
    needed = elevations.current_runbook(state, elevation.runbook).approvals_needed
    if not review.approvals.has(tx.user_id) {
      var next = review
      next.approvals[tx.user_id] = Approval { by: access.writer_name(tx), at: tx.now }
      if next.approvals.size >= needed {
        next.verdict = :approved(tx.now)
        state.grant(id, elevation, tx.now)
      }

      state.reviews.put(id, next)
    }

    http.json_of(200, elevations.summary(state, id, elevation, tx.now))
  })
}

data Objection is Json { reason: Reason }

fn deny(senior: Staff<Text>, request: Request, id: Str, body: http.Later<Objection>) -> Response {
  database.write(request, senior, (state, tx) => {
    (elevation, review) = find_to_decide(state, tx, id)
    denial = Denial { by: access.writer_name(tx), at: tx.now, reason: body.read().reason }
    state.reviews.put(id, Review { ..review, verdict: :denied(denial) })
    http.json_of(200, elevations.summary(state, id, elevation, tx.now))
  })
}

// Fails unless the person who is making this change may decide on this elevation now.
fn find_to_decide(state: State, tx: Tx, id: Str) -> (Elevation, Review) {
  access.check_senior(tx)
  elevation = access.elevation(state, tx.user_id, tx.role, id)
  if elevation.holder_id == tx.user_id {
    fail error.forbidden("someone else has to decide on your elevation", code: "own_elevation")
  }

  if state.reviews.get(id) is some(review) and review.is_pending(tx.now) {
    return (elevation, review)
  }

  fail error.conflict("the elevation isn't waiting for approval", code: "not_pending")
}

// Drops a person's approvals from the elevations that are pending.
pub fn drop_all_by(edit state: State, person_id: Str, now: Moment) {
  claim only_takes_away(old state, state, now)

  for id in state.reviews.all_with_key(it => it.approver, person_id).keys() {
    if state.is_pending(id, now) {
      _ = state.reviews.update(id, review => review.drop_approval(person_id))
    } else {
      // Its wait is over, so it keeps them. Setting the clock back mustn't make them count again.
      state.end_wait(id)
    }
  }
}

// Each review is as it was, has lapsed, or is still pending and has gained no approval.
spec fn only_takes_away(before: State, after: State, now: Moment) -> Bool {
  every id: Text {
    match (before.reviews.row(id), after.reviews.row(id)) {
      (none, none) => true
      (some(was), some(review)) => identical(review, was)
        or (was.verdict is :pending(_) and identical(review, Review { ..was, verdict: :lapsed }))
        or (was.is_pending(now)
          and identical(review, Review { ..was, approvals: review.approvals })
          and every approver, given in review.approvals { was.approvals.get(approver) == given })
      else => false
    }
  }
}
