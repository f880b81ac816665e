// The route that passes an elevation to someone else, who carries on where its holder left off.
import error
import json { Json }
import server/http { Request, Response, SignedIn }
import server/members { Member }
import server/verbs { Verbs }
import ./access
import ./elevations
import ./state { database, Elevation, State }

pub fn add_routes(edit router: http.Router<Text>) {
  router.write("POST /elevations/:id/handover", hand_over)
}

data Handover is Json { to: Text }

fn hand_over(
  caller: SignedIn<Text>,
  request: Request,
  id: Str,
  body: http.Later<Handover>,
) -> Response {
  database.write(request, caller, (state, tx) => {
    tx.allow_when_full()  // Otherwise a host could be left half repaired at the end of a shift.
    var elevation = access.elevation(state, tx.user_id, tx.role, id)
    person = person_named(tx.members, body.read().to)
    if state.status(id, tx.now) is :denied | :ended {
      fail error.conflict("the elevation was denied or has ended", code: "ended")
    }

    if person.id != elevation.holder_id {
      if has_approved(state, id, person) {
        fail error.conflict(
          "they approved this elevation, so they can't hold it",
          code: "is_approver",
        )
      }

      elevation = Elevation { ..elevation, holder_id: person.id, holder_name: person.name }
      state.elevations.put(id, elevation)
      move_lease_and_review(edit state, id, person.id, tx.now)
    }

    http.json_of(200, elevations.summary(state, id, elevation, tx.now))
  })
}

// `by_name` ignores case, and hosts don't.
fn person_named(accounts: members.Members, name: Str) -> Member {
  if accounts.by_name(name) is some(person) and person.name == name and not person.invited {
    return person
  }

  fail error.with_field(error.bad_request("must be the exact name of someone who has joined"), "to")
}

// Someone who was removed and invited again has a new id, but is the same user on the hosts.
fn has_approved(state: State, id: Str, person: Member) -> Bool {
  review = state.reviews.get(id) else return false
  review.approvals.has(person.id) or review.approvals.any((_, given) => given.by == person.name)
}

// Removing a person finds what they hold through these two.
fn move_lease_and_review(edit state: State, id: Str, person_id: Str, now: Moment) {
  _ = state.leases.update(id, lease => { lease.holder_id = person_id })
  if state.is_pending(id, now) {
    _ = state.reviews.update(id, review => { review.holder_id = person_id })
  }
}
