// The route that passes an elevation to someone else, who carries on where its holder left off.
import error
import json { Json }
import server/http { Request, Response, SignedIn }
import server/members { Member }
import server/verbs { Verbs }
import ./access
import ./elevation_views { summary }
import ./fields
import ./review { Approval, Review }
import ./state { database, Elevation, State }

pub fn add_routes(edit router: http.Router<Text>) {
  router.write("POST /elevations/:id/handover", hand_over)
}

data Handover is Json { to: Text }

fn hand_over(
  caller: SignedIn<Text>,
  request: Request,
  id: Str,
  body: http.Later<Handover>,
) -> Response {
  database.write(request, caller, (state, tx) => {
    tx.allow_when_full()  // Otherwise a host could be left half repaired at the end of a shift.
    var elevation = access.elevation(state, tx.user_id, tx.role, id)
    person = person_named(tx.members, body.read().to)
    if state.status(id, tx.now) is :denied | :ended {
      fail error.conflict("the elevation was denied or has ended", code: "ended")
    }

    if person.id != elevation.holder_id {
      elevation = set_holder(edit state, id, person, tx.now)
    } else if not access.is_senior(tx.role) {
      // Otherwise its idempotency key would take up room. A senior's is kept, or their retry could
      // take the elevation back from a later holder.
      tx.rollback()
    }

    http.json_of(200, summary(state, id, elevation, tx.now))
  })
}

// `by_name` ignores case, and hosts don't.
fn person_named(accounts: members.Members, name: Str) -> Member {
  if accounts.by_name(name) is some(person) and person.name == name and not person.invited {
    return person
  }

  fail fields.bad("to", "must be the exact name of someone who has joined")
}

fn set_holder(edit state: State, id: Str, person: Member, now: Moment) -> Elevation {
  claim if succeeds {
    state.elevations.row(id) is some(row)
      and row.holder_id == person.id
      and row.holder_name == person.name
  }

  claim goes_on_as_it_stood(old state, state, now)

  if has_approved(state, id, person, now) {
    fail error.conflict("they approved this elevation, so they can't hold it", code: "is_approver")
  }

  was = state.elevations.get(id) else panic("the caller has found this elevation")
  elevation = Elevation { ..was, holder_id: person.id, holder_name: person.name }
  state.elevations.put(id, elevation)

  // These two copies say whose removal ends it.
  _ = state.leases.update(id, lease => { lease.holder_id = person.id })
  if state.pending_review(id, now) is some(review) {
    state.reviews.put(id, Review { ..review, holder_id: person.id })
  }

  elevation
}

// No step, repeat, time, failure, approval or allowance is gained or lost, and no run is edited.
spec fn goes_on_as_it_stood(before: State, after: State, now: Moment) -> Bool {
  identical(after.repairs, before.repairs)
    and identical(after.runs, before.runs)
    and identical(after.failures, before.failures)
    and identical(after.spending, before.spending)
    and identical(after.dismissals, before.dismissals)
    and every id: Text {
      after.leases.row(id)?.expires_at == before.leases.row(id)?.expires_at
        and after.reviews.row(id)?.verdict == before.reviews.row(id)?.verdict
        and approvals_of(after, id, now) == approvals_of(before, id, now)
    }
}

spec fn approvals_of(state: State, id: Str, now: Moment) -> List<MapEntry<Text, Approval>>? {
  state.review(id, now).map(review => review.approvals.entry_list())
}

// Someone who was removed and invited again has a new id, but is the same user on the hosts.
fn has_approved(state: State, id: Str, person: Member, now: Moment) -> Bool {
  review = state.review(id, now) else return false
  review.approvals.has(person.id) or review.approvals.any((_, given) => given.by == person.name)
}
