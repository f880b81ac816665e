// Proves that asking for an elevation or its runs tells an administrator nothing about someone
// else's. Nothing calls this code.
import error
import ./elevations
import ./pages { Wanted }
import ./runs
import ./state { State }

type Answer<T> = replied(T) | refused(error.Error)

fn answer<T>(reply: fn() -> T fails error.Error) -> Answer<T> {
  :replied(reply() catch refusal { return :refused(refusal) })
}

// Whichever id they ask for, the reply or the refusal is the same as if the hidden elevation, its
// lease and its review weren't there. Its repairs and failures stay, since `blocked_by` is meant to
// show that places are taken or the runbook is halted.
pub fn hidden_elevation_changes_no_reply(
  edit state: State,
  person_id: Str,
  asked: Str,
  hidden: Str,
  wanted: Wanted,
  now: Moment,
) -> ProofOnly<Bool> fails nothing {
  claim result

  if state.elevations.get(hidden)?.holder_id == person_id { return proof_only(true) }

  details = answer(() => elevations.details_for(state, person_id, rank: 0, asked, now))
  page = answer(() => runs.page_for(state, person_id, rank: 0, asked, wanted))
  state.elevations.remove(hidden)
  state.leases.remove(hidden)
  state.reviews.remove(hidden)
  details_after = answer(() => elevations.details_for(state, person_id, rank: 0, asked, now))
  page_after = answer(() => runs.page_for(state, person_id, rank: 0, asked, wanted))
  proof_only(identical(details, details_after) and identical(page, page_after))
}
