// What's true of every elevation that has rights, however many changes led up to it. State.rules
// proves that each change keeps it true.
import ./state { State }

// Data from before approvals is valid too, since it has no reviews and its runbooks need none.
pub proof fn new_state_is_valid() { claim are_valid(State {}) }

pub spec fn are_valid(state: State) -> Bool {
  every id: Text { has_valid_review(state, id) and has_valid_lease(state, id) }
}

// The holder isn't among the approvers.
spec fn has_valid_review(state: State, id: Str) -> Bool {
  review = state.reviews.row(id) else return true
  state.elevations.row(id) is some(elevation) and not review.approvals.has(elevation.holder_id)
}

// It has enough approvers, hasn't been denied or lapsed, and lasts for just its minutes.
spec fn has_valid_lease(state: State, id: Str) -> Bool {
  lease = state.leases.row(id) else return true
  elevation = state.elevations.row(id) else return false
  needed = state.runbooks.row(elevation.runbook)?.runbook.approvals_needed else return false
  match state.reviews.row(id) {
    none => needed == 0 and lease.expires_at == elevation.opened_at + 1m * elevation.minutes
    some(review) => review.verdict is :approved(at)
      and review.approvals.size >= needed
      and lease.expires_at == at + 1m * elevation.minutes
  }
}
