// Who has been removed, or has stopped being senior staff. Saving that ends the elevations that
// they hold and drops their pending approvals without editing any, since they may have piled up
// more than a change has time or room for.
import server/store
import ./review { Review }

// One person's unbroken time as senior staff. Its row is added when it begins, because a store with
// no memory left can still edit one. A first owner's has none until it ends, and nor does one that
// began before terms were saved.
pub data Term { ended_at: Moment? = none }

pub type Dismissals {
  pub readonly removals: store.Table<Text, Moment> = store.Table(),    // by person
  pub readonly terms: store.Table<(Text, Int), Term> = store.Table(),  // by person, counting from 0
}

pub Dismissals is store.Tables

pub fn Dismissals.new() -> Dismissals { Dismissals {} }

pub fn Dismissals.remove(edit self, person_id: Str, now: Moment) {
  @removals.insert(person_id, now)
}

pub fn Dismissals.is_removed(self, person_id: Str) -> Bool { @removals.has(person_id) }

pub fn Dismissals.latest_term(self, person_id: Str) -> Int {
  max(@terms.count_under(person_id) - 1, 0)
}

pub fn Dismissals.begin_term(edit self, person_id: Str) {
  @terms.insert((person_id, @terms.count_under(person_id)), Term {})
}

pub fn Dismissals.end_term(edit self, person_id: Str, now: Moment) {
  key = (person_id, @latest_term(person_id))
  if @terms.get(key)?.ended_at is not none { panic("a senior's latest term hasn't ended") }
  @terms.put(key, Term { ended_at: now })
}

// The review without the approvals whose givers stopped being senior staff while its elevation was
// pending. `is_pending` is whether it still is. Whatever saves a review starts from this, so one
// that's decided has none to drop.
pub fn Dismissals.applied_to(self, review: Review, is_pending: Bool) -> Review {
  claim result.holder_id == review.holder_id and result.verdict == review.verdict
  claim every person_id, approval in result.approvals {
    review.approvals.get(person_id) == approval
  }

  claim if is_pending and review.verdict is :pending(_) {
    every person_id, approval in result.approvals {
      @terms.row((person_id, approval.term))?.ended_at is none
    }
  }

  :pending(deadline) = review.verdict else return review
  var approvals = review.approvals
  approvals.retain((person_id, approval) => {
    dismissed_at = @terms.get((person_id, approval.term))?.ended_at else return true

    // No times are compared while it could still open, since the clock may have been set back.
    if is_pending { return false }

    // It has ended, and keeps the approval only if that happened before the dismissal.
    had_timed_out = deadline <= dismissed_at
    had_lost_holder =
      @removals.get(review.holder_id) is some(removed_at) and removed_at < dismissed_at
    had_timed_out or had_lost_holder
  })

  Review { ..review, approvals }
}
