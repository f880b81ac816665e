// Who has been removed, or has stopped being senior staff. Saving that ends the elevations that
// they hold and drops their pending approvals without editing any, since they may have piled up
// more than a change has time or room for.
import server/store
import ./review { Review }

// One person's unbroken time as senior staff. Its row is added when it begins, because a store with
// no memory left can still edit one. A first owner's has none until it ends, and nor does one that
// began before terms were saved.
pub data Term { ended_at: Moment? = none }

pub type Dismissals {
  pub readonly removals: store.Table<Text, Moment> = store.Table(),    // by person
  pub readonly terms: store.Table<(Text, Int), Term> = store.Table(),  // by person, counting from 0
}

pub Dismissals is store.Tables

pub fn Dismissals.new() -> Dismissals { Dismissals {} }

pub fn Dismissals.remove(edit self, person_id: Str, now: Moment) {
  @removals.insert(person_id, now)
}

pub fn Dismissals.is_removed(self, person_id: Str) -> Bool { @removals.has(person_id) }

pub fn Dismissals.latest_term(self, person_id: Str) -> Int {
  max(@terms.count_under(person_id) - 1, 0)
}

pub fn Dismissals.begin_term(edit self, person_id: Str) {
  @terms.insert((person_id, @terms.count_under(person_id)), Term {})
}

pub fn Dismissals.end_term(edit self, person_id: Str, now: Moment) {
  key = (person_id, @latest_term(person_id))
  if @terms.get(key)?.ended_at is not none { panic("a senior's latest term hasn't ended") }
  @terms.put(key, Term { ended_at: now })
}

// The job that makes a review lapse may be late, so this looks at the time too.
pub fn Dismissals.is_pending(self, review: Review, now: Moment) -> Bool {
  review.verdict is :pending(deadline) and now < deadline and not @is_removed(review.holder_id)
}

// The review without the approvals whose givers stopped being senior staff while it was pending.
// Whatever saves a review starts from this, so one that's decided has none to drop.
pub fn Dismissals.applied_to(self, review: Review, now: Moment) -> Review {
  claim result.holder_id == review.holder_id and result.verdict == review.verdict
  claim every person_id, approval in result.approvals {
    review.approvals.get(person_id) == approval
  }

  // No approval from a term that has ended can help to open an elevation.
  claim if @is_pending(review, now) {
    every person_id, approval in result.approvals {
      @terms.row((person_id, approval.term))?.ended_at is none
    }
  }

  :pending(deadline) = review.verdict else return review
  (is_pending, removed_at) = (@is_pending(review, now), @removals.get(review.holder_id))
  var approvals = review.approvals
  approvals.retain((person_id, approval) => {
    ended_at = @terms.get((person_id, approval.term))?.ended_at else return true
    not is_pending and (deadline <= ended_at or (removed_at is some(at) and at < ended_at))
  })

  Review { ..review, approvals }
}
