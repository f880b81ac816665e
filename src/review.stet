// What senior staff have decided about an elevation whose runbook needs approval. It's saved apart
// from the elevation, so that what's approved never changes, and a decision doesn't rewrite a plan.
import server/store

pub type Reason = Text
  where not it.is_blank() and it.size <= 500, "must have 1 to 500 bytes, and not be blank"

// `term` is which of its giver's terms as senior staff it was given in (dismissals.stet).
pub data Approval { by: Text, at: Moment, term: Int = 0 }

pub data Denial { by: Text, at: Moment, reason: Reason }

pub type Verdict =
  | pending(deadline: Moment)  // The elevation may have ended since, so ask `State.is_pending`.
  | approved(at: Moment)
  | denied(Denial)
  | lapsed  // The elevation ended before it was decided.

// A saved one may have approvals that were since dropped, so read it with `State.review`.
pub data Review {
  // A copy of the elevation's, which the index of each person's pending elevations needs. It also
  // says whose removal ends the wait. A handover changes it only while the elevation is pending.
  holder_id: Text,
  verdict: Verdict,
  approvals: Map<Text, Approval> = Map(),  // by the approver's id, oldest first
}

// These have only the reviews whose saved verdict is pending.
pub data ReviewIndexes {
  elevation: store.Index<Text>,
  holder: store.Index<Text>,
  deadline: store.Due,
}

pub ReviewIndexes is store.Indexes<Text, Review> {
  fn add_keys(edit self, elevation: Text, review: Review) {
    :pending(deadline) = review.verdict else return
    @elevation.add(elevation)
    @holder.add(review.holder_id)
    @deadline.add(deadline)
  }
}
