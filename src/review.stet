// What senior staff have decided about an elevation whose runbook needs approval. It's saved apart
// from the elevation, so that what's approved never changes, and a decision doesn't rewrite a plan.
import server/store

pub type Reason = Text
  where not it.is_blank() and it.size <= 500, "must have 1 to 500 bytes, and not be blank"

pub data Approval { by: Text, at: Moment }
pub data Denial { by: Text, at: Moment, reason: Reason }

pub type Verdict =
  | pending(deadline: Moment)
  | approved(at: Moment)
  | denied(Denial)
  | lapsed  // The elevation ended before it was decided.

pub data Review {
  holder_id: Text,  // A handover changes this only while the review is pending.
  verdict: Verdict,
  approvals: Map<Text, Approval> = Map(),  // by the approver's id, oldest first
}

// The job that makes a review lapse may be late, so this looks at the time too.
pub fn Review.is_pending(self, now: Moment) -> Bool {
  @verdict is :pending(deadline) and now < deadline
}

pub fn Review.drop_approval(edit self, person_id: Str) {
  claim every approver, approval in @approvals {
    approver != person_id and (old @approvals).get(approver) == approval
  }

  @approvals.retain((approver, _) => approver != person_id)
}

// These have only the reviews whose verdict is pending.
pub data ReviewIndexes {
  elevation: store.Index<Text>,
  holder: store.Index<Text>,
  approver: store.Index<Text>,
  deadline: store.Due,
}

pub ReviewIndexes is store.Indexes<Text, Review> {
  fn add_keys(edit self, elevation: Text, review: Review) {
    :pending(deadline) = review.verdict else return
    @elevation.add(elevation)
    @holder.add(review.holder_id)
    @deadline.add(deadline)
    for person_id, _ in review.approvals { @approver.add(person_id) }
  }
}
