// The rules on waiting for approval, approving and denying.
part of state

// This covers the change that opens an elevation, so a stale approval could never count.
fn approvers_are_still_senior(before: State, after: State, edit tx: Tx) {
  holds = after.reviews.all_changes(before.reviews, (_, _, new_row) => {
    review = new_row else return true
    review.verdict is :denied(_) | :lapsed or review.approvals.all((person_id, _) => {
      tx.members.get(person_id) is some(approver) and access.is_senior(approver.role)
    })
  })

  tx.guard_rule("an approval counts only while its giver is senior staff", holds)
}

fn lease_needs_its_approvals(before: State, after: State, edit tx: Tx) {
  holds = after.leases.all_changes(before.leases, (id, old_row, new_row) => {
    (none, some(_)) = (old_row, new_row) else return true
    needed = runbook_of(after, id)?.approvals_needed else return false
    needed == 0
      or (after.reviews.get(id) is some(review)
        and review.verdict == :approved(tx.now)
        and review.approvals.size >= needed)
  })

  kept = tx.keeps_rule("an elevation opens only with the approvals that it needs", holds)
  proved require kept
}

fn review_begins_undecided(before: State, after: State, edit tx: Tx) {
  holds = after.reviews.all_changes(before.reviews, (id, old_row, new_row) => {
    (none, some(review)) = (old_row, new_row) else return true
    not before.elevations.has(id)
      and after.elevations.get(id)?.holder_id == review.holder_id
      and runbook_of(after, id) is some(runbook)
      and review.verdict == :pending(tx.now + 1m * runbook.max_wait_minutes)
      and review.approvals.is_empty()
  })

  kept = tx.keeps_rule("a review begins undecided, with its elevation", holds)
  proved require kept
}

fn runbook_of(state: State, elevation: Str) -> Frozen<Runbook>? {
  state.runbooks.get(try state.elevations.get(elevation)?.runbook)?.runbook
}

fn review_is_decided_once_and_in_time(before: State, after: State, edit tx: Tx) {
  holds = after.reviews.all_changes(before.reviews, (id, _, new_row) => {
    was = before.review(id, tx.now) else return true
    review = new_row else return false
    has_right_holder =
      review.holder_id == was.holder_id or after.elevations.get(id)?.holder_id == review.holder_id
    was_pending = before.is_pending(id, tx.now)
    has_right_holder and match review.verdict {
      :pending(_) => was_pending and review.verdict == was.verdict
      :approved(_) => was_pending and after.leases.has(id)
      :denied(denial) => was_pending
        and review.approvals == was.approvals
        and is_by_other_senior(before, id, tx, denial.by, denial.at)
      :lapsed => was.verdict is :pending(_) and review.approvals == was.approvals
    }
  })

  kept = tx.keeps_rule("a review is decided once, before its deadline", holds)
  proved require kept
}

fn only_other_seniors_approve(before: State, after: State, edit tx: Tx) {
  holds = after.reviews.all_changes(before.reviews, (id, _, new_row) => {
    (some(was), some(review)) = (before.review(id, tx.now), new_row) else return true
    review.approvals.all((person_id, approval) => {
      if was.approvals.get(person_id) is some(first) { return approval == first }
      person_id == tx.user_id and is_by_other_senior(before, id, tx, approval.by, approval.at)
    })
  })

  kept = tx.keeps_rule("only senior staff other than the holder approve, once each", holds)
  proved require kept
}

// Whether a decision with this name and time is the caller's, and they may make it.
fn is_by_other_senior(state: State, elevation: Str, tx: Tx, name: Str, at: Moment) -> Bool {
  tx.role >= 1
    and state.elevations.get(elevation) is some(asked)
    and asked.holder_id != tx.user_id
    and tx.members.get(tx.user_id)?.name == name
    and at == tx.now
}
