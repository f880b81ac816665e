import ./review { Approval }
import ./state { State }

const deadline = Moment.epoch() + 1h

// These dismissals, and Ann's elevation e, which Sam has approved and is waiting for others.
fn Dismissals.with_review(self) -> State {
  given: Map<Text, Approval> = Map.of_pairs([("sam", Approval { by: "sam", at: Moment.epoch() })])
  var state = State { dismissals: copy self }
  state.reviews.put("e", Review { holder_id: "ann", verdict: :pending(deadline), approvals: given })
  state
}

fn Dismissals.keeps_approval(self, now: Moment) -> Bool {
  review = @with_review().review("e", now) else panic("elevation e has a review")
  review.approvals.has("sam")
}

test "a wait that's over keeps its approvals, even if its job is late" {
  var dismissals = Dismissals()
  is_over = each(true, false)
  dismissals.end_term("sam", if is_over { deadline } else { deadline - 1ms })
  expect dismissals.keeps_approval(deadline + 1h) == is_over

  // Setting the clock back doesn't make it count again.
  expect not dismissals.keeps_approval(Moment.epoch())
}

test "a removed holder's wait keeps the approvals that it had, whatever the clock says" {
  var dismissals = Dismissals()
  (removed_at, gap, now) =
    (Moment.epoch() + 1m, each(-1ms, 0ms, 1ms), each(Moment.epoch(), deadline))
  dismissals.remove("ann", removed_at)
  dismissals.end_term("sam", removed_at + gap)
  expect not dismissals.with_review().is_pending("e", now)
  expect dismissals.keeps_approval(now) == (gap > 0ms)
}

test "an approval doesn't count in its giver's later terms, even if the clock was set back" {
  var dismissals = Dismissals()
  if each(true, false) { dismissals.begin_term("sam") }
  expect dismissals.latest_term("sam") == 0 and dismissals.keeps_approval(Moment.epoch())

  for term in 1..=2 {
    dismissals.end_term("sam", Moment.epoch() - 1h)
    dismissals.begin_term("sam")
    expect dismissals.latest_term("sam") == term and not dismissals.keeps_approval(Moment.epoch())
  }
}
