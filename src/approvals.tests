test "a wait that's over keeps its approvals and ends, even if its job is late" {
  deadline = Moment.epoch() + 1h
  given: Map<Text, Approval> = Map.of_pairs([("2", Approval { by: "sam", at: Moment.epoch() })])
  var state = State {}
  state.reviews.put("e", Review { holder_id: "1", verdict: :pending(deadline), approvals: given })

  is_over = each(true, false)
  drop_all_by(edit state, "2", if is_over { deadline } else { deadline - 1ms })
  expect state.reviews.get("e") is some(review) and review.approvals.has("2") == is_over
  expect state.is_pending("e", Moment.epoch()) == not is_over
}
