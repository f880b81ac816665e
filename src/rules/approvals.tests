import ../review { Approval }

// Sam makes this change to elevation e's review, and opens the elevation if that approves it.
fn rule_against_deciding(
  state: State,
  role: Int = 1,
  is_holder: Bool = false,
  change: fn(edit Review, Text),
) -> Text? {
  var (sam_id, tx) = tx_with_account("sam", account_role: max(role, 1), role: role)
  var before = copy state
  if is_holder {
    _ = before.elevations.update("e", row => { row.holder_id = sam_id })
  }

  var after = copy before
  _ = after.reviews.update("e", row => change(edit row, sam_id))
  if after.reviews.get("e")?.verdict is some(:approved(_)) { open(edit after) }
  first_broken_rule(before, after, edit tx)
}

fn open(edit state: State) {
  elevation = state.elevations.get("e") else panic("every test has elevation e")
  state.grant("e", elevation, Moment.epoch())
}

fn approve_and_open(edit row: Review, sam_id: Text) {
  row.approvals[sam_id] = by_sam
  row.verdict = :approved(Moment.epoch())
}

test "an elevation doesn't open without its approvals" {
  rule = "an elevation opens only with the approvals that it needs"
  expect rule_against_opening(under_review(undecided), (_, _) => {}) == rule
  expect broken_rule(under_review(undecided), 2, open) == rule
  expect rule_against_deciding(under_review(undecided, needed: 2), change: approve_and_open) == rule
}

test "only senior staff other than the holder decide, and only while it's pending" {
  (role, is_holder) = (each(0..3), each(true, false))
  before = under_review(each(undecided, :pending(Moment.epoch()), :lapsed))
  may_decide = role > 0 and not is_holder and before.reviews.get("e")?.verdict == undecided
  approving = rule_against_deciding(before, role, is_holder, approve_and_open)
  denying =
    rule_against_deciding(before, role, is_holder, (row, _) => { row.verdict = denied_by_sam })
  expect (approving is none) == may_decide and (denying is none) == may_decide
}

test "an approval has its giver's id, name and time, and doesn't count once they're gone" {
  var before = under_review(undecided)
  expect rule_against_deciding(before, change: (row, id) => { row.approvals[id] = by_sam }) is none
  expect rule_against_deciding(before, change: (row, _) => { row.approvals["2"] = by_sam })
    is not none
  for forged in [Approval { ..by_sam, by: "sue" }, Approval { ..by_sam, at: by_sam.at + 1ms }] {
    expect rule_against_deciding(before, change: (row, id) => { row.approvals[id] = forged })
      == "only senior staff other than the holder approve, once each"
  }

  _ = before.reviews.update("e", row => { row.approvals["removed"] = by_sam })
  expect rule_against_deciding(before, change: approve_and_open)
    == "an approval counts only while its giver is senior staff"
}

test "a verdict is final, and a wait is never extended or begun later" {
  before = under_review(each(denied_by_sam, :lapsed, :approved(Moment.epoch()), undecided))
  later = Review { holder_id: "1", verdict: :pending(Moment.epoch() + 24h) }
  expect not is_allowed(before, 2, open)
  expect not is_allowed(before, 2, state => state.reviews.remove("e"))
  expect not is_allowed(before, 2, state => state.reviews.put("e", later))
  expect not is_allowed(state_with(:waiting), 2, state => state.reviews.put("e", later))
}

test "a dropped approval isn't saved again, and a removed holder's elevation isn't decided" {
  var before = under_review(undecided)
  _ = before.reviews.update("e", row => { row.approvals["2"] = by_sam })
  dismiss(edit before, is_removal: false)
  expect is_allowed(before, make_edit: state => { _ = state.end("e", Moment.epoch()) })
  rule = "a review is decided once, before its deadline"
  expect broken_rule(before, make_edit: state => {
    _ = state.reviews.update("e", row => { row.verdict = :lapsed })
  }) == rule

  var abandoned = under_review(undecided)
  abandoned.dismissals.remove("1", Moment.epoch())
  expect rule_against_deciding(abandoned, change: (row, _) => { row.verdict = denied_by_sam })
    == rule
}
