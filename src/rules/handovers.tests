// This user hands elevation e to Bo, and makes this other change with it.
fn rule_against_handover(
  before: State,
  user: Str = "1",
  role: Int = 0,
  has_joined: Bool = true,
  change: fn(edit State),
) -> Text? {
  var (bo_id, tx) = tx_with_account("bo", has_joined, user: user, role: role)
  var after = copy before
  _ = after.elevations.update("e", row => {
    row.holder_id = bo_id
    row.holder_name = "bo"
  })

  _ = after.leases.update("e", row => { row.holder_id = bo_id })
  _ = after.reviews.update("e", row => { row.holder_id = bo_id })
  change(edit after)
  first_broken_rule(before, after, edit tx)
}

test "only the holder or a senior hands an elevation over, and only while it's open or pending" {
  (user, role) = each(("1", 0), ("2", 0), ("2", 1), ("", 0))
  rule = "only its holder or senior staff hand it over, before it ends"
  expected: Text? = if user == "1" or role == 1 { none } else { rule }
  for before in [state_with(:succeeded(first)), under_review(undecided)] {
    expect rule_against_handover(before, user, role, change: _ => {}) == expected
  }

  for verdict in [denied_by_sam, :lapsed, :pending(Moment.epoch())] {
    expect rule_against_handover(under_review(verdict), user, role, change: _ => {}) == rule
  }
}

test "a handover is to someone who has joined, and changes nothing but the holder" {
  before = state_with(:waiting)
  joined = "an elevation is handed to someone who has joined"
  expect rule_against_handover(before, has_joined: false, change: _ => {}) == joined
  expect rule_against_handover(before, change: state => {
    _ = state.elevations.update("e", row => { row.holder_name = "root" })
  }) == joined

  expect rule_against_handover(before, change: state => {
    _ = state.elevations.update("e", row => { row.opened_by = "bo" })
  }) == "only an elevation's holder ever changes"

  expect rule_against_handover(before, change: state => {
    _ = state.leases.update("e", row => { row.expires_at += 1ms })
  }) == "an elevation is never extended or opened again"
}

test "a lease or a wait changes hands with its elevation, and never by itself" {
  before = if each(true, false) { state_with(:waiting) } else { under_review(undecided) }
  expect rule_against_handover(before, change: state => set_holder_copies(edit state, "1"))
    == "a lease or a wait goes with its elevation"
  expect not is_allowed(before, 2, state => set_holder_copies(edit state, "2"))
}

fn set_holder_copies(edit state: State, person_id: Str) {
  _ = state.leases.update("e", row => { row.holder_id = person_id })
  _ = state.reviews.update("e", row => { row.holder_id = person_id })
}
