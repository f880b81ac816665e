test "an owner can demote someone else, and not themselves" {
  is_own = each(true, false)
  user: Str? = if is_own { none } else { "otto" }
  var (_, tx) = tx_with_account("olga", account_role: each(0, 1), user: user, role: 2)
  expected: Text? = if is_own {
    "nobody removes themselves, or lowers their own role"
  } else {
    none
  }

  expect first_broken_rule(State {}, State {}, edit tx) == expected
}

test "only senior staff remove or demote someone, for good, and never themselves" {
  rule = "only senior staff remove or demote someone, for good"
  var before = state_with(:waiting)
  is_removal = each(true, false)
  for role in 0..2 {
    expected: Text? = if role == 0 { rule } else { none }
    expect broken_rule(before, role, state => dismiss(edit state, is_removal)) == expected
  }

  expect broken_rule(before, 2, state => state.dismissals.remove("1", Moment.epoch()))
    == "nobody removes themselves, or lowers their own role"

  dismiss(edit before, is_removal)
  expect broken_rule(before, 2, state => { state.dismissals = Dismissals() }) == rule
}
