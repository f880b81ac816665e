test "an elevation is opened in its holder's name, for no longer than a current runbook allows" {
  var before = state_with(:waiting)
  expect rule_against_opening(before, (_, _) => {}) is none

  holder = "an elevation's first holder is the person who opens it"
  expect rule_against_opening(before, (row, _) => { row.holder_id = "other" }) == holder
  expect rule_against_opening(before, (row, _) => { row.holder_name = "root" }) == holder
  expect rule_against_opening(before, (row, _) => { row.opened_by = "root" }) == holder
  expect rule_against_opening(before, (_, lease) => { lease.holder_id = "other" }) is not none
  expect rule_against_opening(before, (_, lease) => { lease.expires_at += 1ms }) is not none

  terms = "an elevation is for a current runbook, within its minutes"
  expect rule_against_opening(before, (row, _) => { row.minutes += 1 }) == terms
  expect rule_against_opening(before, (row, _) => { row.opened_at += 1ms }) == terms
  expect rule_against_opening(before, (row, _) => { row.runbook = "other" }) == terms
  _ = before.runbooks.update("r", row => { row.is_withdrawn = true })
  expect rule_against_opening(before, (_, _) => {}) == terms
}

test "a key can't be pointed at an elevation that's already there" {
  expect broken_rule(state_with(:waiting), 1, state => state.keyed_openings.put(("1", "k"), "e"))
    == "a key stands for an elevation that its sender opened with it"
}

test "an elevation is charged for its commands, values and hosts, with no refund" {
  var before = state_with(:waiting)
  rule = "an elevation comes out of its opener's allowance"

  // That's 2,000 for itself, 400 for its host, and 163 for three arguments.
  expect rule_against_opening(before, 2_563, (_, _) => {}) is none
  expect rule_against_opening(before, 2_562, (_, _) => {}) == rule
  expect rule_against_opening(before, 2_563, (row, _) => { row.values["unit"] = "db" }) == rule

  before.spending.put(("1", 0), 5)
  expect not is_allowed(before, 2, state => state.spending.put(("1", 0), 4))
  expect not is_allowed(before, 2, state => state.spending.remove(("1", 0)))
}
