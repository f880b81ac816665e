// The rules on who has an account and in what role, and on which hosts are enrolled.
part of state

fn only_seniors_invite(before: State, after: State, edit tx: Tx) {
  tx.guard_rule(
    "only senior staff invite people, in their own name",
    after.inviters.all_new_values(
      before.inviters,
      id => copy id,
      id => access.is_senior(tx.role) and id == tx.user_id,
    ),
  )
}

// Until then, the senior who invited them can open the account with its code.
fn roles_are_for_those_who_joined(edit tx: Tx) {
  holds = tx.members.new_roles().all(given => tx.members.get(given.id)?.invited != true)
  tx.guard_rule("only someone who has joined is given a role", holds)
}

// Otherwise the last owner could step down.
fn nobody_dismisses_themselves(before: State, after: State, edit tx: Tx) {
  holds = tx.members.new_roles().all(given => given.id != tx.user_id or given.role >= tx.role)
    and after.dismissals.removals.all_changes(
      before.dismissals.removals,
      (id, _, _) => id != tx.user_id,
    )
  tx.guard_rule("nobody removes themselves, or lowers their own role", holds)
}

// Otherwise an elevation could be opened again, or a dropped approval could count.
fn only_seniors_dismiss_and_for_good(before: State, after: State, edit tx: Tx) {
  is_senior = access.is_senior(tx.role)
  removals_hold = after.dismissals.removals.all_changes(
    before.dismissals.removals,
    (_, old_row, _) => is_senior and old_row is none,
  )

  terms_hold = after.dismissals.terms.all_changes(
    before.dismissals.terms,
    (_, old_row, _) => is_senior and old_row?.ended_at is none,
  )

  holds = removals_hold and terms_hold
  kept = tx.keeps_rule("only senior staff remove or demote someone, for good", holds)
  proved require kept
}

fn only_seniors_enroll_hosts(before: State, after: State, edit tx: Tx) {
  tx.guard_rule(
    "only senior staff enroll and remove hosts",
    after.hosts.all_changes(before.hosts, (_, _, _) => access.is_senior(tx.role)),
  )
}
