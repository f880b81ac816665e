// The rules on handing an elevation over, which is the only edit that its row ever gets.
part of state

fn only_holder_or_senior_hands_over(before: State, after: State, edit tx: Tx) {
  holds = after.elevations.all_changes(before.elevations, (id, old_row, _) => {
    if old_row is none { return true }
    is_holder_or_senior(before, id, tx)
      and (before.is_open(id, tx.now) or before.is_pending(id, tx.now))
  })

  kept = tx.keeps_rule("only its holder or senior staff hand it over, before it ends", holds)
  proved require kept
}

fn new_holder_has_joined(before: State, after: State, edit tx: Tx) {
  holds = after.elevations.all_changes(before.elevations, (_, old_row, new_row) => {
    (some(_), some(elevation)) = (old_row, new_row) else return true
    tx.members.get(elevation.holder_id) is some(holder)
      and holder.name == elevation.holder_name
      and not holder.invited
  })

  tx.guard_rule("an elevation is handed to someone who has joined", holds)
}

// Otherwise removing the new holder wouldn't end it.
fn lease_and_review_follow_the_holder(before: State, after: State, edit tx: Tx) {
  holds = after.elevations.all_changes(before.elevations, (id, old_row, new_row) => {
    (some(_), some(Elevation { holder_id, .. })) = (old_row, new_row) else return true
    (not after.leases.has(id) or after.leases.get(id)?.holder_id == holder_id)
      and (not after.is_pending(id, tx.now) or after.reviews.get(id)?.holder_id == holder_id)
  })

  kept = tx.keeps_rule("a lease or a wait goes with its elevation", holds)
  proved require kept
}

fn only_the_holder_changes(before: State, after: State, edit tx: Tx) {
  holds = after.elevations.all_changes(before.elevations, (_, old_row, new_row) => {
    was = old_row else return true
    new_row is some(row)
      and Elevation { ..row, holder_id: was.holder_id, holder_name: was.holder_name } == was
  })

  kept = tx.keeps_rule("only an elevation's holder ever changes", holds)
  proved require kept
}
