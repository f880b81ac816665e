// The rules on when an elevation's rights end, and what may happen after that.
part of state

fn only_holder_or_senior_ends_early(before: State, after: State, edit tx: Tx) {
  leases_hold = after.leases.all_changes(before.leases, (id, _, _) => {
    not before.is_open(id, tx.now) or is_holder_or_senior(before, id, tx)
  })

  reviews_hold = after.reviews.all_changes(before.reviews, (id, _, _) => {
    not before.is_pending(id, tx.now) or is_holder_or_senior(before, id, tx)
  })

  holds = leases_hold and reviews_hold
  kept = tx.keeps_rule("only its holder or senior staff end an elevation early", holds)
  proved require kept
}

fn lease_is_never_extended_or_renewed(before: State, after: State, edit tx: Tx) {
  holds = after.leases.all_changes(before.leases, (id, old_row, new_row) => {
    lease = new_row else return true
    elevation = after.elevations.get(id) else return false
    lease.holder_id == elevation.holder_id and match old_row {
      some(was) => lease.expires_at == was.expires_at
      none => (not before.elevations.has(id) or before.is_pending(id, tx.now))
        and lease.expires_at == tx.now + 1m * elevation.minutes
    }
  })

  kept = tx.keeps_rule("an elevation is never extended or opened again", holds)
  proved require kept
}

// Any other move would leave the host waiting for a command that can't be allowed.
fn hosts_only_wind_down_after_the_end(before: State, after: State, edit tx: Tx) {
  holds = after.repairs.all_changes(before.repairs, ((id, _), old_row, new_row) => {
    (some(was), some(repair)) = (old_row, new_row) else return true
    before.is_open(id, tx.now) or was.progress is :running(_) or not repair.progress.is_partway()
  })

  kept = tx.keeps_rule("after the end, a host only reports, finishes or is released", holds)
  proved require kept
}
