test "another administrator can't close, finish or abort, and a job only ends what has expired" {
  (user, role) = each(("1", 0), ("2", 0), ("2", 1), ("", 0))
  (now, verb) = (Moment.epoch() + each(1h - 1ms, 1h), each("close", "finish", "abort"))
  before = state_with(:succeeded(second))
  var after = copy before, tx = saved_state.fake_tx(user, now, role)
  match verb {
    "close" => after.leases.remove("e")
    "finish" => after.set_progress("e", "a", :repaired)
    else => after.set_progress("e", "a", :failed(second))
  }

  (may_manage, has_expired) = (user == "1" or role == 1, now == Moment.epoch() + 1h)
  expect (first_broken_rule(before, after, edit tx) is none) == match verb {
    "close" => may_manage or has_expired
    "finish" => may_manage
    else => may_manage and not has_expired
  }
}

test "an elevation can only be ended" {
  before = state_with(:waiting)
  later = Lease { holder_id: "1", expires_at: Moment.epoch() + 2h }
  expect is_allowed(before, 2, state => state.leases.remove("e"))
  expect not is_allowed(before, 2, state => state.leases.put("e", later))
  expect not is_allowed(before, 2, state => state.repairs.put(("e", "c"), Repair { runbook: "r" }))
  expect not is_allowed(before, 2, state => state.repairs.remove(("e", "a")))
  expect not is_allowed(before, 2, state => {
    _ = state.elevations.update("e", row => { row.values["unit"] = "db" })
  })
}
