// The forms in which earlier builds saved an elevation, newest first, and how each is upgraded.
part of state

pub Elevation is store.Row {
  version = 3

  fn upgrade(take old: ElevationV2) -> Elevation {
    Elevation {
      runbook: old.runbook,
      holder_id: old.holder_id,
      holder_name: old.holder_name,
      values: old.values,
      plan: old.plan,
      opened_by: old.holder_name,
      opened_at: old.opened_at,
      minutes: old.minutes,
      reason: old.reason,
    }
  }
}

// Each of these is held by whoever opened it.
data ElevationV2 {
  runbook: Text,
  holder_id: Text,
  holder_name: Text,
  values: Values,
  plan: Frozen<Plan>,
  opened_at: Moment,
  minutes: Minutes,
  reason: Reason? = none,
}

pub ElevationV2 is store.Row {
  version = 2

  fn upgrade(take old: ElevationV1) -> ElevationV2 {
    ElevationV2 {
      runbook: old.runbook,
      holder_id: old.holder_id,
      holder_name: old.holder_name,
      values: old.values,
      plan: old.plan,
      opened_at: old.opened_at,
      minutes: (old.expires_at - old.opened_at).seconds() / 60,
    }
  }
}

// Each of these expires a whole number of minutes after it was opened.
data ElevationV1 {
  runbook: Text,
  holder_id: Text,
  holder_name: Text,
  values: Values,
  plan: Frozen<Plan>,
  opened_at: Moment,
  expires_at: Moment,
} where 1m <= expires_at - opened_at <= 168h

pub ElevationV1 is store.Row
