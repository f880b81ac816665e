// The stored data, and the rules that every change to it has to follow.
import server/saved_state { Tx }
import server/store
import ./access
import ./allowance { Spent }
import ./blanks { Values }
import ./dismissals { Dismissals }
import ./grants
import ./plan { Attempt, Plan }
import ./progress { Progress }
import ./review { Reason, Review, ReviewIndexes }
import ./runbook { Minutes, Runbook }

// Names are lower case and have no final dot, so that one machine doesn't have several spellings.
pub type HostName = Text where is_host_name(it), "must be a host name in lower case"

fn is_host_name(name: Str) -> Bool {
  name.size <= 253 and name.split('.').all(label => {
    not label.is_empty()
      and not label.starts_with("-")
      and label.bytes.all(byte => byte is 'a'..='z' | '0'..='9' | '-')
  })
}

pub data Host { enrolled_at: Moment }

// A runbook or a plan can be large, and is read for every command, so rows share it and don't copy
// it.
pub data Publication {
  runbook: Frozen<Runbook>,
  author: Text,
  written_at: Moment,
  is_withdrawn: Bool = false,
}

pub data Elevation {
  runbook: Text,
  holder_id: Text,
  holder_name: Text,
  values: Values,
  plan: Frozen<Plan>,
  opened_by: Text,
  opened_at: Moment,  // This is when it was asked for, even if it then had to wait.
  minutes: Minutes,
  reason: Reason? = none,
}

pub Elevation is store.Row {
  version = 3

  fn upgrade(take old: ElevationV2) -> Elevation {
    Elevation {
      runbook: old.runbook,
      holder_id: old.holder_id,
      holder_name: old.holder_name,
      values: old.values,
      plan: old.plan,
      opened_by: old.holder_name,
      opened_at: old.opened_at,
      minutes: old.minutes,
      reason: old.reason,
    }
  }
}

// Each of these is held by whoever opened it.
data ElevationV2 {
  runbook: Text,
  holder_id: Text,
  holder_name: Text,
  values: Values,
  plan: Frozen<Plan>,
  opened_at: Moment,
  minutes: Minutes,
  reason: Reason? = none,
}

pub ElevationV2 is store.Row {
  version = 2

  fn upgrade(take old: ElevationV1) -> ElevationV2 {
    ElevationV2 {
      runbook: old.runbook,
      holder_id: old.holder_id,
      holder_name: old.holder_name,
      values: old.values,
      plan: old.plan,
      opened_at: old.opened_at,
      minutes: (old.expires_at - old.opened_at).seconds() / 60,
    }
  }
}

// Each of these expires a whole number of minutes after it was opened.
data ElevationV1 {
  runbook: Text,
  holder_id: Text,
  holder_name: Text,
  values: Values,
  plan: Frozen<Plan>,
  opened_at: Moment,
  expires_at: Moment,
} where 1m <= expires_at - opened_at <= 168h

pub ElevationV1 is store.Row

pub data ElevationIndexes { holder: store.Index<Text> }

pub ElevationIndexes is store.Indexes<Text, Elevation> {
  fn add_keys(edit self, _id: Text, elevation: Elevation) { @holder.add(elevation.holder_id) }
}

// An elevation has a lease from when it's opened until it's closed or expires. That removes the
// lease, so that setting the clock back doesn't bring it to life again.
pub data Lease { holder_id: Text, expires_at: Moment }

pub data LeaseIndexes { expiry: store.Due }

pub LeaseIndexes is store.Indexes<Text, Lease> {
  fn add_keys(edit self, _id: Text, lease: Lease) { @expiry.add(lease.expires_at) }
}

// One host's part in an elevation.
pub data Repair { runbook: Text, progress: Progress = :waiting }

// These have only the repairs that are partway. Both span all of a runbook's elevations, so that
// opening another doesn't get around its limit.
pub data RepairIndexes {
  partway: store.Index<Text>,               // by runbook
  partway_host: store.Index<(Text, Text)>,  // by runbook and host
}

pub RepairIndexes is store.Indexes<(Text, Text), Repair> {
  fn add_keys(edit self, key: (Text, Text), repair: Repair) {
    // The limit and its rule both count these keys, so neither would notice if one were left out.
    claim if repair.progress.is_partway() {
      @partway.has(repair.runbook) and @partway_host.has((repair.runbook, key.1))
    }

    if not repair.progress.is_partway() { return }
    @partway.add(repair.runbook)
    @partway_host.add_unique((repair.runbook, key.1))
  }
}

// A command that was allowed.
pub data Run {
  elevation: Text,
  host: Text,
  user: Text? = none,  // Runs from before handovers have none, so read this with `allowed_for`.
  attempt: Attempt,
  arguments: List<Text>,
  allowed_at: Moment,
  outcome: Outcome? = none,
}

// Before handovers, every run was for whoever opened its elevation.
pub fn Run.allowed_for(self, opener: Str) -> Text { @user else opener }

pub data Outcome { exit_code: Int, reported_at: Moment }

pub data RunIndexes {
  elevation: store.Index<Text>,
  unreported: store.Index<Text>,  // by host
}

pub RunIndexes is store.Indexes<Text, Run> {
  fn add_keys(edit self, _id: Text, run: Run) {
    @elevation.add(run.elevation)
    if run.outcome is none { @unreported.add(run.host) }
  }
}

pub type State {
  // by the id of someone who has yet to join
  pub inviters: store.Table<Text, Text> = store.Table(),
  pub hosts: store.Table<Text, Host> = store.Table(),  // by name
  pub runbooks: store.Table<Text, Publication> = store.Table(),
  pub elevations: store.Table<Text, Elevation, store.InMemory, ElevationIndexes> = store.Table(),
  // by elevation
  pub leases: store.Table<Text, Lease, store.InMemory, LeaseIndexes> = store.Table(),
  // by elevation and host
  pub repairs: store.Table<(Text, Text), Repair, store.InMemory, RepairIndexes> = store.Table(),
  pub runs: store.Table<Text, Run, store.InMemory, RunIndexes> = store.Table(),
  pub spending: store.Table<(Text, Int), Spent> = store.Table(),  // by person and day
  // by runbook: how many of its steps have failed since it was written or last resumed
  pub failures: store.Table<Text, Size> = store.Table(),
  // by elevation, if its runbook needs approval
  pub reviews: store.Table<Text, Review, store.InMemory, ReviewIndexes> = store.Table(),
  // by person and request: the elevations that senior staff opened under an idempotency key
  pub keyed_openings: store.Table<(Text, Text), Text> = store.Table(),
  pub dismissals: Dismissals = Dismissals(),
}

pub State is store.Tables

pub const database = saved_state.Database<State>.new()

// The job that removes expired leases may be late, so this looks at the time too.
pub fn State.is_open(self, elevation: Str, now: Moment) -> Bool {
  claim result
    == (@leases.row(elevation) is some(lease)
      and now < lease.expires_at
      and @dismissals.removals.row(lease.holder_id) is none)

  @leases.get(elevation) is some(lease)
    and now < lease.expires_at
    and not @dismissals.is_removed(lease.holder_id)
}

pub fn State.is_pending(self, elevation: Str, now: Moment) -> Bool {
  claim result
    == (@reviews.row(elevation) is some(review)
      and review.verdict is :pending(deadline)
      and now < deadline
      and @dismissals.removals.row(review.holder_id) is none)

  @reviews.get(elevation) is some(review) and @dismissals.is_pending(review, now)
}

// An elevation's review as it stands now.
pub fn State.review(self, elevation: Str, now: Moment) -> Review? {
  @dismissals.applied_to(try @reviews.get(elevation), now)
}

pub type Status = pending | open | denied | ended

pub fn State.status(self, elevation: Str, now: Moment) -> Status {
  if @is_open(elevation, now) { return :open }
  if @is_pending(elevation, now) { return :pending }
  if @reviews.get(elevation)?.verdict is some(:denied(_)) { :denied } else { :ended }
}

// Gives an elevation its rights, and starts its minutes.
pub fn State.grant(edit self, id: Str, elevation: Elevation, now: Moment) {
  expires_at = now + 1m * elevation.minutes
  @leases.insert(id, Lease { holder_id: elevation.holder_id, expires_at })
}

// Ends an elevation that's open or pending, and leaves any other as it is. Returns false if its
// ending was already saved.
pub fn State.end(edit self, elevation: Str, now: Moment) -> Bool {
  had_lease = @leases.has(elevation)
  @leases.remove(elevation)
  if @review(elevation, now) is some(review) and review.verdict is :pending(_) {
    @reviews.put(elevation, Review { ..review, verdict: :lapsed })
    return true
  }

  had_lease
}

pub fn State.opener_of(self, run: Run) -> Text {
  @elevations.read(run.elevation, row => row.opened_by)
    else panic("a run's elevation is never removed")
}

// How much of today's allowance this person has used.
pub fn State.spent(self, person_id: Str, now: Moment) -> Spent {
  @spending.get((person_id, allowance.day_of(now))) else 0
}

pub fn State.failure_count(self, runbook: Str) -> Size { @failures.get(runbook) else 0 }

pub fn State.is_halted(self, runbook: Str) -> Bool {
  // The decision and the rule that checks it both rest on this.
  claim @runbooks.row(runbook) is some(row)
    and result
      == ((@failures.row(runbook) else 0)
        >= (row.runbook.max_failures else row.runbook.max_hosts_at_once))

  limit = @runbooks.read(runbook, row => row.runbook.failure_limit())
    else panic("a runbook is never removed")
  @failure_count(runbook) >= limit
}

pub fn State.set_progress(edit self, elevation: Str, host: Str, progress: Progress) {
  var repair = @repairs.get((elevation, host)) else panic("the caller has found this repair")
  repair.progress = progress
  @repairs.put((elevation, host), repair)
}

pub State is saved_state.Stored {
  keeps_members = true

  // These run after every change, whichever route or job made it, and nothing is saved if one is
  // broken.
  fn rules(before: State, after: State, edit tx: Tx) {
    // A new table won't compile until it's listed here. Give it a rule.
    State {
      inviters,
      hosts,
      runbooks,
      elevations,
      leases,
      repairs,
      runs,
      spending,
      failures,
      reviews,
      keyed_openings,
      dismissals,
    } = after

    is_senior = access.is_senior(tx.role)

    tx.guard_rule(
      "only senior staff invite people, in their own name",
      inviters.all_new_values(before.inviters, id => copy id, id => is_senior and id == tx.user_id),
    )

    // Until then, the senior who invited them can open the account with its code.
    have_joined = tx.members.new_roles().all(given => tx.members.get(given.id)?.invited != true)
    tx.guard_rule("only someone who has joined is given a role", have_joined)

    // Otherwise the last owner could step down.
    keeps_role = tx.members.new_roles()
        .all(given => given.id != tx.user_id or given.role >= tx.role)
      and dismissals.removals.all_changes(
        before.dismissals.removals,
        (id, _, _) => id != tx.user_id,
      )
    tx.guard_rule("nobody removes themselves, or lowers their own role", keeps_role)

    // Otherwise an elevation could be opened again, or a dropped approval could count.
    dismissals_are_final = dismissals.removals.all_changes(
      before.dismissals.removals,
      (_, old_row, _) => is_senior and old_row is none,
    )
      and dismissals.terms.all_changes(
        before.dismissals.terms,
        (_, old_row, _) => is_senior and old_row?.ended_at is none,
      )

    kept_dismissals =
      tx.keeps_rule("only senior staff remove or demote someone, for good", dismissals_are_final)
    proved require kept_dismissals

    tx.guard_rule(
      "only senior staff enroll and remove hosts",
      hosts.all_changes(before.hosts, (_, _, _) => is_senior),
    )

    tx.guard_rule(
      "only senior staff write and withdraw runbooks",
      runbooks.all_changes(before.runbooks, (_, _, _) => is_senior),
    )

    tx.guard_rule(
      "only senior staff release a host",
      repairs.all_new_values(
        before.repairs,
        row => row.progress is :released,
        is_released => is_senior or not is_released,
      ),
    )

    tx.guard_rule(
      "only senior staff lower a count of failures",
      failures.all_changes(
        before.failures,
        (_, was, count) => is_senior or (was else 0) <= (count else 0),
      ),
    )

    // This covers the change that opens an elevation, so a stale approval could never count.
    by_current_seniors = reviews.all_changes(before.reviews, (_, _, new_row) => {
      review = new_row else return true
      review.verdict is :denied(_) | :lapsed or review.approvals.all((person_id, _) => {
        tx.members.get(person_id) is some(approver) and access.is_senior(approver.role)
      })
    })

    tx.guard_rule("an approval counts only while its giver is senior staff", by_current_seniors)

    handed_rightly = elevations.all_changes(before.elevations, (id, old_row, _) => {
      if old_row is none { return true }
      is_holder_or_senior(before, id, tx)
        and (before.is_open(id, tx.now) or before.is_pending(id, tx.now))
    })

    kept_handovers =
      tx.keeps_rule("only its holder or senior staff hand it over, before it ends", handed_rightly)
    proved require kept_handovers

    holder_is_here = elevations.all_changes(before.elevations, (_, old_row, new_row) => {
      (some(_), some(elevation)) = (old_row, new_row) else return true
      tx.members.get(elevation.holder_id) is some(holder)
        and holder.name == elevation.holder_name
        and not holder.invited
    })

    tx.guard_rule("an elevation is handed to someone who has joined", holder_is_here)

    // Otherwise removing the new holder wouldn't end it.
    moves_whole = elevations.all_changes(before.elevations, (id, old_row, new_row) => {
      (some(_), some(Elevation { holder_id, .. })) = (old_row, new_row) else return true
      (not leases.has(id) or leases.get(id)?.holder_id == holder_id)
        and (not after.is_pending(id, tx.now) or reviews.get(id)?.holder_id == holder_id)
    })

    kept_together = tx.keeps_rule("a lease or a wait goes with its elevation", moves_whole)
    proved require kept_together

    ended_rightly = leases.all_changes(before.leases, (id, _, _) => {
      not before.is_open(id, tx.now) or is_holder_or_senior(before, id, tx)
    })
      and reviews.all_changes(before.reviews, (id, _, _) => {
        not before.is_pending(id, tx.now) or is_holder_or_senior(before, id, tx)
      })

    kept_closing =
      tx.keeps_rule("only its holder or senior staff end an elevation early", ended_rightly)
    proved require kept_closing

    moved_rightly = repairs.all_changes(before.repairs, ((id, _), old_row, new_row) => {
      (some(was), some(repair)) = (old_row, new_row) else return true
      is_agents_move = (was.progress is :running(_) or repair.progress is :running(_))
        and repair.progress is not :released
      is_agents_move or is_holder_or_senior(before, id, tx)
    })

    kept_moves =
      tx.keeps_rule("only its holder or senior staff finish or abort a repair", moved_rightly)
    proved require kept_moves

    // Any other move would leave the host waiting for a command that can't be allowed.
    winds_down = repairs.all_changes(before.repairs, ((id, _), old_row, new_row) => {
      (some(was), some(repair)) = (old_row, new_row) else return true
      before.is_open(id, tx.now) or was.progress is :running(_) or not repair.progress.is_partway()
    })

    kept_winding_down =
      tx.keeps_rule("after the end, a host only reports, finishes or is released", winds_down)
    proved require kept_winding_down

    runbooks_are_fixed = runbooks.all_changes(before.runbooks, (_, old_row, new_row) => {
      was = old_row else return true
      new_row is some(row)
        and row.runbook == was.runbook
        and (row.is_withdrawn or not was.is_withdrawn)
    })

    kept_runbooks =
      tx.keeps_rule("a runbook never changes, and stays withdrawn", runbooks_are_fixed)
    proved require kept_runbooks

    within_runbook = elevations.all_changes(before.elevations, (_, old_row, new_row) => {
      (none, some(elevation)) = (old_row, new_row) else return true
      before.runbooks.get(elevation.runbook) is some(published)
        and not published.is_withdrawn
        and elevation.opened_at == tx.now
        and elevation.minutes <= published.runbook.max_minutes
    })

    kept_minutes =
      tx.keeps_rule("an elevation is for a current runbook, within its minutes", within_runbook)
    proved require kept_minutes

    // A new elevation's plan is its runbook, filled with the values that it saves. This is proved
    // but not checked, since that would fill in every command a second time.
    proved require tx.skips_proof or every id: Text {
      if before.elevations.row(id) is none and elevations.row(id) is some(elevation) {
        runbooks.row(elevation.runbook) is some(published)
          and published.runbook.is_filled_as(elevation.plan, elevation.values)
      }
    }

    is_own = elevations.all_changes(before.elevations, (_, old_row, new_row) => {
      (none, some(elevation)) = (old_row, new_row) else return true
      elevation.holder_id == tx.user_id
        and tx.members.get(tx.user_id)?.name == elevation.holder_name
        and elevation.opened_by == elevation.holder_name
    })

    kept_holder = tx.keeps_rule("an elevation's first holder is the person who opens it", is_own)
    proved require kept_holder

    keys_are_own = keyed_openings.all_changes(
      before.keyed_openings,
      ((person_id, _), _, new_row) => {
        id = new_row else return false
        person_id == tx.user_id and not before.elevations.has(id) and elevations.has(id)
      },
    )

    tx.guard_rule("a key stands for an elevation that its sender opened with it", keys_are_own)

    added = elevations.total_change(before.elevations, row => allowance.size_of(row))
      + repairs.total_change(before.repairs, _ => allowance.host_size)
    charged = after.spent(tx.user_id, tx.now) - before.spent(tx.user_id, tx.now)
    tx.guard_rule("an elevation comes out of its opener's allowance", added <= charged)

    only_grows =
      spending.all_changes(before.spending, (_, was, spent) => (was else 0) <= (spent else 0))
    kept_spending = tx.keeps_rule("what's spent of an allowance isn't given back", only_grows)
    proved require kept_spending

    terms_are_fixed = elevations.all_changes(before.elevations, (_, old_row, new_row) => {
      was = old_row else return true
      new_row is some(row)
        and Elevation { ..row, holder_id: was.holder_id, holder_name: was.holder_name } == was
    })

    kept_terms = tx.keeps_rule("only an elevation's holder ever changes", terms_are_fixed)
    proved require kept_terms

    endings_are_final = leases.all_changes(before.leases, (id, old_row, new_row) => {
      lease = new_row else return true
      elevation = elevations.get(id) else return false
      lease.holder_id == elevation.holder_id and match old_row {
        some(was) => lease.expires_at == was.expires_at
        none => (not before.elevations.has(id) or before.is_pending(id, tx.now))
          and lease.expires_at == tx.now + 1m * elevation.minutes
      }
    })

    kept_endings =
      tx.keeps_rule("an elevation is never extended or opened again", endings_are_final)
    proved require kept_endings

    opens_approved = leases.all_changes(before.leases, (id, old_row, new_row) => {
      (none, some(_)) = (old_row, new_row) else return true
      needed = runbook_of(after, id)?.approvals_needed else return false
      needed == 0
        or (reviews.get(id) is some(review)
          and review.verdict == :approved(tx.now)
          and review.approvals.size >= needed)
    })

    kept_approval =
      tx.keeps_rule("an elevation opens only with the approvals that it needs", opens_approved)
    proved require kept_approval

    waits_begin = reviews.all_changes(before.reviews, (id, old_row, new_row) => {
      (none, some(review)) = (old_row, new_row) else return true
      not before.elevations.has(id)
        and elevations.get(id)?.holder_id == review.holder_id
        and runbook_of(after, id) is some(runbook)
        and review.verdict == :pending(tx.now + 1m * runbook.max_wait_minutes)
        and review.approvals.is_empty()
    })

    kept_waits = tx.keeps_rule("a review begins undecided, with its elevation", waits_begin)
    proved require kept_waits

    verdicts_are_final = reviews.all_changes(before.reviews, (id, _, new_row) => {
      was = before.review(id, tx.now) else return true
      review = new_row else return false
      has_right_holder =
        review.holder_id == was.holder_id or elevations.get(id)?.holder_id == review.holder_id
      was_pending = before.is_pending(id, tx.now)
      has_right_holder and match review.verdict {
        :pending(_) => was_pending and review.verdict == was.verdict
        :approved(_) => was_pending and leases.has(id)
        :denied(denial) => was_pending
          and review.approvals == was.approvals
          and is_by_other_senior(before, id, tx, denial.by, denial.at)
        :lapsed => was.verdict is :pending(_) and review.approvals == was.approvals
      }
    })

    kept_verdicts =
      tx.keeps_rule("a review is decided once, before its deadline", verdicts_are_final)
    proved require kept_verdicts

    approved_rightly = reviews.all_changes(before.reviews, (id, _, new_row) => {
      (some(was), some(review)) = (before.review(id, tx.now), new_row) else return true
      review.approvals.all((person_id, approval) => {
        if was.approvals.get(person_id) is some(first) { return approval == first }
        person_id == tx.user_id and is_by_other_senior(before, id, tx, approval.by, approval.at)
      })
    })

    kept_approvers =
      tx.keeps_rule("only senior staff other than the holder approve, once each", approved_rightly)
    proved require kept_approvers

    // This is proved but not checked, since it's about every row.
    proved require tx.skips_proof or not grants.are_valid(before) or grants.are_valid(after)

    hosts_are_fixed = repairs.all_changes(before.repairs, ((id, _), old_row, new_row) => {
      repair = new_row else return false
      match old_row {
        some(was) => repair.runbook == was.runbook
        none => repair.progress is :waiting
          and not before.elevations.has(id)
          and elevations.get(id)?.runbook == repair.runbook
      }
    })

    kept_hosts =
      tx.keeps_rule("an elevation keeps the hosts that it was opened for", hosts_are_fixed)
    proved require kept_hosts

    in_order = repairs.all_changes(before.repairs, ((id, _), old_row, new_row) => {
      (some(was), some(repair)) = (old_row, new_row) else return true
      before.elevations.get(id) is some(elevation)
        and may_move(elevation.plan, was.progress, repair.progress)
    })

    kept_order = tx.keeps_rule("a host's progress follows the plan, and never goes back", in_order)
    proved require kept_order

    within_limit = repairs.all_changes(before.repairs, (_, old_row, new_row) => {
      repair = new_row else return true
      if not repair.progress.is_partway() { return true }
      if old_row is some(was) and was.progress.is_partway() { return true }
      runbooks.get(repair.runbook) is some(published)
        and repairs.count_by(it => it.partway, repair.runbook)
          <= published.runbook.max_hosts_at_once
    })

    kept_limit = tx.keeps_rule("no more hosts are partway than the runbook permits", within_limit)
    proved require kept_limit

    may_begin = repairs.all_changes(before.repairs, ((_, host), old_row, _) => {
      was = old_row else return true
      if was.progress is not :waiting { return true }
      before.runbooks.get(was.runbook)?.is_withdrawn == false
        and before.repairs.count_by(it => it.partway_host, (was.runbook, host)) == 0
    })

    kept_beginnings =
      tx.keeps_rule("no host begins a runbook that's withdrawn, or that it's in", may_begin)
    proved require kept_beginnings

    heeds_halt = repairs.all_changes(before.repairs, (_, old_row, _) => {
      was = old_row else return true
      was.progress is not :waiting or not before.is_halted(was.runbook)
    })

    kept_halt = tx.keeps_rule("no host begins a runbook that's halted", heeds_halt)
    proved require kept_halt

    runs_match = runs.all_changes(before.runs, (_, old_row, new_row) => {
      (none, some(run)) = (old_row, new_row) else return true
      key = (run.elevation, run.host)
      run.outcome is none
        and before.is_open(run.elevation, tx.now)
        and before.elevations.get(run.elevation) is some(elevation)
        and elevation.plan.arguments(run.attempt) == run.arguments
        and before.repairs.get(key) is some(was)
        and was.progress.available(elevation.plan).has(run.attempt)
        and repairs.get(key)?.progress == Progress.running(run.attempt)
    })

    kept_matches = tx.keeps_rule("a run matches an available step, and uses it up", runs_match)
    proved require kept_matches

    for_holder = runs.all_changes(before.runs, (_, old_row, new_row) => {
      (none, some(run)) = (old_row, new_row) else return true
      before.elevations.read(run.elevation, row => row.holder_name) == run.user
    })

    kept_users = tx.keeps_rule("a run is on record for its elevation's present holder", for_holder)
    proved require kept_users

    runs_are_fixed = runs.all_changes(before.runs, (_, old_row, new_row) => {
      was = old_row else return true
      was.outcome is none and new_row is some(run) and Run { ..run, outcome: none } == was
    })

    kept_runs = tx.keeps_rule("a run is only ever given its outcome, once", runs_are_fixed)
    proved require kept_runs

    outcomes_count = runs.all_changes(before.runs, (_, old_row, new_row) => {
      (some(_), some(run)) = (old_row, new_row) else return true
      outcome = run.outcome else return true
      key = (run.elevation, run.host)
      before.repairs.get(key) is some(was)
        and repairs.get(key) is some(repair)
        and follows_exit_code(was.progress, repair.progress, run.attempt, outcome.exit_code)
    })

    kept_outcomes = tx.keeps_rule("a run's exit code decides its host's progress", outcomes_count)
    proved require kept_outcomes

    is_on_record = repairs.all_changes(before.repairs, (key, old_row, new_row) => {
      match (old_row?.progress, new_row?.progress) {
        (_, some(:running(_))) => outcomes_owed_change(before, after, key) == 1
        (_, some(:released)) => true
        (some(:running(_)), _) => outcomes_owed_change(before, after, key) == -1
        else => true
      }
    })

    kept_record = tx.keeps_rule("a command begins with a run, and ends with a report", is_on_record)
    proved require kept_record

    failures_are_final = repairs.all_changes(before.repairs, (_, old_row, new_row) => {
      (some(was), some(repair)) = (old_row, new_row) else return true
      not has_failed(was.progress) or has_failed(repair.progress) or repair.progress is :released
    })

    kept_failures = tx.keeps_rule("a host that has failed only runs undos", failures_are_final)
    proved require kept_failures

    failures_add_up = runs.totals_match(
      before.runs,
      key: run => before.elevations.get(run.elevation)?.runbook else "",
      amount: run => if is_failed_step(run) { 1 } else { 0 },
      totals: failures,
      totals_before: before.failures,
      total: count => count,
    )

    // This implies that they add up, and is much easier to prove of a change that begins a run.
    only_begins = runs.all_changes(
      before.runs,
      (_, old_row, new_row) => old_row is none and new_row?.outcome is none,
    ) and failures.all_changes(before.failures, (_, _, _) => false)

    only_resumes = runs.all_changes(before.runs, (_, _, _) => false)
      and failures.all_changes(before.failures, (_, _, count) => count is none)
    kept_count = tx.keeps_rule(
      "each failed step counts once, until its runbook is resumed",
      only_begins or failures_add_up or only_resumes,
    )
    proved require kept_count
  }
}

// This doesn't call access.stet, so that it doesn't share a mistake with the routes.
fn is_holder_or_senior(state: State, elevation: Str, tx: Tx) -> Bool {
  tx.role >= 1 or state.elevations.get(elevation)?.holder_id == tx.user_id
}

// Whether a decision with this name and time is the caller's, and they may make it.
fn is_by_other_senior(state: State, elevation: Str, tx: Tx, name: Str, at: Moment) -> Bool {
  tx.role >= 1
    and state.elevations.get(elevation) is some(asked)
    and asked.holder_id != tx.user_id
    and tx.members.get(tx.user_id)?.name == name
    and at == tx.now
}

fn runbook_of(state: State, elevation: Str) -> Frozen<Runbook>? {
  state.runbooks.get(try state.elevations.get(elevation)?.runbook)?.runbook
}

// How many more of this repair's runs are unreported after the change than before it.
fn outcomes_owed_change(before: State, after: State, repair: (Text, Text)) -> i128 {
  after.runs.total_change(before.runs, run => {
    if (run.elevation, run.host) == repair and run.outcome is none { 1 } else { 0 }
  })
}

fn is_failed_step(run: Run) -> Bool {
  not run.attempt.is_undo and run.outcome is some(outcome) and outcome.exit_code != 0
}

// A host that was released while its command ran stays released.
fn follows_exit_code(from: Progress, to: Progress, attempt: Attempt, exit_code: Int) -> Bool {
  if from is :released { return to is :released }
  from == :running(attempt)
    and if exit_code == 0 { to is :succeeded(_) | :repaired | :undone } else { to is :failed(_) }
}

// This doesn't ask what's available, so that it doesn't share a mistake in the order of steps.
fn has_failed(progress: Progress) -> Bool {
  match progress {
    :failed(_) | :undone => true
    :running(attempt) | :succeeded(attempt) => attempt.is_undo
    :waiting | :repaired | :released => false
  }
}

// Every way in which one change may move a host's progress.
fn may_move(plan: Plan, from: Progress, to: Progress) -> Bool {
  match (from, to) {
    (_, :running(attempt)) => from.available(plan).has(attempt)
    (:running(begun), :succeeded(ended) | :failed(ended)) => ended == begun
    (:succeeded(last), :failed(aborted)) => aborted == last and not last.is_undo
    (:running(last) | :succeeded(last), :repaired) =>
      not last.is_undo and last.step + 1 >= plan.steps.size
    (:running(last) | :succeeded(last), :undone) =>
      last.is_undo and plan.undo_before(last.step) is none
    (_, :released) => from.is_partway()
    else => false
  }
}
