// The stored data. The rules that every change to it has to follow are in rules/, by subject.
part old_elevations
part rules/people, rules/runbooks, rules/openings, rules/handovers
part rules/endings, rules/approvals, rules/repairs, rules/runs, rules/halts

import server/saved_state { Tx }
import server/store
import ./access
import ./allowance { Spent }
import ./blanks { Values }
import ./dismissals { Dismissals }
import ./grants
import ./plan { Attempt, Plan }
import ./progress { Progress }
import ./review { Reason, Review, ReviewIndexes }
import ./runbook { Minutes, Runbook }

// Names are lower case and have no final dot, so that one machine doesn't have several spellings.
pub type HostName = Text where is_host_name(it), "must be a host name in lower case"

fn is_host_name(name: Str) -> Bool {
  name.size <= 253 and name.split('.').all(label => {
    not label.is_empty()
      and not label.starts_with("-")
      and label.bytes.all(byte => byte is 'a'..='z' | '0'..='9' | '-')
  })
}

pub data Host { enrolled_at: Moment }

// A runbook or a plan can be large, and is read for every command, so rows share it and don't copy
// it.
pub data Publication {
  runbook: Frozen<Runbook>,
  author: Text,
  written_at: Moment,
  is_withdrawn: Bool = false,
}

// Its version number and its earlier forms are in old_elevations.stet.
pub data Elevation {
  runbook: Text,
  holder_id: Text,    // Use this to tell whose it is. Its lease and its review only have copies.
  holder_name: Text,  // Agents ask by this, and it's still shown once the account is gone.
  values: Values,
  plan: Frozen<Plan>,
  opened_by: Text,
  opened_at: Moment,  // This is when it was asked for, even if it then had to wait.
  minutes: Minutes,
  reason: Reason? = none,
}

pub data ElevationIndexes { holder: store.Index<Text> }

pub ElevationIndexes is store.Indexes<Text, Elevation> {
  fn add_keys(edit self, _id: Text, elevation: Elevation) { @holder.add(elevation.holder_id) }
}

// An elevation has a lease from when it's opened until it's closed or expires. That removes the
// lease, so that setting the clock back doesn't bring it to life again. Removing the holder ends
// the elevation but leaves its lease here, so ask `State.is_open` whether it has rights.
pub data Lease {
  // A copy of the elevation's, so that `is_open` can check for a removal from this row alone.
  holder_id: Text,
  expires_at: Moment,
}

pub data LeaseIndexes { expiry: store.Due }

pub LeaseIndexes is store.Indexes<Text, Lease> {
  fn add_keys(edit self, _id: Text, lease: Lease) { @expiry.add(lease.expires_at) }
}

// One host's part in an elevation.
pub data Repair { runbook: Text, progress: Progress = :waiting }

// These have only the repairs that are partway. Both span all of a runbook's elevations, so that
// opening another doesn't get around its limit.
pub data RepairIndexes {
  partway: store.Index<Text>,               // by runbook
  partway_host: store.Index<(Text, Text)>,  // by runbook and host
}

pub RepairIndexes is store.Indexes<(Text, Text), Repair> {
  fn add_keys(edit self, key: (Text, Text), repair: Repair) {
    // The limit and its rule both count these keys, so neither would notice if one were left out.
    claim if repair.progress.is_partway() {
      @partway.has(repair.runbook) and @partway_host.has((repair.runbook, key.1))
    }

    if not repair.progress.is_partway() { return }
    @partway.add(repair.runbook)
    @partway_host.add_unique((repair.runbook, key.1))
  }
}

// A command that was allowed.
pub data Run {
  elevation: Text,
  host: Text,
  user: Text? = none,  // Runs from before handovers have none, so read this with `allowed_for`.
  attempt: Attempt,
  arguments: List<Text>,
  allowed_at: Moment,
  outcome: Outcome? = none,
}

// Before handovers, every run was for whoever opened its elevation.
pub fn Run.allowed_for(self, opener: Str) -> Text { @user else opener }

pub data Outcome { exit_code: Int, reported_at: Moment }

pub data RunIndexes {
  elevation: store.Index<Text>,
  unreported: store.Index<Text>,  // by host
}

pub RunIndexes is store.Indexes<Text, Run> {
  fn add_keys(edit self, _id: Text, run: Run) {
    @elevation.add(run.elevation)
    if run.outcome is none { @unreported.add(run.host) }
  }
}

pub type State {
  // by the id of someone who has yet to join
  pub inviters: store.Table<Text, Text> = store.Table(),
  pub hosts: store.Table<Text, Host> = store.Table(),  // by name
  pub runbooks: store.Table<Text, Publication> = store.Table(),
  pub elevations: store.Table<Text, Elevation, store.InMemory, ElevationIndexes> = store.Table(),
  // by elevation
  pub leases: store.Table<Text, Lease, store.InMemory, LeaseIndexes> = store.Table(),
  // by elevation and host
  pub repairs: store.Table<(Text, Text), Repair, store.InMemory, RepairIndexes> = store.Table(),
  pub runs: store.Table<Text, Run, store.InMemory, RunIndexes> = store.Table(),
  pub spending: store.Table<(Text, Int), Spent> = store.Table(),  // by person and day
  // by runbook: how many of its steps have failed since it was written or last resumed
  pub failures: store.Table<Text, Size> = store.Table(),
  // by elevation, if its runbook needs approval
  pub reviews: store.Table<Text, Review, store.InMemory, ReviewIndexes> = store.Table(),
  // by person and request: what senior staff opened under an idempotency key (retries.stet)
  pub keyed_openings: store.Table<(Text, Text), Text> = store.Table(),
  pub dismissals: Dismissals = Dismissals(),
}

pub State is store.Tables

pub const database = saved_state.Database<State>.new()

// The job that removes expired leases may be late, so this looks at the time too.
pub fn State.is_open(self, elevation: Str, now: Moment) -> Bool {
  claim result
    == (@leases.row(elevation) is some(lease)
      and now < lease.expires_at
      and @dismissals.removals.row(lease.holder_id) is none)

  @leases.get(elevation) is some(lease)
    and now < lease.expires_at
    and not @dismissals.is_removed(lease.holder_id)
}

// Whether the elevation is waiting for approval now. Its saved verdict can't tell you that, since
// it stays `:pending` for a while after the deadline has passed or the holder was removed.
pub fn State.is_pending(self, elevation: Str, now: Moment) -> Bool {
  claim result
    == (@reviews.row(elevation) is some(review)
      and review.verdict is :pending(deadline)
      and now < deadline
      and @dismissals.removals.row(review.holder_id) is none)

  @reviews.get(elevation) is some(review) and @still_waits(review, now)
}

fn State.still_waits(self, review: Review, now: Moment) -> Bool {
  review.verdict is :pending(deadline)
    and now < deadline
    and not @dismissals.is_removed(review.holder_id)
}

// An elevation's review as it stands now, without the approvals that were dropped.
pub fn State.review(self, elevation: Str, now: Moment) -> Review? {
  // No approval from a term that has ended can help to open an elevation.
  claim if @is_pending(elevation, now) {
    result is some(review) and every person_id, approval in review.approvals {
      @dismissals.terms.row((person_id, approval.term))?.ended_at is none
    }
  }

  saved = try @reviews.get(elevation)
  @dismissals.applied_to(saved, @still_waits(saved, now))
}

// The same, but only if the elevation is pending. A decision or a handover starts from this.
pub fn State.pending_review(self, elevation: Str, now: Moment) -> Review? {
  claim identical(result, if @is_pending(elevation, now) { @review(elevation, now) } else { none })

  saved = try @reviews.get(elevation)
  if @still_waits(saved, now) { @dismissals.applied_to(saved, is_pending: true) } else { none }
}

pub type Status = pending | open | denied | ended

pub fn State.status(self, elevation: Str, now: Moment) -> Status {
  if @is_open(elevation, now) { return :open }
  if @is_pending(elevation, now) { return :pending }
  if @reviews.get(elevation)?.verdict is some(:denied(_)) { :denied } else { :ended }
}

// Gives an elevation its rights, and starts its minutes.
pub fn State.grant(edit self, id: Str, elevation: Elevation, now: Moment) {
  expires_at = now + 1m * elevation.minutes
  @leases.insert(id, Lease { holder_id: elevation.holder_id, expires_at })
}

// Ends an elevation that's open or pending, and leaves any other as it is. Returns false if its
// ending was already saved.
pub fn State.end(edit self, elevation: Str, now: Moment) -> Bool {
  had_lease = @leases.has(elevation)
  @leases.remove(elevation)

  // This goes by the saved verdict, since a wait that's already over still has to lapse.
  if @review(elevation, now) is some(review) and review.verdict is :pending(_) {
    @reviews.put(elevation, Review { ..review, verdict: :lapsed })
    return true
  }

  had_lease
}

// These four follow an id that was saved, so they always find their row.
pub fn State.run(self, id: Str) -> Run { @runs.get(id) else panic("a run is never removed") }

pub fn State.progress_of(self, run: Run) -> Progress {
  @repairs.read((run.elevation, run.host), row => row.progress)
    else panic("a repair is never removed")
}

pub inline fn State.read_elevation<T: Owned>(self, id: Str, pick: fn(Elevation) -> T) -> T {
  @elevations.read(id, pick) else panic("an elevation is never removed")
}

pub inline fn State.read_runbook<T: Owned>(self, id: Str, pick: fn(Publication) -> T) -> T {
  @runbooks.read(id, pick) else panic("a runbook is never removed")
}

// How much of today's allowance this person has used.
pub fn State.spent(self, person_id: Str, now: Moment) -> Spent {
  @spending.get((person_id, allowance.day_of(now))) else 0
}

pub fn State.failure_count(self, runbook: Str) -> Size { @failures.get(runbook) else 0 }

pub fn State.is_halted(self, runbook: Str) -> Bool {
  // The decision and the rule that checks it both rest on this.
  claim @runbooks.row(runbook) is some(row)
    and result
      == ((@failures.row(runbook) else 0)
        >= (row.runbook.max_failures else row.runbook.max_hosts_at_once))

  @failure_count(runbook) >= @read_runbook(runbook, row => row.runbook.failure_limit())
}

pub fn State.set_progress(edit self, elevation: Str, host: Str, progress: Progress) {
  var repair = @repairs.get((elevation, host)) else panic("the caller has found this repair")
  repair.progress = progress
  @repairs.put((elevation, host), repair)
}

pub State is saved_state.Stored {
  keeps_members = true

  // These run after every change, whichever route or job made it, and nothing is saved if one is
  // broken. A `guard_rule` is only checked then. A `keeps_rule` is also proved of every route and
  // job.
  fn rules(before: State, after: State, edit tx: Tx) {
    // A new table won't compile until it's listed here. Give it a rule.
    State {
      inviters: _,
      hosts: _,
      runbooks: _,
      elevations: _,
      leases: _,
      repairs: _,
      runs: _,
      spending: _,
      failures: _,
      reviews: _,
      keyed_openings: _,
      dismissals: _,
    } = after

    // rules/people.stet
    only_seniors_invite(before, after, edit tx)
    roles_are_for_those_who_joined(edit tx)
    nobody_dismisses_themselves(before, after, edit tx)
    only_seniors_dismiss_and_for_good(before, after, edit tx)
    only_seniors_enroll_hosts(before, after, edit tx)

    // rules/runbooks.stet
    only_seniors_write_runbooks(before, after, edit tx)
    runbooks_never_change(before, after, edit tx)

    // rules/openings.stet
    opening_is_within_a_current_runbook(before, after, edit tx)
    proved require tx.skips_proof or plan_is_the_runbook_filled_in(before, after)
    opener_is_the_first_holder(before, after, edit tx)
    hosts_are_fixed_at_opening(before, after, edit tx)
    key_stands_for_its_own_opening(before, after, edit tx)
    opener_is_charged(before, after, edit tx)
    allowance_is_never_refunded(before, after, edit tx)

    // rules/handovers.stet
    only_holder_or_senior_hands_over(before, after, edit tx)
    new_holder_has_joined(before, after, edit tx)
    lease_and_review_follow_the_holder(before, after, edit tx)
    only_the_holder_changes(before, after, edit tx)

    // rules/endings.stet
    only_holder_or_senior_ends_early(before, after, edit tx)
    lease_is_never_extended_or_renewed(before, after, edit tx)
    hosts_only_wind_down_after_the_end(before, after, edit tx)

    // rules/approvals.stet
    approvers_are_still_senior(before, after, edit tx)
    lease_needs_its_approvals(before, after, edit tx)
    review_begins_undecided(before, after, edit tx)
    review_is_decided_once_and_in_time(before, after, edit tx)
    only_other_seniors_approve(before, after, edit tx)

    // rules/repairs.stet
    only_seniors_release(before, after, edit tx)
    only_holder_or_senior_finishes_or_aborts(before, after, edit tx)
    progress_follows_the_plan(before, after, edit tx)
    partway_hosts_are_within_the_limit(before, after, edit tx)
    no_host_begins_if_withdrawn_or_partway(before, after, edit tx)
    failed_host_only_undoes(before, after, edit tx)

    // rules/runs.stet
    run_matches_an_available_step(before, after, edit tx)
    run_is_for_the_present_holder(before, after, edit tx)
    run_only_gains_its_outcome(before, after, edit tx)
    exit_code_decides_progress(before, after, edit tx)
    every_command_is_on_record(before, after, edit tx)

    // rules/halts.stet
    only_seniors_resume(before, after, edit tx)
    no_host_begins_during_a_halt(before, after, edit tx)
    each_failed_step_counts_once(before, after, edit tx)

    // This is proved but not checked, since it's about every row. Keep it here, because this
    // function needs a `proved require` of its own to pass the rules' proofs on to the routes.
    proved require tx.skips_proof or not grants.are_valid(before) or grants.are_valid(after)
  }
}

// This is for the rules alone. It doesn't call access.stet, so that it doesn't share a mistake with
// the routes.
fn is_holder_or_senior(state: State, elevation: Str, tx: Tx) -> Bool {
  tx.role >= 1 or state.elevations.get(elevation)?.holder_id == tx.user_id
}
