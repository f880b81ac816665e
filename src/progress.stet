// How far one host has got through a plan, and what that lets it run next.
import ./plan { Attempt, Plan, RunLimit }

pub type Progress =
  | waiting
  | running(Attempt)
  | succeeded(Attempt)  // This and `failed` hold the latest attempt.
  | failed(Attempt)
  | repaired
  | undone
  | released  // Senior staff have dealt with the host in some other way.

// Whether the host has begun, and is neither repaired nor back as it was.
pub fn Progress.is_partway(self) -> Bool {
  // The limit on hosts and the rule that checks it both rest on this.
  claim result == (self is not :waiting | :repaired | :undone | :released)

  match self {
    :running(_) | :succeeded(_) | :failed(_) => true
    :waiting | :repaired | :undone | :released => false
  }
}

// A host's progress in a word, for people to read.
pub type Stage = waiting | repairing | undoing | stuck | repaired | undone | released

pub fn Progress.stage(self, plan: Plan) -> Stage {
  match self {
    :waiting => :waiting
    :running(last) | :succeeded(last) => if last.is_undo { :undoing } else { :repairing }
    :failed(_) => if @available(plan).is_empty() { :stuck } else { :undoing }
    :repaired => :repaired
    :undone => :undone
    :released => :released
  }
}

// What the host may run now. Moving on comes before repeating.
pub fn Progress.available(self, plan: Plan) -> List<Attempt> {
  claim every attempt: Attempt {
    result.has(attempt) == (@leads_to(plan, attempt) and plan.arguments(attempt) is not none)
  }

  var attempts = List<Attempt>()
  if @next(plan) is some(next) and plan.arguments(next) is not none { attempts.push(next) }
  if @repeat() is some(repeat) and plan.arguments(repeat) is not none { attempts.push(repeat) }
  attempts
}

// The first run of the command that comes next.
fn Progress.next(self, plan: Plan) -> Attempt? {
  match self {
    :waiting => Attempt { step: 0 }
    :succeeded(last) if last.is_undo => plan.undo_before(last.step)
    :succeeded(last) if last.step + 1 < plan.steps.size => Attempt { step: last.step + 1 }

    // The step that failed may have half run, so it's undone too.
    :failed(last) if not last.is_undo => plan.undo_before(last.step + 1)
    else => none
  }
}

// An undo that failed may be tried again, but a step that failed may not.
fn Progress.repeat(self) -> Attempt? {
  last = match self {
    :succeeded(last) => last
    :failed(last) if last.is_undo => last
    else => return none
  }

  Attempt { ..last, number: try RunLimit.of(last.number + 1) }
}

// The order of a repair, leaving aside the repeat limits.
pub spec fn Progress.leads_to(self, plan: Plan, attempt: Attempt) -> Bool {
  match self {
    :waiting => is_first_run(attempt, 0)
    :succeeded(last) => is_repeat(attempt, last)
      or if last.is_undo {
        is_next_undo(plan, attempt, last.step)
      } else {
        is_first_run(attempt, last.step + 1)
      }
    :failed(last) => if last.is_undo {
      is_repeat(attempt, last)
    } else {
      is_next_undo(plan, attempt, last.step + 1)
    }
    else => false
  }
}

spec fn is_first_run(attempt: Attempt, step: Int) -> Bool {
  not attempt.is_undo and attempt.step == step and attempt.number == 1
}

spec fn is_repeat(attempt: Attempt, last: Attempt) -> Bool {
  attempt.is_undo == last.is_undo
    and attempt.step == last.step
    and attempt.number == last.number + 1
}

spec fn is_next_undo(plan: Plan, attempt: Attempt, end: Int) -> Bool {
  attempt.is_undo
    and attempt.number == 1
    and attempt.step < end
    and every skipped in attempt.step + 1..end { not plan.has_undo(skipped) }
}

// Returns the available attempt that has exactly these arguments.
pub fn Progress.match_command(self, plan: Plan, arguments: List<Text>) -> Attempt? {
  claim if result is some(attempt) {
    @leads_to(plan, attempt) and plan.arguments(attempt) == arguments
  }

  claim if result is none {
    every attempt: Attempt {
      not (@leads_to(plan, attempt) and plan.arguments(attempt) == arguments)
    }
  }

  // Whatever the order is, a failed host isn't repaired further, and one that's done or busy runs
  // nothing.
  claim if self is :failed(_) and result is some(attempt) { attempt.is_undo }
  claim if self is :running(_) | :repaired | :undone | :released { result is none }

  @available(plan).first_where(attempt => plan.arguments(attempt) == arguments)
}

// A host that has nothing left to run after a success is done. One that has nothing left after a
// failure is stuck, and still counts as partway.
pub fn after_outcome(plan: Plan, attempt: Attempt, has_succeeded: Bool) -> Progress {
  claim if not has_succeeded { result == :failed(attempt) }
  claim if result is :repaired { not attempt.is_undo and attempt.step + 1 >= plan.steps.size }
  claim if result is :undone {
    attempt.is_undo and every step in 0..attempt.step { not plan.has_undo(step) }
  }

  if not has_succeeded { return :failed(attempt) }
  if not Progress.succeeded(attempt).available(plan).is_empty() { return :succeeded(attempt) }
  if attempt.is_undo { :undone } else { :repaired }
}

// Gives up the repeats that are left of the final step or undo. Returns none if it's too soon.
pub fn Progress.finished(self, plan: Plan) -> Progress? {
  :succeeded(last) = self else return none
  if @next(plan) is not none { return none }
  if last.is_undo { Progress.undone } else { Progress.repaired }
}

// Treats the latest step as failed, for when it exited with 0 but did the wrong thing. Returns none
// unless the host is between steps.
pub fn Progress.aborted(self) -> Progress? {
  if self is :succeeded(last) and not last.is_undo { Progress.failed(last) } else { none }
}
