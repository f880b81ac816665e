// A runbook's commands with their blanks filled in. Every host of an elevation follows the same
// plan.
import json { Json }

pub type RunLimit = Int where 1 <= it <= 1_000

pub data Command { arguments: List<Text>, max_runs: RunLimit }
pub data Step { command: Command, undo: Command? = none }
pub data Plan { steps: List<Step> }

// One run of a step's command, or of its undo. Steps count from 0, and a command's runs from 1.
pub data Attempt { step: Size, is_undo: Bool = false, number: RunLimit = 1 }
pub Attempt is Json

// Returns none if there's no such step or undo, or the attempt is over its repeat limit.
pub fn Plan.arguments(self, attempt: Attempt) -> List<Text>? {
  claim if attempt.step >= @steps.size {
    result is none
  } else if attempt.is_undo {
    match @steps[attempt.step].undo {
      some(undo) => is_run_of(undo, attempt, result)
      none => result is none
    }
  } else {
    is_run_of(@steps[attempt.step].command, attempt, result)
  }

  step = try @steps.get(attempt.step)
  command = if attempt.is_undo { try step.undo } else { step.command }
  if attempt.number <= command.max_runs { command.arguments } else { none }
}

spec fn is_run_of(command: Command, attempt: Attempt, arguments: List<Text>?) -> Bool {
  if attempt.number <= command.max_runs {
    arguments == command.arguments
  } else {
    arguments is none
  }
}

// The first run of the latest undo among the steps before `end`.
pub fn Plan.undo_before(self, end: Int) -> Attempt? {
  claim if result is some(undo) {
    undo.is_undo and undo.number == 1 and undo.step < end and @has_undo(undo.step)
  }

  claim every step in 0..end {
    if @has_undo(step) { result is some(undo) and step <= undo.step }
  }

  for step in reverse 0..min(end, @steps.size) {
    if @steps[step].undo is not none { return Attempt { step, is_undo: true } }
  }

  none
}

pub spec fn Plan.has_undo(self, step: Int) -> Bool {
  0 <= step < @steps.size and @steps[step].undo is not none
}
