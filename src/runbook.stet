// A written repair procedure.
import error
import json { Json }
import ./blanks { Kinds, Values }
import ./command_line { Word }
import ./fields
import ./grammar
import ./plan { Command, Plan, RunLimit }

const max_command_bytes = 4_096

pub type Title = Text where not it.is_blank() and it.size <= 200, "must have 1 to 200 bytes"
pub type Template = Text where it.size <= max_command_bytes, "must have at most 4,096 bytes"
pub type HostLimit = Int where 1 <= it <= 1_000_000
pub type FailureLimit = Int where 1 <= it <= 1_000_000
pub type Minutes = Int where 1 <= it <= 10_080  // a week
pub type ApprovalCount = Int where 0 <= it <= 3

pub data Undo { command: Template, max_runs: RunLimit = 1 }
pub data Step { command: Template, max_runs: RunLimit = 1, undo: Undo? = none }
pub type Steps = List<Step> where 1 <= it.size <= 100, "must have 1 to 100 steps"

pub data Runbook is Json {
  title: Title,
  blanks: Kinds = Map(),
  steps: Steps,
  max_hosts_at_once: HostLimit,
  max_minutes: Minutes = 60,
  max_failures: FailureLimit? = none,
  approvals_needed: ApprovalCount = 0,
  max_wait_minutes: Minutes = 1_440,
}

// How many failed steps halt the runbook.
pub fn Runbook.failure_limit(self) -> FailureLimit { @max_failures else @max_hosts_at_once }

// Fails with 400, naming the first template that's wrong.
pub fn Runbook.check_templates(self) {
  claim if succeeds {
    every step in @steps {
      @is_sound(step.command) and if step.undo is some(undo) { @is_sound(undo.command) }
    }
  }

  for at, step in @steps {
    _ = @parse(step.command, "steps[{at}].command")
    if step.undo is some(undo) { _ = @parse(undo.command, "steps[{at}].undo.command") }
  }
}

// Whether the program is an absolute path that no value can change, and every blank has a type.
spec fn Runbook.is_sound(self, template: Str) -> Bool {
  words = grammar.arguments(template.chars.remaining(), has_blanks: true) else return false
  program = words.first() else return false
  program.first() is some(:byte('/'))
    and every symbol in program { symbol is :byte(_) }
    and every word in words {
      every symbol in word {
        if symbol is :blank(name) { name.utf8() is some(text) and @blanks.has(text) }
      }
    }
}

// Fills in every command, once for a whole elevation. Fails with 400 if a value is wrong.
pub fn Runbook.plan(self, values: Values) -> Plan {
  claim if succeeds { @is_filled_as(result, values) }

  blanks.check_values(@blanks, values) catch e { fail bad_value(e) }

  var steps = List<plan.Step>()
  for step in @steps {
    var planned = plan.Step { command: fill(step.command, step.max_runs, values) }
    if step.undo is some(undo) { planned.undo = fill(undo.command, undo.max_runs, values) }
    steps.push(planned)
  }

  Plan { steps }
}

// Whether each value has its blank's type, and the plan is this runbook with those values
// throughout.
pub spec fn Runbook.is_filled_as(self, plan: Plan, values: Values) -> Bool {
  every name, kind in @blanks { values.get(name) is some(value) and kind.accepts(value) }
    and every name, _ in values { @blanks.has(name) }
    and plan.steps.size == @steps.size
    and every at in 0..@steps.size {
      (step, planned) = (@steps[at], plan.steps[at])
      is_filled(planned.command, step.command, step.max_runs, values)
        and match (planned.undo, step.undo) {
          (some(command), some(undo)) => is_filled(command, undo.command, undo.max_runs, values)
          (none, none) => true
          else => false
        }
    }
}

spec fn is_filled(command: Command, template: Str, max_runs: RunLimit, values: Values) -> Bool {
  words = grammar.arguments(template.chars.remaining(), has_blanks: true) else return false
  command.max_runs == max_runs
    and command.arguments.size == words.size
    and every at in 0..words.size {
      command.arguments[at].bytes == blanks.filled(words[at], values)
    }
}

fn fill(template: Str, max_runs: RunLimit, values: Values) -> Command {
  claim if succeeds { is_filled(result, template, max_runs, values) }

  words = command_line.split_template(template) catch _ { panic("a saved template is valid") }
  arguments = blanks.fill(words, values)
  if arguments.sum(argument => argument.size) > max_command_bytes {
    fail fields.bad("values", "would make a command of over 4,096 bytes", code: "bad_value")
  }

  Command { arguments, max_runs }
}

fn bad_value(bad: blanks.BadValue) -> error.Error {
  (name, problem): (Text, Literal) = match bad {
    :missing(name) => (name, "is needed")
    :unknown(name) => (name, "isn't one of the runbook's blanks")
    :wrong_type(name) => (name, "doesn't have its blank's type")
  }

  fields.bad("values.{name}", problem, code: "bad_value")
}

fn Runbook.parse(self, template: Str, field: Str) -> List<Word> {
  claim if succeeds { @is_sound(template) }

  words = command_line.split_template(template) catch e { fail bad_template(field, e.message) }

  // Otherwise the administrator's values or their PATH would choose what runs.
  if not (words[0].pieces is [:text(program)] and program.starts_with("/")) {
    fail bad_template(field, "must begin with a program's absolute path, with no blank in it")
  }

  if words.any(word => word.pieces.any(piece => piece is :blank(name) and not @blanks.has(name))) {
    fail bad_template(field, "has a blank that the runbook doesn't declare")
  }

  if words.any(word => word.single_quoted.any(text => @mentions_blank(text))) {
    fail bad_template(field, "has a blank in single quotes, where it wouldn't be filled in")
  }

  words
}

// Whether the text has a declared blank's exact {name}. It looks each one up, since a runbook may
// declare thousands.
fn Runbook.mentions_blank(self, text: Str) -> Bool {
  (_, some(rest)) = text.cut('{') else return false
  rest.split('{').any(part => part.cut('}') is (name, some(_)) and @blanks.has(name))
}

fn bad_template(field: Str, problem: Literal) -> error.Error {
  fields.bad(field, problem, code: "bad_template")
}
