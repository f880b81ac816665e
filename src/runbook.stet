// A written repair procedure.
import error
import json { Json }
import ./blanks { BlankName, Kind }
import ./command_line { Word }

pub type Title = Text where not it.is_blank() and it.size <= 200, "must have 1 to 200 bytes"
pub type Template = Text where it.size <= 4_096, "must have at most 4,096 bytes"
pub type RunLimit = Int where 1 <= it <= 1_000
pub type HostLimit = Int where 1 <= it <= 1_000_000
pub type Minutes = Int where 1 <= it <= 10_080  // a week

pub data Undo { command: Template, max_runs: RunLimit = 1 }
pub data Step { command: Template, max_runs: RunLimit = 1, undo: Undo? = none }
pub type Steps = List<Step> where 1 <= it.size <= 100, "must have 1 to 100 steps"

pub data Runbook is Json {
  title: Title,
  blanks: Map<BlankName, Kind> = Map(),
  steps: Steps,
  max_hosts_at_once: HostLimit,
  max_minutes: Minutes = 60,
}

// Fails with 400, naming the first template that's wrong.
pub fn Runbook.check_templates(self) {
  for at, step in @steps {
    _ = @parse(step.command, "steps[{at}].command")
    if step.undo is some(undo) { _ = @parse(undo.command, "steps[{at}].undo.command") }
  }
}

fn Runbook.parse(self, template: Str, field: Str) -> List<Word> {
  words = command_line.split_template(template) catch e { fail bad_template(field, e.message) }

  // Otherwise the administrator's values or their PATH would choose what runs.
  if not (words[0].pieces is [:text(program)] and program.starts_with("/")) {
    fail bad_template(field, "must begin with a program's absolute path, with no blank in it")
  }

  if words.any(word => word.pieces.any(piece => piece is :blank(name) and not @has_blank(name))) {
    fail bad_template(field, "has a blank that the runbook doesn't declare")
  }

  words
}

fn Runbook.has_blank(self, name: Str) -> Bool {
  BlankName.of(name) is some(valid) and @blanks.has(valid)
}

fn bad_template(field: Str, problem: Literal) -> error.Error {
  error.with_field(error.bad_request("{problem}", code: "bad_template"), field)
}
