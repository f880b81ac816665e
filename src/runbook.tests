fn with_step(take step: Step) -> Runbook {
  Runbook {
    title: "Repair",
    blanks: Map.of_pairs([("unit", Kind.name)]),
    steps: [Step { command: "/bin/true" }, step],
    max_hosts_at_once: 1,
  }
}

// Returns the field that's refused, if any is.
fn wrong_field(take step: Step) -> Text? {
  with_step(step).check_templates() catch e { return copy error.field_of(e) }
  none
}

test "a template names its program outright, and uses only declared blanks" {
  expect wrong_field(Step { command: `'/opt/my tools/fix' --unit={unit}` }) is none

  command: Template =
    each("", "''", "rm a", `/bin/{unit}`, `{unit}`, `/bin/rm {other}`, `/bin/rm {}`, "/bin/rm *")
  expect wrong_field(Step { command }) == "steps[1].command"
  expect wrong_field(Step { command: "/bin/true", undo: Undo { command } })
    == "steps[1].undo.command"
}
