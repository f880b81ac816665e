import ./blanks { Kind }

fn with_step(take step: Step) -> Runbook {
  Runbook {
    title: "Repair",
    blanks: Map.of_pairs([("unit", Kind.name)]),
    steps: [Step { command: "/bin/true" }, step],
    max_hosts_at_once: 1,
  }
}

// Returns the field that's refused, if any is.
fn wrong_field(take step: Step) -> Text? {
  with_step(step).check_templates() catch e { return copy error.field_of(e) }
  none
}

test "a template names its program outright, and uses only declared blanks" {
  expect wrong_field(Step { command: `'/opt/my tools/fix' --unit={unit}` }) is none

  command: Template =
    each("", "''", "rm a", `/bin/{unit}`, `{unit}`, `/bin/rm {other}`, `/bin/rm {}`, "/bin/rm *")
  expect wrong_field(Step { command }) == "steps[1].command"
  expect wrong_field(Step { command: "/bin/true", undo: Undo { command } })
    == "steps[1].undo.command"
}

// A template is built from these, so the test knows what's in single quotes without parsing it.
type Pick = Int where 0 <= it < 10
type Fragment = single_quoted(List<Pick>) | other(Pick)

const inside_quotes: List<Text> = [
  `{unit}`,
  `{`,
  `}`,
  "unit",
  `{unit`,
  `unit}`,
  `{Unit}`,
  `"`,
  `\`,
  " é",
]

const outside_quotes: List<Text> = [
  `{unit}`,
  `"{unit}"`,
  `"'{unit}'"`,
  `\{unit\}`,
  `"'"`,
  `"\"'"`,
  `\'`,
  `\\`,
  "unit",
  " ",
]

test "a template is refused just when single quotes would keep a blank from being filled" (
  fragments: [Fragment; 4],
) {
  var line = "/bin/echo ", hides_blank = false
  for fragment in fragments {
    match fragment {
      :single_quoted(picks) => {
        text = picks.map(pick => copy inside_quotes[pick]).join("")
        line.add("'{text}'")
        if text.contains(`{unit}`) { hides_blank = true }
      }
      :other(pick) => line.add(outside_quotes[pick])
    }

    command = Template.of(line) else return
    expect (wrong_field(Step { command }) is not none) == hides_blank
    expect (wrong_field(Step { command: "/bin/true", undo: Undo { command } }) is not none)
      == hides_blank
  }
}

test "a runbook that was saved with a blank in single quotes keeps its braces" {
  saved = with_step(Step { command: `/bin/echo {unit} '{unit}'` })
  expect saved.plan(Map.of_pairs([("unit", "cron")])).steps[1].command.arguments
    == ["/bin/echo", "cron", `{unit}`]
}

test "a plan has the same value in every step and undo" {
  undo = Undo { command: `/bin/start {unit}`, max_runs: 2 }
  runbook = with_step(Step { command: `/bin/stop {unit}.service`, max_runs: 3, undo })
  expect runbook.plan(Map.of_pairs([("unit", "cron")])).steps == [
    plan.Step { command: Command { arguments: ["/bin/true"], max_runs: 1 } },
    plan.Step {
      command: Command { arguments: ["/bin/stop", "cron.service"], max_runs: 3 },
      undo: Command { arguments: ["/bin/start", "cron"], max_runs: 2 },
    },
  ]
}

test "values can't make a command too long to ask for" {
  runbook = with_step(Step { command: "/bin/foo " + `{unit}`.repeat(28) })
  _ = runbook.plan(Map.of_pairs([("unit", "a".repeat(146))]))
  expect runbook.plan(Map.of_pairs([("unit", "a".repeat(147))])) fails error.Error {
    status: 400,
    ..,
  }
}
