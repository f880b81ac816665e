import ./command_line
import ./plan { Command, Step }

fn command(program: Str, max_runs: RunLimit = 1) -> Command {
  Command { arguments: [program], max_runs }
}

fn three_steps() -> Plan {
  Plan {
    steps: [
      Step { command: command("a", 2), undo: command("undo-a") },
      Step { command: command("b") },
      Step { command: command("c", 2), undo: command("undo-c", 2) },
    ],
  }
}

// Runs each of the script's programs in turn. One that ends in ! fails.
fn after(script: Str, plan: Plan = three_steps()) -> Progress {
  var progress = Progress.waiting
  for word in script.words() {
    attempt = progress.match_command(plan, [word.trim_suffix("!")]) else panic("{word} was refused")
    progress = after_outcome(plan, attempt, not word.ends_with("!"))
  }

  progress
}

fn rights_after(script: Str) -> List<Text> {
  plan = three_steps()
  after(script).available(plan).flat_map(attempt => plan.arguments(attempt) else [])
}

test "steps go in order, and fall away" {
  expect rights_after("") == ["a"]
  expect rights_after("a") == ["b", "a"]
  expect rights_after("a a") == ["b"]
  expect rights_after("a b") == ["c"]
  expect rights_after("a b c") == ["c"]
  expect after("a b c c") == :repaired
}

test "a failure leaves the undos of the steps that were begun, last first" {
  expect rights_after(each("a!", "a a!", "a b!")) == ["undo-a"]
  expect rights_after("a b c!") == ["undo-c"]
  expect rights_after("a b c! undo-c") == ["undo-a", "undo-c"]
  expect after("a b c! undo-c undo-a") == :undone
}

test "an undo that fails may be tried up to its limit, and then the host is stuck" {
  expect rights_after("a b c! undo-c!") == ["undo-c"]
  expect rights_after("a b c! undo-c! undo-c") == ["undo-a"]
  expect rights_after("a b c! undo-c! undo-c!") == []
  expect after("a b c! undo-c! undo-c!").is_partway()
}

test "a host that fails with nothing to undo is still partway" {
  expect after("a!", Plan { steps: [Step { command: command("a") }] }).is_partway()
}

test "every argument has to match" {
  plan = Plan { steps: [Step { command: Command { arguments: ["rm", "a", "b"], max_runs: 1 } }] }
  expect Progress.waiting.match_command(plan, ["rm", "a", "b"]) == Attempt { step: 0 }
  for line in ["rm a", "rm a b c", "rm b a", "rm a B", "rm 'a b'", "rm a b ''"] {
    expect Progress.waiting.match_command(plan, command_line.split(line)) is none
  }
}

test "a command that's both a repeat and the next step moves on" {
  plan = Plan { steps: [Step { command: command("a", 3) }, Step { command: command("a") }] }
  expect after("a a", plan) == :repaired
}

test "the highest repeat limit is exact" {
  plan = Plan { steps: [Step { command: command("a", 1_000) }] }
  expect after("a ".repeat(999), plan).is_partway() and after("a ".repeat(1_000), plan) == :repaired
}

test "a host can be finished early only once its final command has succeeded" {
  plan = three_steps()
  expect after("a b c").finished(plan) == Progress.repaired
  expect after(each("", "a", "a b", "a b c!", "a b c c!", "a b c! undo-c")).finished(plan) is none
}

test "aborting is like a failure of the latest step" {
  expect after("a b").aborted() == after("a b!")
  expect after(each("", "a!", "a b c! undo-c", "a b c c")).aborted() is none
}
