// Publishing and withdrawing a runbook.
import server/scenarios { anonymous }
import ../main { with_server }
import ./helpers {
  add_agent, add_person, asking, log_in, move, one_step, opening, rotate_log, set_up, stop,
  stop_unit,
}

test "senior staff write and withdraw runbooks, and everyone reads them" with scenarios {
  with_server(() => {
    olga = log_in("olga")
    ann = add_person(olga, "ann")
    expect ann.post("/runbooks", rotate_log).status() == 403
    path = "/runbooks/{olga.post("/runbooks", rotate_log).text_at("id")}"
    expect ann.get(path).text_at("steps.0.undo.command") == `/bin/start {unit}`
    expect ann.get("/runbooks").text_at("items.0.author") == "olga"
    expect anonymous().get(path).status() == 401

    expect ann.post("{path}/withdraw", "").status() == 403
    expect olga.post("{path}/withdraw", "").status() == 200
    expect ann.get(path).json_at("is_withdrawn") == "true"
  })
}

test "a runbook that's wrong is refused, with the field at fault" with scenarios {
  with_server(() => {
    olga = log_in("olga")
    for (right, wrong, field) in [
      (`/bin/stop {unit}`, `/bin/stop {unit}; /bin/id`, "steps[0].command"),
      (`"max_hosts_at_once": 2`, `"max_hosts_at_once": 0`, "max_hosts_at_once"),
      (`"steps"`, `"max_failures": 0, "steps"`, "max_failures"),
      (`"steps"`, `"max_failures": 1000001, "steps"`, "max_failures"),
      (`"steps"`, `"approvals_needed": -1, "steps"`, "approvals_needed"),
      (`"steps"`, `"approvals_needed": 4, "steps"`, "approvals_needed"),
      (`"steps"`, `"max_wait_minutes": 0, "steps"`, "max_wait_minutes"),
      (`"steps"`, `"max_wait_minutes": 10081, "steps"`, "max_wait_minutes"),
      (`"max_runs": 2}}`, `"max_runs": 0}}`, "steps[0].undo.max_runs"),
      (`"undo"`, `"undoo"`, "steps[0].undoo"),
    ] {
      refused = olga.post("/runbooks", rotate_log.replace(right, wrong))
      expect refused.status() == 400 and refused.text_at("field") == field
    }

    expect olga.get("/runbooks").int_at("items.size") == 0
  })
}

test "a runbook is shown with its limit on failures, which defaults to that on hosts"
    with scenarios {
  with_server(() => {
    olga = log_in("olga")
    for (sent, limit) in [
      ("", 2),
      (`"max_failures": 1,`, 1),
      (`"max_failures": 1000000,`, 1_000_000),
    ] {
      published = olga.post("/runbooks", rotate_log.replace(`"steps"`, sent + `"steps"`))
      path = "/runbooks/{published.text_at("id")}"
      for shown in [published, olga.get(path), olga.post("{path}/withdraw", "")] {
        expect shown.int_at("max_failures") == limit and shown.json_at("is_halted") == "false"
      }

      expect olga.get("/runbooks").int_at("items.0.max_failures") == limit
    }
  })
}

test "a blank in single quotes is refused, since it wouldn't be filled" with scenarios {
  with_server(() => {
    olga = log_in("olga")
    for command in [`/bin/sh -c 'rm /x/{name}'`, `/bin/echo {name} '{name}'`] {
      for (body, field) in [
        (one_step(command), "steps[0].command"),
        (one_step("/bin/true", undo: command), "steps[0].undo.command"),
      ] {
        refused = olga.post("/runbooks", body)
        expect refused.status() == 400 and refused.text_at("error") == "bad_template"
        expect refused.text_at("field") == field
        expect refused.text_at("message").contains("single quotes")
      }
    }

    for command in [`/bin/awk '{print}' {name}`, "/bin/true"] {
      expect olga.post("/runbooks", one_step(command)).status() == 201
    }

    nested = olga.post("/runbooks", one_step(`/bin/sh -c "rm '/x/{name}'"`)).text_at("id")
    agent = add_agent(olga, "a")
    wanted = opening(nested, ["a"], Map.of_pairs([("name", "a")]))
    id = olga.post("/elevations", wanted).text_at("id")
    allowed = agent.post("/agent/runs", asking(id, `/bin/sh -c "rm '/x/a'"`, "olga"))
    expect allowed.text_at("arguments.2") == "rm '/x/a'"
  })
}

test "braces that are escaped with backslashes are literal, even around a blank's name"
    with scenarios {
  with_server(() => {
    site = set_up()
    runbook = site.olga.post(
      "/runbooks",
      stop_unit.replace(`/bin/stop {unit}`, `/bin/rm /x/\\{unit\\}`),
    ).text_at("id")
    wanted = opening(runbook, ["a"], Map.of_pairs([("unit", "a")]))
    id = site.ann.post("/elevations", wanted).text_at("id")
    expect site.refusal(id, "a", "/bin/rm /x/a") == "not_available"
    allowed = site.ask(id, "a", `/bin/rm '/x/{unit}'`)
    expect allowed.status() == 201 and allowed.json_at("arguments") == `["/bin/rm","/x/{unit}"]`
  })
}

test "once a runbook is withdrawn, only the hosts that have begun go on" with scenarios {
  with_server(() => {
    site = set_up()
    id = site.open(["a", "b"])
    site.run(id, "a", [stop])
    _ = site.olga.post("/runbooks/{site.runbook}/withdraw", "")
    expect site.refusal(id, "b", stop) == "withdrawn"
    site.run(id, "a", [move])
  })
}
