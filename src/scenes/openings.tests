// Opening an elevation, and what it then shows.
import json
import tasks
import server/scenarios { kill, start, wait }
import ../main { with_server }
import ./helpers {
  expect_held, hand_over, ids_in, nginx, one_step, opening, rotate_log, set_up, set_up_needing,
  stop, web_log,
}

test "an elevation shows its first command to its holder and senior staff" with scenarios {
  with_server(() => {
    site = set_up()
    path = "/elevations/{site.open(["a", "b"])}"
    for person in [site.ann, site.olga] {
      expect person.get(path).text_at("hosts.1.available.0.command") == "/bin/stop web"
      expect person.get("/elevations").text_at("items.0.holder") == "ann"
      expect person.get(path).text_at("opened_by") == "ann"
    }

    expect site.bo.get(path).status() == 404
    expect site.bo.get("/elevations").int_at("items.size") == 0
  })
}

test "an elevation shows every step and undo, filled in and quoted as it would run" with scenarios {
  with_server(() => {
    site = set_up()
    written = one_step(`/bin/sh -c "rm '/x/{name}'" ""`, undo: `/bin/echo "{name} is back"`)
    runbook = site.olga.post("/runbooks", written).text_at("id")
    wanted = opening(runbook, ["a"], Map.of_pairs([("name", "a")]))
    id = site.ann.post("/elevations", wanted).text_at("id")
    shown = site.olga.get("/elevations/{id}")
    expect shown.text_at("steps.0.command") == shown.text_at("hosts.0.available.0.command")
    expect shown.text_at("steps.0.undo.command") == "/bin/echo 'a is back'"
    expect site.ask(id, "a", shown.text_at("steps.0.command")).json_at("arguments")
      == `["/bin/sh","-c","rm '/x/a'",""]`

    repeated = site.ann.get("/elevations/{site.open(["a"])}")
    expect repeated.int_at("steps.0.max_runs") == 1
      and repeated.int_at("steps.0.undo.max_runs") == 2
    expect repeated.json_at("steps.3") == `{"command":"/bin/status web","max_runs":2}`
  })
}

test "an elevation needs enrolled hosts, well-typed values and a current runbook" with scenarios {
  with_server(() => {
    site = set_up()
    body = opening(site.runbook, ["a"], web_log)
    for (right, wrong, field) in [
      (`["a"]`, `["a","d"]`, "hosts"),
      (`["a"]`, `["a","a"]`, "hosts"),
      (`["a"]`, `[]`, "hosts"),
      (`"web"`, `"--all"`, "values.unit"),
      (`/var/log/web`, `/var/log/../../etc/shadow`, "values.log"),
      (`"unit":"web",`, "", "values.unit"),
      (`"unit"`, `"extra":"x","unit"`, "values.extra"),
      (`"hosts"`, `"minutes":61,"hosts"`, "minutes"),
      (`"runbook":"`, `"runbook":"x`, "runbook"),
    ] {
      refused = site.ann.post("/elevations", body.replace(right, wrong))
      expect refused.status() == 400 and refused.text_at("field") == field
    }

    _ = site.olga.post("/runbooks/{site.runbook}/withdraw", "")
    expect site.ann.post("/elevations", body).text_at("error") == "withdrawn"
    expect site.ann.get("/elevations").int_at("items.size") == 0
  })
}

test "a reason is always checked, and is required only where approval is" with scenarios {
  with_server(() => {
    needed = each(0, 1)
    site = set_up_needing(needed)
    for reason in ["", "   ", "\u{3000}\n", "a".repeat(501), "é".repeat(251)] {
      refused = site.ann.post("/elevations", opening(site.runbook, ["a"], nginx, reason))
      expect refused.status() == 400 and refused.text_at("field") == "reason"
    }

    longest = "é".repeat(250)
    asked = site.ann.post("/elevations", opening(site.runbook, ["a"], nginx, longest))
    expect asked.text_at("reason") == longest

    without = site.ann.post("/elevations", opening(site.runbook, ["a"], nginx))
    if needed == 0 {
      expect without.text_at("status") == "open" and without.json_at("reason") == "null"
    } else {
      expect without.status() == 400 and without.text_at("field") == "reason"
    }
  })
}

test "an allowance is one person's for one day, and only stops them opening more" with scenarios {
  set_time_limit(5m)
  with_server(() => {
    site = set_up()
    earlier = site.open(["a"])

    // An elevation of this takes just over 4 MiB, so seven fit in a day.
    steps = List.filled(42, json.object().put("command", "/x" + " a".repeat(2_000)).finish())
    wordy = rotate_log.replace(`"steps": [`, `"steps": [` + steps.join(",") + ",")
    body = opening(site.olga.post("/runbooks", wordy).text_at("id"), ["a"], web_log)
    statuses = tasks.map_index(8, _ => site.ann.post("/elevations", body).status())
    expect statuses.sorted() == List.filled(7, 201) + [403]

    kill()
    start([])
    site.run(earlier, "a", [stop])

    // They stay charged to her, and cost him nothing.
    for id in ids_in(site.ann.get("/elevations")) {
      expect_held(hand_over(site.ann, id, "bo"), "bo")
    }

    expect site.bo.post("/elevations", body).status() == 201

    wait(14h)  // A scene begins at 09:00 UTC.
    expect site.ann.post("/elevations", body).text_at("error") == "over_allowance"
    wait(1h)
    expect site.ann.post("/elevations", body).status() == 201
  })
}
