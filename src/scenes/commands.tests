// An agent asks for commands, and reports their outcomes.
import tasks
import server/scenarios { power_loss, start }
import ../main { with_server }
import ./helpers { asking, move, move_back, opening, restart, set_up, status, stop, web_log }

test "each host goes through the steps by itself, and its rights fall away" with scenarios {
  with_server(() => {
    site = set_up()
    id = site.open(["a", "b"])
    expect site.refusal(id, "a", move) == "not_available"
    site.run(id, "a", [`'/bin/stop'  "w"eb`])
    expect site.refusal(id, "a", stop) == "not_available"
    expect site.refusal(id, "a", "/bin/mv /var/log/db /var/log/db.old") == "not_available"
    expect site.refusal(id, "a", "{move} --force") == "not_available"
    expect site.ask(id, "a", "{move}; /bin/sh").text_at("error") == "bad_command"
    expect site.refusal(id, "b", move) == "not_available"

    site.run(id, "a", [move, restart, status, status])
    expect site.refusal(id, "a", status) == "not_available"
    expect site.stages(id) == ["repaired", "waiting"]

    runs = site.ann.get("/elevations/{id}/runs")
    expect runs.int_at("items.size") == 5 and runs.int_at("items.4.number") == 2
    expect runs.json_at("items.0.arguments") == `["/bin/stop","web"]`
    expect runs.text_at("items.0.user") == "ann"
    expect site.bo.get("/elevations/{id}/runs").status() == 404
  })
}

test "a failure leaves only undo rights" with scenarios {
  with_server(() => {
    site = set_up()
    id = site.open(["a"])
    site.run(id, "a", [stop])
    site.run(id, "a", [move], exit_code: each(1, 256, -9))
    for command in [stop, move, restart, status] {
      expect site.refusal(id, "a", command) == "not_available"
    }

    expect site.stages(id) == ["undoing"]
    site.run(id, "a", [move_back, restart, restart])
    expect site.stages(id) == ["undone"] and site.refusal(id, "a", stop) == "not_available"
  })
}

test "an elevation is for one person on its own hosts, and only agents ask" with scenarios {
  with_server(() => {
    site = set_up()
    id = site.open(["a"])
    for user in ["bo", "olga", "Ann", ""] {
      expect site.refusal(id, "a", stop, user) == "no_elevation"
    }

    expect site.refusal(id, "b", stop) == "no_elevation"
    expect site.refusal("other", "a", stop) == "no_elevation"
    expect site.ann.post("/agent/runs", asking(id, stop)).status() == 401
    expect site.agents["a"].post("/elevations", opening(site.runbook, ["a"], web_log)).status()
      == 401
  })
}

test "an outcome comes once, from the host that ran the command" with scenarios {
  with_server(() => {
    site = set_up()
    id = site.open(["a", "b"])
    allowed = site.ask(id, "a", stop)
    expect site.refusal(id, "a", move) == "still_running"
    expect site.report("b", allowed, 0).status() == 404
    expect site.report("a", allowed, 0).status() == 200
    expect site.report("a", allowed, 1).status() == 409

    // A late copy of the first report doesn't finish the second command.
    expect site.ask(id, "a", move).status() == 201
    expect site.report("a", allowed, 0).status() == 200
    expect site.refusal(id, "a", restart) == "still_running"
  })
}

// ## Races and faults

test "a step that's asked for three times at once is allowed once" with scenarios {
  with_server(() => {
    site = set_up()
    id = site.open(["a"])
    statuses = simulate(only: [], () => tasks.map_index(3, _ => site.ask(id, "a", stop).status()))
    expect statuses.sorted() == [201, 403, 403]
  })
}

test "of two outcomes that are reported at once, the one that's saved counts" with scenarios {
  with_server(() => {
    site = set_up()
    id = site.open(["a"])
    allowed = site.ask(id, "a", stop)
    statuses =
      simulate(only: [], () => tasks.map_index(2, code => site.report("a", allowed, code).status()))

    saved = site.ann.get("/elevations/{id}/runs").int_at("items.0.exit_code")
    expect statuses[saved] == 200 and statuses[1 - saved] == 409
    expect site.ask(id, "a", move).status() == if saved == 0 { 201 } else { 403 }
  })
}

test "whatever fails, an outcome and its host's progress are saved together" with scenarios {
  set_time_limit(5m)
  with_server(() => {
    site = set_up()
    id = site.open(["a"])
    allowed = site.ask(id, "a", stop)
    reply = simulate(() => site.report("a", allowed, 1))

    is_saved = site.agents["a"].get("/agent/runs").int_at("items.size") == 0
    if reply.end is :status(200) { expect is_saved }
    expect site.refusal(id, "a", move) == if is_saved { "not_available" } else { "still_running" }
    expect site.report("a", allowed, 1).status() == 200
    site.run(id, "a", [restart])
  })
}

test "a failure isn't forgotten when the power is cut" with scenarios {
  with_server(() => {
    site = set_up()
    id = site.open(["a"])
    site.run(id, "a", [stop], exit_code: 1)
    power_loss()
    start([])
    expect site.refusal(id, "a", move) == "not_available"
    site.run(id, "a", [restart])
  })
}
