// Failed steps halt a runbook, and senior staff resume it.
import tasks
import server/scenarios { power_loss, start }
import ../main { with_server }
import ./helpers { Site, add_agent, set_up, stop, stop_and_wipe }

fn Site.fail_wipe(self, id: Str, host: Str, user: Str = "ann") {
  @run(id, host, ["/bin/stop"], exit_code: 0, user)
  @run(id, host, ["/bin/wipe"], exit_code: 1, user)
}

test "a failure under a limit of one stops every other host, even once it's undone" with scenarios {
  with_server(() => {
    site = set_up()
    runbook = site.publish(stop_and_wipe)
    expect site.ann.get("/runbooks/{runbook}").int_at("max_failures") == 1
    expect not site.is_halted(runbook)

    id = site.open(["a", "b"], runbook)
    site.fail_wipe(id, "a")
    site.run(id, "a", ["/bin/start"])
    expect site.stages(id) == ["undone", "waiting"]
    expect site.refusal(id, "b", "/bin/stop") == "halted"
    expect site.refusal(id, "b", "/bin/wipe") == "not_available"
    expect site.bo.get("/runbooks").json_at("items.0.is_halted") == "true"

    shown = site.bo.get("/elevations/{site.open(["c"], runbook, by: site.bo)}")
    expect shown.json_at("hosts.0")
      == `{"host":"c","stage":"waiting","available":[],"blocked_by":"halted"}`

    power_loss()
    start([])
    expect site.is_halted(runbook) and site.refusal(id, "b", "/bin/stop") == "halted"

    // Another runbook has a count of its own.
    site.run(site.open(["b"]), "b", [stop], exit_code: 1)
    expect not site.is_halted(site.runbook)
  })
}

test "failures add up across elevations, and hosts that are partway go on" with scenarios {
  with_server(() => {
    var site = set_up()
    site.agents["d"] = add_agent(site.olga, "d")
    runbook = site.publish(stop_and_wipe, `"max_hosts_at_once":3,"max_failures":2`)
    anns = site.open(["a", "b"], runbook)
    bos = site.open(["c", "d"], runbook, by: site.bo)
    site.fail_wipe(anns, "a")
    expect not site.is_halted(runbook)
    site.run(anns, "b", ["/bin/stop"])
    site.fail_wipe(bos, "c", "bo")
    expect site.is_halted(runbook)

    // These would otherwise get too_many_hosts and already_partway.
    expect site.refusal(bos, "d", "/bin/stop", "bo") == "halted"
    expect site.refusal(site.open(["b"], runbook), "b", "/bin/stop") == "halted"

    site.run(anns, "b", ["/bin/wipe"])
    expect site.stages(anns) == ["undoing", "repaired"]
    expect site.refusal(bos, "d", "/bin/stop", "bo") == "halted"

    expect site.olga.post("/runbooks/{runbook}/withdraw", "").json_at("is_halted") == "true"
    expect site.refusal(bos, "d", "/bin/stop", "bo") == "withdrawn"
    site.resume(runbook)
    expect site.refusal(bos, "d", "/bin/stop", "bo") == "withdrawn"
  })
}

test "a failed step counts once however late it's reported, and undos and aborts don't count"
    with scenarios {
  with_server(() => {
    site = set_up()
    runbook = site.publish(stop_and_wipe, `"max_hosts_at_once":5,"max_failures":2`)
    id = site.open(["a", "b", "c"], runbook)
    site.run(id, "a", ["/bin/stop"])
    failed = site.ask(id, "a", "/bin/wipe")
    for _ in 0..2 { expect site.report("a", failed, 1).status() == 200 }
    site.run(id, "a", ["/bin/start"], exit_code: 1)
    site.run(id, "b", ["/bin/stop"])
    expect site.ann.post("/elevations/{id}/hosts/b/abort", "").status() == 200

    late = site.ask(id, "c", "/bin/stop")
    expect site.olga.post("/elevations/{id}/hosts/c/release", "").status() == 200
    expect site.ann.post("/elevations/{id}/close", "").status() == 200
    expect not site.is_halted(runbook)
    expect site.report("c", late, each(1, -9)).status() == 200
    expect site.is_halted(runbook)
  })
}

test "senior staff resume a runbook, which gives a failed host no steps back" with scenarios {
  with_server(() => {
    site = set_up()
    runbook = site.publish(stop_and_wipe)
    id = site.open(["a", "b", "c"], runbook)
    site.run(id, "a", ["/bin/stop"])
    failed = site.ask(id, "a", "/bin/wipe")
    expect site.report("a", failed, 1).status() == 200
    site.run(id, "a", ["/bin/start"])

    expect site.ann.post("/runbooks/{runbook}/resume", "").status() == 403
    expect site.agents["a"].post("/runbooks/{runbook}/resume", "").status() == 401
    expect site.olga.post("/runbooks/missing/resume", "").status() == 404
    site.resume(site.runbook)
    expect site.is_halted(runbook)

    site.resume(runbook)
    expect site.report("a", failed, 1).status() == 200 and not site.is_halted(runbook)
    expect site.refusal(id, "a", "/bin/stop") == "not_available"
    site.fail_wipe(id, "b")
    expect site.refusal(id, "c", "/bin/stop") == "halted"
  })
}

test "resuming a runbook that isn't halted starts its count again" with scenarios {
  with_server(() => {
    site = set_up()
    runbook = site.publish(stop_and_wipe, `"max_hosts_at_once":3,"max_failures":2`)
    id = site.open(["a", "b", "c"], runbook)
    site.fail_wipe(id, "a")
    site.resume(runbook)
    site.fail_wipe(id, "b")
    expect not site.is_halted(runbook)
    site.fail_wipe(id, "c")
    expect site.is_halted(runbook)
  })
}

// ## Races and faults

test "failures that are each reported twice at once all count, and only once" with scenarios {
  with_server(() => {
    site = set_up()
    hosts = ["a", "b", "c"]
    runbook = site.publish(stop_and_wipe, `"max_hosts_at_once":3`)
    id = site.open(hosts, runbook)
    runs = hosts.map(host => site.ask(id, host, "/bin/stop"))
    statuses = simulate(only: [], () => {
      tasks.map_index(4, at => site.report(hosts[at % 2], runs[at % 2], 1).status())
    })

    expect statuses == [200, 200, 200, 200] and not site.is_halted(runbook)
    expect site.report("c", runs[2], 1).status() == 200 and site.is_halted(runbook)
  })
}

test "a host that asks as the runbook halts either goes on to the end or doesn't begin"
    with scenarios {
  with_server(() => {
    site = set_up()
    runbook = site.publish(stop_and_wipe, `"max_hosts_at_once":2,"max_failures":1`)
    id = site.open(["a", "b"], runbook)
    failing = site.ask(id, "a", "/bin/stop")
    replies = simulate(only: [], () => tasks.map_index(2, at => {
      if at == 0 { site.report("a", failing, 1) } else { site.ask(id, "b", "/bin/stop") }
    }))

    expect site.is_halted(runbook)
    if replies[1].status() == 201 {
      expect site.report("b", replies[1], 0).status() == 200
      site.run(id, "b", ["/bin/wipe"])
    } else {
      expect replies[1].text_at("error") == "halted" and site.stages(id)[1] == "waiting"
    }
  })
}

test "whatever fails, a failed step that's reported again counts exactly once" with scenarios {
  set_time_limit(5m)
  with_server(() => {
    site = set_up()
    id = site.open(["a", "b"])
    allowed = site.ask(id, "a", stop)
    _ = simulate(() => site.report("a", allowed, 1))

    expect site.report("a", allowed, 1).status() == 200 and not site.is_halted(site.runbook)
    site.run(id, "b", [stop], exit_code: 1)
    expect site.is_halted(site.runbook)
  })
}
