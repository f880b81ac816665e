// Finishing, aborting and releasing a host.
import tasks
import server/scenarios { wait }
import ../main { with_server }
import ./helpers { add_agent, move, move_back, restart, set_up, status, stop }

test "the holder can finish a host that's past its last step, or abort one" with scenarios {
  with_server(() => {
    site = set_up()
    id = site.open(["a", "b"])
    (a, b) = ("/elevations/{id}/hosts/a", "/elevations/{id}/hosts/b")
    site.run(id, "a", [stop, move, restart])
    expect site.ann.post("{a}/finish", "").status() == 409
    site.run(id, "a", [status])
    expect site.bo.post("{a}/finish", "").status() == 404
    expect site.ann.post("{a}/finish", "").text_at("stage") == "repaired"
    expect site.refusal(id, "a", status) == "not_available"

    site.run(id, "b", [stop])
    expect site.bo.post("{b}/abort", "").status() == 404
    expect site.ann.post("{b}/abort", "").text_at("stage") == "undoing"
    expect site.refusal(id, "b", move) == "not_available"
    site.run(id, "b", [restart])
    expect site.ann.post("{b}/finish", "").text_at("stage") == "undone"
  })
}

test "ending an elevation doesn't finish its hosts, and finishing one then frees its place"
    with scenarios {
  with_server(() => {
    site = set_up()
    id = site.open(["a", "b"])
    for host in ["a", "b"] { site.run(id, host, [stop, move, restart, status]) }
    wait(1h)
    later = site.open(["a", "c"])
    expect site.refusal(later, "c", stop) == "too_many_hosts"

    expect site.ann.post("/elevations/{id}/hosts/a/finish", "").text_at("stage") == "repaired"
    expect site.ann.post("/elevations/{id}/hosts/b/abort", "").status() == 409
    expect site.refusal(id, "b", move_back) == "ended"
    site.run(later, "c", [stop])
    expect site.refusal(later, "a", stop) == "too_many_hosts"
  })
}

test "a host can't be aborted once its elevation is closed, and can still be finished"
    with scenarios {
  with_server(() => {
    site = set_up()
    runbook = site.publish(`{"command":"/bin/a","max_runs":2,"undo":{"command":"/bin/b"}}`)
    id = site.open(["a"], runbook)
    site.run(id, "a", ["/bin/a"])
    expect site.ann.post("/elevations/{id}/close", "").status() == 200

    expect site.bo.post("/elevations/{id}/hosts/a/abort", "").status() == 404
    refused = site.ann.post("/elevations/{id}/hosts/a/abort", "")
    expect refused.status() == 409 and refused.text_at("error") == "ended"
    expect site.stages(id) == ["repairing"]
    expect site.ann.post("/elevations/{id}/hosts/a/finish", "").status() == 200
    expect site.stages(id) == ["repaired"]
  })
}

test "however an elevation ends, aborting a host at any stage gets 409 and changes nothing"
    with scenarios {
  with_server(() => {
    var site = set_up()
    for host in ["d", "e", "f", "g"] { site.agents[host] = add_agent(site.olga, host) }
    hosts = ["a", "b", "c", "d", "e", "f", "g"]
    step = `{"command":"/bin/a","max_runs":2,"undo":{"command":"/bin/b"}}`
    id = site.open(hosts, site.publish(step, `"max_hosts_at_once":7`))
    for host in ["b", "c", "c", "d"] { site.run(id, host, ["/bin/a"]) }
    expect site.olga.post("/elevations/{id}/hosts/d/release", "").status() == 200
    for host in ["e", "f", "g"] { site.run(id, host, ["/bin/a"], exit_code: 1) }
    site.run(id, "f", ["/bin/b"])
    site.run(id, "g", ["/bin/b"], exit_code: 1)

    match each("close", "expire", "remove") {
      "close" => _ = site.olga.post("/elevations/{id}/close", "")
      "expire" => wait(1h)
      else => site.remove("ann")
    }

    for host in hosts {
      refused = site.olga.post("/elevations/{id}/hosts/{host}/abort", "")
      expect refused.status() == 409 and refused.text_at("error") == "ended"
    }

    expect site.olga.post("/elevations/{id}/hosts/other/abort", "").status() == 404
    expect site.stages(id)
      == ["waiting", "repairing", "repaired", "released", "undoing", "undone", "stuck"]
  })
}

test "only senior staff release a host, which then has no rights" with scenarios {
  with_server(() => {
    site = set_up()
    id = site.open(["a", "b", "c"])
    site.run(id, "a", [stop, restart, restart], exit_code: 1)
    lost = site.ask(id, "b", stop)
    expect site.stages(id) == ["stuck", "repairing", "waiting"]
    expect site.ann.post("/elevations/{id}/hosts/a/finish", "").status() == 409
    expect site.ann.post("/elevations/{id}/hosts/a/release", "").status() == 403
    expect site.olga.post("/elevations/{id}/hosts/c/release", "").status() == 409
    expect site.refusal(id, "c", stop) == "too_many_hosts"

    for host in ["a", "b"] {
      _ = site.olga.post("/elevations/{id}/hosts/{host}/release", "")
    }

    site.run(id, "c", [stop])

    // An outcome that comes afterward is recorded, and brings no rights back.
    expect site.report("b", lost, 0).int_at("exit_code") == 0
    expect site.refusal(id, "b", move) == "not_available"
    expect site.stages(id) == ["released", "released", "repairing"]
  })
}

test "either an abort or the next step wins a race, and never both" with scenarios {
  with_server(() => {
    site = set_up()
    id = site.open(["a"])
    site.run(id, "a", [stop])
    statuses = simulate(only: [], () => tasks.map_index(2, at => {
      abort = "/elevations/{id}/hosts/a/abort"
      if at == 0 { site.ann.post(abort, "").status() } else { site.ask(id, "a", move).status() }
    }))

    expect statuses == if site.stages(id) == ["undoing"] { [200, 403] } else { [409, 201] }
  })
}
