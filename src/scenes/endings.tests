// An open elevation expires or is closed.
import server/scenarios { kill, move_clock, start, wait }
import ../main { with_server }
import ./helpers { move, restart, rotate_log, set_up, stop }

test "an elevation expires, and a command that was running can still be reported" with scenarios {
  with_server(() => {
    site = set_up()
    id = site.open(["a", "b"], minutes: 10)
    wait(10m - 5s)
    allowed = site.ask(id, "a", stop)
    wait(5s)
    expect site.refusal(id, "b", stop) == "ended"
    expect site.report("a", allowed, 1).status() == 200
    expect site.refusal(id, "a", restart) == "ended"

    shown = site.ann.get("/elevations/{id}")
    expect shown.json_at("is_open") == "false" and shown.int_at("hosts.0.available.size") == 0

    wait(1m)
    move_clock(-1h)
    expect site.refusal(id, "b", stop) == "ended"
  })
}

test "an elevation ends at its runbook's limit, even while the server is down" with scenarios {
  with_server(() => {
    var site = set_up()
    brief = rotate_log.replace(`"steps"`, `"max_minutes": 5, "steps"`)
    site.runbook = site.olga.post("/runbooks", brief).text_at("id")
    id = site.open(["a"])
    wait(5m - 5s)
    site.run(id, "a", [stop])

    kill()
    wait(5s)
    start([])
    expect site.refusal(id, "a", move) == "ended"
  })
}

test "closing an elevation ends its rights, but doesn't free its hosts' places" with scenarios {
  with_server(() => {
    site = set_up()
    id = site.open(["a", "b"])
    for host in ["a", "b"] { site.run(id, host, [stop]) }
    expect site.bo.post("/elevations/{id}/close", "").status() == 404
    expect site.ann.post("/elevations/{id}/close", "").status() == 200
    expect site.refusal(id, "a", move) == "ended"
    expect site.refusal(site.open(["c"]), "c", stop) == "too_many_hosts"
  })
}
