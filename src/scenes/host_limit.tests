// The limit on how many hosts are partway through a runbook at once.
import tasks
import server/scenarios
import ../main { with_server }
import ./helpers { move, restart, rotate_log, set_up, status, stop }

test "a host waits for another to be repaired or undone, in any elevation" with scenarios {
  with_server(() => {
    site = set_up()
    (first, second) = (site.open(["a", "b"]), site.open(["a", "c"]))
    site.run(first, "a", [stop])
    expect site.refusal(second, "a", stop) == "already_partway"
    site.run(first, "b", [stop], exit_code: 1)
    expect site.refusal(second, "c", stop) == "too_many_hosts"

    shown = site.ann.get("/elevations/{second}")
    expect shown.text_at("hosts.1.blocked_by") == "too_many_hosts"
    expect shown.int_at("hosts.1.available.size") == 0
    expect site.olga.get("/runbooks/{site.runbook}/partway").text_at("items.1.host") == "b"

    site.run(first, "b", [restart, restart])
    site.run(second, "c", [stop])
    site.run(first, "a", [move, restart, status, status])
    site.run(second, "a", [stop])
  })
}

test "each runbook has its own limit, and a removed host keeps its place in it" with scenarios {
  with_server(() => {
    var site = set_up()
    id = site.open(["a", "b", "c"])
    for host in ["a", "b"] { site.run(id, host, [stop]) }
    expect site.olga.delete("/hosts/b").status() == 204
    expect site.refusal(id, "c", stop) == "too_many_hosts"

    site.runbook = site.olga.post("/runbooks", rotate_log).text_at("id")
    other = site.open(["a", "c"])
    for host in ["a", "c"] { site.run(other, host, [stop]) }
    expect site.olga.get("/runbooks/missing/partway").status() == 404
  })
}

// ## Races and faults

test "of three hosts that ask at once, two begin" with scenarios {
  with_server(() => {
    site = set_up()
    hosts = ["a", "b", "c"]
    ids = hosts.map(host => site.open([host]))
    statuses = simulate(
      only: [],
      () => tasks.map_index(3, at => site.ask(ids[at], hosts[at], stop).status()),
    )
    expect statuses.sorted() == [201, 201, 403]
  })
}

test "whatever fails, a grant is kept and the limit on hosts holds" with scenarios {
  set_time_limit(5m)
  with_server(() => {
    site = set_up()
    hosts = ["a", "b", "c"]
    id = site.open(hosts)
    replies = simulate(() => tasks.map_index(3, at => site.ask_with_key(id, hosts[at], stop, "k")))

    // An agent that got no reply can't tell what happened, so it asks again.
    retries = tasks.map_index(3, at => site.ask_with_key(id, hosts[at], stop, "k"))
    for at, reply in replies {
      if reply.end is :status(201) { expect retries[at].body == reply.body }
    }

    expect retries.map(reply => reply.status()).sorted() == [201, 201, 403]
    expect site.ann.get("/elevations/{id}/runs").int_at("items.size") == 2
  })
}
