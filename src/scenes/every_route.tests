// Tries every route as every kind of caller.
import server/access_test { Customer }
import server/request_search
import server/scenarios { TestClient }
import ../main { with_server }
import ./helpers {
  Site, add_agent, add_person, approve, deny, hand_over, log_in, move, nginx, opening, pending_ids,
  restart, rotate_log, set_role, status, stop, stop_unit,
}

// A customer is one administrator, with a host in each state that a route can act on.
fn set_up_customer(name: Str) -> Customer {
  olga = log_in("olga")
  (holder, spare) = (add_person(olga, name), add_person(olga, "{name}-spare"))
  _ = spare.post("/password", "password={name}-spare+password&new_password=other+words", :form)
  leaver = log_in(name)

  (a, b, c) = ("{name}-a", "{name}-b", "{name}-c")
  agents: Map<Text, TestClient> = Map.of([a, b, c], host => (host, add_agent(olga, host)))
  runbook = olga.post("/runbooks", rotate_log).text_at("id")
  site = Site { olga, ann: holder, bo: spare, agents, runbook }
  _ = set_role(olga, site.person_path("{name}-spare"), :senior)
  id = site.open([a, b, c])
  for command in [stop, move, restart, status] {
    _ = site.report(a, site.ask(id, a, command, name), 0)
  }

  _ = holder.post("/elevations/{id}/hosts/{a}/finish", "")
  _ = site.report(b, site.ask(id, b, stop, name), 0)
  _ = holder.post("/elevations/{id}/hosts/{b}/abort", "")
  _ = site.report(c, site.ask(id, c, stop, name), 1)
  site.resume(runbook)
  _ = site.ask(id, c, restart, name)
  _ = hand_over(holder, id, "{name}-spare")
  _ = hand_over(olga, id, name)

  risky = stop_unit.replace(`"steps"`, `"approvals_needed": 2, "steps"`)
  request = opening(olga.post("/runbooks", risky).text_at("id"), [a], nginx, "disk full")
  _ = approve(olga, holder.post("/elevations", request).text_at("id"))
  _ = deny(olga, holder.post("/elevations", request).text_at("id"))
  _ = pending_ids(holder)

  Customer {
    people: [holder] + [c, b, a].map(host => copy agents[host]),
    staff: [olga],
    staff_only: [
      "/people/*",
      "POST DELETE /hosts/*",
      "POST /runbooks/*",
      "GET /runbooks/:id/partway",
      "POST /elevations/:id/hosts/:host/release",
      "POST /elevations/:id/approve",
      "POST /elevations/:id/deny",
    ],
    leavers: [(leaver, leaver.new_request("POST", "/logout", ""))],
  }
}

test "no route shows or changes another administrator's elevation" with scenarios {
  set_time_limit(10m)

  // Everyone may read every runbook and host, and open an elevation for them. An invitation works
  // for whoever has its code, even if they have logged out. An elevation may be handed to anyone.
  access_test.run(with_server, set_up_customer, [
    :shared("GET /runbooks/*"),
    :shared("GET /hosts"),
    :shared("POST /elevations"),
    :outlives_removal("POST /join"),
    :shared_input("POST /join", "code"),
    :shared_input("POST /elevations/:id/handover", "to"),
  ])
}

test "no sequence of requests breaks a rule" (seed: request_search.Seed) with scenarios {
  set_time_limit(10m)
  request_search.run(with_server, seed, set_up_customer)
}
