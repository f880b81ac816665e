// What a server refuses, and still allows, when its memory or its disk is full.
import runtime
import tasks
import server/scenarios { Call, TestClient, anonymous, wait }
import ../main { with_server }
import ./helpers {
  Site, add_person, asking, expect_refusal, nginx, opening, restart, rotate_log, set_role, set_up,
  set_up_needing, stop, stop_and_wipe, web_log, with_token,
}

type Shortage = memory | disk

fn run_short_of(shortage: Shortage) {
  match shortage {
    :memory => runtime.simulate_memory_shortage(true)
    :disk => scenarios.main_host().edit_disk(disk => { disk.free_bytes = 0 })
  }
}

test "openings and repeated closes on a full disk don't cost a failed host its undo"
    with scenarios {
  set_time_limit(5m)
  with_server(() => {
    site = set_up()
    (sam, id) = (add_person(site.olga, "sam", :senior), site.open(["a"]))
    site.run(id, "a", [stop], exit_code: 1)
    body = opening(site.runbook, ["a"], web_log)
    bos = site.open(["a"], by: site.bo)

    run_short_of(:disk)
    expect site.ann.post("/elevations", body).status() == 507
    for _ in 0..2_000 { expect sam.post("/elevations", body).status() == 507 }
    for number in 0..2_000 {
      closed =
        site.bo.with_header("idempotency-key", "k{number}").post("/elevations/{bos}/close", "")
      expect closed.status() == 200 and closed.text_at("status") == "ended"
    }

    site.run(id, "a", [restart])
  })
}

// The routes that server/members serves, which decides for itself when they have room.
const account_routes: List<Text> = ["POST /join", "POST /login", "POST /logout", "POST /password"]

// A request that would work now for each other route that writes, sent by this senior if a person
// sends it. Those in the first list add new work, and those in the second wind work down.
fn Site.every_write(self, senior: TestClient) -> (List<Call>, List<Call>) {
  runbook = @publish(stop_and_wipe, `"max_hosts_at_once":9`)
  id = @open(["a", "b", "c"], runbook)
  @run(id, "a", ["/bin/stop"])
  running = @ask(id, "b", "/bin/stop").text_at("id")
  repeating = @open(["a"], @publish(`{"command":"/bin/look","max_runs":2}`))
  @run(repeating, "a", ["/bin/look"])
  (approved, denied, path) = (@open(["a"]), @open(["a"]), "/elevations/{id}")
  _ = add_person(@olga, "sue", :senior)
  _ = add_person(@olga, "cy")

  adding = [
    senior.new_request("POST", "/elevations", opening(@runbook, ["a"], nginx, "disk full")),
    senior.new_request("POST", "/runbooks", rotate_log),
    senior.new_request("POST", "/people", `{"name":"pat"}`),
    @agents["c"].new_request("POST", "/agent/runs", asking(id, "/bin/stop")),
  ]

  winding_down = [
    senior.new_request("POST", "{path}/hosts/a/abort", ""),
    @agents["a"].new_request("POST", "/agent/runs", asking(id, "/bin/start")),
    @agents["b"].new_request("PUT", "/agent/runs/{running}/outcome", `{"exit_code":1}`),
    senior.new_request("POST", "/elevations/{repeating}/hosts/a/finish", ""),
    senior.new_request("POST", "{path}/hosts/b/release", ""),
    senior.new_request("POST", "{path}/handover", `{"to":"bo"}`),
    senior.new_request("POST", "{path}/close", ""),
    senior.new_request("POST", "/elevations/{approved}/approve", ""),
    senior.new_request("POST", "/elevations/{denied}/deny", `{"reason":"wrong unit"}`),
    senior.new_request("POST", "/runbooks/{runbook}/resume", ""),
    senior.new_request("POST", "/runbooks/{runbook}/withdraw", ""),
    senior.new_request("DELETE", "/hosts/a", ""),
    senior.new_request("POST", "/hosts", `{"name":"a"}`),
    @olga.new_request("PUT", "{@person_path("sue")}/role", `{"role":"administrator"}`),
    senior.new_request("DELETE", @person_path("cy"), ""),
  ]

  (adding, winding_down)
}

fn is_for_route(call: Call, method: Str, pattern: Str) -> Bool {
  (sent, wanted) = (call.path.split('/').list(), pattern.split('/').list())
  if call.method != method or sent.size != wanted.size { return false }
  for at, part in wanted {
    if not part.starts_with(":") and part != sent[at] { return false }
  }

  true
}

test "on a full server no route adds work, whoever asks, and every way to wind it down works"
    with scenarios {
  set_time_limit(5m)
  with_server(() => {
    site = set_up_needing(1)
    senior = if each(true, false) { add_person(site.olga, "sam", :senior) } else { site.olga }
    (adding, winding_down) = site.every_write(senior)
    for (method, pattern) in scenarios.served_routes() {
      expect method == "GET"
        or account_routes.has("{method} {pattern}")
        or (adding + winding_down).any(call => is_for_route(call, method, pattern))
    }

    shortage = each(Shortage.all)
    run_short_of(shortage)
    for call in adding { expect call.send().status() == 507 }
    for call in winding_down {
      // Simulated memory leaves agents no reserve, so test/full_server.py tries theirs.
      if shortage is :memory and call.path.starts_with("/agent/") { continue }
      expect call.send().status() is 200..=204
    }

    for call in adding[..3] { expect call.send().status() == 507 }
  })
}

test "work is added only by a person who is still signed in, in the role that it needs"
    with scenarios {
  with_server(() => {
    site = set_up()
    sam = add_person(site.olga, "sam", :senior)
    (path, body) = each(
      ("/elevations", opening(site.runbook, ["a"], web_log)),
      ("/runbooks", copy rotate_log),
      ("/people", `{"name":"pat"}`),
    )

    for stranger in [anonymous(), site.agents["a"], with_token("guesser", "s_{"0".repeat(32)}")] {
      for sent in [body, `{}`] { expect_refusal(stranger.post(path, sent), 401, "bad_key") }
    }

    if path != "/elevations" { expect_refusal(site.ann.post(path, `{}`), 403, "forbidden") }

    // His request is let in while the change that takes his right away is still being saved.
    (sams_path, is_demoted) = (site.person_path("sam"), each(true, false))
    scenarios.set_disk_fault(:slow(2s))
    statuses = tasks.map_index(2, at => {
      if at == 1 {
        wait(500ms)
        return sam.post(path, body).status()
      }

      if not is_demoted { return sam.post("/logout", "").status() }
      set_role(site.olga, sams_path, :administrator).status()
    })

    expect statuses == if is_demoted { [200, 403] } else { [204, 401] }
  })
}
