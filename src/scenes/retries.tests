// Requests that are sent again under an idempotency key.
import json
import runtime
import tasks
import server/scenarios { Reply, StoredRow, TestClient, power_loss, start }
import ../access { Role }
import ../main { with_server }
import ./helpers {
  add_agent, add_person, approve, count_changed, expect_held, expect_refusal, hand_over, ids_in,
  log_in, move, opening, set_role, set_up, set_up_needing, stop, stop_and_wipe, web_log,
}

// ## An agent's ask

test "a retry gets the first grant, but only while that still holds" with scenarios {
  with_server(() => {
    site = set_up()
    id = site.open(["a"])
    allowed = site.ask_with_key(id, "a", stop, "first")
    expect site.ask_with_key(id, "a", stop, "first").body == allowed.body
    _ = site.report("a", allowed, 0)
    expect site.ask_with_key(id, "a", move, "second").status() == 201
    expect site.ask_with_key(id, "a", stop, "first").text_at("error") == "spent"

    _ = site.ann.post("/elevations/{id}/close", "")
    expect site.ask_with_key(id, "a", move, "second").text_at("error") == "spent"
  })
}

test "a retry is granted only while its user holds the elevation" with scenarios {
  with_server(() => {
    site = set_up()
    id = site.open(["a", "b"], site.publish(stop_and_wipe))
    expect_held(hand_over(site.ann, id, "bo"), "bo")
    allowed = site.ask_with_key(id, "a", "/bin/stop", "k", "bo")
    for holder in ["bo", "ann", "bo"] {
      expect_held(hand_over(site.olga, id, holder), holder)
      retried = site.ask_with_key(id, "a", "/bin/stop", "k", "bo")
      if holder == "bo" {
        expect retried.status() == 201 and retried.body == allowed.body
      } else {
        expect_refusal(retried, 409, "spent")
      }
    }
  })
}

test "an outcome can't be sent under its command's key" with scenarios {
  with_server(() => {
    site = set_up()
    (id, agent) = (site.open(["a", "b"], site.publish(stop_and_wipe)), site.agents["a"])
    allowed = site.ask_with_key(id, "a", "/bin/stop", "k")
    expect allowed.status() == 201

    (path, outcome) = ("/agent/runs/{allowed.text_at("id")}/outcome", `{"exit_code":0}`)
    expect_refusal(agent.with_header("idempotency-key", "k").put(path, outcome), 409, "key_reused")
    expect ids_in(agent.get("/agent/runs")) == [allowed.text_at("id")]
    expect agent.with_header("idempotency-key", "other").put(path, outcome).status() == 200
  })
}

test "a host's idempotency keys are forgotten when it's enrolled again" with scenarios {
  with_server(() => {
    var site = set_up()
    id = site.open(["a"], site.publish(`{"command":"/bin/look","max_runs":2}`))
    expect site.report("a", site.ask_with_key(id, "a", "/bin/look", "k"), 0).status() == 200
    expect_refusal(site.ask_with_key(id, "a", "/bin/look", "k"), 409, "spent")

    expect site.olga.delete("/hosts/a").status() == 204
    site.agents["a"] = add_agent(site.olga, "a")
    again = site.ask_with_key(id, "a", "/bin/look", "k")
    expect again.status() == 201 and again.int_at("number") == 2
  })
}

// ## An opening

type Padding = Int where 0 <= it <= 4_000
type HostCount = Int where 1 <= it <= 3

// The store keeps no reply of over 2,000 bytes once memory is half full, which a scene can't show.
fn has_only_small_kept_replies() -> Bool {
  kept = scenarios.stored_rows("kit_keys_used")
  not kept.is_empty() and kept.all(row => row.value.size < 1_000)
}

test "whatever its size, an opening or a grant is given again, and is saved once" (
  padding: Padding,
  host_count: HostCount,
  is_short_of_memory: Bool,
) with scenarios {
  set_time_limit(5m)
  with_server(() => {
    site = set_up()
    command = "/x" + "y".repeat(padding)
    runbook = site.publish(json.object().put("command", command).finish())
    body = opening(runbook, ["a", "b", "c"][..host_count])
    ann = site.ann.with_header("idempotency-key", "k")
    opened = ann.post("/elevations", body)
    id = opened.text_at("id")
    allowed = site.ask_with_key(id, "a", command, "k")
    expect has_only_small_kept_replies()

    power_loss()
    start([])
    saved = scenarios.stored_rows()
    runtime.simulate_memory_shortage(is_short_of_memory)
    (reopened, regranted) =
      (ann.post("/elevations", body), site.ask_with_key(id, "a", command, "k"))
    expect reopened.status() == 201 and reopened.text_at("id") == id
    expect regranted.status() == 201 and regranted.body == allowed.body
    expect count_changed(saved, scenarios.stored_rows()) == 0
  })
}

test "a retried opening gets its elevation as it stands, whatever has become of its caller's role"
    with scenarios {
  with_server(() => {
    site = set_up()
    (first_role, later_role, holder) = (each(Role.all), each(Role.all), each("ann", "bo"))
    expect set_role(site.olga, site.person_path("ann"), first_role).status() == 200
    (ann, body) =
      (site.ann.with_header("idempotency-key", "k"), opening(site.runbook, ["a"], web_log))
    id = ann.post("/elevations", body).text_at("id")
    _ = hand_over(site.olga, id, holder)
    expect set_role(site.olga, site.person_path("ann"), later_role).status() == 200

    retried = ann.post("/elevations", body)
    if holder == "bo" and later_role is :administrator {
      expect retried.status() == 404
    } else {
      expect retried.status() == 201 and retried.header("x-already-done") == "1"
      expect retried.text_at("id") == id and retried.text_at("holder") == holder
    }

    expect ann.post("/elevations", opening(site.runbook, ["b"], web_log)).status() == 409
    expect ids_in(site.olga.get("/elevations")) == [id]
  })
}

test "a retried opening gets its elevation even once that's closed and its runbook is withdrawn"
    with scenarios {
  with_server(() => {
    site = set_up()
    runbook = site.publish(stop_and_wipe)
    body = opening(runbook, ["a"])
    ann = site.ann.with_header("idempotency-key", "k")
    id = ann.post("/elevations", body).text_at("id")
    expect site.ann.post("/elevations/{id}/close", "").status() == 200
    expect site.olga.post("/runbooks/{runbook}/withdraw", "").status() == 200

    retried = ann.post("/elevations", body)
    expect retried.status() == 201 and retried.text_at("id") == id
    expect retried.text_at("status") == "ended" and retried.text_at("hosts.0.blocked_by") == "ended"
    expect_refusal(
      site.ann.with_header("idempotency-key", "new").post("/elevations", body),
      409,
      "withdrawn",
    )
  })
}

test "whatever fails, an opening that's sent twice at once and then again is made once"
    with scenarios {
  set_time_limit(5m)
  with_server(() => {
    site = set_up()
    (olga, body) =
      (site.olga.with_header("idempotency-key", "k"), opening(site.runbook, ["a"], web_log))
    replies = simulate(() => tasks.map_index(2, _ => olga.post("/elevations", body)))

    id = olga.post("/elevations", body).text_at("id")
    for reply in replies {
      if reply.end is :status(201) { expect reply.text_at("id") == id }
    }

    expect ids_in(site.olga.get("/elevations")) == [id]
  })
}

// ## Other requests

test "a retry doesn't show a host's key or an invitation's code again" with scenarios {
  with_server(() => {
    sam = add_person(log_in("olga"), "sam", :senior)
    for (path, key, secret) in [("/hosts", "k1", `"key"`), ("/people", "k2", `"code"`)] {
      sender = sam.with_header("idempotency-key", key)
      (first, retried) = (sender.post(path, `{"name":"pat"}`), sender.post(path, `{"name":"pat"}`))
      expect first.status() == 201 and first.body.contains(secret)
      expect_refusal(retried, 409, "already_done")
      expect not retried.body.contains(secret)
    }
  })
}

test "a demoted senior's retry of a close doesn't show the elevation" with scenarios {
  with_server(() => {
    site = set_up()
    sam = add_person(site.olga, "sam", :senior).with_header("idempotency-key", "k")
    path = "/elevations/{site.open(["a"])}/close"
    expect sam.post(path, "").status() == 200
    expect set_role(site.olga, site.person_path("sam"), :administrator).status() == 200
    expect_refusal(sam.post(path, ""), 409, "role_lowered")
  })
}

type Errand = close | hand_to_ann | hand_to_bo | finish | abort | approve | release

fn Errand.send(self, person: TestClient, id: Str) -> Reply {
  match self {
    :hand_to_ann => hand_over(person, id, "ann")
    :hand_to_bo => hand_over(person, id, "bo")
    :close | :approve => person.post("/elevations/{id}/{@name}", "")
    :finish | :abort | :release => person.post("/elevations/{id}/hosts/a/{@name}", "")
  }
}

fn without_keys(rows: [StoredRow]) -> List<StoredRow> {
  rows.filter(row => not row.table.starts_with("kit_key"))
}

test "an administrator's request saves nothing unless it changes something, and is then remembered" (
  is_pending: Bool,
  errands: [(Bool, Errand); 8],
) with scenarios {
  set_time_limit(5m)
  with_server(() => {
    site = set_up_needing(1)
    repeatable = site.publish(`{"command":"/bin/look","max_runs":2}`)
    id = if is_pending { site.open(["a"]) } else { site.open(["a"], repeatable) }
    if not is_pending { site.run(id, "a", ["/bin/look"]) }

    var done = List<(TestClient, Errand, Reply)>()
    for at, (is_by_ann, errand) in errands {
      person = (if is_by_ann { site.ann } else { site.bo }).with_header("idempotency-key", "k{at}")
      earlier = scenarios.stored_rows()
      reply = errand.send(person, id)
      later = scenarios.stored_rows()
      if without_keys(later) == without_keys(earlier) {
        expect later == earlier
      } else {
        done.push((person, errand, reply))
      }
    }

    saved = scenarios.stored_rows()
    for (person, errand, reply) in done { expect errand.send(person, id).body == reply.body }
    expect scenarios.stored_rows() == saved
  })
}

test "a senior's retry doesn't take back an elevation, even if the first try changed nothing"
    with scenarios {
  with_server(() => {
    site = set_up()
    (id, olga) = (site.open(["a"]), site.olga.with_header("idempotency-key", "k"))
    expect_held(hand_over(olga, id, "ann"), "ann")
    expect_held(hand_over(site.ann, id, "bo"), "bo")
    expect_held(hand_over(olga, id, "ann"), "ann")
    expect_held(site.shown(id), "bo")
  })
}
