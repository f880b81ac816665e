// Runs the real server on a simulated network, disk and clock. The tests that do so are in scenes/,
// with a file for each subject.
import json
import runtime
import tasks
import time
import server/access_test { Customer }
import server/request_search
import server/scenarios {
  Call, Reply, StoredRow, TestClient, anonymous, kill, move_clock, power_loss, start, wait,
  write_file,
}
import server/two_worlds
import ./model
import ./scenes/helpers {
  Site, add_agent, add_person, approve, approvers, asking, count_changed, deny, expect_held,
  expect_refusal, hand_over, ids_in, log_in, move, move_back, nginx, opening, pending_ids, restart,
  rotate_log, set_role, set_up, set_up_needing, status, stop, stop_and_wipe, stop_unit, web_log,
  with_token,
}

pub fn with_server(scene: fn()) { with_first_owner("olga", scene) }

pub fn with_first_owner(name: Str, scene: fn()) {
  scenarios.run(main, settings: ["OWNER_NAME={name}", "OWNER_PASSWORD={name} password"], scene)
}

// The scene starts the server itself, with no first owner.
pub fn with_stopped_server(scene: fn()) { scenarios.run(main, autostart: false, scene) }

// ## Ending an elevation

test "a retry gets the first grant, but only while that still holds" with scenarios {
  with_server(() => {
    site = set_up()
    id = site.open(["a"])
    allowed = site.ask_with_key(id, "a", stop, "first")
    expect site.ask_with_key(id, "a", stop, "first").body == allowed.body
    _ = site.report("a", allowed, 0)
    expect site.ask_with_key(id, "a", move, "second").status() == 201
    expect site.ask_with_key(id, "a", stop, "first").text_at("error") == "spent"

    _ = site.ann.post("/elevations/{id}/close", "")
    expect site.ask_with_key(id, "a", move, "second").text_at("error") == "spent"
  })
}

// ## Handing over

test "a retry is granted only while its user holds the elevation" with scenarios {
  with_server(() => {
    site = set_up()
    id = site.open(["a", "b"], site.publish(stop_and_wipe))
    expect_held(hand_over(site.ann, id, "bo"), "bo")
    allowed = site.ask_with_key(id, "a", "/bin/stop", "k", "bo")
    for holder in ["bo", "ann", "bo"] {
      expect_held(hand_over(site.olga, id, holder), holder)
      retried = site.ask_with_key(id, "a", "/bin/stop", "k", "bo")
      if holder == "bo" {
        expect retried.status() == 201 and retried.body == allowed.body
      } else {
        expect_refusal(retried, 409, "spent")
      }
    }
  })
}

// ## Retries

type Padding = Int where 0 <= it <= 4_000
type HostCount = Int where 1 <= it <= 3

// The store keeps no reply of over 2,000 bytes once memory is half full, which a scene can't show.
fn has_only_small_kept_replies() -> Bool {
  kept = scenarios.stored_rows("kit_keys_used")
  not kept.is_empty() and kept.all(row => row.value.size < 1_000)
}

test "whatever its size, an opening or a grant is given again, and is saved once" (
  padding: Padding,
  host_count: HostCount,
  is_short_of_memory: Bool,
) with scenarios {
  set_time_limit(5m)
  with_server(() => {
    site = set_up()
    command = "/x" + "y".repeat(padding)
    runbook = site.publish(json.object().put("command", command).finish())
    body = opening(runbook, ["a", "b", "c"][..host_count])
    ann = site.ann.with_header("idempotency-key", "k")
    opened = ann.post("/elevations", body)
    id = opened.text_at("id")
    allowed = site.ask_with_key(id, "a", command, "k")
    expect has_only_small_kept_replies()

    power_loss()
    start([])
    saved = scenarios.stored_rows()
    runtime.simulate_memory_shortage(is_short_of_memory)
    (reopened, regranted) =
      (ann.post("/elevations", body), site.ask_with_key(id, "a", command, "k"))
    expect reopened.status() == 201 and reopened.text_at("id") == id
    expect regranted.status() == 201 and regranted.body == allowed.body
    expect count_changed(saved, scenarios.stored_rows()) == 0
  })
}

test "a retried opening gets its elevation as it stands, whatever has become of its caller's role"
    with scenarios {
  with_server(() => {
    site = set_up()
    (first_role, later_role, holder) = (each(Role.all), each(Role.all), each("ann", "bo"))
    expect set_role(site.olga, site.person_path("ann"), first_role).status() == 200
    (ann, body) =
      (site.ann.with_header("idempotency-key", "k"), opening(site.runbook, ["a"], web_log))
    id = ann.post("/elevations", body).text_at("id")
    _ = hand_over(site.olga, id, holder)
    expect set_role(site.olga, site.person_path("ann"), later_role).status() == 200

    retried = ann.post("/elevations", body)
    if holder == "bo" and later_role is :administrator {
      expect retried.status() == 404
    } else {
      expect retried.status() == 201 and retried.header("x-already-done") == "1"
      expect retried.text_at("id") == id and retried.text_at("holder") == holder
    }

    expect ann.post("/elevations", opening(site.runbook, ["b"], web_log)).status() == 409
    expect ids_in(site.olga.get("/elevations")) == [id]
  })
}

test "whatever fails, an opening that's sent twice at once and then again is made once"
    with scenarios {
  set_time_limit(5m)
  with_server(() => {
    site = set_up()
    (olga, body) =
      (site.olga.with_header("idempotency-key", "k"), opening(site.runbook, ["a"], web_log))
    replies = simulate(() => tasks.map_index(2, _ => olga.post("/elevations", body)))

    id = olga.post("/elevations", body).text_at("id")
    for reply in replies {
      if reply.end is :status(201) { expect reply.text_at("id") == id }
    }

    expect ids_in(site.olga.get("/elevations")) == [id]
  })
}

test "an outcome can't be sent under its command's key" with scenarios {
  with_server(() => {
    site = set_up()
    (id, agent) = (site.open(["a", "b"], site.publish(stop_and_wipe)), site.agents["a"])
    allowed = site.ask_with_key(id, "a", "/bin/stop", "k")
    expect allowed.status() == 201

    (path, outcome) = ("/agent/runs/{allowed.text_at("id")}/outcome", `{"exit_code":0}`)
    expect_refusal(agent.with_header("idempotency-key", "k").put(path, outcome), 409, "key_reused")
    expect ids_in(agent.get("/agent/runs")) == [allowed.text_at("id")]
    expect agent.with_header("idempotency-key", "other").put(path, outcome).status() == 200
  })
}

test "a host's idempotency keys are forgotten when it's enrolled again" with scenarios {
  with_server(() => {
    var site = set_up()
    id = site.open(["a"], site.publish(`{"command":"/bin/look","max_runs":2}`))
    expect site.report("a", site.ask_with_key(id, "a", "/bin/look", "k"), 0).status() == 200
    expect_refusal(site.ask_with_key(id, "a", "/bin/look", "k"), 409, "spent")

    expect site.olga.delete("/hosts/a").status() == 204
    site.agents["a"] = add_agent(site.olga, "a")
    again = site.ask_with_key(id, "a", "/bin/look", "k")
    expect again.status() == 201 and again.int_at("number") == 2
  })
}

test "a retry doesn't show a host's key or an invitation's code again" with scenarios {
  with_server(() => {
    sam = add_person(log_in("olga"), "sam", :senior)
    for (path, key, secret) in [("/hosts", "k1", `"key"`), ("/people", "k2", `"code"`)] {
      sender = sam.with_header("idempotency-key", key)
      (first, retried) = (sender.post(path, `{"name":"pat"}`), sender.post(path, `{"name":"pat"}`))
      expect first.status() == 201 and first.body.contains(secret)
      expect_refusal(retried, 409, "already_done")
      expect not retried.body.contains(secret)
    }
  })
}

test "a retried opening gets its elevation even once that's closed and its runbook is withdrawn"
    with scenarios {
  with_server(() => {
    site = set_up()
    runbook = site.publish(stop_and_wipe)
    body = opening(runbook, ["a"])
    ann = site.ann.with_header("idempotency-key", "k")
    id = ann.post("/elevations", body).text_at("id")
    expect site.ann.post("/elevations/{id}/close", "").status() == 200
    expect site.olga.post("/runbooks/{runbook}/withdraw", "").status() == 200

    retried = ann.post("/elevations", body)
    expect retried.status() == 201 and retried.text_at("id") == id
    expect retried.text_at("status") == "ended" and retried.text_at("hosts.0.blocked_by") == "ended"
    expect_refusal(
      site.ann.with_header("idempotency-key", "new").post("/elevations", body),
      409,
      "withdrawn",
    )
  })
}

test "a demoted senior's retry of a close doesn't show the elevation" with scenarios {
  with_server(() => {
    site = set_up()
    sam = add_person(site.olga, "sam", :senior).with_header("idempotency-key", "k")
    path = "/elevations/{site.open(["a"])}/close"
    expect sam.post(path, "").status() == 200
    expect set_role(site.olga, site.person_path("sam"), :administrator).status() == 200
    expect_refusal(sam.post(path, ""), 409, "role_lowered")
  })
}

type Errand = close | hand_to_ann | hand_to_bo | finish | abort | approve | release

fn Errand.send(self, person: TestClient, id: Str) -> Reply {
  match self {
    :hand_to_ann => hand_over(person, id, "ann")
    :hand_to_bo => hand_over(person, id, "bo")
    :close | :approve => person.post("/elevations/{id}/{@name}", "")
    :finish | :abort | :release => person.post("/elevations/{id}/hosts/a/{@name}", "")
  }
}

fn without_keys(rows: [StoredRow]) -> List<StoredRow> {
  rows.filter(row => not row.table.starts_with("kit_key"))
}

test "an administrator's request saves nothing unless it changes something, and is then remembered" (
  is_pending: Bool,
  errands: [(Bool, Errand); 8],
) with scenarios {
  set_time_limit(5m)
  with_server(() => {
    site = set_up_needing(1)
    repeatable = site.publish(`{"command":"/bin/look","max_runs":2}`)
    id = if is_pending { site.open(["a"]) } else { site.open(["a"], repeatable) }
    if not is_pending { site.run(id, "a", ["/bin/look"]) }

    var done = List<(TestClient, Errand, Reply)>()
    for at, (is_by_ann, errand) in errands {
      person = (if is_by_ann { site.ann } else { site.bo }).with_header("idempotency-key", "k{at}")
      earlier = scenarios.stored_rows()
      reply = errand.send(person, id)
      later = scenarios.stored_rows()
      if without_keys(later) == without_keys(earlier) {
        expect later == earlier
      } else {
        done.push((person, errand, reply))
      }
    }

    saved = scenarios.stored_rows()
    for (person, errand, reply) in done { expect errand.send(person, id).body == reply.body }
    expect scenarios.stored_rows() == saved
  })
}

test "a senior's retry doesn't take back an elevation, even if the first try changed nothing"
    with scenarios {
  with_server(() => {
    site = set_up()
    (id, olga) = (site.open(["a"]), site.olga.with_header("idempotency-key", "k"))
    expect_held(hand_over(olga, id, "ann"), "ann")
    expect_held(hand_over(site.ann, id, "bo"), "bo")
    expect_held(hand_over(olga, id, "ann"), "ann")
    expect_held(site.shown(id), "bo")
  })
}

// ## A full server

type Shortage = memory | disk

fn run_short_of(shortage: Shortage) {
  match shortage {
    :memory => runtime.simulate_memory_shortage(true)
    :disk => scenarios.main_host().edit_disk(disk => { disk.free_bytes = 0 })
  }
}

test "openings and repeated closes on a full disk don't cost a failed host its undo"
    with scenarios {
  set_time_limit(5m)
  with_server(() => {
    site = set_up()
    (sam, id) = (add_person(site.olga, "sam", :senior), site.open(["a"]))
    site.run(id, "a", [stop], exit_code: 1)
    body = opening(site.runbook, ["a"], web_log)
    bos = site.open(["a"], by: site.bo)

    run_short_of(:disk)
    expect site.ann.post("/elevations", body).status() == 507
    for _ in 0..2_000 { expect sam.post("/elevations", body).status() == 507 }
    for number in 0..2_000 {
      closed =
        site.bo.with_header("idempotency-key", "k{number}").post("/elevations/{bos}/close", "")
      expect closed.status() == 200 and closed.text_at("status") == "ended"
    }

    site.run(id, "a", [restart])
  })
}

// The routes that server/members serves, which decides for itself when they have room.
const account_routes: List<Text> = ["POST /join", "POST /login", "POST /logout", "POST /password"]

// A request that would work now for each other route that writes, sent by this senior if a person
// sends it. Those in the first list add new work, and those in the second wind work down.
fn Site.every_write(self, senior: TestClient) -> (List<Call>, List<Call>) {
  runbook = @publish(stop_and_wipe, `"max_hosts_at_once":9`)
  id = @open(["a", "b", "c"], runbook)
  @run(id, "a", ["/bin/stop"])
  running = @ask(id, "b", "/bin/stop").text_at("id")
  repeating = @open(["a"], @publish(`{"command":"/bin/look","max_runs":2}`))
  @run(repeating, "a", ["/bin/look"])
  (approved, denied, path) = (@open(["a"]), @open(["a"]), "/elevations/{id}")
  _ = add_person(@olga, "sue", :senior)
  _ = add_person(@olga, "cy")

  adding = [
    senior.new_request("POST", "/elevations", opening(@runbook, ["a"], nginx, "disk full")),
    senior.new_request("POST", "/runbooks", rotate_log),
    senior.new_request("POST", "/people", `{"name":"pat"}`),
    @agents["c"].new_request("POST", "/agent/runs", asking(id, "/bin/stop")),
  ]

  winding_down = [
    senior.new_request("POST", "{path}/hosts/a/abort", ""),
    @agents["a"].new_request("POST", "/agent/runs", asking(id, "/bin/start")),
    @agents["b"].new_request("PUT", "/agent/runs/{running}/outcome", `{"exit_code":1}`),
    senior.new_request("POST", "/elevations/{repeating}/hosts/a/finish", ""),
    senior.new_request("POST", "{path}/hosts/b/release", ""),
    senior.new_request("POST", "{path}/handover", `{"to":"bo"}`),
    senior.new_request("POST", "{path}/close", ""),
    senior.new_request("POST", "/elevations/{approved}/approve", ""),
    senior.new_request("POST", "/elevations/{denied}/deny", `{"reason":"wrong unit"}`),
    senior.new_request("POST", "/runbooks/{runbook}/resume", ""),
    senior.new_request("POST", "/runbooks/{runbook}/withdraw", ""),
    senior.new_request("DELETE", "/hosts/a", ""),
    senior.new_request("POST", "/hosts", `{"name":"a"}`),
    @olga.new_request("PUT", "{@person_path("sue")}/role", `{"role":"administrator"}`),
    senior.new_request("DELETE", @person_path("cy"), ""),
  ]

  (adding, winding_down)
}

fn is_for_route(call: Call, method: Str, pattern: Str) -> Bool {
  (sent, wanted) = (call.path.split('/').list(), pattern.split('/').list())
  if call.method != method or sent.size != wanted.size { return false }
  for at, part in wanted {
    if not part.starts_with(":") and part != sent[at] { return false }
  }

  true
}

test "on a full server no route adds work, whoever asks, and every way to wind it down works"
    with scenarios {
  set_time_limit(5m)
  with_server(() => {
    site = set_up_needing(1)
    senior = if each(true, false) { add_person(site.olga, "sam", :senior) } else { site.olga }
    (adding, winding_down) = site.every_write(senior)
    for (method, pattern) in scenarios.served_routes() {
      expect method == "GET"
        or account_routes.has("{method} {pattern}")
        or (adding + winding_down).any(call => is_for_route(call, method, pattern))
    }

    shortage = each(Shortage.all)
    run_short_of(shortage)
    for call in adding { expect call.send().status() == 507 }
    for call in winding_down {
      // Simulated memory leaves agents no reserve, so test/built_server.py tries theirs.
      if shortage is :memory and call.path.starts_with("/agent/") { continue }
      expect call.send().status() is 200..=204
    }

    for call in adding[..3] { expect call.send().status() == 507 }
  })
}

test "work is added only by a person who is still signed in, in the role that it needs"
    with scenarios {
  with_server(() => {
    site = set_up()
    sam = add_person(site.olga, "sam", :senior)
    (path, body) = each(
      ("/elevations", opening(site.runbook, ["a"], web_log)),
      ("/runbooks", copy rotate_log),
      ("/people", `{"name":"pat"}`),
    )

    for stranger in [anonymous(), site.agents["a"], with_token("guesser", "s_{"0".repeat(32)}")] {
      for sent in [body, `{}`] { expect_refusal(stranger.post(path, sent), 401, "bad_key") }
    }

    if path != "/elevations" { expect_refusal(site.ann.post(path, `{}`), 403, "forbidden") }

    // His request is let in while the change that takes his right away is still being saved.
    (sams_path, is_demoted) = (site.person_path("sam"), each(true, false))
    scenarios.set_disk_fault(:slow(2s))
    statuses = tasks.map_index(2, at => {
      if at == 1 {
        wait(500ms)
        return sam.post(path, body).status()
      }

      if not is_demoted { return sam.post("/logout", "").status() }
      set_role(site.olga, sams_path, :administrator).status()
    })

    expect statuses == if is_demoted { [200, 403] } else { [204, 401] }
  })
}

// ## Data from an earlier build

// The build before approvals saved this for the test below, which has its tokens. Ann closed one
// elevation, and opened another for 30 minutes, in which host a has run the first of two steps.
const before_approvals = embed "testdata/before_approvals/"

// Starts the server on these files, a minute after they were saved.
fn start_on(files: [(Str, [u8])], saved_at: Str) {
  for (name, contents) in files { write_file("data/{name}", contents) }
  move_clock((time.parse(saved_at) else panic("it's a time")) + 1m - Clock.now())
  start([])
}

test "elevations that were saved before approvals go on as they were" with scenarios {
  with_stopped_server(() => {
    start_on(before_approvals, "2027-01-08T03:41:23.814Z")

    ann = with_token("ann", "s_9f4e20f0df50527246c03b7c7b491441")
    agent = with_token("a", "key_76f627b395b988e5fe8d46cda097a73a")
    listed = ann.get("/elevations")
    expect listed.json_at("items.0.is_open") == "true" and listed.int_at("items.0.minutes") == 30
    expect listed.text_at("items.0.expires_at") == "2027-01-08T04:11:23.814Z"
    expect listed.json_at("items.1.is_open") == "false" and listed.int_at("items.1.minutes") == 60

    expect listed.text_at("items.0.opened_by") == "ann"
    expect listed.text_at("items.0.status") == "open"
      and listed.text_at("items.1.status") == "ended"
    expect listed.json_at("items.0.reason") == "null"
      and listed.json_at("items.0.denial") == "null"
      and listed.json_at("items.0.approvals") == "[]"

    runbook = ann.get("/runbooks/{listed.text_at("items.0.runbook")}")
    expect runbook.int_at("approvals_needed") == 0 and runbook.int_at("max_wait_minutes") == 1_440
    opened = ann.post("/elevations", opening(runbook.text_at("id"), ["a"], nginx))
    expect opened.text_at("status") == "open"

    wipe = asking(listed.text_at("items.0.id"), "/bin/wipe")
    expect agent.post("/agent/runs", wipe).status() == 201
  })
}

// The build before handovers saved this. Ann has two open elevations of stop_and_wipe. In the
// first, host a has run the stop. Olga approved the second, in which host b was allowed the stop
// under the idempotency key "k", and hasn't reported.
const before_handovers = embed "testdata/before_handovers/"
const stopped_earlier: Str = "06648775939df82dece2f3e7399a99b0"
const approved_earlier: Str = "0664877593a5c9c3cceb9489b675c39f"

fn with_site_before_handovers(scene: fn(Site)) {
  with_stopped_server(() => {
    start_on(before_handovers, "2027-01-08T04:33:36.238Z")
    agents: Map<Text, TestClient> = Map.of_pairs([
      ("a", with_token("a", "key_51c114400df87fe4a4ab2d3ad311d044")),
      ("b", with_token("b", "key_6c78b82721afa47603241bd8189fb1c7")),
    ])

    olga = with_token("olga", "s_6e0ec057f630340541548fdbf1cefdb7")
    ann = with_token("ann", "s_6282fbc2a532c90362d19b1052c03298")
    bo = with_token("bo", "s_fc7c647dede77e647682fff75f0430d0")
    runbook = olga.get("/elevations/{stopped_earlier}").text_at("runbook")
    scene(Site { olga, ann, bo, agents, runbook, values: Map() })
  })
}

test "an elevation that was saved before handovers was opened by its holder" with scenarios {
  with_site_before_handovers(site => {
    shown = site.ann.get("/elevations/{approved_earlier}")
    expect shown.text_at("opened_by") == "ann" and shown.text_at("holder") == "ann"
    expect shown.text_at("status") == "open" and shown.text_at("reason") == "disk full"
    expect shown.text_at("expires_at") == "2027-01-08T05:03:36.238Z"
  })
}

test "runs that were saved before handovers have a user, even in a retry" with scenarios {
  with_site_before_handovers(site => {
    expect site.ann.get("/elevations/{stopped_earlier}/runs").text_at("items.0.user") == "ann"
    expect site.agents["b"].get("/agent/runs").text_at("items.0.user") == "ann"

    retried = site.ask_with_key(approved_earlier, "b", "/bin/stop", "k")
    expect retried.status() == 201 and retried.header("x-already-done") == "1"
    expect retried.text_at("user") == "ann"
    expect site.report("b", retried, 0).text_at("user") == "ann"
  })
}

test "a run that was saved before handovers keeps its user through one" with scenarios {
  with_site_before_handovers(site => {
    expect_held(site.shown(stopped_earlier), "ann")
    expect_held(hand_over(site.ann, stopped_earlier, "bo"), "bo")
    kill()
    start([])
    expect site.bo.get("/elevations/{stopped_earlier}/runs").text_at("items.0.user") == "ann"
    site.run(stopped_earlier, "a", ["/bin/wipe"], user: "bo")

    expect_held(hand_over(site.ann, approved_earlier, "bo"), "bo")
    expect_refusal(site.ask_with_key(approved_earlier, "b", "/bin/stop", "k"), 409, "spent")
  })
}

// ## The server against a model

// There are two elevations for the same three hosts, and a seat is one host in one of them.
type Seat = Int where 0 <= it < 6
type CommandIndex = Int where 0 <= it < 5
type Streak = Int where 1 <= it <= 5
type MaxFailures = Int where 1 <= it <= 6  // A seat fails once at most, so six stops none of them.

type Action =
  | succeed(Seat, Streak)
  | fail_next(Seat)
  | ask_for(Seat, CommandIndex)
  | begin_next(Seat)
  | report(Seat, Bool)
  | finish(Seat)
  | abort(Seat)
  | release(Seat)
  | resume
  | hand_over(Seat)

type Comparison {
  site: Site,
  ids: List<Text>,
  seats: List<model.Host>,
  grants: Map<Int, Reply> = Map(),
  is_open: [Bool; 2] = [true, true],
  holders: List<Text> = ["ann", "ann"],
  is_withdrawn: Bool = false,
  max_failures: Int,
  failures: Int = 0,
}

fn Comparison.new(take site: Site, max_failures: Int) -> Comparison {
  limited = rotate_log.replace(`"steps"`, "\"max_failures\": {max_failures}, \"steps\"")
  site.runbook = site.olga.post("/runbooks", limited).text_at("id")
  steps: List<model.Right> = [
    model.Right { command: stop, runs_left: 1, undo: restart, undo_runs: 2 },
    model.Right { command: move, runs_left: 1, undo: move_back },
    model.Right { command: restart, runs_left: 1 },
    model.Right { command: status, runs_left: 2 },
  ]

  ids = List.filled_by(2, _ => site.open(["a", "b", "c"]))
  Comparison { site, ids, seats: List.filled(6, model.Host(steps)), max_failures }
}

fn host_at(seat: Seat) -> Str { ["a", "b", "c"][seat % 3] }

fn colleague_of(name: Str) -> Text {
  if name == "ann" { "bo" } else { "ann" }
}

fn Comparison.is_halted(self) -> Bool { @failures >= @max_failures }

fn Comparison.rights(self, seat: Seat) -> List<Text> {
  has_room = @seats.count(host => host.is_partway()) < 2 and not @seats[(seat + 3) % 6].is_partway()
  may_go_on = @seats[seat].has_begun or (has_room and not @is_withdrawn and not @is_halted())
  if @is_open[seat / 3] and may_go_on { @seats[seat].commands() } else { [] }
}

fn Comparison.ask(edit self, seat: Seat, command: Str) {
  is_allowed = @rights(seat).has(command)
  holder = @holders[seat / 3]
  expect @site.refusal(@ids[seat / 3], host_at(seat), command, colleague_of(holder))
    == "no_elevation"
  reply = @site.ask(@ids[seat / 3], host_at(seat), command, holder)
  expect reply.status() == if is_allowed { 201 } else { 403 }
  if is_allowed {
    expect reply.text_at("user") == holder
    @seats[seat].begin(command)
    @grants[seat] = reply
  }
}

fn Comparison.begin_next(edit self, seat: Seat) {
  if @seats[seat].commands().first() is some(command) { @ask(seat, command) }
}

fn Comparison.report(edit self, seat: Seat, has_succeeded: Bool) {
  allowed = @grants.swap_remove(seat) else return
  reported = @site.report(host_at(seat), allowed, if has_succeeded { 0 } else { 1 })
  expect reported.status() == 200 and reported.text_at("user") == allowed.text_at("user")
  if not has_succeeded and not @seats[seat].has_failed { @failures += 1 }
  @seats[seat].end(has_succeeded)
}

fn Comparison.post(self, seat: Seat, verb: Str, is_accepted: Bool) {
  reply = @site.olga.post("/elevations/{@ids[seat / 3]}/hosts/{host_at(seat)}/{verb}", "")
  expect reply.status() == if is_accepted { 200 } else { 409 }
}

fn Comparison.act(edit self, action: Action) {
  match action {
    :succeed(seat, streak) => for _ in 0..streak {
      @begin_next(seat)
      @report(seat, true)
    }
    :fail_next(seat) => {
      @begin_next(seat)
      @report(seat, false)
    }
    :ask_for(seat, at) => @ask(seat, [stop, move, move_back, restart, status][at])
    :begin_next(seat) => @begin_next(seat)
    :report(seat, has_succeeded) => @report(seat, has_succeeded)
    :finish(seat) => {
      is_accepted = @seats[seat].finish()
      @post(seat, "finish", is_accepted)
    }
    :abort(seat) => {
      is_accepted = @is_open[seat / 3] and @seats[seat].abort()
      @post(seat, "abort", is_accepted)
    }
    :release(seat) => {
      is_accepted = @seats[seat].release()
      @post(seat, "release", is_accepted)
    }
    :resume => {
      @site.resume(@site.runbook)
      @failures = 0
    }
    :hand_over(seat) => {
      next = colleague_of(@holders[seat / 3])
      reply = hand_over(@site.olga, @ids[seat / 3], next)
      expect reply.status() == if @is_open[seat / 3] { 200 } else { 409 }
      if @is_open[seat / 3] { @holders[seat / 3] = next }
    }
  }
}

fn Comparison.check_views(self) {
  partway = @site.olga.get("/runbooks/{@site.runbook}/partway")
  expect partway.int_at("items.size") == @seats.count(host => host.is_partway())
  expect @site.is_halted(@site.runbook) == @is_halted()

  views = @ids.map(id => @site.olga.get("/elevations/{id}"))
  for seat in 0..6 {
    (view, path) = (views[seat / 3], "hosts.{seat % 3}.available")
    shown = List.filled_by(view.int_at("{path}.size"), at => view.text_at("{path}.{at}.command"))
    expect shown == @rights(seat)
  }
}

test "the server allows just what a plain model does" (
  actions: List<Action>,
  max_failures: MaxFailures,
) with scenarios {
  set_time_limit(5m)
  with_server(() => {
    var both = Comparison(set_up(), max_failures)
    for action in actions { both.act(action) }
    both.check_views()
  })
}

// These aren't actions, since most runs would then end their rights before they had got far.
type Interruption = close | withdraw | expire | lose_power

fn Comparison.interrupt(edit self, interruption: Interruption) {
  match interruption {
    :close => {
      expect @site.olga.post("/elevations/{@ids[0]}/close", "").status() == 200
      @is_open[0] = false
    }
    :withdraw => {
      expect @site.olga.post("/runbooks/{@site.runbook}/withdraw", "").status() == 200
      @is_withdrawn = true
    }
    :expire => {
      wait(1h)
      @is_open = [false, false]
    }
    :lose_power => {
      power_loss()
      start([])
    }
  }
}

test "the server still agrees with the model after an interruption" (
  earlier: List<Action>,
  interruption: Interruption,
  later: List<Action>,
  max_failures: MaxFailures,
) with scenarios {
  set_time_limit(5m)
  with_server(() => {
    var both = Comparison(set_up(), max_failures)
    for action in earlier { both.act(action) }
    both.interrupt(interruption)
    both.check_views()
    for action in later { both.act(action) }
    both.check_views()
  })
}

type Staffer = olga | sam | sue | sid
type Asker = Int where 0 <= it < 2  // Ann opens the first elevation, and Sam the second.
type Needed = Int where 1 <= it <= 3

type Event =
  | deny(Staffer, Asker)
  | close(Asker)
  | hand_over(sender: Staffer, at: Asker, to: Staffer)
  | demote(Staffer)
  | promote(Staffer)
  | remove(Staffer)
  | withdraw
  | wait
  | lose_power

type ApprovalComparison {
  site: Site,
  clients: List<TestClient>,  // by Staffer
  roles: List<Text> = ["owner", "senior", "senior", "senior"],
  ids: List<Text>,
  requests: List<model.Request>,
  is_withdrawn: Bool = false,
}

fn ApprovalComparison.new(needed: Needed) -> ApprovalComparison {
  site = set_up_needing(needed, max_wait_minutes: 2)
  clients = [site.olga] + ["sam", "sue", "sid"].map(name => add_person(site.olga, name, :senior))
  ids = [site.ann, clients[1]].map(person => site.open(["a"], by: person, minutes: 1))
  requests = ["ann", "sam"].map(holder => model.Request { holder, needed })
  ApprovalComparison { site, clients, ids, requests }
}

fn ApprovalComparison.decide(edit self, who: Staffer, at: Asker, approves: Bool) {
  client = @clients[Int(who)]
  reply = if approves { approve(client, @ids[at]) } else { deny(client, @ids[at]) }
  expected = match @roles[Int(who)] {
    "removed" => 401
    "administrator" => 403
    else => @requests[at].decide(who.name, approves, @is_withdrawn)
  }

  expect reply.status() == expected
}

fn ApprovalComparison.hand_over(edit self, who: Staffer, at: Asker, to: Staffer) {
  expected = match (@roles[Int(who)], @roles[Int(to)]) {
    ("removed", _) => 401
    ("administrator", _) if @requests[at].holder != who.name => 404
    (_, "removed") => 400
    else => @requests[at].hand_over(to.name)
  }

  expect hand_over(@clients[Int(who)], @ids[at], to.name).status() == expected
}

fn ApprovalComparison.set_role(edit self, who: Staffer, role: Str) {
  if who is :olga or @roles[Int(who)] == "removed" { return }
  if role == "removed" {
    @site.remove(who.name)
  } else {
    expect set_role(@site.olga, @site.person_path(who.name), Role.from_name(role)).status() == 200
  }

  @roles[Int(who)] = role
  for edit request in @requests {
    if role != "senior" { request.lose_senior(who.name) }
    if role == "removed" and request.holder == who.name { request.end() }
  }
}

fn ApprovalComparison.apply(edit self, event: Event) {
  match event {
    :deny(who, at) => @decide(who, at, approves: false)
    :close(at) => {
      expect @site.olga.post("/elevations/{@ids[at]}/close", "").status() == 200
      @requests[at].end()
    }
    :hand_over(who, at, to) => @hand_over(who, at, to)
    :demote(who) => @set_role(who, "administrator")
    :promote(who) => @set_role(who, "senior")
    :remove(who) => @set_role(who, "removed")
    :withdraw => {
      expect @site.olga.post("/runbooks/{@site.runbook}/withdraw", "").status() == 200
      @is_withdrawn = true
    }
    :wait => {
      wait(45s)  // No multiple of this is near a deadline.
      for edit request in @requests { request.wait(45s) }
    }
    :lose_power => {
      power_loss()
      start([])
    }
  }
}

fn ApprovalComparison.check_views(self) {
  pending = pending_ids(@site.olga)
  for at, request in @requests {
    shown = @site.shown(@ids[at])
    expect shown.text_at("status") == request.status and approvers(shown) == request.approvers
    expect shown.text_at("holder") == request.holder
    expect pending.has(@ids[at]) == (request.status == "pending")
    expect @site.refusal(@ids[at], "a", "/bin/wipe", request.holder) == match request.status {
      "open" => "not_available"
      "pending" => "not_approved"
      else => "ended"
    }
  }
}

// Every round has an approval, since few elevations would open otherwise.
test "the server approves just what a plain model does" (
  needed: Needed,
  rounds: [(Staffer, Asker, Event); 8],
) with scenarios {
  set_time_limit(5m)
  with_server(() => {
    var both = ApprovalComparison(needed)
    for (who, at, event) in rounds {
      both.decide(who, at, approves: true)
      both.apply(event)
      both.check_views()
    }
  })
}

// ## What others can learn

test "another administrator or host can't tell that an elevation was opened" with scenarios {
  set_time_limit(5m)
  two_worlds.run(with_server, worlds => {
    site = set_up()
    opened = worlds.secretly(
      owner: site.ann,
      outsiders: [site.bo, site.agents["b"], anonymous()],
      () => site.ann.post("/elevations", opening(site.runbook, ["a"], web_log)),
    )
    site.pry_into(opened.text_at("id"))
    _ = site.open(["a", "b"], by: site.bo)
    worlds.also_get(["/elevations?limit=1"])
  })
}

test "sharing a runbook's limit doesn't show another's values or outcomes" with scenarios {
  set_time_limit(5m)
  two_worlds.run(with_server, worlds => {
    site = set_up()
    _ = site.open(["a", "b"], by: site.bo)
    opened = worlds.secretly_either(
      owner: site.ann,
      outsiders: [site.bo, site.agents["b"], anonymous()],
      () => site.open_and_stop("web", exit_code: 0),
      () => site.open_and_stop("db", exit_code: 1),
    )
    site.pry_into(opened.text_at("id"))
  })
}

test "a halt doesn't show whose elevation or which host failed" with scenarios {
  set_time_limit(5m)
  two_worlds.run(with_server, worlds => {
    var site = set_up()
    site.runbook = site.publish(stop_and_wipe)
    bos = site.open(["a", "b", "c"], site.runbook, by: site.bo)
    (anns, olgas) = (site.open(["a"], site.runbook), site.open(["c"], site.runbook, by: site.olga))
    _ = worlds.secretly_either(
      owner: site.olga,
      outsiders: [site.bo, site.agents["b"], anonymous()],
      () => site.report("a", site.ask(anns, "a", "/bin/stop"), 1),
      () => site.report("c", site.ask(olgas, "c", "/bin/stop", "olga"), 1),
    )
    expect site.refusal(bos, "b", "/bin/stop", "bo") == "halted"
    site.pry_into(anns)
  })
}

test "another administrator can't tell whether an elevation was approved or denied" with scenarios {
  set_time_limit(5m)
  two_worlds.run(with_server, worlds => {
    site = set_up_needing(1)
    id = site.open(["a"])
    _ = site.open(["a"], by: site.bo)
    _ = worlds.secretly_either(
      owner: site.olga,
      outsiders: [site.bo, site.agents["b"], anonymous()],
      () => approve(site.olga, id),
      () => deny(site.olga, id),
    )
    site.pry_into(id)
    worlds.also_get(["/elevations?status=pending&limit=1"])
  })
}

test "a former holder can't tell that an elevation was handed on" with scenarios {
  set_time_limit(5m)
  two_worlds.run(with_server, worlds => {
    site = set_up()
    id = site.open(["a"], by: site.bo)
    expect hand_over(site.bo, id, "ann").status() == 200
    _ = worlds.secretly(
      owner: site.olga,
      outsiders: [site.bo, site.agents["b"], anonymous()],
      () => hand_over(site.olga, id, "olga"),
    )
    site.pry_into(id)
  })
}

// The writes that two_worlds can't make up for Bo and for host b.
fn Site.pry_into(self, id: Str) {
  for command in [stop, move, restart] { _ = @ask(id, "b", command) }
  for verb in ["finish", "abort", "release"] { _ = @bo.post("/elevations/{id}/hosts/a/{verb}", "") }
  for verb in ["withdraw", "resume"] { _ = @bo.post("/runbooks/{@runbook}/{verb}", "") }
  _ = @bo.delete("/hosts/a")
  _ = approve(@bo, id)
  _ = deny(@bo, id)
  _ = hand_over(@bo, id, "bo")
  _ = @bo.delete(@person_path("ann"))
  _ = @bo.post("/password", "password=wrong+words&new_password=other+words", :form)
}

fn Site.open_and_stop(self, unit: Str, exit_code: Int) -> Reply {
  opened = @ann.post("/elevations", opening(@runbook, ["a"], web_log).replace("web", unit))
  @run(opened.text_at("id"), "a", ["/bin/stop {unit}"], exit_code)
  opened
}

// ## Every route, as every caller

// A customer is one administrator, with a host in each state that a route can act on.
fn set_up_customer(name: Str) -> Customer {
  olga = log_in("olga")
  (holder, spare) = (add_person(olga, name), add_person(olga, "{name}-spare"))
  _ = spare.post("/password", "password={name}-spare+password&new_password=other+words", :form)
  leaver = log_in(name)

  (a, b, c) = ("{name}-a", "{name}-b", "{name}-c")
  agents: Map<Text, TestClient> = Map.of([a, b, c], host => (host, add_agent(olga, host)))
  runbook = olga.post("/runbooks", rotate_log).text_at("id")
  site = Site { olga, ann: holder, bo: spare, agents, runbook }
  _ = set_role(olga, site.person_path("{name}-spare"), :senior)
  id = site.open([a, b, c])
  for command in [stop, move, restart, status] {
    _ = site.report(a, site.ask(id, a, command, name), 0)
  }

  _ = holder.post("/elevations/{id}/hosts/{a}/finish", "")
  _ = site.report(b, site.ask(id, b, stop, name), 0)
  _ = holder.post("/elevations/{id}/hosts/{b}/abort", "")
  _ = site.report(c, site.ask(id, c, stop, name), 1)
  site.resume(runbook)
  _ = site.ask(id, c, restart, name)
  _ = hand_over(holder, id, "{name}-spare")
  _ = hand_over(olga, id, name)

  risky = stop_unit.replace(`"steps"`, `"approvals_needed": 2, "steps"`)
  request = opening(olga.post("/runbooks", risky).text_at("id"), [a], nginx, "disk full")
  _ = approve(olga, holder.post("/elevations", request).text_at("id"))
  _ = deny(olga, holder.post("/elevations", request).text_at("id"))
  _ = pending_ids(holder)

  Customer {
    people: [holder] + [c, b, a].map(host => copy agents[host]),
    staff: [olga],
    staff_only: [
      "/people/*",
      "POST DELETE /hosts/*",
      "POST /runbooks/*",
      "GET /runbooks/:id/partway",
      "POST /elevations/:id/hosts/:host/release",
      "POST /elevations/:id/approve",
      "POST /elevations/:id/deny",
    ],
    leavers: [(leaver, leaver.new_request("POST", "/logout", ""))],
  }
}

test "no route shows or changes another administrator's elevation" with scenarios {
  set_time_limit(10m)

  // Everyone may read every runbook and host, and open an elevation for them. An invitation works
  // for whoever has its code, even if they have logged out. An elevation may be handed to anyone.
  access_test.run(with_server, set_up_customer, [
    :shared("GET /runbooks/*"),
    :shared("GET /hosts"),
    :shared("POST /elevations"),
    :outlives_removal("POST /join"),
    :shared_input("POST /join", "code"),
    :shared_input("POST /elevations/:id/handover", "to"),
  ])
}

test "no sequence of requests breaks a rule" (seed: request_search.Seed) with scenarios {
  set_time_limit(10m)
  request_search.run(with_server, seed, set_up_customer)
}
