// Runs the real server on a simulated network, disk and clock. The tests that do so are in scenes/,
// with a file for each subject.
import server/access_test { Customer }
import server/request_search
import server/scenarios { Reply, TestClient, anonymous, power_loss, start, wait }
import server/two_worlds
import ./model
import ./scenes/helpers {
  Site, add_agent, add_person, approve, approvers, deny, hand_over, log_in, move, move_back, nginx,
  opening, pending_ids, restart, rotate_log, set_role, set_up, set_up_needing, status, stop,
  stop_and_wipe, stop_unit, web_log,
}

pub fn with_server(scene: fn()) { with_first_owner("olga", scene) }

pub fn with_first_owner(name: Str, scene: fn()) {
  scenarios.run(main, settings: ["OWNER_NAME={name}", "OWNER_PASSWORD={name} password"], scene)
}

// The scene starts the server itself, with no first owner.
pub fn with_stopped_server(scene: fn()) { scenarios.run(main, autostart: false, scene) }

// ## The server against a model

// There are two elevations for the same three hosts, and a seat is one host in one of them.
type Seat = Int where 0 <= it < 6
type CommandIndex = Int where 0 <= it < 5
type Streak = Int where 1 <= it <= 5
type MaxFailures = Int where 1 <= it <= 6  // A seat fails once at most, so six stops none of them.

type Action =
  | succeed(Seat, Streak)
  | fail_next(Seat)
  | ask_for(Seat, CommandIndex)
  | begin_next(Seat)
  | report(Seat, Bool)
  | finish(Seat)
  | abort(Seat)
  | release(Seat)
  | resume
  | hand_over(Seat)

type Comparison {
  site: Site,
  ids: List<Text>,
  seats: List<model.Host>,
  grants: Map<Int, Reply> = Map(),
  is_open: [Bool; 2] = [true, true],
  holders: List<Text> = ["ann", "ann"],
  is_withdrawn: Bool = false,
  max_failures: Int,
  failures: Int = 0,
}

fn Comparison.new(take site: Site, max_failures: Int) -> Comparison {
  limited = rotate_log.replace(`"steps"`, "\"max_failures\": {max_failures}, \"steps\"")
  site.runbook = site.olga.post("/runbooks", limited).text_at("id")
  steps: List<model.Right> = [
    model.Right { command: stop, runs_left: 1, undo: restart, undo_runs: 2 },
    model.Right { command: move, runs_left: 1, undo: move_back },
    model.Right { command: restart, runs_left: 1 },
    model.Right { command: status, runs_left: 2 },
  ]

  ids = List.filled_by(2, _ => site.open(["a", "b", "c"]))
  Comparison { site, ids, seats: List.filled(6, model.Host(steps)), max_failures }
}

fn host_at(seat: Seat) -> Str { ["a", "b", "c"][seat % 3] }

fn colleague_of(name: Str) -> Text {
  if name == "ann" { "bo" } else { "ann" }
}

fn Comparison.is_halted(self) -> Bool { @failures >= @max_failures }

fn Comparison.rights(self, seat: Seat) -> List<Text> {
  has_room = @seats.count(host => host.is_partway()) < 2 and not @seats[(seat + 3) % 6].is_partway()
  may_go_on = @seats[seat].has_begun or (has_room and not @is_withdrawn and not @is_halted())
  if @is_open[seat / 3] and may_go_on { @seats[seat].commands() } else { [] }
}

fn Comparison.ask(edit self, seat: Seat, command: Str) {
  is_allowed = @rights(seat).has(command)
  holder = @holders[seat / 3]
  expect @site.refusal(@ids[seat / 3], host_at(seat), command, colleague_of(holder))
    == "no_elevation"
  reply = @site.ask(@ids[seat / 3], host_at(seat), command, holder)
  expect reply.status() == if is_allowed { 201 } else { 403 }
  if is_allowed {
    expect reply.text_at("user") == holder
    @seats[seat].begin(command)
    @grants[seat] = reply
  }
}

fn Comparison.begin_next(edit self, seat: Seat) {
  if @seats[seat].commands().first() is some(command) { @ask(seat, command) }
}

fn Comparison.report(edit self, seat: Seat, has_succeeded: Bool) {
  allowed = @grants.swap_remove(seat) else return
  reported = @site.report(host_at(seat), allowed, if has_succeeded { 0 } else { 1 })
  expect reported.status() == 200 and reported.text_at("user") == allowed.text_at("user")
  if not has_succeeded and not @seats[seat].has_failed { @failures += 1 }
  @seats[seat].end(has_succeeded)
}

fn Comparison.post(self, seat: Seat, verb: Str, is_accepted: Bool) {
  reply = @site.olga.post("/elevations/{@ids[seat / 3]}/hosts/{host_at(seat)}/{verb}", "")
  expect reply.status() == if is_accepted { 200 } else { 409 }
}

fn Comparison.act(edit self, action: Action) {
  match action {
    :succeed(seat, streak) => for _ in 0..streak {
      @begin_next(seat)
      @report(seat, true)
    }
    :fail_next(seat) => {
      @begin_next(seat)
      @report(seat, false)
    }
    :ask_for(seat, at) => @ask(seat, [stop, move, move_back, restart, status][at])
    :begin_next(seat) => @begin_next(seat)
    :report(seat, has_succeeded) => @report(seat, has_succeeded)
    :finish(seat) => {
      is_accepted = @seats[seat].finish()
      @post(seat, "finish", is_accepted)
    }
    :abort(seat) => {
      is_accepted = @is_open[seat / 3] and @seats[seat].abort()
      @post(seat, "abort", is_accepted)
    }
    :release(seat) => {
      is_accepted = @seats[seat].release()
      @post(seat, "release", is_accepted)
    }
    :resume => {
      @site.resume(@site.runbook)
      @failures = 0
    }
    :hand_over(seat) => {
      next = colleague_of(@holders[seat / 3])
      reply = hand_over(@site.olga, @ids[seat / 3], next)
      expect reply.status() == if @is_open[seat / 3] { 200 } else { 409 }
      if @is_open[seat / 3] { @holders[seat / 3] = next }
    }
  }
}

fn Comparison.check_views(self) {
  partway = @site.olga.get("/runbooks/{@site.runbook}/partway")
  expect partway.int_at("items.size") == @seats.count(host => host.is_partway())
  expect @site.is_halted(@site.runbook) == @is_halted()

  views = @ids.map(id => @site.olga.get("/elevations/{id}"))
  for seat in 0..6 {
    (view, path) = (views[seat / 3], "hosts.{seat % 3}.available")
    shown = List.filled_by(view.int_at("{path}.size"), at => view.text_at("{path}.{at}.command"))
    expect shown == @rights(seat)
  }
}

test "the server allows just what a plain model does" (
  actions: List<Action>,
  max_failures: MaxFailures,
) with scenarios {
  set_time_limit(5m)
  with_server(() => {
    var both = Comparison(set_up(), max_failures)
    for action in actions { both.act(action) }
    both.check_views()
  })
}

// These aren't actions, since most runs would then end their rights before they had got far.
type Interruption = close | withdraw | expire | lose_power

fn Comparison.interrupt(edit self, interruption: Interruption) {
  match interruption {
    :close => {
      expect @site.olga.post("/elevations/{@ids[0]}/close", "").status() == 200
      @is_open[0] = false
    }
    :withdraw => {
      expect @site.olga.post("/runbooks/{@site.runbook}/withdraw", "").status() == 200
      @is_withdrawn = true
    }
    :expire => {
      wait(1h)
      @is_open = [false, false]
    }
    :lose_power => {
      power_loss()
      start([])
    }
  }
}

test "the server still agrees with the model after an interruption" (
  earlier: List<Action>,
  interruption: Interruption,
  later: List<Action>,
  max_failures: MaxFailures,
) with scenarios {
  set_time_limit(5m)
  with_server(() => {
    var both = Comparison(set_up(), max_failures)
    for action in earlier { both.act(action) }
    both.interrupt(interruption)
    both.check_views()
    for action in later { both.act(action) }
    both.check_views()
  })
}

type Staffer = olga | sam | sue | sid
type Asker = Int where 0 <= it < 2  // Ann opens the first elevation, and Sam the second.
type Needed = Int where 1 <= it <= 3

type Event =
  | deny(Staffer, Asker)
  | close(Asker)
  | hand_over(sender: Staffer, at: Asker, to: Staffer)
  | demote(Staffer)
  | promote(Staffer)
  | remove(Staffer)
  | withdraw
  | wait
  | lose_power

type ApprovalComparison {
  site: Site,
  clients: List<TestClient>,  // by Staffer
  roles: List<Text> = ["owner", "senior", "senior", "senior"],
  ids: List<Text>,
  requests: List<model.Request>,
  is_withdrawn: Bool = false,
}

fn ApprovalComparison.new(needed: Needed) -> ApprovalComparison {
  site = set_up_needing(needed, max_wait_minutes: 2)
  clients = [site.olga] + ["sam", "sue", "sid"].map(name => add_person(site.olga, name, :senior))
  ids = [site.ann, clients[1]].map(person => site.open(["a"], by: person, minutes: 1))
  requests = ["ann", "sam"].map(holder => model.Request { holder, needed })
  ApprovalComparison { site, clients, ids, requests }
}

fn ApprovalComparison.decide(edit self, who: Staffer, at: Asker, approves: Bool) {
  client = @clients[Int(who)]
  reply = if approves { approve(client, @ids[at]) } else { deny(client, @ids[at]) }
  expected = match @roles[Int(who)] {
    "removed" => 401
    "administrator" => 403
    else => @requests[at].decide(who.name, approves, @is_withdrawn)
  }

  expect reply.status() == expected
}

fn ApprovalComparison.hand_over(edit self, who: Staffer, at: Asker, to: Staffer) {
  expected = match (@roles[Int(who)], @roles[Int(to)]) {
    ("removed", _) => 401
    ("administrator", _) if @requests[at].holder != who.name => 404
    (_, "removed") => 400
    else => @requests[at].hand_over(to.name)
  }

  expect hand_over(@clients[Int(who)], @ids[at], to.name).status() == expected
}

fn ApprovalComparison.set_role(edit self, who: Staffer, role: Str) {
  if who is :olga or @roles[Int(who)] == "removed" { return }
  if role == "removed" {
    @site.remove(who.name)
  } else {
    expect set_role(@site.olga, @site.person_path(who.name), Role.from_name(role)).status() == 200
  }

  @roles[Int(who)] = role
  for edit request in @requests {
    if role != "senior" { request.lose_senior(who.name) }
    if role == "removed" and request.holder == who.name { request.end() }
  }
}

fn ApprovalComparison.apply(edit self, event: Event) {
  match event {
    :deny(who, at) => @decide(who, at, approves: false)
    :close(at) => {
      expect @site.olga.post("/elevations/{@ids[at]}/close", "").status() == 200
      @requests[at].end()
    }
    :hand_over(who, at, to) => @hand_over(who, at, to)
    :demote(who) => @set_role(who, "administrator")
    :promote(who) => @set_role(who, "senior")
    :remove(who) => @set_role(who, "removed")
    :withdraw => {
      expect @site.olga.post("/runbooks/{@site.runbook}/withdraw", "").status() == 200
      @is_withdrawn = true
    }
    :wait => {
      wait(45s)  // No multiple of this is near a deadline.
      for edit request in @requests { request.wait(45s) }
    }
    :lose_power => {
      power_loss()
      start([])
    }
  }
}

fn ApprovalComparison.check_views(self) {
  pending = pending_ids(@site.olga)
  for at, request in @requests {
    shown = @site.shown(@ids[at])
    expect shown.text_at("status") == request.status and approvers(shown) == request.approvers
    expect shown.text_at("holder") == request.holder
    expect pending.has(@ids[at]) == (request.status == "pending")
    expect @site.refusal(@ids[at], "a", "/bin/wipe", request.holder) == match request.status {
      "open" => "not_available"
      "pending" => "not_approved"
      else => "ended"
    }
  }
}

// Every round has an approval, since few elevations would open otherwise.
test "the server approves just what a plain model does" (
  needed: Needed,
  rounds: [(Staffer, Asker, Event); 8],
) with scenarios {
  set_time_limit(5m)
  with_server(() => {
    var both = ApprovalComparison(needed)
    for (who, at, event) in rounds {
      both.decide(who, at, approves: true)
      both.apply(event)
      both.check_views()
    }
  })
}

// ## What others can learn

test "another administrator or host can't tell that an elevation was opened" with scenarios {
  set_time_limit(5m)
  two_worlds.run(with_server, worlds => {
    site = set_up()
    opened = worlds.secretly(
      owner: site.ann,
      outsiders: [site.bo, site.agents["b"], anonymous()],
      () => site.ann.post("/elevations", opening(site.runbook, ["a"], web_log)),
    )
    site.pry_into(opened.text_at("id"))
    _ = site.open(["a", "b"], by: site.bo)
    worlds.also_get(["/elevations?limit=1"])
  })
}

test "sharing a runbook's limit doesn't show another's values or outcomes" with scenarios {
  set_time_limit(5m)
  two_worlds.run(with_server, worlds => {
    site = set_up()
    _ = site.open(["a", "b"], by: site.bo)
    opened = worlds.secretly_either(
      owner: site.ann,
      outsiders: [site.bo, site.agents["b"], anonymous()],
      () => site.open_and_stop("web", exit_code: 0),
      () => site.open_and_stop("db", exit_code: 1),
    )
    site.pry_into(opened.text_at("id"))
  })
}

test "a halt doesn't show whose elevation or which host failed" with scenarios {
  set_time_limit(5m)
  two_worlds.run(with_server, worlds => {
    var site = set_up()
    site.runbook = site.publish(stop_and_wipe)
    bos = site.open(["a", "b", "c"], site.runbook, by: site.bo)
    (anns, olgas) = (site.open(["a"], site.runbook), site.open(["c"], site.runbook, by: site.olga))
    _ = worlds.secretly_either(
      owner: site.olga,
      outsiders: [site.bo, site.agents["b"], anonymous()],
      () => site.report("a", site.ask(anns, "a", "/bin/stop"), 1),
      () => site.report("c", site.ask(olgas, "c", "/bin/stop", "olga"), 1),
    )
    expect site.refusal(bos, "b", "/bin/stop", "bo") == "halted"
    site.pry_into(anns)
  })
}

test "another administrator can't tell whether an elevation was approved or denied" with scenarios {
  set_time_limit(5m)
  two_worlds.run(with_server, worlds => {
    site = set_up_needing(1)
    id = site.open(["a"])
    _ = site.open(["a"], by: site.bo)
    _ = worlds.secretly_either(
      owner: site.olga,
      outsiders: [site.bo, site.agents["b"], anonymous()],
      () => approve(site.olga, id),
      () => deny(site.olga, id),
    )
    site.pry_into(id)
    worlds.also_get(["/elevations?status=pending&limit=1"])
  })
}

test "a former holder can't tell that an elevation was handed on" with scenarios {
  set_time_limit(5m)
  two_worlds.run(with_server, worlds => {
    site = set_up()
    id = site.open(["a"], by: site.bo)
    expect hand_over(site.bo, id, "ann").status() == 200
    _ = worlds.secretly(
      owner: site.olga,
      outsiders: [site.bo, site.agents["b"], anonymous()],
      () => hand_over(site.olga, id, "olga"),
    )
    site.pry_into(id)
  })
}

// The writes that two_worlds can't make up for Bo and for host b.
fn Site.pry_into(self, id: Str) {
  for command in [stop, move, restart] { _ = @ask(id, "b", command) }
  for verb in ["finish", "abort", "release"] { _ = @bo.post("/elevations/{id}/hosts/a/{verb}", "") }
  for verb in ["withdraw", "resume"] { _ = @bo.post("/runbooks/{@runbook}/{verb}", "") }
  _ = @bo.delete("/hosts/a")
  _ = approve(@bo, id)
  _ = deny(@bo, id)
  _ = hand_over(@bo, id, "bo")
  _ = @bo.delete(@person_path("ann"))
  _ = @bo.post("/password", "password=wrong+words&new_password=other+words", :form)
}

fn Site.open_and_stop(self, unit: Str, exit_code: Int) -> Reply {
  opened = @ann.post("/elevations", opening(@runbook, ["a"], web_log).replace("web", unit))
  @run(opened.text_at("id"), "a", ["/bin/stop {unit}"], exit_code)
  opened
}

// ## Every route, as every caller

// A customer is one administrator, with a host in each state that a route can act on.
fn set_up_customer(name: Str) -> Customer {
  olga = log_in("olga")
  (holder, spare) = (add_person(olga, name), add_person(olga, "{name}-spare"))
  _ = spare.post("/password", "password={name}-spare+password&new_password=other+words", :form)
  leaver = log_in(name)

  (a, b, c) = ("{name}-a", "{name}-b", "{name}-c")
  agents: Map<Text, TestClient> = Map.of([a, b, c], host => (host, add_agent(olga, host)))
  runbook = olga.post("/runbooks", rotate_log).text_at("id")
  site = Site { olga, ann: holder, bo: spare, agents, runbook }
  _ = set_role(olga, site.person_path("{name}-spare"), :senior)
  id = site.open([a, b, c])
  for command in [stop, move, restart, status] {
    _ = site.report(a, site.ask(id, a, command, name), 0)
  }

  _ = holder.post("/elevations/{id}/hosts/{a}/finish", "")
  _ = site.report(b, site.ask(id, b, stop, name), 0)
  _ = holder.post("/elevations/{id}/hosts/{b}/abort", "")
  _ = site.report(c, site.ask(id, c, stop, name), 1)
  site.resume(runbook)
  _ = site.ask(id, c, restart, name)
  _ = hand_over(holder, id, "{name}-spare")
  _ = hand_over(olga, id, name)

  risky = stop_unit.replace(`"steps"`, `"approvals_needed": 2, "steps"`)
  request = opening(olga.post("/runbooks", risky).text_at("id"), [a], nginx, "disk full")
  _ = approve(olga, holder.post("/elevations", request).text_at("id"))
  _ = deny(olga, holder.post("/elevations", request).text_at("id"))
  _ = pending_ids(holder)

  Customer {
    people: [holder] + [c, b, a].map(host => copy agents[host]),
    staff: [olga],
    staff_only: [
      "/people/*",
      "POST DELETE /hosts/*",
      "POST /runbooks/*",
      "GET /runbooks/:id/partway",
      "POST /elevations/:id/hosts/:host/release",
      "POST /elevations/:id/approve",
      "POST /elevations/:id/deny",
    ],
    leavers: [(leaver, leaver.new_request("POST", "/logout", ""))],
  }
}

test "no route shows or changes another administrator's elevation" with scenarios {
  set_time_limit(10m)

  // Everyone may read every runbook and host, and open an elevation for them. An invitation works
  // for whoever has its code, even if they have logged out. An elevation may be handed to anyone.
  access_test.run(with_server, set_up_customer, [
    :shared("GET /runbooks/*"),
    :shared("GET /hosts"),
    :shared("POST /elevations"),
    :outlives_removal("POST /join"),
    :shared_input("POST /join", "code"),
    :shared_input("POST /elevations/:id/handover", "to"),
  ])
}

test "no sequence of requests breaks a rule" (seed: request_search.Seed) with scenarios {
  set_time_limit(10m)
  request_search.run(with_server, seed, set_up_customer)
}
