// What several files of scenes share. A helper that only one file needs is in that file.
import json
import server/scenarios { Reply, StoredRow, TestClient, anonymous, as_user }
import ../access { Role }
import ../blanks { Values }

// ## The site

// Olga is the owner, Ann and Bo are administrators, and there are hosts a, b and c.
pub data Site {
  olga: TestClient,
  ann: TestClient,
  bo: TestClient,
  agents: Map<Text, TestClient>,
  runbook: Text,
  values: Values = web_log,  // These two are what that runbook is opened with.
  reason: Text? = none,
}

pub fn set_up() -> Site {
  olga = log_in("olga")
  agents: Map<Text, TestClient> = Map.of(["a", "b", "c"], host => (host, add_agent(olga, host)))
  runbook = olga.post("/runbooks", rotate_log).text_at("id")
  Site { olga, ann: add_person(olga, "ann"), bo: add_person(olga, "bo"), agents, runbook }
}

pub fn set_up_needing(approvals: Int, max_wait_minutes: Int = 1_440) -> Site {
  site = set_up()
  terms = "\"approvals_needed\": {approvals}, \"max_wait_minutes\": {max_wait_minutes},"
  published = site.olga.post("/runbooks", stop_unit.replace(`"steps"`, terms + `"steps"`))
  expect published.int_at("approvals_needed") == approvals
  expect published.int_at("max_wait_minutes") == max_wait_minutes
  Site { ..site, runbook: published.text_at("id"), values: nginx, reason: "disk full" }
}

// ## People and hosts

pub fn log_in(name: Str) -> TestClient {
  as_user(name)
    .with_login(anonymous().post("/login", "name={name}&password={name}+password", :form))
}

pub fn with_token(name: Str, token: Str) -> TestClient {
  as_user(name).with_header("authorization", "Bearer {token}")
}

pub fn join(invited: Reply, name: Str) -> Reply {
  anonymous().post("/join", "code={invited.text_at("code")}&password={name}+password", :form)
}

// Invites someone, who joins and logs in.
pub fn add_person(senior: TestClient, name: Str, role: Role = :administrator) -> TestClient {
  invited = senior.post("/people", json.object().put("name", name).finish())
  expect join(invited, name).status() == 204
  person = log_in(name)
  if role is not :administrator {
    expect set_role(senior, "/people/{invited.text_at("id")}", role).status() == 200
  }

  person
}

// Gives the person at this path a role, or removes them if there's none.
pub fn set_role(sender: TestClient, path: Str, role: Role?) -> Reply {
  new = role else return sender.delete(path)
  sender.put("{path}/role", json.object().put("role", new.name).finish())
}

pub fn Site.person_path(self, name: Str) -> Text {
  people = @olga.get("/people")
  for at in 0..people.int_at("items.size") {
    if people.text_at("items.{at}.name") == name {
      return "/people/{people.text_at("items.{at}.id")}"
    }
  }

  panic("nobody has that name")
}

pub fn Site.remove(self, name: Str) { expect @olga.delete(@person_path(name)).status() == 204 }

pub fn enroll(senior: TestClient, host: Str) -> Reply {
  senior.post("/hosts", json.object().put("name", host).finish())
}

pub fn add_agent(senior: TestClient, host: Str) -> TestClient {
  as_user(host).with_login(enroll(senior, host), token_at: "key")
}

// ## Runbooks

pub const rotate_log: Str = `
  {
    "title": "Rotate a full log",
    "blanks": {"unit": {"type": "name"}, "log": {"type": "path", "under": "/var/log"}},
    "steps": [
      {"command": "/bin/stop {unit}", "undo": {"command": "/bin/start {unit}", "max_runs": 2}},
      {"command": "/bin/mv {log} {log}.old", "undo": {"command": "/bin/mv {log}.old {log}"}},
      {"command": "/bin/start {unit}"},
      {"command": "/bin/status {unit}", "max_runs": 2}
    ],
    "max_hosts_at_once": 2
  }
  `

pub const web_log: Values = Map.of_pairs([("unit", "web"), ("log", "/var/log/web")])

pub const stop: Str = "/bin/stop web"
pub const move: Str = "/bin/mv /var/log/web /var/log/web.old"
pub const move_back: Str = "/bin/mv /var/log/web.old /var/log/web"
pub const restart: Str = "/bin/start web"
pub const status: Str = "/bin/status web"

pub const stop_unit: Str = `
  {
    "title": "Stop and wipe",
    "blanks": {"unit": {"type": "name"}},
    "steps": [
      {"command": "/bin/stop {unit}", "undo": {"command": "/bin/start {unit}"}},
      {"command": "/bin/wipe"}
    ],
    "max_hosts_at_once": 1
  }
  `

pub const nginx: Values = Map.of_pairs([("unit", "nginx")])
pub const stop_nginx: Str = "/bin/stop nginx"

pub const stop_and_wipe: Str =
  `{"command":"/bin/stop","undo":{"command":"/bin/start"}},{"command":"/bin/wipe"}`

// A runbook with this one step, and the one blank `name`.
pub fn one_step(command: Str, undo: Str = "/bin/true") -> Text {
  step = json.object().put("command", command).object("undo", json.object().put("command", undo))
  `{"title":"Remove","blanks":{"name":{"type":"name"}},"max_hosts_at_once":1,"steps":[STEP]}`.replace(
    "STEP",
    step.finish(),
  )
}

// Publishes a runbook that has no blanks, and returns its id.
pub fn Site.publish(self, steps: Str, limits: Str = `"max_hosts_at_once":1`) -> Text {
  @olga.post("/runbooks", `{"title":"Repair","steps":[` + steps + "]," + limits + `}`).text_at("id")
}

pub fn Site.is_halted(self, runbook: Str) -> Bool {
  @bo.get("/runbooks/{runbook}").json_at("is_halted") == "true"
}

pub fn Site.resume(self, runbook: Str) {
  resumed = @olga.post("/runbooks/{runbook}/resume", "")
  expect resumed.status() == 200 and resumed.json_at("is_halted") == "false"
  expect resumed.text_at("id") == runbook
}

// ## Elevations

// The body of a POST /elevations.
pub fn opening(
  runbook: Str,
  hosts: [Str],
  values: Values = Map(),
  reason: Str? = none,
  minutes: Int? = none,
) -> Text {
  var body = json.object().put("runbook", runbook).put("hosts", hosts)
  if not values.is_empty() { body = body.put("values", values) }
  if reason is some(text) { body = body.put("reason", text) }
  if minutes is some(count) { body = body.put("minutes", count) }
  body.finish()
}

// Opens an elevation, and returns its id. By default it's Ann's, and of the site's runbook. A
// runbook that's given has to need no values and no reason.
pub fn Site.open(
  self,
  hosts: [Str],
  runbook: Str? = none,
  by: TestClient? = none,
  minutes: Int? = none,
) -> Text {
  body = match runbook {
    some(other) => opening(other, hosts, minutes: minutes)
    none => opening(@runbook, hosts, @values, @reason, minutes)
  }

  opened = (by else @ann).post("/elevations", body)
  expect opened.status() == 201
  opened.text_at("id")
}

pub fn Site.shown(self, id: Str) -> Reply { @olga.get("/elevations/{id}") }

pub fn Site.status_of(self, id: Str) -> Text { @shown(id).text_at("status") }

pub fn Site.stages(self, id: Str) -> List<Text> {
  shown = @olga.get("/elevations/{id}")
  List.filled_by(shown.int_at("hosts.size"), at => shown.text_at("hosts.{at}.stage"))
}

pub fn pending_ids(person: TestClient) -> List<Text> {
  ids_in(person.get("/elevations?status=pending"))
}

pub fn approve(person: TestClient, id: Str) -> Reply { person.post("/elevations/{id}/approve", "") }

pub fn deny(person: TestClient, id: Str, reason: Str = "wrong unit") -> Reply {
  person.post("/elevations/{id}/deny", json.object().put("reason", reason).finish())
}

pub fn approvers(shown: Reply) -> List<Text> {
  List.filled_by(shown.int_at("approvals.size"), at => shown.text_at("approvals.{at}.by"))
}

// Approving and denying are both refused in this way.
pub fn expect_no_say(person: TestClient, id: Str, http_status: Int, code: Str) {
  expect_refusal(approve(person, id), http_status, code)
  expect_refusal(deny(person, id), http_status, code)
}

pub fn hand_over(person: TestClient, id: Str, to: Str) -> Reply {
  person.post("/elevations/{id}/handover", json.object().put("to", to).finish())
}

// The reply shows an elevation that Ann opened, with this holder and status.
pub fn expect_held(reply: Reply, holder: Str, elevation_status: Str = "open") {
  expect reply.status() == 200 and reply.text_at("status") == elevation_status
  expect reply.text_at("holder") == holder and reply.text_at("opened_by") == "ann"
}

// ## Agents

pub fn asking(id: Str, command: Str, user: Str = "ann") -> Text {
  json.object().put("elevation", id).put("user", user).put("command", command).finish()
}

pub fn Site.ask(self, id: Str, host: Str, command: Str, user: Str = "ann") -> Reply {
  @agents[host].post("/agent/runs", asking(id, command, user))
}

pub fn Site.ask_with_key(
  self,
  id: Str,
  host: Str,
  command: Str,
  key: Str,
  user: Str = "ann",
) -> Reply {
  @agents[host].with_header("idempotency-key", key).post("/agent/runs", asking(id, command, user))
}

pub fn Site.refusal(self, id: Str, host: Str, command: Str, user: Str = "ann") -> Text {
  reply = @ask(id, host, command, user)
  expect reply.status() == 403
  reply.text_at("error")
}

pub fn Site.report(self, host: Str, allowed: Reply, exit_code: Int) -> Reply {
  body = json.object().put("exit_code", exit_code).finish()
  @agents[host].put("/agent/runs/{allowed.text_at("id")}/outcome", body)
}

// Runs commands that have to be allowed.
pub fn Site.run(self, id: Str, host: Str, commands: [Str], exit_code: Int = 0, user: Str = "ann") {
  for command in commands {
    allowed = @ask(id, host, command, user)
    expect allowed.status() == 201 and @report(host, allowed, exit_code).status() == 200
  }
}

// ## Replies and rows

pub fn expect_refusal(reply: Reply, http_status: Int, code: Str) {
  expect reply.status() == http_status and reply.text_at("error") == code
}

pub fn ids_in(page: Reply) -> List<Text> {
  List.filled_by(page.int_at("items.size"), at => page.text_at("items.{at}.id"))
}

pub fn count_changed(earlier: [StoredRow], later: [StoredRow]) -> Int {
  earlier.count(row => not later.has(row)) + later.count(row => not earlier.has(row))
}
