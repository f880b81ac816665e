// These tests run the real server on a simulated network, disk and clock.
import json
import server/scenarios { Reply, TestClient, anonymous, as_user, kill, start, wait }

fn with_server(scene: fn()) {
  scenarios.run(main, settings: ["OWNER_NAME=olga", "OWNER_PASSWORD=olga password"], scene)
}

fn log_in(name: Str) -> TestClient {
  as_user(name)
    .with_login(anonymous().post("/login", "name={name}&password={name}+password", :form))
}

fn enroll(senior: TestClient, host: Str) -> Reply {
  senior.post("/hosts", json.object().put("name", host).finish())
}

// Returns the new administrator's id and their client.
fn add_person(senior: TestClient, name: Str) -> (Text, TestClient) {
  invited = senior.post("/people", json.object().put("name", name).finish())
  form = "code={invited.text_at("code")}&password={name}+password"
  expect anonymous().post("/join", form, :form).status() == 204
  (invited.text_at("id"), log_in(name))
}

// ## People

test "an invitation works once, and only senior staff make one" with scenarios {
  with_server(() => {
    code = log_in("olga").post("/people", `{"name":"ann"}`).text_at("code")
    expect anonymous().post("/join", "code=guess&password=ann+password", :form).status() == 403
    expect anonymous().post("/join", "code={code}&password=ann+password", :form).status() == 204
    expect anonymous().post("/join", "code={code}&password=other+words", :form).status() == 403
    expect log_in("ann").post("/people", `{"name":"bo"}`).status() == 403

    people = log_in("olga").get("/people")
    expect people.int_at("items.size") == 2 and people.text_at("items.1.role") == "administrator"
  })
}

test "senior staff manage only the people below them" with scenarios {
  with_server(() => {
    olga = log_in("olga")
    ((sam_id, sam), (ann_id, ann)) = (add_person(olga, "sam"), add_person(olga, "ann"))
    expect sam.put("/people/{sam_id}/role", `{"role":"senior"}`).status() == 403
    expect enroll(sam, "web-1").status() == 403

    expect olga.put("/people/{sam_id}/role", `{"role":"senior"}`).text_at("role") == "senior"
    expect enroll(sam, "web-1").status() == 201
    expect sam.put("/people/{ann_id}/role", `{"role":"owner"}`).status() == 403
    expect sam.delete("/people/{olga.get("/people").text_at("items.0.id")}").status() == 403
    expect sam.delete("/people/{ann_id}").status() == 204
    expect ann.post("/logout", "").status() == 401
  })
}

test "a new password ends the old sessions" with scenarios {
  with_server(() => {
    (olga, stolen) = (log_in("olga"), log_in("olga"))
    changed = olga.post("/password", `{"password":"olga password","new_password":"other words"}`)
    expect as_user("olga").with_login(changed).get("/people").status() == 200
    expect stolen.get("/people").status() == 401
  })
}

// ## Hosts

test "a host is enrolled once, under one spelling, and survives a crash" with scenarios {
  with_server(() => {
    olga = log_in("olga")
    expect enroll(anonymous(), "web-1").status() == 401
    expect enroll(olga, "web-1").text_at("key").starts_with("key_")
    for name in ["WEB-1", "web-1.", "", "-web", "web 1"] {
      expect enroll(olga, name).status() == 400
    }

    kill()
    start([])
    expect enroll(olga, "web-1").status() == 409
  })
}

test "an old session needs the password to enroll a host" with scenarios {
  with_server(() => {
    olga = log_in("olga")
    wait(1h)
    expect enroll(olga, "web-1").status() == 403
    expect olga.post("/hosts", `{"name":"web-1","password":"olga password"}`).status() == 201
  })
}

// ## Runbooks

const rotate_log: Str = `
  {
    "title": "Rotate a full log",
    "blanks": {"unit": {"type": "name"}, "log": {"type": "path", "under": "/var/log"}},
    "steps": [
      {"command": "/bin/stop {unit}", "undo": {"command": "/bin/start {unit}", "max_runs": 2}},
      {"command": "/bin/mv {log} {log}.old", "undo": {"command": "/bin/mv {log}.old {log}"}},
      {"command": "/bin/start {unit}"},
      {"command": "/bin/status {unit}", "max_runs": 2}
    ],
    "max_hosts_at_once": 2
  }
  `

test "senior staff write and withdraw runbooks, and everyone reads them" with scenarios {
  with_server(() => {
    olga = log_in("olga")
    (_, ann) = add_person(olga, "ann")
    expect ann.post("/runbooks", rotate_log).status() == 403
    path = "/runbooks/{olga.post("/runbooks", rotate_log).text_at("id")}"
    expect ann.get(path).text_at("steps.0.undo.command") == `/bin/start {unit}`
    expect ann.get("/runbooks").text_at("items.0.author") == "olga"
    expect anonymous().get(path).status() == 401

    expect ann.post("{path}/withdraw", "").status() == 403
    expect olga.post("{path}/withdraw", "").status() == 200
    expect ann.get(path).json_at("is_withdrawn") == "true"
  })
}

test "a runbook that's wrong is refused, with the field at fault" with scenarios {
  with_server(() => {
    olga = log_in("olga")
    for (right, wrong, field) in [
      (`/bin/stop {unit}`, `/bin/stop {unit}; /bin/id`, "steps[0].command"),
      (`"max_hosts_at_once": 2`, `"max_hosts_at_once": 0`, "max_hosts_at_once"),
      (`"max_runs": 2}}`, `"max_runs": 0}}`, "steps[0].undo.max_runs"),
      (`"undo"`, `"undoo"`, "steps[0].undoo"),
    ] {
      refused = olga.post("/runbooks", rotate_log.replace(right, wrong))
      expect refused.status() == 400 and refused.text_at("field") == field
    }

    expect olga.get("/runbooks").int_at("items.size") == 0
  })
}

// ## Elevations

// Olga is the owner, Ann and Bo are administrators, and there are hosts a, b and c.
type Site { olga: TestClient, ann: TestClient, bo: TestClient, runbook: Text }

fn set_up() -> Site {
  olga = log_in("olga")
  for host in ["a", "b", "c"] { _ = enroll(olga, host) }
  runbook = olga.post("/runbooks", rotate_log).text_at("id")
  Site { olga, ann: add_person(olga, "ann").1, bo: add_person(olga, "bo").1, runbook }
}

fn opening(runbook: Str, hosts: [Str]) -> Text {
  values = json.object().put("unit", "web").put("log", "/var/log/web")
  json.object().put("runbook", runbook).put("hosts", hosts).object("values", values).finish()
}

// Opens an elevation of Ann's, and returns its id.
fn Site.open(self, hosts: [Str]) -> Text {
  @ann.post("/elevations", opening(@runbook, hosts)).text_at("id")
}

test "an elevation shows its first command to its holder and senior staff" with scenarios {
  with_server(() => {
    site = set_up()
    path = "/elevations/{site.open(["a", "b"])}"
    for person in [site.ann, site.olga] {
      expect person.get(path).text_at("hosts.1.available.0.command") == "/bin/stop web"
      expect person.get("/elevations").text_at("items.0.holder") == "ann"
    }

    expect site.bo.get(path).status() == 404
    expect site.bo.get("/elevations").int_at("items.size") == 0
  })
}

test "an elevation needs enrolled hosts, well-typed values and a current runbook" with scenarios {
  with_server(() => {
    site = set_up()
    body = opening(site.runbook, ["a"])
    for (right, wrong, field) in [
      (`["a"]`, `["a","d"]`, "hosts"),
      (`["a"]`, `["a","a"]`, "hosts"),
      (`["a"]`, `[]`, "hosts"),
      (`"web"`, `"--all"`, "values.unit"),
      (`/var/log/web`, `/var/log/../../etc/shadow`, "values.log"),
      (`"unit":"web",`, "", "values.unit"),
      (`"unit"`, `"extra":"x","unit"`, "values.extra"),
      (`"hosts"`, `"minutes":61,"hosts"`, "minutes"),
      (`"runbook":"`, `"runbook":"x`, "runbook"),
    ] {
      refused = site.ann.post("/elevations", body.replace(right, wrong))
      expect refused.status() == 400 and refused.text_at("field") == field
    }

    _ = site.olga.post("/runbooks/{site.runbook}/withdraw", "")
    expect site.ann.post("/elevations", body).text_at("error") == "withdrawn"
    expect site.ann.get("/elevations").int_at("items.size") == 0
  })
}
