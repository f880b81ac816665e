// These tests run the real server on a simulated network, disk and clock.
import json
import server/scenarios { Reply, TestClient, anonymous, as_user, kill, start, wait }

fn with_server(scene: fn()) {
  scenarios.run(main, settings: ["OWNER_NAME=olga", "OWNER_PASSWORD=olga password"], scene)
}

fn log_in(name: Str) -> TestClient {
  as_user(name)
    .with_login(anonymous().post("/login", "name={name}&password={name}+password", :form))
}

fn enroll(senior: TestClient, host: Str) -> Reply {
  senior.post("/hosts", json.object().put("name", host).finish())
}

// ## Hosts

test "a host is enrolled once, under one spelling, and survives a crash" with scenarios {
  with_server(() => {
    olga = log_in("olga")
    expect enroll(anonymous(), "web-1").status() == 401
    expect enroll(olga, "web-1").text_at("key").starts_with("key_")
    for name in ["WEB-1", "web-1.", "", "-web", "web 1"] {
      expect enroll(olga, name).status() == 400
    }

    kill()
    start([])
    expect enroll(olga, "web-1").status() == 409
  })
}

test "an old session needs the password to enroll a host" with scenarios {
  with_server(() => {
    olga = log_in("olga")
    wait(1h)
    expect enroll(olga, "web-1").status() == 403
    expect olga.post("/hosts", `{"name":"web-1","password":"olga password"}`).status() == 201
  })
}
