// Enrolling a host, and replacing its key.
import server/scenarios { anonymous, kill, start, wait }
import ../main { with_server }
import ./helpers { add_agent, enroll, log_in, move, set_up, stop }

test "a host is enrolled once, under one spelling, and survives a crash" with scenarios {
  with_server(() => {
    olga = log_in("olga")
    expect enroll(anonymous(), "web-1").status() == 401
    expect enroll(olga, "web-1").text_at("key").starts_with("key_")
    for name in ["WEB-1", "web-1.", "", "-web", "web 1"] {
      expect enroll(olga, name).status() == 400
    }

    kill()
    start([])
    expect enroll(olga, "web-1").status() == 409
  })
}

test "an old session needs the password to enroll a host" with scenarios {
  with_server(() => {
    olga = log_in("olga")
    wait(1h)
    expect enroll(olga, "web-1").status() == 403
    expect olga.post("/hosts", `{"name":"web-1","password":"olga password"}`).status() == 201
  })
}

test "a host that's enrolled again has a new key, and the outcomes that it owed" with scenarios {
  with_server(() => {
    var site = set_up()
    id = site.open(["a"])
    site.run(id, "a", [stop])
    allowed = site.ask(id, "a", move)

    expect site.ann.delete("/hosts/a").status() == 403
    expect site.olga.delete("/hosts/a").status() == 204
    expect site.ann.get("/hosts").int_at("items.size") == 2
    expect site.report("a", allowed, 0).status() == 401

    site.agents["a"] = add_agent(site.olga, "a")
    owed = site.agents["a"].get("/agent/runs")
    expect owed.int_at("items.size") == 1 and owed.text_at("items.0.id") == allowed.text_at("id")
    expect site.agents["b"].get("/agent/runs").int_at("items.size") == 0
    expect site.report("a", allowed, 1).status() == 200
    expect site.agents["a"].get("/agent/runs").int_at("items.size") == 0
  })
}
