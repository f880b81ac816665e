// What others can learn of an elevation, found by comparing their replies in two worlds.
import server/scenarios { Reply, anonymous }
import server/two_worlds
import ../main { with_server }
import ./helpers {
  Site, approve, deny, hand_over, move, opening, restart, set_up, set_up_needing, stop,
  stop_and_wipe, web_log,
}

// The writes that two_worlds can't make up for Bo and for host b.
fn Site.pry_into(self, id: Str) {
  for command in [stop, move, restart] { _ = @ask(id, "b", command) }
  for verb in ["finish", "abort", "release"] { _ = @bo.post("/elevations/{id}/hosts/a/{verb}", "") }
  for verb in ["withdraw", "resume"] { _ = @bo.post("/runbooks/{@runbook}/{verb}", "") }
  _ = @bo.delete("/hosts/a")
  _ = approve(@bo, id)
  _ = deny(@bo, id)
  _ = hand_over(@bo, id, "bo")
  _ = @bo.delete(@person_path("ann"))
  _ = @bo.post("/password", "password=wrong+words&new_password=other+words", :form)
}

test "another administrator or host can't tell that an elevation was opened" with scenarios {
  set_time_limit(5m)
  two_worlds.run(with_server, worlds => {
    site = set_up()
    opened = worlds.secretly(
      owner: site.ann,
      outsiders: [site.bo, site.agents["b"], anonymous()],
      () => site.ann.post("/elevations", opening(site.runbook, ["a"], web_log)),
    )
    site.pry_into(opened.text_at("id"))
    _ = site.open(["a", "b"], by: site.bo)
    worlds.also_get(["/elevations?limit=1"])
  })
}

fn Site.open_and_stop(self, unit: Str, exit_code: Int) -> Reply {
  opened = @ann.post("/elevations", opening(@runbook, ["a"], web_log).replace("web", unit))
  @run(opened.text_at("id"), "a", ["/bin/stop {unit}"], exit_code)
  opened
}

test "sharing a runbook's limit doesn't show another's values or outcomes" with scenarios {
  set_time_limit(5m)
  two_worlds.run(with_server, worlds => {
    site = set_up()
    _ = site.open(["a", "b"], by: site.bo)
    opened = worlds.secretly_either(
      owner: site.ann,
      outsiders: [site.bo, site.agents["b"], anonymous()],
      () => site.open_and_stop("web", exit_code: 0),
      () => site.open_and_stop("db", exit_code: 1),
    )
    site.pry_into(opened.text_at("id"))
  })
}

test "a halt doesn't show whose elevation or which host failed" with scenarios {
  set_time_limit(5m)
  two_worlds.run(with_server, worlds => {
    var site = set_up()
    site.runbook = site.publish(stop_and_wipe)
    bos = site.open(["a", "b", "c"], site.runbook, by: site.bo)
    (anns, olgas) = (site.open(["a"], site.runbook), site.open(["c"], site.runbook, by: site.olga))
    _ = worlds.secretly_either(
      owner: site.olga,
      outsiders: [site.bo, site.agents["b"], anonymous()],
      () => site.report("a", site.ask(anns, "a", "/bin/stop"), 1),
      () => site.report("c", site.ask(olgas, "c", "/bin/stop", "olga"), 1),
    )
    expect site.refusal(bos, "b", "/bin/stop", "bo") == "halted"
    site.pry_into(anns)
  })
}

test "another administrator can't tell whether an elevation was approved or denied" with scenarios {
  set_time_limit(5m)
  two_worlds.run(with_server, worlds => {
    site = set_up_needing(1)
    id = site.open(["a"])
    _ = site.open(["a"], by: site.bo)
    _ = worlds.secretly_either(
      owner: site.olga,
      outsiders: [site.bo, site.agents["b"], anonymous()],
      () => approve(site.olga, id),
      () => deny(site.olga, id),
    )
    site.pry_into(id)
    worlds.also_get(["/elevations?status=pending&limit=1"])
  })
}

test "a former holder can't tell that an elevation was handed on" with scenarios {
  set_time_limit(5m)
  two_worlds.run(with_server, worlds => {
    site = set_up()
    id = site.open(["a"], by: site.bo)
    expect hand_over(site.bo, id, "ann").status() == 200
    _ = worlds.secretly(
      owner: site.olga,
      outsiders: [site.bo, site.agents["b"], anonymous()],
      () => hand_over(site.olga, id, "olga"),
    )
    site.pry_into(id)
  })
}
