// Handing an elevation over.
import tasks
import server/scenarios { power_loss, start, wait }
import ../access { Role }
import ../main { with_first_owner, with_server }
import ./helpers {
  add_person, approve, approvers, deny, enroll, expect_held, expect_no_say, expect_refusal,
  hand_over, ids_in, log_in, opening, pending_ids, restart, rotate_log, set_role, set_up,
  set_up_needing, stop, stop_and_wipe, stop_nginx, web_log,
}

test "the new holder carries on where the last left off, and the last has no part in it"
    with scenarios {
  with_server(() => {
    site = set_up()
    id = site.open(["a", "b"], site.publish(stop_and_wipe))
    path = "/elevations/{id}"
    site.run(id, "a", ["/bin/stop"])
    earlier = site.shown(id)
    wait(10m)
    handed = hand_over(site.ann, id, "bo")
    expect_held(handed, "bo")
    expect handed.text_at("expires_at") == earlier.text_at("expires_at")

    power_loss()
    start([])
    expect site.bo.get(path).body == earlier.body.replace(`"holder":"ann"`, `"holder":"bo"`)
    expect site.refusal(id, "a", "/bin/wipe") == "no_elevation"
    expect site.refusal(id, "a", "/bin/stop", "bo") == "not_available"
    expect site.refusal(id, "b", "/bin/stop", "bo") == "too_many_hosts"
    site.run(id, "a", ["/bin/wipe"], user: "bo")

    runs = site.bo.get("{path}/runs")
    expect runs.int_at("items.size") == 2
    expect runs.text_at("items.0.user") == "ann" and runs.text_at("items.1.user") == "bo"
    expect ids_in(site.bo.get("/elevations")) == [id]
    expect ids_in(site.ann.get("/elevations")).is_empty()
    expect site.ann.get(path).status() == 404 and site.ann.get("{path}/runs").status() == 404
    expect hand_over(site.ann, id, "ann").status() == 404
    for verb in ["close", "hosts/a/finish", "hosts/a/abort"] {
      expect site.ann.post("{path}/{verb}", "").status() == 404
    }

    wait(50m)
    expect site.refusal(id, "b", "/bin/stop", "bo") == "ended"
  })
}

test "a command from before a handover can be reported, and isn't granted again" with scenarios {
  with_server(() => {
    site = set_up()
    id = site.open(["a", "b"], site.publish(stop_and_wipe))
    allowed = site.ask_with_key(id, "a", "/bin/stop", "k")
    expect_held(hand_over(add_person(site.olga, "sam", :senior), id, "bo"), "bo")
    expect_refusal(site.ask_with_key(id, "a", "/bin/stop", "k"), 409, "spent")
    expect site.refusal(id, "a", "/bin/wipe", "bo") == "still_running"
    expect site.agents["a"].get("/agent/runs").text_at("items.0.user") == "ann"

    reported = site.report("a", allowed, 1)
    expect reported.status() == 200 and reported.text_at("user") == "ann"
    expect site.refusal(id, "a", "/bin/wipe", "bo") == "not_available"
    site.run(id, "a", ["/bin/start"], user: "bo")
  })
}

test "removing its holder ends an elevation, and removing a former one doesn't" with scenarios {
  with_server(() => {
    (needed, live) = each((0, "open"), (1, "pending"))
    site = set_up_needing(needed)
    _ = add_person(site.olga, "cy")
    id = site.open(["a"])
    expect_held(hand_over(site.ann, id, "bo"), "bo", live)
    expect_held(hand_over(site.bo, id, "cy"), "cy", live)

    for name in ["ann", "bo"] { site.remove(name) }
    expect_held(site.shown(id), "cy", live)
    expect add_person(site.olga, "ann").get("/elevations/{id}").status() == 404
    if needed == 0 { site.run(id, "a", [stop_nginx], user: "cy") }

    site.remove("cy")
    expect_held(site.shown(id), "cy", "ended")
  })
}

test "a handover is by the holder or a senior, to the exact name of someone who's here"
    with scenarios {
  with_server(() => {
    site = set_up()
    _ = site.olga.post("/people", `{"name":"pat"}`)
    _ = add_person(site.olga, "cy")
    site.remove("cy")
    id = site.open(["a", "b"], site.publish(stop_and_wipe))
    (path, earlier) = ("/elevations/{id}/handover", site.shown(id))

    expect hand_over(site.bo, id, "bo").status() == 404 and site.bo.post(path, `{}`).status() == 404
    expect hand_over(site.olga, "unknown", "bo").status() == 404
    names: List<Text> = ["nobody", "Bo", "ｂｏ", "bo ", "", "pat", "cy", "b".repeat(100_000)]
    for refused in [site.ann.post(path, `{}`)] + names.map(name => hand_over(site.ann, id, name)) {
      expect refused.status() == 400 and refused.text_at("field") == "to"
    }

    expect_held(hand_over(site.ann, id, "ann"), "ann")
    expect site.shown(id).body == earlier.body
  })
}

test "a name that's an email address can be handed an elevation" with scenarios {
  with_first_owner("olga@example.com", () => {
    olga = log_in("olga@example.com")
    _ = add_person(olga, "pat@example.com")
    _ = enroll(olga, "a")
    runbook = olga.post("/runbooks", rotate_log).text_at("id")
    id = olga.post("/elevations", opening(runbook, ["a"], web_log)).text_at("id")
    for name in ["pat@example.com", "olga@example.com"] {
      expect hand_over(olga, id, name).text_at("holder") == name
    }
  })
}

test "an elevation that was denied or has ended isn't handed over" with scenarios {
  with_server(() => {
    (needed, ending) = each((0, "close"), (0, "wait"), (1, "close"), (1, "wait"), (1, "deny"))
    site = set_up_needing(needed, max_wait_minutes: 60)
    id = site.open(["a"])
    match ending {
      "close" => _ = site.ann.post("/elevations/{id}/close", "")
      "deny" => _ = deny(site.olga, id)
      else => wait(1h)
    }

    for name in ["bo", "ann"] { expect_refusal(hand_over(site.ann, id, name), 409, "ended") }
    expect hand_over(site.ann, id, "nobody").status() == 400
    expect site.shown(id).text_at("holder") == "ann"
  })
}

test "a handover gives no repeat back, and goes ahead in a withdrawn, halted runbook"
    with scenarios {
  with_server(() => {
    site = set_up()
    id = site.open(["a", "b", "c"])
    for host in ["a", "b"] { site.run(id, host, [stop, restart], exit_code: 1) }
    expect site.olga.post("/runbooks/{site.runbook}/withdraw", "").json_at("is_halted") == "true"

    expect_held(hand_over(site.ann, id, "bo"), "bo")
    site.run(id, "a", [restart], user: "bo")
    site.run(id, "b", [restart], exit_code: 1, user: "bo")
    expect site.stages(id) == ["undone", "stuck", "waiting"] and site.is_halted(site.runbook)
    expect site.refusal(id, "c", stop, "bo") == "withdrawn"
    expect_held(site.bo.post("/elevations/{id}/close", ""), "bo", "ended")
  })
}

// ## With approvals

test "a pending elevation is handed over, and still needs its approval" with scenarios {
  with_server(() => {
    site = set_up_needing(1)
    sam = add_person(site.olga, "sam", :senior)
    _ = add_person(site.olga, "cy")
    id = site.open(["a"])
    expect_held(hand_over(site.ann, id, "bo"), "bo", "pending")
    expect pending_ids(site.bo) == [id] and pending_ids(site.ann).is_empty()
    expect site.refusal(id, "a", stop_nginx, "bo") == "not_approved"

    expiry = approve(sam, id).text_at("expires_at")
    if each(false, true) { site.remove("sam") }
    wait(10m)
    handed = hand_over(site.bo, id, "cy")
    expect_held(handed, "cy")
    expect handed.text_at("expires_at") == expiry and approvers(handed) == ["sam"]
    site.run(id, "a", [stop_nginx], user: "cy")
  })
}

test "nobody is handed an elevation that they approved, whatever has become of them"
    with scenarios {
  with_server(() => {
    needed = each(1, 2)
    site = set_up_needing(needed)
    id = site.open(["a"])
    _ = approve(add_person(site.olga, "sam", :senior), id)
    role = each(some(Role.senior), some(Role.administrator), none)
    changed = set_role(site.olga, site.person_path("sam"), role)
    expect changed.status() == if role is none { 204 } else { 200 }
    if role is none { _ = add_person(site.olga, "sam") }

    earlier = site.shown(id)
    handed = hand_over(site.olga, id, "sam")
    if needed == 2 and role != Role.senior {
      expect_held(handed, "sam", "pending")
      expect approvers(handed).is_empty()
    } else {
      expect_refusal(handed, 409, "is_approver")
      expect site.shown(id).body == earlier.body
    }
  })
}

test "it's the present holder who can't decide on an elevation" with scenarios {
  with_server(() => {
    site = set_up_needing(1)
    (sam, sue) = (add_person(site.olga, "sam", :senior), add_person(site.olga, "sue", :senior))
    id = site.open(["a"], by: sam)
    expect hand_over(sam, id, "sue").status() == 200
    expect_no_say(sue, id, 403, "own_elevation")
    expect approve(sam, id).text_at("status") == "open"
    expect_refusal(hand_over(sam, id, "sam"), 409, "is_approver")
    expect site.refusal(id, "a", stop_nginx, "sam") == "no_elevation"
  })
}

// ## Races and faults

test "of two handovers that the holder sends at once, one is made" with scenarios {
  with_server(() => {
    site = set_up()
    (id, names) = (site.open(["a"]), ["bo", "olga"])
    statuses = simulate(
      only: [],
      () => tasks.map_index(2, at => hand_over(site.ann, id, names[at]).status()),
    )
    expect statuses
      == if site.shown(id).text_at("holder") == "bo" { [200, 404] } else { [404, 200] }
  })
}

test "a step that both ask for during a handover is allowed once, for whoever held it"
    with scenarios {
  with_server(() => {
    site = set_up()
    (id, names) = (site.open(["a"]), ["ann", "bo"])
    statuses = simulate(only: [], () => tasks.map_index(3, at => {
      if at == 2 { return hand_over(site.ann, id, "bo").status() }
      site.ask(id, "a", stop, names[at]).status()
    }))

    later = site.ask(id, "a", stop, "bo").status()
    expect (statuses + [later]).sorted() == [200, 201, 403, 403]
    expect site.bo.get("/elevations/{id}/runs").text_at("items.0.user")
      == if statuses[0] == 201 { "ann" } else { "bo" }
  })
}

test "a handover races with its receiver's approval or removal, and just one comes first"
    with scenarios {
  with_server(() => {
    site = set_up_needing(1)
    sam = add_person(site.olga, "sam", :senior)
    (id, path, is_removal) = (site.open(["a"]), site.person_path("sam"), each(true, false))
    statuses = simulate(only: [], () => tasks.map_index(2, at => {
      if at == 0 { return hand_over(site.ann, id, "sam").status() }
      if is_removal { site.olga.delete(path).status() } else { approve(sam, id).status() }
    }))

    (expected, holder, left) = match (is_removal, statuses[0] == 200) {
      (true, true) => ([200, 204], "sam", "ended")
      (true, false) => ([400, 204], "ann", "pending")
      (false, true) => ([200, 403], "sam", "pending")
      (false, false) => ([409, 200], "ann", "open")
    }

    expect statuses == expected
    expect_held(site.shown(id), holder, left)
  })
}

test "whatever fails, a handover is saved whole, and can be retried" with scenarios {
  set_time_limit(5m)
  with_server(() => {
    site = set_up()
    (id, ann) = (site.open(["a"]), site.ann.with_header("idempotency-key", "k"))
    reply = simulate(() => hand_over(ann, id, "bo"))

    if reply.end is :status(200) { expect_held(site.shown(id), "bo") }
    expect_held(hand_over(ann, id, "bo"), "bo")
    site.remove("ann")
    site.run(id, "a", [stop], user: "bo")
  })
}
