// Elevations that need approval.
import tasks
import time
import server/scenarios { Reply, kill, move_clock, power_loss, start, wait }
import ../access { Role }
import ../main { with_server }
import ./helpers {
  add_person, approve, approvers, deny, expect_no_say, expect_refusal, ids_in, log_in, nginx,
  opening, pending_ids, set_role, set_up_needing, stop_and_wipe, stop_nginx,
}

// ## Waiting

test "a pending elevation grants nothing and takes no place" with scenarios {
  with_server(() => {
    site = set_up_needing(1)
    asked =
      site.ann.post("/elevations", opening(site.runbook, ["a"], nginx, "disk full", minutes: 10))
    expect asked.status() == 201 and asked.text_at("status") == "pending"
    expect asked.json_at("is_open") == "false" and asked.json_at("expires_at") == "null"
    expect asked.int_at("minutes") == 10 and asked.text_at("reason") == "disk full"
    expect asked.json_at("approvals") == "[]"
    expect asked.json_at("hosts.0")
      == `{"host":"a","stage":"waiting","available":[],"blocked_by":"not_approved"}`

    id = asked.text_at("id")
    for command in [stop_nginx, "/bin/wipe"] {
      expect site.refusal(id, "a", command) == "not_approved"
      expect site.refusal(id, "a", command, user: "bo") == "no_elevation"
      expect site.refusal(id, "b", command) == "no_elevation"
    }

    for verb in ["finish", "abort", "release"] {
      expect site.olga.post("/elevations/{id}/hosts/a/{verb}", "").text_at("error") == "wrong_stage"
    }

    expect site.olga.get("/runbooks/{site.runbook}/partway").int_at("items.size") == 0
  })
}

test "a pending elevation ends for good if it's closed, waits too long or loses its holder"
    with scenarios {
  with_server(() => {
    site = set_up_needing(1, max_wait_minutes: 90)
    id = site.open(["a"])
    wait(90m - 5s)
    bos = site.open(["a"], by: site.bo)
    expect site.bo.post("/elevations/{id}/close", "").status() == 404
    expect site.status_of(id) == "pending"

    match each("close", "wait", "wait while down", "remove") {
      "close" => expect site.ann.post("/elevations/{id}/close", "").text_at("status") == "ended"
      "wait" => wait(5s)
      "wait while down" => {
        kill()
        wait(5s)
        start([])
      }
      else => site.remove("ann")
    }

    shown = site.shown(id)
    expect shown.text_at("status") == "ended" and shown.json_at("expires_at") == "null"
    expect shown.text_at("hosts.0.blocked_by") == "ended"
    expect site.refusal(id, "a", stop_nginx) == "ended"
    expect pending_ids(site.olga) == [bos]
    expect_no_say(site.olga, id, 409, "not_pending")

    wait(1m)
    move_clock(-1h)
    expect site.status_of(id) == "ended" and site.status_of(bos) == "pending"
  })
}

test "the pending list has the usual order, pages and viewers" with scenarios {
  with_server(() => {
    site = set_up_needing(1)
    (first, closed, bos) = (site.open(["a"]), site.open(["a"]), site.open(["a"], by: site.bo))
    open = site.open(["a"], site.publish(stop_and_wipe))
    last = site.open(["a"])
    _ = site.ann.post("/elevations/{closed}/close", "")

    expect pending_ids(site.olga) == [last, bos, first]
    expect pending_ids(site.ann) == [last, first] and pending_ids(site.bo) == [bos]
    expect ids_in(site.ann.get("/elevations")) == [last, open, closed, first]

    for (person, limit) in [(site.olga, 2), (site.ann, 1)] {
      path = "/elevations?status=pending&limit={limit}"
      rest = person.get("{path}&from={person.get(path).text_at("next")}")
      expect ids_in(rest) == [first] and rest.json_at("next") == "null"
    }

    for other in ["open", "denied", "ended", "Pending", ""] {
      refused = site.olga.get("/elevations?status={other}")
      expect refused.status() == 400 and refused.text_at("field") == "status"
    }
  })
}

// ## Approving and denying

fn time_at(reply: Reply, path: Str) -> Moment {
  time.parse(reply.text_at(path)) else panic("that isn't a time")
}

test "a senior sees what would run and approves it, for that elevation alone" with scenarios {
  with_server(() => {
    site = set_up_needing(1)
    (sam, sue) = (add_person(site.olga, "sam", :senior), add_person(site.olga, "sue", :senior))
    id = site.open(["a"], minutes: 10)
    expect pending_ids(site.ann) == [id] and pending_ids(sam) == [id]
    expect pending_ids(site.bo).is_empty()

    seen = sam.get("/elevations/{id}")
    expect seen.json_at("steps")
      == `[{"command":"/bin/stop nginx","max_runs":1,`
        + `"undo":{"command":"/bin/start nginx","max_runs":1}},{"command":"/bin/wipe","max_runs":1}]`

    wait(1h)
    approved = approve(sam, id)
    expect approved.status() == 200 and approved.text_at("status") == "open"
    expect approved.json_at("is_open") == "true" and pending_ids(sam).is_empty()
    expect time_at(approved, "expires_at") == time_at(approved, "approvals.0.at") + 10m
    expect approved.text_at("opened_at") == seen.text_at("opened_at")
    site.run(id, "a", [stop_nginx])

    for senior in [sam, sue] { expect_no_say(senior, id, 409, "not_pending") }
    again = site.shown(site.open(["a"], minutes: 10))
    expect again.text_at("status") == "pending" and approvers(again).is_empty()

    unreviewed = site.open(["a"], site.publish(stop_and_wipe))
    expect_no_say(sam, unreviewed, 409, "not_pending")
  })
}

test "approvals come from different senior staff, and never from the holder" with scenarios {
  with_server(() => {
    site = set_up_needing(2)
    (sam, sue) = (add_person(site.olga, "sam", :senior), add_person(site.olga, "sue", :senior))
    id = site.open(["a"], by: sam)
    expect site.shown(id).int_at("minutes") == 60
    expect_no_say(sam, id, 403, "own_elevation")
    expect_no_say(site.ann, id, 403, "forbidden")
    expect_no_say(site.ann, "unknown", 403, "forbidden")
    expect approve(sue, "unknown").status() == 404 and deny(sue, "unknown").status() == 404

    first = approve(sue, id)
    expect first.text_at("status") == "pending" and approvers(first) == ["sue"]
    wait(1m)
    repeat = approve(sue, id)
    expect first.status() == 200 and repeat.status() == 200 and repeat.body == first.body
    expect site.refusal(id, "a", stop_nginx, user: "sam") == "not_approved"

    power_loss()
    start([])
    last = approve(site.olga, id)
    expect last.text_at("status") == "open" and approvers(last) == ["sue", "olga"]
    expect_no_say(sam, id, 403, "own_elevation")
    expect_no_say(site.olga, site.open(["a"], by: site.olga), 403, "own_elevation")

    power_loss()
    start([])
    expect approvers(site.shown(id)) == ["sue", "olga"]
  })
}

test "an elevation's minutes run from its approval, and outlast its wait" with scenarios {
  with_server(() => {
    site = set_up_needing(1, max_wait_minutes: 1)
    (first, second) = (site.open(["a"], minutes: 1), site.open(["a"], minutes: 1))
    wait(30s)
    expiry = approve(site.olga, first).text_at("expires_at")
    wait(40s)
    expect site.status_of(first) == "open" and site.status_of(second) == "ended"
    expect site.shown(second).json_at("expires_at") == "null"
    expect_no_say(site.olga, second, 409, "not_pending")

    wait(25s)
    expect site.status_of(first) == "ended" and site.shown(first).text_at("expires_at") == expiry
    expect site.refusal(first, "a", stop_nginx) == "ended"
    expect_no_say(site.olga, first, 409, "not_pending")

    (closed, bos) = (site.open(["a"]), site.open(["a"], by: site.bo))
    _ = site.ann.post("/elevations/{closed}/close", "")
    site.remove("bo")
    expect site.status_of(closed) == "ended" and site.status_of(bos) == "ended"
    expect pending_ids(site.olga).is_empty()
  })
}

test "approval lifts no halt, and is refused once the runbook is withdrawn" with scenarios {
  with_server(() => {
    site = set_up_needing(1)
    sam = add_person(site.olga, "sam", :senior)
    anns = site.open(["a"])
    _ = approve(sam, anns)
    (first, second) = (site.open(["b"], by: site.bo), site.open(["b"], by: site.bo))
    site.run(anns, "a", [stop_nginx], exit_code: 1)
    expect site.is_halted(site.runbook)
    expect site.shown(first).text_at("hosts.0.blocked_by") == "not_approved"
    expect approve(sam, first).text_at("status") == "open"
    expect site.refusal(first, "b", stop_nginx, user: "bo") == "halted"
    site.resume(site.runbook)
    expect site.refusal(first, "b", stop_nginx, user: "bo") == "too_many_hosts"

    _ = sam.post("/runbooks/{site.runbook}/withdraw", "")
    expect_no_say(sam, first, 409, "not_pending")
    expect_refusal(approve(sam, second), 409, "withdrawn")
    expect site.status_of(second) == "pending" and approvers(site.shown(second)).is_empty()
    expect deny(sam, second).status() == 200
  })
}

test "one denial ends an elevation for good, whoever has approved" with scenarios {
  with_server(() => {
    site = set_up_needing(2)
    (sam, sue) = (add_person(site.olga, "sam", :senior), add_person(site.olga, "sue", :senior))
    id = site.open(["a"])
    _ = approve(sam, id)
    path = "/elevations/{id}"
    for refused in [
      sue.post("{path}/deny", `{}`),
      deny(sue, id, " "),
      deny(sue, id, "a".repeat(501)),
    ] {
      expect refused.status() == 400 and refused.text_at("field") == "reason"
    }

    denied = deny(sue, id)
    expect denied.status() == 200 and denied.text_at("status") == "denied"
    shown = site.ann.get(path)
    expect shown.text_at("denial.by") == "sue" and shown.text_at("denial.reason") == "wrong unit"
    expect shown.is_time_near("denial.at", 0s) and shown.json_at("expires_at") == "null"
    expect approvers(shown) == ["sam"] and shown.text_at("hosts.0.blocked_by") == "ended"
    expect site.bo.get(path).status() == 404

    expect site.refusal(id, "a", stop_nginx) == "ended"
    expect_no_say(site.olga, id, 409, "not_pending")
    expect_refusal(sue.post("{path}/deny", `{}`), 409, "not_pending")
    expect_refusal(site.ann.post("{path}/hosts/a/abort", ""), 409, "ended")
    closed = site.ann.post("{path}/close", "")
    expect closed.status() == 200 and closed.body == denied.body

    site.remove("ann")
    wait(25h)
    expect log_in("olga").get(path).body == shown.body
  })
}

// ## Approvals that are dropped

test "a demotion drops a pending approval for good, and an open elevation keeps its own"
    with scenarios {
  with_server(() => {
    site = set_up_needing(2)
    (sam, sue) = (add_person(site.olga, "sam", :senior), add_person(site.olga, "sue", :senior))
    id = site.open(["a"])
    _ = approve(sam, id)
    expect set_role(site.olga, site.person_path("sam"), :administrator).status() == 200
    expect set_role(site.olga, site.person_path("sam"), :senior).status() == 200
    expect approvers(site.shown(id)).is_empty()
    expect approve(sue, id).text_at("status") == "pending"
    expect approve(sam, id).text_at("status") == "open"

    site.remove("sue")
    expect site.status_of(id) == "open" and approvers(site.shown(id)) == ["sue", "sam"]
    site.run(id, "a", [stop_nginx])
    site.remove("ann")
    expect site.refusal(id, "a", "/bin/wipe") == "ended"
  })
}

test "only someone who stops being senior staff loses approvals, and only pending ones"
    with scenarios {
  with_server(() => {
    site = set_up_needing(3, max_wait_minutes: 2)
    seniors = [add_person(site.olga, "sam", :senior), add_person(site.olga, "sue", :senior)]
    late = site.open(["a"])
    wait(1m)
    (closed, denied) = (site.open(["a"]), site.open(["a"]))
    (anns, bos) = (site.open(["a"]), site.open(["a"], by: site.bo))
    for id in [late, closed, denied, anns, bos] {
      for senior in seniors { _ = approve(senior, id) }
    }

    _ = site.ann.post("/elevations/{closed}/close", "")
    _ = deny(site.olga, denied)
    wait(1m)

    role = each(none, some(Role.administrator), some(Role.senior), some(Role.owner))
    changed = set_role(site.olga, site.person_path("sam"), role)
    expect changed.status() == if role is none { 204 } else { 200 }
    left: List<Text> = if role is some(:senior | :owner) { ["sam", "sue"] } else { ["sue"] }
    for id in [anns, bos] { expect approvers(site.shown(id)) == left }
    for id in [late, closed, denied] { expect approvers(site.shown(id)) == ["sam", "sue"] }
  })
}

test "a dropped approval stays dropped however its elevation ends, and a kept one stays"
    with scenarios {
  with_server(() => {
    site = set_up_needing(3, max_wait_minutes: 2)
    seniors = [add_person(site.olga, "sam", :senior), add_person(site.olga, "sue", :senior)]
    id = site.open(["a"])
    for senior in seniors { _ = approve(senior, id) }

    expect set_role(site.olga, site.person_path("sam"), :administrator).status() == 200
    match each("closed", "denied", "late", "holder removed") {
      "closed" => { _ = site.ann.post("/elevations/{id}/close", "") }
      "denied" => { _ = deny(site.olga, id) }
      "late" => wait(2m)
      else => site.remove("ann")
    }

    site.remove("sue")
    for _ in 0..2 {
      expect site.status_of(id) != "pending" and approvers(site.shown(id)) == ["sue"]
      expect pending_ids(site.olga).is_empty()
      wait(5m)
    }
  })
}

// ## Races and faults

test "of three seniors who approve twice at once, two count" with scenarios {
  with_server(() => {
    site = set_up_needing(2)
    seniors = [
      site.olga,
      add_person(site.olga, "sam", :senior),
      add_person(site.olga, "sue", :senior),
    ]
    id = site.open(["a"])
    replies = simulate(only: [], () => tasks.map_index(6, at => approve(seniors[at / 2], id)))

    expect replies.all(reply => reply.status() is 200 | 409)
    expect replies.count(reply => reply.status() == 200 and reply.text_at("status") == "open") == 1
    expect approvers(site.shown(id)) is [first, second] and first != second
  })
}

test "the last approval races with a denial or a demotion, and just one comes first"
    with scenarios {
  with_server(() => {
    site = set_up_needing(2)
    (sam, sue) = (add_person(site.olga, "sam", :senior), add_person(site.olga, "sue", :senior))
    id = site.open(["a"])
    _ = approve(sam, id)
    (is_denial, sams_path) = (each(true, false), site.person_path("sam"))
    statuses = simulate(only: [], () => tasks.map_index(2, at => {
      if at == 0 { return approve(sue, id).status() }
      if is_denial { return deny(site.olga, id).status() }
      set_role(site.olga, sams_path, :administrator).status()
    }))

    shown = site.shown(id)
    if site.ask(id, "a", stop_nginx).status() == 201 {
      expect statuses == [200, if is_denial { 409 } else { 200 }]
      expect shown.text_at("status") == "open" and approvers(shown) == ["sam", "sue"]
    } else if is_denial {
      expect statuses == [409, 200]
      expect shown.text_at("status") == "denied" and approvers(shown) == ["sam"]
    } else {
      expect statuses == [200, 200]
      expect shown.text_at("status") == "pending" and approvers(shown) == ["sue"]
    }
  })
}

test "an approval that's sent as its giver is demoted or removed doesn't outlast that"
    with scenarios {
  with_server(() => {
    site = set_up_needing(2)
    sam = add_person(site.olga, "sam", :senior)
    (id, path, is_removal) = (site.open(["a"]), site.person_path("sam"), each(true, false))
    statuses = simulate(only: [], () => tasks.map_index(2, at => {
      if at == 0 { return approve(sam, id).status() }
      if is_removal { return site.olga.delete(path).status() }
      set_role(site.olga, path, :administrator).status()
    }))

    (refused, done) = if is_removal { (401, 204) } else { (403, 200) }
    expect statuses == [200, done] or statuses == [refused, done]
    expect approvers(site.shown(id)).is_empty()
  })
}

test "whatever fails, the last approval and the rights that it gives are saved together"
    with scenarios {
  set_time_limit(5m)
  with_server(() => {
    site = set_up_needing(1)
    id = site.open(["a"])
    reply = simulate(() => approve(site.olga, id))

    is_saved = approvers(site.shown(id)) == ["olga"]
    if reply.end is :status(200) { expect is_saved }
    expect site.status_of(id) == if is_saved { "open" } else { "pending" }
    expect approve(site.olga, id).status() == if is_saved { 409 } else { 200 }
    site.run(id, "a", [stop_nginx])
  })
}
