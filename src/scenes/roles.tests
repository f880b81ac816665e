// Changing someone's role or removing them: who may, and what becomes of their elevations.
import json
import tasks
import server/scenarios { anonymous, kill, start }
import ../access { Role }
import ../main { with_server }
import ./helpers {
  Site, add_agent, add_person, approve, approvers, count_changed, enroll, expect_refusal, join,
  log_in, opening, rotate_log, set_role, set_up, set_up_needing, stop, stop_and_wipe, web_log,
}

test "senior staff manage only the people below them" with scenarios {
  with_server(() => {
    site = set_up()
    sam = add_person(site.olga, "sam")
    expect set_role(sam, site.person_path("sam"), :senior).status() == 403
    expect enroll(sam, "web-1").status() == 403

    expect set_role(site.olga, site.person_path("sam"), :senior).text_at("role") == "senior"
    expect enroll(sam, "web-1").status() == 201
    expect set_role(sam, site.person_path("ann"), :owner).status() == 403
    expect sam.delete(site.person_path("olga")).status() == 403
    expect sam.delete(site.person_path("ann")).status() == 204
    expect site.ann.post("/logout", "").status() == 401
  })
}

test "an owner manages everyone else, a senior only administrators, and nobody themselves"
    with scenarios {
  set_time_limit(5m)
  with_server(() => {
    site = set_up()
    (own_role, their_role) = (each(Role.all), each(Role.all))
    new_role = each(none, some(Role.administrator), some(Role.senior), some(Role.owner))
    expect set_role(site.olga, site.person_path("ann"), own_role).status() == 200
    expect set_role(site.olga, site.person_path("bo"), their_role).status() == 200

    may_manage = match own_role {
      :administrator => false
      :senior => their_role is :administrator and new_role != Role.owner
      :owner => true
    }

    refusal = if own_role is :administrator { "forbidden" } else { "outranked" }
    expect_refusal(set_role(site.ann, site.person_path("ann"), new_role), 403, refusal)
    reply = set_role(site.ann, site.person_path("bo"), new_role)
    if not may_manage { expect_refusal(reply, 403, refusal) }

    expect site.bo.get("/people").status() == match if may_manage { new_role } else { their_role } {
      none => 401
      some(:administrator) => 403
      some(:senior | :owner) => 200
    }
  })
}

test "an owner removes another, whose elevations end and whose approvals are dropped"
    with scenarios {
  with_server(() => {
    site = set_up_needing(2)
    (otto, sam) = (add_person(site.olga, "otto", :owner), add_person(site.olga, "sam", :senior))
    (ottos, anns) = (site.open(["a"], site.publish(stop_and_wipe), by: otto), site.open(["a"]))
    expect approvers(approve(otto, anns)) == ["otto"]

    path = site.person_path("otto")
    for person in [sam, otto] { expect_refusal(person.delete(path), 403, "outranked") }
    expect site.olga.delete(path).status() == 204
    expect otto.get("/runbooks").status() == 401 and site.status_of(ottos) == "ended"
    expect site.status_of(anns) == "pending" and approvers(site.shown(anns)).is_empty()
    expect_refusal(site.olga.delete(site.person_path("olga")), 403, "outranked")
  })
}

test "the first owner can be demoted, and a restart doesn't undo that" with scenarios {
  with_server(() => {
    site = set_up()
    otto = add_person(site.olga, "otto", :owner)
    expect set_role(otto, site.person_path("olga"), :administrator).status() == 200
    expect site.olga.post("/runbooks", rotate_log).status() == 403

    kill()
    start([])
    expect log_in("olga").post("/runbooks", rotate_log).status() == 403
  })
}

test "the first owner keeps her approval as a senior, and leaves nothing behind once she's removed"
    with scenarios {
  with_server(() => {
    site = set_up_needing(2)
    (otto, path) = (add_person(site.olga, "otto", :owner), site.person_path("olga"))
    id = site.open(["a"])
    _ = approve(site.olga, id)
    invited = site.olga.post("/people", `{"name":"cy"}`)

    expect set_role(otto, path, :senior).status() == 200
    expect approvers(otto.get("/elevations/{id}")) == ["olga"]
    expect otto.delete(path).status() == 204

    kill()
    start([])
    expect anonymous().post("/login", "name=olga&password=olga+password", :form).status() == 401
    expect_refusal(join(invited, "cy"), 403, "bad_code")
    shown = otto.get("/elevations/{id}")
    expect shown.text_at("status") == "pending" and approvers(shown).is_empty()
  })
}

// ## What they lose

test "a demoted senior loses others' elevations, and their hosts' keys go on working"
    with scenarios {
  with_server(() => {
    var site = set_up()
    sam = add_person(site.olga, "sam", :senior)
    site.agents["d"] = add_agent(sam, "d")
    id = site.open(["d"])
    expect sam.get("/elevations/{id}").status() == 200

    expect set_role(site.olga, site.person_path("sam"), :administrator).status() == 200
    expect sam.get("/elevations/{id}").status() == 404
    expect sam.post("/elevations/{id}/close", "").status() == 404
    site.remove("sam")
    site.run(id, "d", [stop])
  })
}

test "a removed person's elevations end, even if their name is used again" with scenarios {
  with_server(() => {
    site = set_up()
    cy = add_person(site.olga, "cy")
    id = site.open(["a"], by: cy)
    anns = site.open(["a"])
    site.remove("cy")
    new_cy = add_person(site.olga, "cy")
    expect site.refusal(id, "a", stop, user: "cy") == "ended"
    expect new_cy.get("/elevations/{id}").status() == 404
    site.run(anns, "a", [stop])
  })
}

// The most elevations of stop_and_wipe that one person may open in a day, at 2,578 bytes each. A
// removal has to reach them all, although one change has limited time and room.
const days_allowance = (32 << 20) / 2_578

fn Site.count_with_status(self, wanted: Str) -> Int {
  var count = 0, cursor = ""
  loop {
    page = json.parse(@olga.get("/elevations?limit=200&from={cursor}").body)
    for item in page.at("items").items() {
      if item.at("status").text() == wanted { count += 1 }
    }

    cursor = page.at("next").opt_text() else return count
  }
}

test "thousands of elevations end with their holder, and none if that's refused" with scenarios {
  set_time_limit(5m)
  with_server(() => {
    site = set_up()
    (sam, sue) = (add_person(site.olga, "sam", :senior), add_person(site.olga, "sue", :senior))
    runbook = site.publish(stop_and_wipe)
    for _ in 0..days_allowance { _ = site.open(["a"], runbook, by: sam) }
    expect_refusal(sam.post("/elevations", opening(runbook, ["a"])), 403, "over_allowance")

    for (remover, answer, left) in [(sue, 403, "open"), (site.olga, 204, "ended")] {
      expect remover.delete(site.person_path("sam")).status() == answer
      expect site.count_with_status(left) == days_allowance
    }
  })
}

type Several = Int where 0 <= it <= 12

// A change has limited time and room, so work that grows with what someone has piled up would let
// them keep their rights.
test "taking someone's rights away saves no more for having approved or held more" (
  approved: Several,
  held_open: Several,
  held_pending: Several,
  is_removal: Bool,
) with scenarios {
  set_time_limit(5m)
  with_server(() => {
    site = set_up_needing(2)
    runbook = site.publish(stop_and_wipe)
    new_role: Role? = if is_removal { none } else { :administrator }
    costs = [("sue", 0), ("sam", 1)].map(((name, extra)) => {
      senior = add_person(site.olga, name, :senior)
      for _ in 0..=extra * approved { _ = approve(senior, site.open(["a"])) }
      for _ in 0..=extra * held_open { _ = site.open(["a"], runbook, by: senior) }
      for _ in 0..=extra * held_pending { _ = site.open(["a"], by: senior) }

      (path, earlier) = (site.person_path(name), scenarios.stored_rows())
      expect set_role(site.olga, path, new_role).status() == if is_removal { 204 } else { 200 }
      count_changed(earlier, scenarios.stored_rows())
    })

    expect costs[1] == costs[0]
  })
}

// ## Races

test "of two owners who remove or demote each other at once, one is left" with scenarios {
  with_server(() => {
    site = set_up()
    owners = [site.olga, add_person(site.olga, "otto", :owner)]
    paths = [site.person_path("otto"), site.person_path("olga")]
    (anns, new_role) =
      (site.person_path("ann"), each(none, some(Role.senior), some(Role.administrator)))
    statuses = simulate(
      only: [],
      () => tasks.map_index(2, at => set_role(owners[at], paths[at], new_role).status()),
    )

    expected = if new_role is none { [204, 401] } else { [200, 403] }
    expect statuses.sorted() == expected
    winner = owners[if statuses[0] == expected[0] { 0 } else { 1 }]
    expect set_role(winner, anns, :owner).status() == 200
  })
}

test "an elevation that's opened as its holder is removed doesn't outlive them" with scenarios {
  with_server(() => {
    site = set_up()
    (cy, cys_path) = (add_person(site.olga, "cy"), site.person_path("cy"))
    body = opening(site.runbook, ["a"], web_log)
    replies = simulate(only: [], () => tasks.map_index(2, at => {
      if at == 0 { site.olga.delete(cys_path) } else { cy.post("/elevations", body) }
    }))

    expect replies[0].status() == 204
    if replies[1].status() != 401 {
      expect site.refusal(replies[1].text_at("id"), "a", stop, user: "cy") == "ended"
    }
  })
}
