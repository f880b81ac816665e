// Invitations, joining and passwords.
import json
import server/scenarios { Reply, anonymous, as_user, wait }
import ../access { Role }
import ../main { with_server }
import ./helpers { add_person, expect_refusal, join, log_in, set_role, set_up }

test "an invitation works once, and only senior staff make one" with scenarios {
  with_server(() => {
    code = log_in("olga").post("/people", `{"name":"ann"}`).text_at("code")
    expect anonymous().post("/join", "code=guess&password=ann+password", :form).status() == 403
    expect anonymous().post("/join", "code={code}&password=ann+password", :form).status() == 204
    expect anonymous().post("/join", "code={code}&password=other+words", :form).status() == 403
    expect log_in("ann").post("/people", `{"name":"bo"}`).status() == 403

    people = log_in("olga").get("/people")
    expect people.int_at("items.size") == 2 and people.text_at("items.1.role") == "administrator"
    cursor = log_in("olga").get("/people?limit=1").text_at("next")
    expect log_in("olga").get("/people?from={cursor}").text_at("items.0.name") == "ann"
  })
}

test "an invitation stops working if its sender is demoted or removed" with scenarios {
  with_server(() => {
    site = set_up()
    code = add_person(site.olga, "sam", :senior).post("/people", `{"name":"cy"}`).text_at("code")
    _ = set_role(site.olga, site.person_path("sam"), each(some(Role.administrator), none))

    expect anonymous().post("/join", "code={code}&password=cy+password", :form).status() == 403
    expect anonymous().post("/login", "name=cy&password=cy+password", :form).status() == 401
  })
}

test "a senior can't become an owner with the code of someone they invited" with scenarios {
  with_server(() => {
    olga = log_in("olga")
    invited = add_person(olga, "sam", :senior).post("/people", `{"name":"pat"}`)
    path = "/people/{invited.text_at("id")}"
    too_soon = set_role(olga, path, :owner)

    expect join(invited, "pat").status() == 204
    expect olga.get("/people").text_at("items.2.role") == "administrator"
    expect too_soon.status() == 409 and too_soon.text_at("error") == "not_joined"
    expect set_role(olga, path, :owner).text_at("role") == "owner"
  })
}

test "a senior can't take over another's invitation" with scenarios {
  with_server(() => {
    olga = log_in("olga")
    invited = olga.post("/people", `{"name":"pat"}`)
    expect add_person(olga, "sam", :senior).post("/people", `{"name":"pat"}`).status() == 409
    expect join(invited, "pat").status() == 204
  })
}

test "inviting someone who has joined gives no code, and leaves their account alone"
    with scenarios {
  with_server(() => {
    site = set_up()
    sam = add_person(site.olga, "sam", :senior)
    for name in ["olga", "Olga", "ann"] {
      refused = sam.post("/people", json.object().put("name", name).finish())
      expect_refusal(refused, 409, "taken")
      expect not refused.body.contains(`"code"`)
    }

    for olga in [site.olga, log_in("olga")] { expect olga.get("/people").status() == 200 }
  })
}

type NameIndex = Int where 0 <= it < 6

test "each code opens an account of its own, under the name that was asked for" (
  invitations: [(NameIndex, Bool); 4],
) with scenarios {
  set_time_limit(5m)
  with_server(() => {
    olga = log_in("olga")
    sam = add_person(olga, "sam", :senior)
    var accepted = List<(Text, Reply)>()
    for (at, is_from_sam) in invitations {
      name = ["pat", "Pat", "ｐａｔ", "pat@example.com", "Pat@Example.com", "Sam"][at]
      sender = if is_from_sam { sam } else { olga }
      invited = sender.post("/people", json.object().put("name", name).finish())
      if invited.status() != 409 { accepted.push((name, invited)) }
    }

    expect olga.get("/people").int_at("items.size") == 2 + accepted.size
    for (name, invited) in accepted {
      expect invited.text_at("name") == name and join(invited, "pat").status() == 204
    }
  })
}

test "an invitation lasts a week" with scenarios {
  with_server(() => {
    code = log_in("olga").post("/people", `{"name":"ann"}`).text_at("code")
    (age, expected) = each((24h * 7 - 1m, 204), (24h * 7 + 1m, 403))
    wait(age)
    joined = anonymous().post("/join", "code={code}&password=ann+password", :form)
    expect joined.status() == expected
  })
}

test "a new password ends the old sessions" with scenarios {
  with_server(() => {
    (olga, stolen) = (log_in("olga"), log_in("olga"))
    changed = olga.post("/password", `{"password":"olga password","new_password":"other words"}`)
    expect as_user("olga").with_login(changed).get("/people").status() == 200
    expect stolen.get("/people").status() == 401
  })
}
