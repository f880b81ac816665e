// Data that an earlier build saved.
import time
import server/scenarios { TestClient, kill, move_clock, start, write_file }
import ../main { with_stopped_server }
import ./helpers {
  Site, asking, expect_held, expect_refusal, hand_over, nginx, opening, with_token,
}

// The build before approvals saved this for the test below, which has its tokens. Ann closed one
// elevation, and opened another for 30 minutes, in which host a has run the first of two steps.
const before_approvals = embed "../testdata/before_approvals/"

// Starts the server on these files, a minute after they were saved.
fn start_on(files: [(Str, [u8])], saved_at: Str) {
  for (name, contents) in files { write_file("data/{name}", contents) }
  move_clock((time.parse(saved_at) else panic("it's a time")) + 1m - Clock.now())
  start([])
}

test "elevations that were saved before approvals go on as they were" with scenarios {
  with_stopped_server(() => {
    start_on(before_approvals, "2027-01-08T03:41:23.814Z")

    ann = with_token("ann", "s_9f4e20f0df50527246c03b7c7b491441")
    agent = with_token("a", "key_76f627b395b988e5fe8d46cda097a73a")
    listed = ann.get("/elevations")
    expect listed.json_at("items.0.is_open") == "true" and listed.int_at("items.0.minutes") == 30
    expect listed.text_at("items.0.expires_at") == "2027-01-08T04:11:23.814Z"
    expect listed.json_at("items.1.is_open") == "false" and listed.int_at("items.1.minutes") == 60

    expect listed.text_at("items.0.opened_by") == "ann"
    expect listed.text_at("items.0.status") == "open"
      and listed.text_at("items.1.status") == "ended"
    expect listed.json_at("items.0.reason") == "null"
      and listed.json_at("items.0.denial") == "null"
      and listed.json_at("items.0.approvals") == "[]"

    runbook = ann.get("/runbooks/{listed.text_at("items.0.runbook")}")
    expect runbook.int_at("approvals_needed") == 0 and runbook.int_at("max_wait_minutes") == 1_440
    opened = ann.post("/elevations", opening(runbook.text_at("id"), ["a"], nginx))
    expect opened.text_at("status") == "open"

    wipe = asking(listed.text_at("items.0.id"), "/bin/wipe")
    expect agent.post("/agent/runs", wipe).status() == 201
  })
}

// The build before handovers saved this. Ann has two open elevations of stop_and_wipe. In the
// first, host a has run the stop. Olga approved the second, in which host b was allowed the stop
// under the idempotency key "k", and hasn't reported.
const before_handovers = embed "../testdata/before_handovers/"
const stopped_earlier: Str = "06648775939df82dece2f3e7399a99b0"
const approved_earlier: Str = "0664877593a5c9c3cceb9489b675c39f"

fn with_site_before_handovers(scene: fn(Site)) {
  with_stopped_server(() => {
    start_on(before_handovers, "2027-01-08T04:33:36.238Z")
    agents: Map<Text, TestClient> = Map.of_pairs([
      ("a", with_token("a", "key_51c114400df87fe4a4ab2d3ad311d044")),
      ("b", with_token("b", "key_6c78b82721afa47603241bd8189fb1c7")),
    ])

    olga = with_token("olga", "s_6e0ec057f630340541548fdbf1cefdb7")
    ann = with_token("ann", "s_6282fbc2a532c90362d19b1052c03298")
    bo = with_token("bo", "s_fc7c647dede77e647682fff75f0430d0")
    runbook = olga.get("/elevations/{stopped_earlier}").text_at("runbook")
    scene(Site { olga, ann, bo, agents, runbook, values: Map() })
  })
}

test "an elevation that was saved before handovers was opened by its holder" with scenarios {
  with_site_before_handovers(site => {
    shown = site.ann.get("/elevations/{approved_earlier}")
    expect shown.text_at("opened_by") == "ann" and shown.text_at("holder") == "ann"
    expect shown.text_at("status") == "open" and shown.text_at("reason") == "disk full"
    expect shown.text_at("expires_at") == "2027-01-08T05:03:36.238Z"
  })
}

test "runs that were saved before handovers have a user, even in a retry" with scenarios {
  with_site_before_handovers(site => {
    expect site.ann.get("/elevations/{stopped_earlier}/runs").text_at("items.0.user") == "ann"
    expect site.agents["b"].get("/agent/runs").text_at("items.0.user") == "ann"

    retried = site.ask_with_key(approved_earlier, "b", "/bin/stop", "k")
    expect retried.status() == 201 and retried.header("x-already-done") == "1"
    expect retried.text_at("user") == "ann"
    expect site.report("b", retried, 0).text_at("user") == "ann"
  })
}

test "a run that was saved before handovers keeps its user through one" with scenarios {
  with_site_before_handovers(site => {
    expect_held(site.shown(stopped_earlier), "ann")
    expect_held(hand_over(site.ann, stopped_earlier, "bo"), "bo")
    kill()
    start([])
    expect site.bo.get("/elevations/{stopped_earlier}/runs").text_at("items.0.user") == "ann"
    site.run(stopped_earlier, "a", ["/bin/wipe"], user: "bo")

    expect_held(hand_over(site.ann, approved_earlier, "bo"), "bo")
    expect_refusal(site.ask_with_key(approved_earlier, "b", "/bin/stop", "k"), 409, "spent")
  })
}
