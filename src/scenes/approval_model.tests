// Compares the server with model.tests's plain model of approval.
import server/scenarios { TestClient, power_loss, start, wait }
import ../access { Role }
import ../main { with_server }
import ../model
import ./helpers {
  Site, add_person, approve, approvers, deny, hand_over, pending_ids, set_role, set_up_needing,
}

type Staffer = olga | sam | sue | sid
type Asker = Int where 0 <= it < 2  // Ann opens the first elevation, and Sam the second.
type Needed = Int where 1 <= it <= 3

type Event =
  | deny(Staffer, Asker)
  | close(Asker)
  | hand_over(sender: Staffer, at: Asker, to: Staffer)
  | demote(Staffer)
  | promote(Staffer)
  | remove(Staffer)
  | withdraw
  | wait
  | lose_power

type ApprovalComparison {
  site: Site,
  clients: List<TestClient>,  // by Staffer
  roles: List<Text> = ["owner", "senior", "senior", "senior"],
  ids: List<Text>,
  requests: List<model.Request>,
  is_withdrawn: Bool = false,
}

fn ApprovalComparison.new(needed: Needed) -> ApprovalComparison {
  site = set_up_needing(needed, max_wait_minutes: 2)
  clients = [site.olga] + ["sam", "sue", "sid"].map(name => add_person(site.olga, name, :senior))
  ids = [site.ann, clients[1]].map(person => site.open(["a"], by: person, minutes: 1))
  requests = ["ann", "sam"].map(holder => model.Request { holder, needed })
  ApprovalComparison { site, clients, ids, requests }
}

fn ApprovalComparison.decide(edit self, who: Staffer, at: Asker, approves: Bool) {
  client = @clients[Int(who)]
  reply = if approves { approve(client, @ids[at]) } else { deny(client, @ids[at]) }
  expected = match @roles[Int(who)] {
    "removed" => 401
    "administrator" => 403
    else => @requests[at].decide(who.name, approves, @is_withdrawn)
  }

  expect reply.status() == expected
}

fn ApprovalComparison.hand_over(edit self, who: Staffer, at: Asker, to: Staffer) {
  expected = match (@roles[Int(who)], @roles[Int(to)]) {
    ("removed", _) => 401
    ("administrator", _) if @requests[at].holder != who.name => 404
    (_, "removed") => 400
    else => @requests[at].hand_over(to.name)
  }

  expect hand_over(@clients[Int(who)], @ids[at], to.name).status() == expected
}

fn ApprovalComparison.set_role(edit self, who: Staffer, role: Str) {
  if who is :olga or @roles[Int(who)] == "removed" { return }
  if role == "removed" {
    @site.remove(who.name)
  } else {
    expect set_role(@site.olga, @site.person_path(who.name), Role.from_name(role)).status() == 200
  }

  @roles[Int(who)] = role
  for edit request in @requests {
    if role != "senior" { request.lose_senior(who.name) }
    if role == "removed" and request.holder == who.name { request.end() }
  }
}

fn ApprovalComparison.apply(edit self, event: Event) {
  match event {
    :deny(who, at) => @decide(who, at, approves: false)
    :close(at) => {
      expect @site.olga.post("/elevations/{@ids[at]}/close", "").status() == 200
      @requests[at].end()
    }
    :hand_over(who, at, to) => @hand_over(who, at, to)
    :demote(who) => @set_role(who, "administrator")
    :promote(who) => @set_role(who, "senior")
    :remove(who) => @set_role(who, "removed")
    :withdraw => {
      expect @site.olga.post("/runbooks/{@site.runbook}/withdraw", "").status() == 200
      @is_withdrawn = true
    }
    :wait => {
      wait(45s)  // No multiple of this is near a deadline.
      for edit request in @requests { request.wait(45s) }
    }
    :lose_power => {
      power_loss()
      start([])
    }
  }
}

fn ApprovalComparison.check_views(self) {
  pending = pending_ids(@site.olga)
  for at, request in @requests {
    shown = @site.shown(@ids[at])
    expect shown.text_at("status") == request.status and approvers(shown) == request.approvers
    expect shown.text_at("holder") == request.holder
    expect pending.has(@ids[at]) == (request.status == "pending")
    expect @site.refusal(@ids[at], "a", "/bin/wipe", request.holder) == match request.status {
      "open" => "not_available"
      "pending" => "not_approved"
      else => "ended"
    }
  }
}

// Every round has an approval, since few elevations would open otherwise.
test "the server approves just what a plain model does" (
  needed: Needed,
  rounds: [(Staffer, Asker, Event); 8],
) with scenarios {
  set_time_limit(5m)
  with_server(() => {
    var both = ApprovalComparison(needed)
    for (who, at, event) in rounds {
      both.decide(who, at, approves: true)
      both.apply(event)
      both.check_views()
    }
  })
}
