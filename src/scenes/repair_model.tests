// Compares the server with model.tests's plain model of a repair.
import server/scenarios { Reply, power_loss, start, wait }
import ../main { with_server }
import ../model
import ./helpers { Site, hand_over, move, move_back, restart, rotate_log, set_up, status, stop }

// There are two elevations for the same three hosts, and a seat is one host in one of them.
type Seat = Int where 0 <= it < 6
type CommandIndex = Int where 0 <= it < 5
type Streak = Int where 1 <= it <= 5
type MaxFailures = Int where 1 <= it <= 6  // A seat fails once at most, so six stops none of them.

type Action =
  | succeed(Seat, Streak)
  | fail_next(Seat)
  | ask_for(Seat, CommandIndex)
  | begin_next(Seat)
  | report(Seat, Bool)
  | finish(Seat)
  | abort(Seat)
  | release(Seat)
  | resume
  | hand_over(Seat)

type Comparison {
  site: Site,
  ids: List<Text>,
  seats: List<model.Host>,
  grants: Map<Int, Reply> = Map(),
  is_open: [Bool; 2] = [true, true],
  holders: List<Text> = ["ann", "ann"],
  is_withdrawn: Bool = false,
  max_failures: Int,
  failures: Int = 0,
}

fn Comparison.new(take site: Site, max_failures: Int) -> Comparison {
  limited = rotate_log.replace(`"steps"`, "\"max_failures\": {max_failures}, \"steps\"")
  site.runbook = site.olga.post("/runbooks", limited).text_at("id")
  steps: List<model.Right> = [
    model.Right { command: stop, runs_left: 1, undo: restart, undo_runs: 2 },
    model.Right { command: move, runs_left: 1, undo: move_back },
    model.Right { command: restart, runs_left: 1 },
    model.Right { command: status, runs_left: 2 },
  ]

  ids = List.filled_by(2, _ => site.open(["a", "b", "c"]))
  Comparison { site, ids, seats: List.filled(6, model.Host(steps)), max_failures }
}

fn host_at(seat: Seat) -> Str { ["a", "b", "c"][seat % 3] }

fn colleague_of(name: Str) -> Text {
  if name == "ann" { "bo" } else { "ann" }
}

fn Comparison.is_halted(self) -> Bool { @failures >= @max_failures }

fn Comparison.rights(self, seat: Seat) -> List<Text> {
  has_room = @seats.count(host => host.is_partway()) < 2 and not @seats[(seat + 3) % 6].is_partway()
  may_go_on = @seats[seat].has_begun or (has_room and not @is_withdrawn and not @is_halted())
  if @is_open[seat / 3] and may_go_on { @seats[seat].commands() } else { [] }
}

fn Comparison.ask(edit self, seat: Seat, command: Str) {
  is_allowed = @rights(seat).has(command)
  holder = @holders[seat / 3]
  expect @site.refusal(@ids[seat / 3], host_at(seat), command, colleague_of(holder))
    == "no_elevation"
  reply = @site.ask(@ids[seat / 3], host_at(seat), command, holder)
  expect reply.status() == if is_allowed { 201 } else { 403 }
  if is_allowed {
    expect reply.text_at("user") == holder
    @seats[seat].begin(command)
    @grants[seat] = reply
  }
}

fn Comparison.begin_next(edit self, seat: Seat) {
  if @seats[seat].commands().first() is some(command) { @ask(seat, command) }
}

fn Comparison.report(edit self, seat: Seat, has_succeeded: Bool) {
  allowed = @grants.swap_remove(seat) else return
  reported = @site.report(host_at(seat), allowed, if has_succeeded { 0 } else { 1 })
  expect reported.status() == 200 and reported.text_at("user") == allowed.text_at("user")
  if not has_succeeded and not @seats[seat].has_failed { @failures += 1 }
  @seats[seat].end(has_succeeded)
}

fn Comparison.post(self, seat: Seat, verb: Str, is_accepted: Bool) {
  reply = @site.olga.post("/elevations/{@ids[seat / 3]}/hosts/{host_at(seat)}/{verb}", "")
  expect reply.status() == if is_accepted { 200 } else { 409 }
}

fn Comparison.act(edit self, action: Action) {
  match action {
    :succeed(seat, streak) => for _ in 0..streak {
      @begin_next(seat)
      @report(seat, true)
    }
    :fail_next(seat) => {
      @begin_next(seat)
      @report(seat, false)
    }
    :ask_for(seat, at) => @ask(seat, [stop, move, move_back, restart, status][at])
    :begin_next(seat) => @begin_next(seat)
    :report(seat, has_succeeded) => @report(seat, has_succeeded)
    :finish(seat) => {
      is_accepted = @seats[seat].finish()
      @post(seat, "finish", is_accepted)
    }
    :abort(seat) => {
      is_accepted = @is_open[seat / 3] and @seats[seat].abort()
      @post(seat, "abort", is_accepted)
    }
    :release(seat) => {
      is_accepted = @seats[seat].release()
      @post(seat, "release", is_accepted)
    }
    :resume => {
      @site.resume(@site.runbook)
      @failures = 0
    }
    :hand_over(seat) => {
      next = colleague_of(@holders[seat / 3])
      reply = hand_over(@site.olga, @ids[seat / 3], next)
      expect reply.status() == if @is_open[seat / 3] { 200 } else { 409 }
      if @is_open[seat / 3] { @holders[seat / 3] = next }
    }
  }
}

fn Comparison.check_views(self) {
  partway = @site.olga.get("/runbooks/{@site.runbook}/partway")
  expect partway.int_at("items.size") == @seats.count(host => host.is_partway())
  expect @site.is_halted(@site.runbook) == @is_halted()

  views = @ids.map(id => @site.olga.get("/elevations/{id}"))
  for seat in 0..6 {
    (view, path) = (views[seat / 3], "hosts.{seat % 3}.available")
    shown = List.filled_by(view.int_at("{path}.size"), at => view.text_at("{path}.{at}.command"))
    expect shown == @rights(seat)
  }
}

// These aren't actions, since most runs would then end their rights before they had got far.
type Interruption = close | withdraw | expire | lose_power

fn Comparison.interrupt(edit self, interruption: Interruption) {
  match interruption {
    :close => {
      expect @site.olga.post("/elevations/{@ids[0]}/close", "").status() == 200
      @is_open[0] = false
    }
    :withdraw => {
      expect @site.olga.post("/runbooks/{@site.runbook}/withdraw", "").status() == 200
      @is_withdrawn = true
    }
    :expire => {
      wait(1h)
      @is_open = [false, false]
    }
    :lose_power => {
      power_loss()
      start([])
    }
  }
}

test "the server allows just what a plain model does" (
  actions: List<Action>,
  max_failures: MaxFailures,
) with scenarios {
  set_time_limit(5m)
  with_server(() => {
    var both = Comparison(set_up(), max_failures)
    for action in actions { both.act(action) }
    both.check_views()
  })
}

test "the server still agrees with the model after an interruption" (
  earlier: List<Action>,
  interruption: Interruption,
  later: List<Action>,
  max_failures: MaxFailures,
) with scenarios {
  set_time_limit(5m)
  with_server(() => {
    var both = Comparison(set_up(), max_failures)
    for action in earlier { both.act(action) }
    both.interrupt(interruption)
    both.check_views()
    for action in later { both.act(action) }
    both.check_views()
  })
}
