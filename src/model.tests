// A plain model of one host's repair, for the scenes to compare the server with. It keeps a queue
// of rights that it crosses off, and shares no code with the server.

pub data Right { command: Text, runs_left: Int, undo: Text? = none, undo_runs: Int = 1 }

pub type Host {
  queue: List<Right>,
  undos: List<Right> = [],
  may_move_on: Bool = false,
  pub readonly has_begun: Bool = false,
  pub readonly is_running: Bool = false,
  pub readonly has_failed: Bool = false,
  is_done: Bool = false,
}

pub fn Host.new(steps: List<Right>) -> Host { Host { queue: steps } }

pub fn Host.is_partway(self) -> Bool { @has_begun and not @is_done }

pub fn Host.commands(self) -> List<Text> {
  var commands = List<Text>()
  if @is_running or @is_done { return commands }
  if @may_move_on and @queue.size > 1 { commands.push(@queue[1].command) }
  if @queue.size > 0 and @queue[0].runs_left > 0 { commands.push(@queue[0].command) }
  commands
}

pub fn Host.begin(edit self, command: Str) {
  is_moving_on = @may_move_on and @queue.size > 1 and @queue[1].command == command
  if is_moving_on { _ = @queue.remove(0) }
  if (is_moving_on or not @has_begun) and @queue[0].undo is some(undo) {
    @undos.insert(0, Right { command: undo, runs_left: @queue[0].undo_runs })
  }

  @queue[0].runs_left -= 1
  @has_begun = true
  @is_running = true
}

pub fn Host.end(edit self, has_succeeded: Bool) {
  @is_running = false
  @may_move_on = has_succeeded
  if has_succeeded and @commands().is_empty() { @is_done = true }
  if not has_succeeded and not @has_failed {
    @has_failed = true
    @queue = @undos
  }
}

// These three return whether they're accepted.
pub fn Host.finish(edit self) -> Bool {
  if @is_done or @is_running or not @may_move_on or @queue.size > 1 { return false }
  @is_done = true
  true
}

pub fn Host.abort(edit self) -> Bool {
  if not @is_partway() or @is_running or @has_failed { return false }
  @end(false)
  true
}

pub fn Host.release(edit self) -> Bool {
  if not @is_partway() { return false }
  @is_done = true
  true
}

// A plain model of one elevation that needs approval. It may wait two minutes, and lasts one.
pub data Request {
  holder: Text,
  needed: Int,
  status: Text = "pending",
  approvers: List<Text> = [],
  time_left: Duration = 2m,
}

// Returns the HTTP status that a senior's approval or denial gets.
pub fn Request.decide(edit self, senior: Str, approves: Bool, is_withdrawn: Bool) -> Int {
  if senior == @holder { return 403 }
  if @status != "pending" or (approves and is_withdrawn) { return 409 }
  if not approves {
    @status = "denied"
  } else if not @approvers.has(senior) {
    @approvers.push(senior)
    if @approvers.size == @needed {
      @status = "open"
      @time_left = 1m
    }
  }

  200
}

// Returns the HTTP status that a handover gets, if its caller and its `to` are acceptable.
pub fn Request.hand_over(edit self, to: Str) -> Int {
  if @status is "denied" | "ended" or @approvers.has(to) { return 409 }
  @holder = to
  200
}

pub fn Request.end(edit self) {
  if @status == "pending" or @status == "open" { @status = "ended" }
}

pub fn Request.lose_senior(edit self, name: Str) {
  if @status == "pending" { @approvers.retain(approver => approver != name) }
}

pub fn Request.wait(edit self, time: Duration) {
  @time_left -= time
  if @time_left <= 0s { @end() }
}
