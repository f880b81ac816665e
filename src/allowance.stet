// Limits how much one person's elevations can add to the store in a day. They're kept for good, and
// a small request can save a large plan.
import ./plan { Command }
import ./state { Elevation }

// The largest elevation takes about a third of this.
pub type Spent = Int where 0 <= it <= 32 << 20

// Days are counted from 1970, in UTC.
pub fn day_of(now: Moment) -> Int { now.seconds().floor_div(86_400) }

// Sizes are estimates of memory in bytes, and err on the large side.
pub const host_size = 400
const elevation_overhead = 2_000
const text_overhead = 50

// This leaves out its hosts.
pub fn size_of(elevation: Elevation) -> Int {
  var size = elevation_overhead
  for name, value in elevation.values { size += text_size(name) + text_size(value) }
  for step in elevation.plan.steps {
    size += command_size(step.command)
    if step.undo is some(undo) { size += command_size(undo) }
  }

  size
}

fn command_size(command: Command) -> Int { command.arguments.sum(argument => text_size(argument)) }

fn text_size(text: Str) -> Int { text.size + text_overhead }
