// Decides whether a command may run.
import ./plan { Attempt }
import ./state { Elevation, State }

pub table Refusal | message: Literal {
  no_elevation    | "this user has no such elevation on this host"
  still_running   | "the last command's outcome hasn't been reported"
  not_available   | "the command doesn't match a step that's available"
}

// What an agent asks: may this user run these arguments on this host?
pub data Question { elevation: Text, host: Text, user: Text, arguments: List<Text> }

// Returns the attempt that the command would be.
pub fn decide(state: State, question: Question) -> Attempt {
  elevation = state.elevations.get(question.elevation) else fail Refusal.no_elevation
  repair = state.repairs.get((question.elevation, question.host)) else fail Refusal.no_elevation
  if question.user != elevation.holder_name { fail Refusal.no_elevation }
  if repair.progress is :running(_) { fail Refusal.still_running }

  repair.progress.match_command(elevation.plan, question.arguments) else fail Refusal.not_available
}
