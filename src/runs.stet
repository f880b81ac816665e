// The record of the commands that were allowed.
import format
import json { Json }
import server/http { Request, SignedIn }
import server/verbs { Verbs }
import ./access
import ./pages { Page, Wanted }
import ./plan { Attempt }
import ./state { database, Run }

pub fn add_routes(edit router: http.Router<Text>) { router.read("GET /elevations/:id/runs", list) }

pub data RunView {
  id: Text,
  elevation: Text,
  host: Text,
  attempt: format.Flat<Attempt>,
  arguments: List<Text>,
  allowed_at: Moment,
  exit_code: Int?,
  reported_at: Moment?,
}

pub RunView is Json { writes_null = true }

pub fn view(id: Str, run: Run) -> RunView {
  RunView {
    id,
    elevation: run.elevation,
    host: run.host,
    attempt: format.Flat { value: run.attempt },
    arguments: run.arguments,
    allowed_at: run.allowed_at,
    exit_code: run.outcome?.exit_code,
    reported_at: run.outcome?.reported_at,
  }
}

fn list(caller: SignedIn<Text>, request: Request, id: Str, wanted: Wanted) -> Page<RunView> {
  database.read(request, state => {
    _ = access.elevation(state, caller.id, caller.role, id)
    rows = state.runs.all_with_key(it => it.elevation, id)
    page = rows.page(wanted.from, wanted.limit, (run_id, run) => view(run_id, run))
    Page { items: page.items, next: page.next }
  })
}
