// The record of the commands that were allowed.
import format
import json { Json }
import server/http { Request, SignedIn }
import server/verbs { Verbs }
import ./access
import ./pages { Page, Wanted }
import ./plan { Attempt }
import ./state { database, Run, State }

pub fn add_routes(edit router: http.Router<Text>) { router.read("GET /elevations/:id/runs", list) }

pub data RunView {
  id: Text,
  elevation: Text,
  host: Text,
  user: Text,
  attempt: format.Flat<Attempt>,
  arguments: List<Text>,
  allowed_at: Moment,
  exit_code: Int?,
  reported_at: Moment?,
}

pub RunView is Json { writes_null = true }

pub fn view(state: State, id: Str, run: Run) -> RunView {
  // The agent runs these arguments and reports under this id, and no rule on stored data sees them.
  claim result.id == id and result.arguments == run.arguments
  claim result.user == (run.user else state.elevations.row(run.elevation)?.opened_by)

  view_with_opener(id, run, state.read_elevation(run.elevation, row => row.opened_by))
}

fn view_with_opener(id: Str, run: Run, opener: Str) -> RunView {
  claim result.id == id and result.arguments == run.arguments
  claim result.user == (run.user else opener)

  RunView {
    id,
    elevation: run.elevation,
    host: run.host,
    user: run.allowed_for(opener),
    attempt: format.Flat { value: run.attempt },
    arguments: run.arguments,
    allowed_at: run.allowed_at,
    exit_code: run.outcome?.exit_code,
    reported_at: run.outcome?.reported_at,
  }
}

fn list(caller: SignedIn<Text>, request: Request, id: Str, wanted: Wanted) -> Page<RunView> {
  claim before page_for(_, person_id, rank, _, _) { person_id == caller.id and rank == caller.role }

  database.read(request, state => page_for(state, caller.id, caller.role, id, wanted))
}

pub fn page_for(state: State, person_id: Str, rank: Int, id: Str, wanted: Wanted) -> Page<RunView> {
  claim if succeeds {
    access.may_see(state, person_id, rank, id)
      and every item in result.items { item.elevation == id }
  }

  // These runs share one opener. The proof in privacy.stet needs their views not to read the state.
  opener = access.elevation(state, person_id, rank, id).opened_by
  rows = state.runs.all_with_key(it => it.elevation, id)
  page =
    rows.page(wanted.from, wanted.limit, (run_id, run) => view_with_opener(run_id, run, opener))
  pages.of(page)
}
