// The routes that list elevations and show one.
import format
import server/http { Request, SignedIn }
import server/verbs { Verbs }
import ./access
import ./elevation_views { Summary, WithSteps, details, shows_step, step_view, summary }
import ./pages { Page, Wanted }
import ./state { database, State }

pub fn add_routes(edit router: http.Router<Text>) {
  router.read("GET /elevations", list)
  router.read("GET /elevations/:id", show)
}

type Listed = pending

data Filter { status: Listed? = none }
Filter is http.Query { null_is_none = false }

fn list(caller: SignedIn<Text>, request: Request, filter: Filter, wanted: Wanted) -> Page<Summary> {
  claim before summaries_for(_, person_id, rank, _, _, _) {
    person_id == caller.id and rank == caller.role
  }

  now = Clock.now()
  database.read(request, state => summaries_for(state, caller.id, caller.role, filter, wanted, now))
}

fn summaries_for(
  state: State,
  person_id: Str,
  rank: Int,
  filter: Filter,
  wanted: Wanted,
  now: Moment,
) -> Page<Summary> {
  claim every item in result.items {
    access.may_see(state, person_id, rank, item.id)
      and state.elevations.row(item.id) is some(row)
      and identical(item, summary(state, item.id, row, now))
  }

  if filter.status is some(:pending) { return pending_for(state, person_id, rank, wanted, now) }

  page = if access.is_senior(rank) {
    all = state.elevations.all().reversed()
    all.page(wanted.from, wanted.limit, (id, row) => summary(state, id, row, now))
  } else {
    own = state.elevations.all_with_key(it => it.holder, person_id).reversed()
    own.page(wanted.from, wanted.limit, (id, row) => summary(state, id, row, now))
  }

  pages.of(page)
}

fn pending_for(
  state: State,
  person_id: Str,
  rank: Int,
  wanted: Wanted,
  now: Moment,
) -> Page<Summary> {
  page = if access.is_senior(rank) {
    all = state.reviews.all_by(it => it.elevation).reversed()
    all.page(wanted.from, wanted.limit, (id, _) => if_pending(state, person_id, rank, id, now))
  } else {
    own = state.reviews.all_with_key(it => it.holder, person_id).reversed()
    own.page(wanted.from, wanted.limit, (id, _) => if_pending(state, person_id, rank, id, now))
  }

  pages.of(page)
}

fn if_pending(state: State, person_id: Str, rank: Int, id: Str, now: Moment) -> Summary? {
  if not state.is_pending(id, now) { return none }
  elevation = access.elevation(state, person_id, rank, id) catch _ {
    panic("a review is saved with its elevation, and has the same holder")
  }

  summary(state, id, elevation, now)
}

fn show(caller: SignedIn<Text>, request: Request, id: Str) -> WithSteps {
  claim before details_for(_, person_id, rank, _, _) {
    person_id == caller.id and rank == caller.role
  }

  now = Clock.now()
  database.read(request, state => details_for(state, caller.id, caller.role, id, now))
}

pub fn details_for(state: State, person_id: Str, rank: Int, id: Str, now: Moment) -> WithSteps {
  claim succeeds == access.may_see(state, person_id, rank, id)

  // An approver is shown every step and undo that could run.
  claim if succeeds {
    state.elevations.row(id) is some(row)
      and result.steps.size == row.plan.steps.size
      and every at, step in row.plan.steps { shows_step(result.steps[at], step) }
  }

  elevation = access.elevation(state, person_id, rank, id)
  WithSteps {
    details: format.Flat { value: details(state, id, elevation, now) },
    steps: elevation.plan.steps.map(step_view),
  }
}
