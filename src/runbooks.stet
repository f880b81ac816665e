// The routes for runbooks. Senior staff write them, and everyone may read them.
import error
import format
import json { Json }
import server/http { Created, Reply, Request, Response, SignedIn, Staff }
import server/saved_state
import server/verbs { Verbs }
import ./access
import ./new_work
import ./pages { Page, Wanted }
import ./runbook { Runbook }
import ./state { database, Publication, State }

pub fn add_routes(edit router: http.Router<Text>) {
  router.read("GET /runbooks", list)
  router.read("GET /runbooks/:id", show)
  router.read("GET /runbooks/:id/partway", list_partway)
  router.write("POST /runbooks", publish)
  router.write("POST /runbooks/:id/withdraw", withdraw)
  router.write("POST /runbooks/:id/resume", resume)
}

data RunbookView is Json {
  id: Text,
  runbook: format.Flat<Runbook>,
  author: Text,
  written_at: Moment,
  is_withdrawn: Bool,
  is_halted: Bool,
}

fn view(state: State, id: Str, published: Publication) -> RunbookView {
  Publication { runbook, author, written_at, is_withdrawn } = published
  RunbookView {
    id,
    runbook: format.Flat {
      value: Runbook { ..runbook.value, max_failures: runbook.failure_limit() },
    },
    author,
    written_at,
    is_withdrawn,
    is_halted: state.is_halted(id),
  }
}

fn list(_: SignedIn<Text>, request: Request, wanted: Wanted) -> Page<RunbookView> {
  database.read(request, state => {
    rows = state.runbooks.all().reversed()
    pages.of(rows.page(wanted.from, wanted.limit, (id, row) => view(state, id, row)))
  })
}

fn show(_: SignedIn<Text>, request: Request, id: Str) -> RunbookView {
  database.read(request, state => view(state, id, error.found(state.runbooks.get(id))))
}

data Partway is Json { elevation: Text, host: Text }

// Shows senior staff which hosts are taking up the runbook's limit.
fn list_partway(_: Staff<Text>, request: Request, id: Str, wanted: Wanted) -> Page<Partway> {
  database.read(request, state => {
    if not state.runbooks.has(id) { fail error.not_found() }
    rows = state.repairs.all_with_key(it => it.partway, id)
    page =
      rows.page(wanted.from, wanted.limit, ((elevation, host), _) => Partway { elevation, host })
    pages.of(page)
  })
}

fn publish(senior: new_work.Senior, request: Request, runbook: Runbook) -> Response {
  claim before saved_state.Database.write(_, _, _, _) {
    any Runbook.check_templates(checked) returned _ { identical(checked, runbook) }
  }

  runbook.check_templates()
  database.write(request, senior.actor, (state, tx) => {
    id = tx.new_id()
    published = Publication {
      runbook: Frozen.of(runbook),
      author: access.writer_name(tx),
      written_at: tx.now,
    }

    state.runbooks.insert(id, published)
    Created(view(state, id, published)).respond()
  })
}

fn withdraw(senior: Staff<Text>, request: Request, id: Str) -> Response {
  database.write(request, senior, (state, _) => {
    var published = error.found(state.runbooks.get(id))
    published.is_withdrawn = true
    state.runbooks.put(id, published)
    http.json_of(200, view(state, id, published))
  })
}

fn resume(senior: Staff<Text>, request: Request, id: Str) -> Response {
  database.write(request, senior, (state, _) => {
    published = error.found(state.runbooks.get(id))
    state.failures.remove(id)
    http.json_of(200, view(state, id, published))
  })
}
