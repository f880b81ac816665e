// The routes for the hosts that repairs may run on. Each has one key, which its agent signs in
// with.
import error
import json { Json }
import server/account
import server/api_keys
import server/http { Created, Reply, Request, Response, SignedIn, Staff }
import server/members
import server/verbs { Verbs }
import ./pages { Page, Wanted }
import ./state { database, Host, HostName }

pub fn add_routes(edit router: http.Router<Text>) {
  router.read("GET /hosts", list)
  router.write("DELETE /hosts/:host", remove)
  router.with(members.slow, group => group.write("POST /hosts", enroll))
}

data HostView is Json { name: Text, enrolled_at: Moment }

fn list(_: SignedIn<Text>, request: Request, wanted: Wanted) -> Page<HostView> {
  database.read(request, state => {
    page = state.hosts.all().page(wanted.from, wanted.limit, (name, host) => {
      HostView { name, enrolled_at: host.enrolled_at }
    })

    pages.of(page)
  })
}

// A key outlasts the session that makes it, so ten minutes after logging in this takes a password.
fn enroll(senior: Staff<Text>, request: Request) -> Response {
  name = error.check_field(
    "name",
    HostName.of(account.text_in(request, "name")),
    "must be a host name in lower case",
  )

  api_keys.create(
    request,
    http.caller_of_staff(senior),
    account.password_if_sent(request),
    "agent",
    database,
    password_grace: 10m,
    (state, tx, _) => {
      if state.hosts.has(name) {
        fail error.conflict("that host is already enrolled", code: "taken")
      }

      state.hosts.insert(name, Host { enrolled_at: tx.now })
      Created(HostView { name, enrolled_at: tx.now }).respond()
    },
    rights: :team(name),
  )
}

// The host's repairs stay as they are, so removing it and enrolling it again just replaces its key.
fn remove(senior: Staff<Text>, request: Request, host: Str) -> Response {
  database.write(request, senior, (state, tx) => {
    if not state.hosts.has(host) { fail error.not_found() }
    state.hosts.remove(host)
    api_keys.revoke_team_keys(edit tx, host)
    http.empty(204)
  })
}
