// The routes for the hosts that repairs may run on. Each has one key, which its agent signs in
// with.
import error
import json { Json }
import server/account
import server/api_keys
import server/http { Created, Reply, Request, Response, Staff }
import server/members
import server/verbs { Verbs }
import ./state { database, Host, HostName }

pub fn add_routes(edit router: http.Router<Text>) {
  router.with(members.slow, group => group.write("POST /hosts", enroll))
}

data HostView is Json { name: Text, enrolled_at: Moment }

// A key outlasts the session that makes it, so ten minutes after logging in this takes a password.
fn enroll(senior: Staff<Text>, request: Request) -> Response {
  name = error.check_field(
    "name",
    HostName.of(account.text_in(request, "name")),
    "must be a host name in lower case",
  )

  api_keys.create(
    request,
    http.caller_of_staff(senior),
    account.password_if_sent(request),
    "agent",
    database,
    password_grace: 10m,
    (state, tx, _) => {
      if state.hosts.has(name) {
        fail error.conflict("that host is already enrolled", code: "taken")
      }

      state.hosts.insert(name, Host { enrolled_at: tx.now })
      Created(HostView { name, enrolled_at: tx.now }).respond()
    },
    rights: :team(name),
  )
}
