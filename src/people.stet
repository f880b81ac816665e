// The routes for people's accounts. Nobody joins without an invitation.
import error
import json { Json }
import server/account
import server/auth
import server/http { Anyone, Created, NoLimit, Reply, Request, Response, SignedIn, Staff }
import server/members
import server/password_reset
import server/saved_state { Draft, Tx }
import server/verbs { Verbs }
import ./access { Role }
import ./new_work
import ./pages
import ./state { database }

pub fn add_routes(edit router: http.Router<Text>) {
  router.read("GET /people", list)
  router.write("POST /people", invite)
  router.write("PUT /people/:id/role", set_role)
  router.write("DELETE /people/:id", remove)
  router.write("POST /logout", log_out)

  // These hash a password, so they get a longer time limit.
  router.with(members.slow, group => {
    group.write("POST /join", join)
    group.write("POST /login", log_in)
    group.write("POST /password", change_password)
  })
}

data PersonView is Json { id: Text, name: Text, role: Role, has_joined: Bool }

fn view(member: members.Member) -> PersonView {
  role = Role.all.first_where(role => role.rank == member.role)
    else panic("members are only given the rank of a Role")
  PersonView { id: member.id, name: member.name, role, has_joined: not member.invited }
}

fn list(_: Staff<Text>, wanted: pages.Wanted) -> pages.Page<PersonView> {
  pages.of(database.members().list(wanted.from, wanted.limit)).map(view)
}

// The name is the one that hosts know the person by, since agents send it with each command.
data Invitation is Json { name: Text }

fn invite(senior: new_work.Senior, request: Request, invitation: Invitation) -> Response {
  code = auth.new_token()
  response = database.write(request, senior.actor, (state, tx) => {
    access.check_senior(tx)
    permission = members.allowed_by_app()
    member = password_reset.invite_by_hand(edit tx, invitation.name, code, permission, database)

    // If the name was already invited, the library has given that account a new code.
    if state.inviters.has(member.id) {
      fail error.conflict("they're already invited", code: "taken")
    }

    state.inviters.insert(member.id, tx.user_id)
    Created(view(member)).respond()
  })

  response.with_token("code", code)
}

data NewRole is Json { role: Role }

// Senior staff may change the role of, or remove, those below them, and an owner any other owner.
// The caller's own role is checked in the same change, so two owners can't remove each other.
fn permission_over(tx: Tx, senior: Staff<Text>, person_id: Str) -> members.Permission {
  is_by_other_owner = tx.role == Role.owner.rank and person_id != tx.user_id
  if is_by_other_owner { members.allowed_by_app() } else { members.as_staff(senior) }
}

fn set_role(senior: Staff<Text>, request: Request, id: Str, new: NewRole) -> Response {
  database.write(request, senior, (state, tx) => {
    access.check_senior(tx)
    was_senior = has_senior_role(tx, id)
    members.set_role(edit tx, id, new.role.rank, permission_over(tx, senior, id), database)
    member = error.found(tx.members.get(id))
    if member.invited {
      fail error.conflict("they have yet to join", code: "not_joined")
    }

    match (was_senior, access.is_senior(new.role.rank)) {
      (false, true) => state.dismissals.begin_term(id)
      (true, false) => state.dismissals.end_term(id, tx.now)
      else => {}
    }

    http.json_of(200, view(member))
  })
}

fn remove(senior: Staff<Text>, request: Request, id: Str) -> Response {
  database.write(request, senior, (state, tx) => {
    access.check_senior(tx)
    if has_senior_role(tx, id) { state.dismissals.end_term(id, tx.now) }
    members.remove_account(edit tx, id, permission_over(tx, senior, id), database)
    state.inviters.remove(id)
    state.dismissals.remove(id, tx.now)
    http.empty(204)
  })
}

fn has_senior_role(tx: Tx, person_id: Str) -> Bool {
  tx.members.get(person_id) is some(person) and access.is_senior(person.role)
}

// server/members limits the attempts at these two itself.
fn join(_: Anyone<NoLimit>, request: Request) -> Response {
  (code, password) = (account.text_in(request, "code"), account.password_in(request))
  password_reset.finish(request, code, password, database, (Draft { state, tx }, member) => {
    // Otherwise a senior could keep a spare code, and get back in after being removed.
    inviter = state.inviters.get(member.id) else panic("every code comes from an invitation")
    if not has_senior_role(tx, inviter) {
      fail error.forbidden("whoever invited you is no longer senior staff", code: "bad_code")
    }

    state.inviters.remove(member.id)
    http.empty(204)
  })
}

fn log_in(_: Anyone<NoLimit>, request: Request) -> Response {
  login = members.login_in(request, "name")
  members.log_in(request, login, database, (_, member) => http.json_of(200, view(member)))
}

fn log_out(caller: SignedIn<Text>, request: Request) -> Response {
  members.log_out(request, caller, database)
}

fn change_password(caller: SignedIn<Text>, request: Request) -> Response {
  (current, new) = (account.password_in(request), account.password_in(request, "new_password"))
  members.new_password(request, caller, current, new, database, (_, member) => {
    http.json_of(200, view(member))
  })
}
