// Who may do what.
import error
import server/api_keys
import server/http
import server/members
import server/saved_state { Tx }
import ./fields
import ./runbook { Runbook }
import ./state { Elevation, State }

// Each role may do all that the ones above it may. The rank is what server/members stores.
pub table Role  | rank: Int {
  administrator | 0
  senior        | 1
  owner         | 2
}

pub fn is_senior(rank: Int) -> Bool { rank >= Role.senior.rank }

// A staff route's caller always passes this, but a proof can't tell that from their type.
pub fn check_senior(tx: Tx) {
  if not is_senior(tx.role) { fail error.forbidden() }
}

// An elevation is its holder's and senior staff's to see and manage. Others get 404.
pub fn elevation(state: State, person_id: Str, rank: Int, id: Str) -> Elevation {
  claim if succeeds {
    state.elevations.row(id) is some(row) and identical(row, result)
  }

  claim succeeds == may_see(state, person_id, rank, id)

  found = error.found(state.elevations.get(id))
  if found.holder_id != person_id and not is_senior(rank) { fail error.not_found() }
  found
}

pub spec fn may_see(state: State, person_id: Str, rank: Int, id: Str) -> Bool {
  state.elevations.row(id) is some(row) and (row.holder_id == person_id or rank >= 1)
}

// Elevations of a runbook may be opened and approved only until it's withdrawn.
pub fn current_runbook(state: State, id: Str) -> Frozen<Runbook> {
  published = state.runbooks.get(id) else fail fields.bad("runbook", "wasn't found")
  if published.is_withdrawn {
    fail error.conflict("the runbook was withdrawn", code: "withdrawn")
  }

  published.runbook
}

// The name of the person who is making this change.
pub fn writer_name(tx: Tx) -> Text {
  tx.members.get(tx.user_id)?.name else panic("a change's signed-in caller is still a member")
}

// The host that an agent speaks for, which comes from its key and never from what it sends.
pub fn host_of(accounts: members.Members, agent: http.SignedIn<Text>) -> Text {
  api_keys.team_of(accounts, agent) else fail error.new(401, code: "key_revoked")
}
