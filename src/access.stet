// Who may do what.
import server/saved_state { Tx }

// Each role may do all that the ones above it may. The rank is what server/members stores.
pub table Role  | rank: Int {
  administrator | 0
  senior        | 1
  owner         | 2
}

// The name of the person who is making this change.
pub fn writer_name(tx: Tx) -> Text {
  tx.members.get(tx.user_id)?.name else panic("a change's signed-in caller is still a member")
}
