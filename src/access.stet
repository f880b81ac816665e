// Who may do what.

// Each role may do all that the ones above it may. The rank is what server/members stores.
pub table Role  | rank: Int {
  administrator | 0
  senior        | 1
  owner         | 2
}
