// Who may do what.
import server/http

// A role includes the ones above it in this table. Ranks are stored, so they mustn't change. The
// director is the first account, and is a curator who can also dismiss curators.
pub table Role | rank: Int {
  photographer | 0
  printer      | 1
  curator      | 2
  director     | 3
}

pub fn role_of_rank(rank: Int) -> Role {
  Role.all.first_where(role => role.rank == rank) else panic("every stored rank is a Role's")
}

// A handler that takes this refuses everyone of a lower role.
pub type Curator = http.Staff<Text>
