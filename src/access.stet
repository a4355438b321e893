// Who may do what.
import error
import server/http
import server/verbs
import ./lemmas/ranks

// A role includes the ones above it in this table. Ranks are stored, so they mustn't change. The
// startup settings make the director, who is a curator who can also dismiss curators.
pub table Role | rank: Int {
  photographer | 0
  printer      | 1
  curator      | 2
  director     | 3
}

pub fn role_of_rank(rank: Int) -> Role {
  Role.all.first_where(role => role.rank == rank) else panic("every stored rank is a Role's")
}

// A handler that takes one of these refuses everyone of a lower role.
pub type Printer = verbs.HasRole<Text, ranks.printer>
pub type Curator = http.Staff<Text>

// A type can't read the table, so this checks the rank that `Printer` has.
claim Role.printer.rank == ranks.printer

// Nobody outranks a director, so that role could never be taken away again.
pub fn check_may_give(role: Role) {
  if role is :director {
    fail error.forbidden("only the startup settings make a director")
  }
}

// The printer and the curators serve every exhibitor, and so see everyone's records.
pub fn sees_everyone(caller: http.SignedIn<Text>) -> Bool { caller.role >= Role.printer.rank }

// Someone else's records get 404, as if they didn't exist.
pub fn check_may_see(caller: http.SignedIn<Text>, exhibitor: Str) {
  claim fails == (caller.id != exhibitor and caller.role < ranks.printer)

  if caller.id != exhibitor and not sees_everyone(caller) { fail error.not_found() }
}

// The printer may see someone else's order, and so is told that they may not cancel it.
pub fn check_may_cancel(caller: http.SignedIn<Text>, exhibitor: Str) {
  claim fails == (caller.id != exhibitor and caller.role < ranks.curator)

  check_may_see(caller, exhibitor)
  if caller.id != exhibitor and caller.role < Role.curator.rank {
    fail error.forbidden("only its owner or a curator can cancel an order")
  }
}
