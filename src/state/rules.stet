// The rules that every change has to pass, by subject. state.tests breaks each one on purpose.
//
// A change that breaks one is refused. `keeps_rule` and `proved require` also prove that no route
// does. Don't wrap that pair in a helper, or `stet review` can't tell when a rule is removed.
part of state

pub State is saved_state.Stored {
  keeps_members = true

  fn rules(before: State, after: State, edit tx: Tx) {
    // A new table won't compile until it's listed here.
    State { rolls: _, allowances: _, grants: _, orders: _, rows: _, reserve_mm: _ } = after

    account_rules(before, after, edit tx)
    reprint_rules(before, after, edit tx)
    roll_rules(before, after, edit tx)
    role_rules(before, after, edit tx)

    // These cover all rows, including two that one change adds.
    if not tx.skips_proof {
      proved require if before.is_cut_cleanly() { after.is_cut_cleanly() }
      proved require if before.grants_add_up() { after.grants_add_up() }
      proved require if before.are_reprints_exact() { after.are_reprints_exact() }

      // Waiting reprints have first call. Testing this would plan each of them a second time.
      proved require after.has_no_more_paper(before) or after.has_no_reprint_due()
    }
  }
}
