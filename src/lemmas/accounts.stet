// Why cancelling keeps the totals in `State.rules`. It has too many loops for the prover to follow
// by itself, so each of its steps claims `keeps_accounts`, and the lemmas here put that in the
// rules' words.
part of state

pub proof fn kept_accounts_are_exact(before: State, after: State) {
  require after.keeps_accounts(before)
  claim are_charges_exact(before, after)
  claim are_queues_exact(before, after)
  claim is_use_exact(before, after)
  claim reprinted_mm(before, after) == before.reserve_mm - after.reserve_mm

  charges_are_exact(before, after)
  queues_are_exact(before, after)
  use_is_exact(before, after)
}

spec fn charges_follow_rows(before: State, after: State) -> Bool {
  after.orders.has_same_origin(before.orders) and every id: Text {
    after.rows.sum_change(before.rows, row => if row.order == id { row.charged_mm() } else { 0 })
      == (after.orders.row(id)?.charge_mm else 0) - (before.orders.row(id)?.charge_mm else 0)
  }
}

proof fn charges_are_exact(before: State, after: State) {
  require charges_follow_rows(before, after)
  claim are_charges_exact(before, after)
}

spec fn queues_follow_rows(before: State, after: State) -> Bool {
  after.rolls.has_same_origin(before.rolls) and every id: Text {
    after.rows.sum_change(before.rows, row => if row.roll == id { row.queued_mm() } else { 0 })
      == (after.rolls.row(id)?.queued_mm else 0) - (before.rolls.row(id)?.queued_mm else 0)
  }
}

proof fn queues_are_exact(before: State, after: State) {
  require queues_follow_rows(before, after)
  claim are_queues_exact(before, after)
}

spec fn use_follows_rows(before: State, after: State) -> Bool {
  after.rolls.has_same_origin(before.rolls) and every id: Text {
    after.rows.sum_change(before.rows, row => if row.roll == id { row.strip.length_mm } else { 0 })
      == (after.rolls.row(id)?.used_mm else 0) - (before.rolls.row(id)?.used_mm else 0)
  }
}

proof fn use_is_exact(before: State, after: State) {
  require use_follows_rows(before, after)
  claim is_use_exact(before, after)
}

spec fn reserve_follows_rows(before: State, after: State) -> Bool {
  after.rows.sum_change(before.rows, row => row.reprinted_mm())
    == before.reserve_mm - after.reserve_mm
}
