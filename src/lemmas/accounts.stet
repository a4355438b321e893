// Why cancelling and reprinting keep the totals in `State.rules`. They have too many loops for the
// prover to follow by itself, so each of their steps claims `keeps_accounts`, which is made of the
// spec functions here. Each total, such as an order's charge, has three functions:
//
// - `charge_totals_match` is the test that the rule runs.
// - `charges_follow_rows` says the same in a form that a proof can carry through a loop.
// - `charge_lemma` proves the first from the second.
part of state

pub proof fn accounts_lemma(before: State, after: State) {
  require after.keeps_accounts(before)
  claim charge_totals_match(before, after)
  claim queue_totals_match(before, after)
  claim use_totals_match(before, after)
  claim reprinted_mm(before, after) == before.reserve_mm - after.reserve_mm

  charge_lemma(before, after)
  queue_lemma(before, after)
  use_lemma(before, after)
}

spec fn charges_follow_rows(before: State, after: State) -> Bool {
  after.orders.has_same_origin(before.orders) and every id: Text {
    after.rows.sum_change(before.rows, row => if row.order == id { row.charged_mm() } else { 0 })
      == (after.orders.row(id)?.charge_mm else 0) - (before.orders.row(id)?.charge_mm else 0)
  }
}

proof fn charge_lemma(before: State, after: State) {
  require charges_follow_rows(before, after)
  claim charge_totals_match(before, after)
}

spec fn queues_follow_rows(before: State, after: State) -> Bool {
  after.rolls.has_same_origin(before.rolls) and every id: Text {
    after.rows.sum_change(before.rows, row => if row.roll == id { row.queued_mm() } else { 0 })
      == (after.rolls.row(id)?.queued_mm else 0) - (before.rolls.row(id)?.queued_mm else 0)
  }
}

proof fn queue_lemma(before: State, after: State) {
  require queues_follow_rows(before, after)
  claim queue_totals_match(before, after)
}

spec fn use_follows_rows(before: State, after: State) -> Bool {
  after.rolls.has_same_origin(before.rolls) and every id: Text {
    after.rows.sum_change(before.rows, row => if row.roll == id { row.strip.length_mm } else { 0 })
      == (after.rolls.row(id)?.used_mm else 0) - (before.rolls.row(id)?.used_mm else 0)
  }
}

proof fn use_lemma(before: State, after: State) {
  require use_follows_rows(before, after)
  claim use_totals_match(before, after)
}

spec fn reserve_follows_rows(before: State, after: State) -> Bool {
  after.rows.sum_change(before.rows, row => row.reprinted_mm())
    == before.reserve_mm - after.reserve_mm
}
