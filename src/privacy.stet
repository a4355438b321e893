// Proves that a photographer who asks for someone else's orders, or to cancel one, learns nothing,
// not even that they exist. Nothing calls this code.
part of orders

// Each route that shows orders to photographers. Add a case for a new one.
pub type Asked = order(id: Text) | orders_of(exhibitor: Text, wanted: PageQuery) | cancel(id: Text)

type Outcome = shown(OrderView) | listed(Page<OrderView>) | refused(error.Error)

fn outcome_of(caller: SignedIn<Text>, take state: State, take tx: Tx, asked: Asked) -> Outcome {
  match asked {
    :order(id) => :shown(view_for(caller, state, id) catch refusal { return :refused(refusal) })
    :orders_of(id, wanted) =>
      :listed(list_for(caller, state, id, wanted) catch refusal { return :refused(refusal) })
    // allow(lost-edit): only the reply matters here.
    :cancel(id) =>
      :shown(cancel_for(caller, edit state, edit tx, id) catch refusal { return :refused(refusal) })
  }
}

// They get the refusal that they'd get from a service with no data at all. This doesn't call
// access.stet, or a mistake there would change the rule along with the code.
pub fn others_orders_are_hidden(
  caller: SignedIn<Text>,
  state: State,
  tx: Tx,
  asked: Asked,
) -> ProofOnly<Bool> fails nothing {
  claim result

  owner = match asked {
    :order(id) | :cancel(id) => state.orders.get(id)?.exhibitor
    :orders_of(id, _) => some(id)
  }

  if owner == caller.id or caller.role != ranks.photographer { return proof_only(true) }
  outcome = outcome_of(caller, copy state, copy tx, asked)
  with_no_data = outcome_of(caller, State {}, copy tx, asked)
  proof_only(outcome is :refused(_) and identical(outcome, with_no_data))
}
