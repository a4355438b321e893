// Photographers' orders.
part cancelling, privacy

import error
import json { Json }
import server/http { Created, Reply, Request, Response, SignedIn }
import server/saved_state { Tx }
import server/verbs { Verbs }
import ./access
import ./layouts { LeftOutView, PlannedRowView, RowView }
import ./lemmas/ranks
import ./paging { Page, PageQuery }
import ./paper { PaperName, Side, paper_type }
import ./planning { Layout, LeftOut }
import ./reprints
import ./state { Cancellation, Order, Row, State, database, accounts_lemma }
import ./strips { Border, Print }

const max_orders_each = 1_000

pub fn add_routes(edit router: http.Router<Text>) {
  router.read("GET /orders/:id", show)
  router.read("GET /exhibitors/:id/orders", list)
  router.with(http.Options { max_body: 512 << 10, cpu: 3s }, group => {
    group.read("POST /previews", preview)
    group.write("POST /orders", place)
  })

  router.with(reprints.bringing_paper, group => group.write("POST /orders/:id/cancel", cancel))
}

type Title = Text where it.size <= 200

data WantedPrint {
  title: Title = "",
  paper: PaperName,
  width_mm: Side,
  height_mm: Side,
  border_mm: Border = 0,
}

// The most important print comes first.
type RankedList = List<WantedPrint> where 1 <= it.size <= 200, "must have 1 to 200 prints"

data NewOrder is Json { prints: RankedList }

fn NewOrder.ranked(self) -> List<Print> {
  // Each print has the rank, the title, the size, the border and the paper that were asked for.
  claim result.size == @prints.size
  claim every at, print in result {
    wanted = @prints[at]
    print.rank == at + 1
      and print.title == wanted.title
      and (print.width_mm, print.height_mm) == (wanted.width_mm, wanted.height_mm)
      and (print.border_mm, print.paper) == (wanted.border_mm, paper_type(wanted.paper))
  }

  List.filled_by(@prints.size, at => {
    WantedPrint { title, paper, width_mm, height_mm, border_mm } = @prints[at]
    Print { rank: at + 1, title, paper: paper_type(paper), width_mm, height_mm, border_mm }
  })
}

fn plan_for(state: State, exhibitor: Str, new: NewOrder) -> Layout {
  // Every exhibitor gets a layout of their list, and it's within what they have left.
  claim fails == (state.allowances.row(exhibitor) is none)
  claim if succeeds and state.allowances.row(exhibitor) is some(allowance) {
    result.accounts_for(new.ranked())
      and result.rows.sum(row => row.strip.length_mm) <= allowance.granted_mm - allowance.charged_mm
  }

  allowance = state.allowances.get(exhibitor)
    else fail error.forbidden("a curator hasn't granted you an allowance", code: "no_allowance")
  planning.plan(new.ranked(), state.rolls.all().to_list(), allowance.left_mm())
}

data Preview is Json { charge_mm: Int, rows: List<PlannedRowView>, left_out: List<LeftOutView> }

// Shows what an order would get right now, and saves nothing.
fn preview(caller: SignedIn<Text>, request: Request, new: NewOrder) -> Preview {
  database.read(request, state => {
    layout = plan_for(state, caller.id, new)
    Preview {
      charge_mm: layout.length_mm(),
      rows: layout.rows.map(layouts.planned_row_view),
      left_out: layout.left_out.map(layouts.left_out_view),
    }
  })
}

data OrderView is Json {
  id: Text,
  exhibitor: Text,
  at: Moment,
  charge_mm: Int,
  rows: List<RowView>,  // the layout that was charged for
  left_out: List<LeftOutView>,
  reprints: List<RowView>,
  cancelled: Cancellation?,
}

fn view(state: State, id: Str) -> OrderView {
  // It has that order's charge, and no other order's rows.
  claim if succeeds {
    state.orders.row(id) is some(saved)
      and result.exhibitor == saved.exhibitor
      and result.charge_mm == saved.charge_mm
      and result.cancelled == saved.cancelled
      and (every row in result.rows { row.order == id and row.reprint_of is none })
      and (every row in result.reprints { row.order == id })
  }

  // No row that was charged for is missing, and each is shown as it's saved.
  claim if succeeds {
    every row_id: Text {
      if state.rows.row(row_id) is some(row) and row.order == id and row.reprint_of is none {
        result.rows.has(layouts.row_view(row_id, row))
      }
    }
  }

  claim if succeeds {
    every shown in result.rows {
      state.rows.row(shown.id) is some(row) and shown == layouts.row_view(shown.id, row)
    }
  }

  // Nor is a reprint missing, or a print that was left out.
  claim if succeeds {
    every row_id: Text {
      if state.rows.row(row_id) is some(row) and row.order == id and row.reprint_of is not none {
        result.reprints.has(layouts.row_view(row_id, row))
      }
    }
  }

  claim if succeeds and state.orders.row(id) is some(saved) {
    result.left_out.size == saved.left_out.size and every at, shown in result.left_out {
      LeftOut { print, reason } = saved.left_out[at]
      (shown.rank, shown.title, shown.reason) == (print.rank, print.title, reason)
    }
  }

  order = error.found(state.orders.get(id))
  entries = state.rows.all_with_key(it => it.order, id).to_list()
  prove every (_, row) in entries { row.order == id }
  rows = entries.map(((row_id, row)) => layouts.row_view(row_id, row))
  prove every row in rows { row.order == id }
  OrderView {
    id,
    exhibitor: order.exhibitor,
    at: order.at,
    charge_mm: order.charge_mm,
    rows: rows.filter(row => row.reprint_of is none),
    left_out: order.left_out.map(layouts.left_out_view),
    reprints: rows.filter(row => row.reprint_of is not none),
    cancelled: order.cancelled,
  }
}

fn show(caller: SignedIn<Text>, request: Request, id: Str) -> OrderView {
  database.read(request, state => view_for(caller, state, id))
}

fn view_for(caller: SignedIn<Text>, state: State, id: Str) -> OrderView {
  order = view(state, id)
  access.check_may_see(caller, order.exhibitor)
  order
}

fn list(caller: SignedIn<Text>, request: Request, id: Str, wanted: PageQuery) -> Page<OrderView> {
  database.read(request, state => list_for(caller, state, id, wanted))
}

fn list_for(caller: SignedIn<Text>, state: State, id: Str, wanted: PageQuery) -> Page<OrderView> {
  access.check_may_see(caller, id)
  orders = state.orders.all_with_key(it => it.exhibitor, id)
  paging.reply(orders.page(wanted.from, wanted.limit, (order_id, _) => view(state, order_id)))
}

// It's the usual shape of an error, with the reason for each print.
data NothingFits is Json { error: Text, message: Text, left_out: List<LeftOutView> }

// The layout is planned inside the change, so no other order can take its paper meanwhile.
fn place(caller: SignedIn<Text>, request: Request, new: NewOrder) -> Response {
  database.write(request, caller, (state, tx) => {
    if state.orders.count_by(it => it.exhibitor, tx.user_id) >= max_orders_each {
      fail error.conflict("you can place {max_orders_each} orders", code: "too_many_orders")
    }

    layout = plan_for(state, tx.user_id, new)
    if layout.rows.is_empty() {
      left_out = layout.left_out.map(layouts.left_out_view)
      refusal = NothingFits { error: "nothing_fits", message: "no print was accepted", left_out }
      return http.json(409, json.encode(refusal))
    }

    id = save(edit state, edit tx, layout)
    Created(view(state, id)).respond()
  })
}

// Cuts the layout's rows, and charges whoever the change is for. Returns the order's id.
fn save(edit state: State, edit tx: Tx, layout: Layout) -> Text {
  claim state.orders.row(result) is some(order)
    and order.charge_mm == layout.rows.sum(row => row.strip.length_mm)
    and order.left_out == layout.left_out

  // The order's rows have just the layout's prints, and none of them is a reprint.
  claim state.rows.sum_change(old state.rows, row => row.reprinted_mm()) == 0
  claim every print: Print {
    state.copies_cut(result, print)
      == (old state).copies_cut(result, print) + planning.times_placed(print, layout.rows)
  }

  claim state.has_no_more_paper(old state)

  (id, exhibitor) = (tx.new_id(), tx.user_id)
  state.orders.insert(id, Order { exhibitor, at: tx.now, charge_mm: 0, left_out: layout.left_out })
  for done, planned in layout.rows {
    invariant state.orders.row(id) is some(order)
      and order.charge_mm == layout.rows[..done].sum(row => row.strip.length_mm)
      and order.left_out == layout.left_out
    invariant state.rows.sum_change(old state.rows, row => row.reprinted_mm()) == 0
    invariant state.has_no_more_paper(old state)
    invariant every print: Print {
      state.copies_cut(id, print)
        == (old state).copies_cut(id, print) + planning.times_placed(print, layout.rows[..done])
    }

    state.cut(tx.new_id(), planned, id)
    charge(edit state, id, planned.strip.length_mm)
  }

  id
}

// A negative length is a refund.
fn charge(edit state: State, id: Str, length_mm: Int) {
  var order = state.order(id)
  var allowance = state.allowances.get(order.exhibitor) else panic("only an exhibitor can order")
  order.charge_mm += length_mm
  allowance.charged_mm += length_mm
  state.allowances.put(order.exhibitor, allowance)
  state.orders.put(id, order)
}
