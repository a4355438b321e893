// Spoiled rows, and their reprints.
import error
import json { Json }
import server/http { Request, Response }
import server/saved_state { Tx }
import server/verbs { Verbs }
import ./access { Printer }
import ./layouts { RowView }
import ./paging { Page, PageQuery }
import ./planning { times_placed }
import ./queue
import ./strips { Print }
import ./state { Cause, Note, Row, Spoil, State, Status, database }

// For the routes that call `make_waiting`. Until one of them succeeds, the rows go on waiting and
// no paper can be brought, so they get all the time that a route can have.
pub const bringing_paper = http.Options { cpu: 60s }

pub fn add_routes(edit router: http.Router<Text>) {
  router.read("GET /awaiting-reprint", list_waiting)
  router.with(queue.printing, group => group.write("POST /rows/:id/spoil", spoil))
  router.with(http.Options { cpu: 3s }, group => group.write("POST /rows/:id/reprint", retry))
}

// Returns none if the row can't be recorded as spoiled by this cause. Blame that was put on the
// photographer can be moved to the shop, but not the other way.
table status_after(status: Status, cause: Cause) -> Status? {
  :good                             | :photographer => :spoiled_by_photographer
  :good or :spoiled_by_photographer | :shop         => :awaiting_reprint
  _                                 | _             => none
}

data Report is Json { cause: Cause, note: Note = "" }
data Outcome is Json { row: RowView, reprints: List<RowView> }

// The row is recorded as spoiled even if there's no paper to reprint it.
fn spoil(printer: Printer, request: Request, id: Str, report: Report) -> Response {
  database.write(request, printer.caller, (state, tx) => {
    _ = queue.print_through(edit state, id)
    var row = state.row(id)
    row.status = status_after(row.status, report.cause)
      else fail error.conflict("that row is already recorded as spoiled", code: "already_spoiled")
    row.spoil = Spoil {
      note: report.note,
      recorded_by: tx.user_id,
      at: tx.now,
      cause: report.cause,
    }

    state.rows.put(id, row)
    reprints = if report.cause is :shop { reprint(edit state, edit tx, id) } else { none }
    outcome(state, id, reprints else [])
  })
}

fn retry(printer: Printer, request: Request, id: Str) -> Response {
  database.write(request, printer.caller, (state, tx) => {
    reprints = reprint(edit state, edit tx, id)
      else fail error.conflict("the reserve or the rolls can't cover it yet", code: "no_paper")
    outcome(state, id, reprints)
  })
}

// Makes every waiting reprint that can be made, and returns the new rows in the order that they're
// cut. A change that brings paper ends with this, so that nothing else can take the paper first.
pub fn make_waiting(edit state: State, edit tx: Tx) -> List<RowView> {
  claim identical(state.allowances, old state.allowances)
  claim identical(state.orders, old state.orders)
  claim if succeeds { state.has_no_reprint_due() }
  claim if succeeds and (old state).are_reprints_exact() { state.are_reprints_exact() }
  claim if succeeds { only_adds_reprints(old state, state) }
  claim if succeeds { state.keeps_accounts(old state) }
  claim if succeeds and (old state).is_cut_cleanly() { state.is_cut_cleanly() }

  // A long row isn't searched in full, so the planner may find room for it on what a later reprint
  // leaves, where it found none before. So this goes on until a whole pass makes nothing.
  var made = List<Text>()
  loop {
    invariant only_adds_reprints(old state, state)
    invariant state.keeps_accounts(old state)
    invariant if (old state).is_cut_cleanly() { state.is_cut_cleanly() }
    invariant if (old state).are_reprints_exact() { state.are_reprints_exact() }

    var has_made = false
    waiting = state.rows.all_with_key(it => it.status, Status.awaiting_reprint.name).keys()
    spec at_start = state
    for done, id in waiting {
      invariant only_adds_reprints(old state, state)
      invariant state.keeps_accounts(old state)
      invariant if (old state).is_cut_cleanly() { state.is_cut_cleanly() }
      invariant if (old state).are_reprints_exact() { state.are_reprints_exact() }
      invariant if not has_made {
        identical(state, at_start) and every at in 0..done {
          state.rows.row(waiting[at]) is some(row) and state.plan_reprint(row) is none
        }
      }

      made.append(reprint(edit state, edit tx, id) else continue)
      has_made = true
    }

    if not has_made { return made.map(id => layouts.saved_row_view(state, id)) }
  }
}

// Whether waiting rows have been marked as reprinted, new rows replace just those, and every other
// row is as it was.
pub spec fn only_adds_reprints(before: State, after: State) -> Bool {
  every id: Text {
    match (before.rows.row(id), after.rows.row(id)) {
      (some(was), some(now)) =>
        now == was or (was.status is :awaiting_reprint and now == Row { ..was, status: :reprinted })
      (none, some(now)) => not now.is_printed
        and now.reprint_of is some(spoiled)
        and before.rows.row(spoiled)?.status == :awaiting_reprint
        and after.rows.row(spoiled)?.status == :reprinted
      (was, none) => was is none
    }
  }
}

// Cuts all of a spoiled row's prints again, and returns the new rows' ids. If there isn't paper for
// all of them, it changes nothing and returns none.
fn reprint(edit state: State, edit tx: Tx, id: Str) -> List<Text>? {
  claim identical(state.allowances, old state.allowances)
  claim identical(state.orders, old state.orders)
  claim if succeeds and (old state).are_reprints_exact() { state.are_reprints_exact() }
  claim if succeeds and (old state).is_cut_cleanly() { state.is_cut_cleanly() }
  claim if succeeds { only_adds_reprints(old state, state) }
  claim if succeeds { state.keeps_accounts(old state) }
  claim state.has_no_more_paper(old state)
  claim if succeeds and result is none {
    identical(state, old state)
      and state.rows.row(id) is some(row)
      and state.plan_reprint(row) is none
  }

  var row = error.found(state.rows.get(id)), reprints = List<Text>()
  if row.status is not :awaiting_reprint {
    fail error.conflict("that row isn't awaiting a reprint", code: "not_awaiting_reprint")
  }

  layout = state.plan_reprint(row) else return none
  row.status = :reprinted
  state.rows.put(id, row)
  for done, planned in layout {
    invariant only_adds_reprints(old state, state)
    invariant state.keeps_accounts(old state)
    invariant state.rows.row(id)?.status == :reprinted
    invariant state.has_no_more_paper(old state)
    invariant if (old state).are_reprints_exact() {
      every spoiled: Text {
        every print: Print {
          to_come = if spoiled == id {
            row.strip.copies_of(print) - times_placed(print, layout[..done])
          } else {
            0
          }

          state.copies_reprinted(spoiled, print) + to_come
            == state.copies_marked_reprinted(spoiled, print)
        }
      }
    }

    if planned.strip.length_mm > state.reserve_mm {
      panic("a reprint is planned within the reserve")
    }

    new_id = tx.new_id()
    state.cut(new_id, planned, row.order, reprint_of: id)
    state.reserve_mm -= planned.strip.length_mm
    reprints.push(new_id)
  }

  reprints
}

fn outcome(state: State, id: Str, reprints: [Text]) -> Response {
  views = reprints.map(new_id => layouts.saved_row_view(state, new_id))
  http.json_of(200, Outcome { row: layouts.saved_row_view(state, id), reprints: views })
}

fn list_waiting(_: Printer, request: Request, wanted: PageQuery) -> Page<RowView> {
  database.read(request, state => {
    rows = state.rows.all_with_key(it => it.status, Status.awaiting_reprint.name)
    paging.reply(rows.page(wanted.from, wanted.limit, layouts.row_view))
  })
}
