// A roll's rows as the printer sees them, and the queue of those that haven't been printed yet.
import error
import json { Json }
import server/http { Request, Response }
import server/store
import server/verbs { Verbs }
import ./access { Printer }
import ./layouts { RowView }
import ./paging { Page, PageQuery }
import ./state { RowIndexes, State, database }

// For the routes that call `print_through`, which may have a whole roll's rows to mark.
pub const printing = http.Options { cpu: 60s }

pub fn add_routes(edit router: http.Router<Text>) {
  router.read("GET /rolls/:id/rows", list_rows)
  router.read("GET /rolls/:id/queue", list_queue)
  router.with(printing, group => group.write("POST /rows/:id/print", print))
}

// The cutting list, printed or not.
fn list_rows(_: Printer, request: Request, id: Str, wanted: PageQuery) -> Page<RowView> {
  database.read(request, state => page_of_rows(state, it => it.roll, id, wanted))
}

fn list_queue(_: Printer, request: Request, id: Str, wanted: PageQuery) -> Page<RowView> {
  database.read(request, state => page_of_rows(state, it => it.queue, id, wanted))
}

// Later rows have later ids. Pages go by those, so they begin at the start of the roll, and no row
// is missed if rows move between two pages.
fn page_of_rows(
  state: State,
  by_roll: pure fn(RowIndexes) -> store.Index<Text>,
  roll: Str,
  wanted: PageQuery,
) -> Page<RowView> {
  if not state.rolls.has(roll) { fail error.not_found() }
  rows = state.rows.all_with_key(by_roll, roll)
  paging.reply(rows.page(wanted.from, wanted.limit, layouts.row_view))
}

data Printed is Json { rows: List<RowView> }

fn print(printer: Printer, request: Request, id: Str) -> Response {
  database.write(request, printer.caller, (state, _) => {
    marked = print_through(edit state, id)
    rows = marked.map(row_id => layouts.saved_row_view(state, row_id))
    http.json_of(200, Printed { rows })
  })
}

// Marks this row and every earlier one on its roll as printed. Returns the ids of those that
// weren't already, from the start of the roll.
pub fn print_through(edit state: State, last_id: Str) -> List<Text> {
  claim state.has_no_more_paper(old state)

  last = error.found(state.rows.get(last_id))
  ids = state.rows.all_with_key(it => it.queue, last.roll).through(last_id).keys()
  for id in ids {
    invariant state.has_no_more_paper(old state)

    state.mark_printed(id)
  }

  ids
}
