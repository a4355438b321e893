// The rows that haven't been printed yet.
import error
import json { Json }
import server/http { Request, Response }
import server/verbs { Verbs }
import ./access { Printer }
import ./layouts { RowView }
import ./paging { Page, Wanted }
import ./state { State, database }

// For the routes that call `print_through`, which may have a whole roll's rows to mark.
pub const printing = http.Options { cpu: 60s }

pub fn add_routes(edit router: http.Router<Text>) {
  router.read("GET /rolls/:id/queue", list)
  router.with(printing, group => group.write("POST /rows/:id/print", print))
}

// Later rows have later ids. Pages go by those, so none is missed if rows move between two pages.
fn list(_: Printer, request: Request, id: Str, wanted: Wanted) -> Page<RowView> {
  database.read(request, state => {
    if not state.rolls.has(id) { fail error.not_found() }
    rows = state.rows.all_with_key(it => it.queue, id)
    paging.reply(rows.page(wanted.from, wanted.limit, layouts.row_view))
  })
}

data Printed is Json { rows: List<RowView> }

fn print(printer: Printer, request: Request, id: Str) -> Response {
  database.write(request, printer.caller, (state, _) => {
    marked = print_through(edit state, id)
    rows = marked.map(row_id => layouts.row_view(row_id, state.row(row_id)))
    http.json_of(200, Printed { rows })
  })
}

// Marks this row and every earlier one on its roll as printed. Returns the ids of those that
// weren't already, from the start of the roll.
pub fn print_through(edit state: State, last_id: Str) -> List<Text> {
  claim state.has_no_more_paper(old state)

  last = error.found(state.rows.get(last_id))
  ids = state.rows.all_with_key(it => it.queue, last.roll).through(last_id).keys()
  for id in ids {
    invariant state.has_no_more_paper(old state)

    state.mark_printed(id)
  }

  ids
}
