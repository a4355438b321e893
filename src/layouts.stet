// A cutting layout as clients see it.
import json { Json }
import ./planning { LeftOut, PlannedRow, Reason }
import ./state { Row, State, Status }
import ./strips { Placement }

// `across_mm` and `along_mm` are the paper that the print takes, with its border.
pub data PrintView is Json {
  rank: Int,
  title: Text,
  paper: Text,
  width_mm: Int,
  height_mm: Int,
  border_mm: Int,
  is_turned: Bool,
  x_mm: Int,
  across_mm: Int,
  along_mm: Int,
}

pub fn print_view(placed: Placement) -> PrintView {
  // The printer is told which print it is, its own size and place, and a space that just holds it.
  claim (result.rank, result.title) == (placed.print.rank, placed.print.title)
  claim (result.width_mm, result.height_mm) == (placed.print.width_mm, placed.print.height_mm)
  claim (result.border_mm, result.paper) == (placed.print.border_mm, placed.print.paper)
  claim (result.x_mm, result.is_turned) == (placed.x_mm, placed.is_turned)
  claim {
    picture = (result.across_mm - 2 * result.border_mm, result.along_mm - 2 * result.border_mm)
    picture
      == if result.is_turned {
        (result.height_mm, result.width_mm)
      } else {
        (result.width_mm, result.height_mm)
      }
  }

  print = placed.print
  PrintView {
    rank: print.rank,
    title: print.title,
    paper: print.paper,
    width_mm: print.width_mm,
    height_mm: print.height_mm,
    border_mm: print.border_mm,
    is_turned: placed.is_turned,
    x_mm: placed.x_mm,
    across_mm: placed.across_mm(),
    along_mm: placed.along_mm(),
  }
}

pub data PlannedRowView is Json { roll: Text, length_mm: Int, prints: List<PrintView> }

pub fn planned_row_view(row: PlannedRow) -> PlannedRowView {
  prints = row.strip.placements.map(print_view)
  PlannedRowView { roll: row.roll, length_mm: row.strip.length_mm, prints }
}

pub data SpoilView is Json { note: Text, recorded_by: Text, at: Moment }

pub data RowView is Json {
  id: Text,
  order: Text,
  roll: Text,
  start_mm: Int,
  length_mm: Int,
  prints: List<PrintView>,
  is_printed: Bool,
  status: Status,
  spoil: SpoilView?,
  reprint_of: Text?,
}

pub fn row_view(id: Str, row: Row) -> RowView {
  claim (result.id, result.order, result.reprint_of) == (id, row.order, row.reprint_of)
  claim (result.roll, result.start_mm, result.is_printed)
    == (row.roll, row.start_mm, row.is_printed)
  claim result.length_mm == row.strip.length_mm
  claim result.prints == row.strip.placements.map(print_view)

  RowView {
    id,
    order: row.order,
    roll: row.roll,
    start_mm: row.start_mm,
    length_mm: row.strip.length_mm,
    prints: row.strip.placements.map(print_view),
    is_printed: row.is_printed,
    status: row.status,
    spoil: row.spoil.map(it => SpoilView { note: it.note, recorded_by: it.recorded_by, at: it.at }),
    reprint_of: row.reprint_of,
  }
}

pub fn saved_row_view(state: State, id: Str) -> RowView { row_view(id, state.row(id)) }

pub data LeftOutView is Json { rank: Int, title: Text, reason: Reason }

pub fn left_out_view(left_out: LeftOut) -> LeftOutView {
  LeftOutView { rank: left_out.print.rank, title: left_out.print.title, reason: left_out.reason }
}
