// Decides which prints of a ranked list to accept, and lays them out.
part planning/draft, lemmas/planning

import ./packing { Packing, Shelf, Stock }
import ./paper { Roll }
import ./pieces { Piece }
import ./strips { Print, Strip }

// The planner never gives the last. It's for the prints of a row that was withdrawn.
pub type Reason = over_allowance | too_wide | out_of_paper | unknown_paper | cancelled
pub data LeftOut { print: Print, reason: Reason }

pub data PlannedRow { roll: Text, strip: Strip }
pub data Layout { rows: List<PlannedRow>, left_out: List<LeftOut> }

pub fn Layout.length_mm(self) -> Int { @rows.sum(row => row.strip.length_mm) }

pub spec fn times_placed(print: Print, rows: [PlannedRow]) -> Int {
  rows.sum(row => row.strip.copies_of(print))
}

// Whether each print is either placed or left out, and just once.
pub spec fn Layout.accounts_for(self, prints: [Print]) -> Bool {
  every print: Print {
    times_left_out = @left_out.count(left_out => left_out.print == print)
    times_placed(print, @rows) + times_left_out == prints.count_of(print)
  }
}

// Goes down the list, and accepts each print that fits along with those that are accepted already.
// An accepted print may move, and is only dropped for a higher one. `rolls` has each roll's id too.
pub fn plan(prints: [Print], rolls: [(Text, Roll)], budget_mm: Int) -> Layout {
  require budget_mm >= 0

  // Whatever the packing proposes, each print in the layout is one of the list's, unchanged.
  claim every row in result.rows {
    every placed in row.strip.placements { prints.has(placed.print) }
  }

  claim result.accounts_for(prints)

  // The rows are never longer than what there is to spend.
  claim result.rows.sum(row => row.strip.length_mm) <= budget_mm

  var draft = covered_start(prints, rolls, budget_mm)
  while draft.offered < prints.size { draft.advance(prints) }

  // Until now rows have stayed on the widest rolls, where later prints could join them.
  draft.spare_wide_rolls()
  draft.layout(prints, rolls)
}

// Lays out all of a spoiled strip's prints again, or returns none if they don't all fit.
pub fn plan_reprint(strip: Strip, rolls: [(Text, Roll)], budget_mm: Int) -> List<PlannedRow>? {
  claim if result is some(rows) {
    rows.sum(row => row.strip.length_mm) <= budget_mm
      and every print: Print { times_placed(print, rows) == strip.copies_of(print) }
  }

  if budget_mm < 0 { return none }

  // A copy of the strip is tried first, since planning a crowded one afresh may not find it again.
  fitting = rolls.filter(((_, roll)) => strip.suits(roll) and strip.length_mm <= roll.left_mm())
  if strip.length_mm <= budget_mm
      and fitting.min_by(((_, roll)) => (roll.width_mm, roll.left_mm())) is some((id, _)) {
    return [PlannedRow { roll: id, strip }]
  }

  // It's all or none, so the prints are packed once, and not again for each. A strip has one paper.
  prints = strip.placements.map(placed => placed.print)
  paper = try prints.first()?.paper
  pieces = List.filled_by(prints.size, at => piece_of(at, prints[at]))
  var packing = try Packing(stock_of(paper, rolls)).with_all(pieces)
  if packing.length_mm > budget_mm { return none }

  packing.spare_wide_rolls()
  shelves = packing.shelves_with_rolls()
  proof pieces_of_shelves(shelves)
  proof stand_for_the_list(pieces_on(shelves), prints)
  rows_of(shelves, prints, rolls)
}

// Builds the real rows. Each shelf comes with its roll's position in `rolls`.
fn rows_of(shelves: [(Int, Shelf)], prints: [Print], rolls: [(Text, Roll)]) -> List<PlannedRow> {
  proved require every (_, shelf) in shelves {
    every spot in shelf.spots { is_from(prints, spot.piece) }
  }

  claim every row in result {
    every placed in row.strip.placements { prints.has(placed.print) }
  }

  claim result.sum(row => row.strip.length_mm) <= shelves.sum(((_, shelf)) => shelf.length_mm)
  claim every print: Print {
    times_placed(print, result) == copies_among(pieces_on(shelves), prints, print)
  }

  var rows = List<PlannedRow>()
  for done, (roll, shelf) in shelves {
    invariant rows.sum(row => row.strip.length_mm) <= shelves[..done].sum(((_, it)) => it.length_mm)

    rows.push(PlannedRow { roll: rolls[roll].0, strip: strip_of(shelf, prints) })
  }

  rows
}

fn strip_of(shelf: Shelf, prints: [Print]) -> Strip {
  proved require every spot in shelf.spots { is_from(prints, spot.piece) }
  claim every placed in result.placements { prints.has(placed.print) }
  claim every print: Print {
    result.copies_of(print) == copies_among(shelf.pieces(), prints, print)
  }

  claim result.length_mm <= shelf.length_mm

  var strip = Strip()
  for spot in shelf.spots { strip.add(prints[spot.piece.id], spot.is_turned) }
  strip
}

fn piece_of(at: Int, print: Print) -> Piece {
  Piece { id: at, width_mm: print.across_mm(false), height_mm: print.along_mm(false) }
}

fn stock_of(paper: Str, rolls: [(Text, Roll)]) -> List<Stock> {
  var stock = List<Stock>()
  for id, (_, roll) in rolls {
    if roll.paper == paper and roll.left_mm() > 0 {
      stock.push(Stock { id, width_mm: roll.width_mm, left_mm: roll.left_mm() })
    }
  }

  stock
}
