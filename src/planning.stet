// Decides which prints of a ranked list to accept, and lays them out.
import ./packing { Packing, Piece, Shelf, Stock }
import ./paper { Roll }
import ./strips { Print, Strip }

pub type Reason = over_allowance | too_wide | out_of_paper | unknown_paper
pub data LeftOut { print: Print, reason: Reason }

pub data PlannedRow { roll: Text, strip: Strip }
pub data Layout { rows: List<PlannedRow>, left_out: List<LeftOut> }

pub fn Layout.length_mm(self) -> Int { @rows.sum(row => row.strip.length_mm) }

// Goes down the list, and accepts each print that fits along with those that are accepted already.
// An accepted print may move, but is never dropped. `rolls` has each roll with its id.
pub fn plan(prints: [Print], rolls: [(Text, Roll)], budget_mm: Int) -> Layout {
  require budget_mm >= 0

  // Whatever the packing proposes, each print in the layout is one of the list's, unchanged.
  claim every row in result.rows {
    every placed in row.strip.placements { prints.has(placed.print) }
  }

  var draft = Draft(prints, rolls, budget_mm)
  for at, print in prints {
    draft.offer(at, print)

    // While everything fits, rows stay on the widest rolls, where later prints can join them.
    if at == prints.size - 1 or not draft.refused.is_empty() { draft.settle(prints) }
  }

  var rows = List<PlannedRow>()
  for (roll, shelf) in draft.shelves() {
    rows.push(PlannedRow { roll: rolls[roll].0, strip: strip_of(shelf, prints) })
  }

  left_out = draft.refused.map(((at, reason)) => {
    LeftOut { print: prints[at], reason: lasting_reason(prints[at], rolls) else reason }
  })

  Layout { rows, left_out }
}

// Lays out all of a spoiled strip's prints again, or returns none if they don't all fit.
pub fn plan_reprint(strip: Strip, rolls: [(Text, Roll)], budget_mm: Int) -> List<PlannedRow>? {
  if budget_mm < 0 { return none }

  // A copy of the strip is tried first, since planning a crowded one afresh may not find it again.
  fitting = rolls.filter(((_, roll)) => strip.suits(roll) and strip.length_mm <= roll.left_mm())
  if strip.length_mm <= budget_mm
      and fitting.min_by(((_, roll)) => (roll.width_mm, roll.left_mm())) is some((id, _)) {
    return [PlannedRow { roll: id, strip }]
  }

  layout = plan(strip.placements.map(placed => placed.print), rolls, budget_mm)
  if layout.left_out.is_empty() { layout.rows } else { none }
}

fn strip_of(shelf: Shelf, prints: [Print]) -> Strip {
  claim every placed in result.placements { prints.has(placed.print) }

  var strip = Strip()
  for spot in shelf.spots { strip.add(prints[spot.piece.id], spot.is_turned) }
  strip
}

fn piece_of(at: Int, print: Print) -> Piece {
  Piece { id: at, width_mm: print.across_mm(false), height_mm: print.along_mm(false) }
}

// A layout in the making. Prints and rolls are known by their positions in `plan`'s lists.
type Draft { by_paper: Map<Text, Packing>, left_mm: Int, refused: List<(Int, Reason)> = [] }

fn Draft.new(prints: [Print], rolls: [(Text, Roll)], budget_mm: Int) -> Draft {
  var by_paper = Map<Text, Packing>()
  for print in prints {
    if not by_paper.has(print.paper) {
      by_paper[print.paper] = Packing(stock_of(print.paper, rolls))
    }
  }

  Draft { by_paper, left_mm: budget_mm }
}

fn stock_of(paper: Str, rolls: [(Text, Roll)]) -> List<Stock> {
  var stock = List<Stock>()
  for id, (_, roll) in rolls {
    if roll.paper == paper and roll.left_mm() > 0 {
      stock.push(Stock { id, width_mm: roll.width_mm, left_mm: roll.left_mm() })
    }
  }

  stock
}

fn Draft.packing(self, print: Print) -> edit Packing {
  @by_paper.get(print.paper) else panic("each paper in the list has a packing")
}

fn Draft.offer(edit self, at: Int, print: Print) {
  grown = @packing(print).with_piece(piece_of(at, print)) else {
    @refused.push((at, :out_of_paper))
    return
  }

  extra_mm = grown.length_mm - @packing(print).length_mm
  if extra_mm > @left_mm {
    @refused.push((at, :over_allowance))
    return
  }

  @left_mm -= extra_mm
  @by_paper[print.paper] = grown
}

// A long list's packing isn't always the best, so repacking it or moving its rows to narrower rolls
// can open up room. That goes to the refused prints, before any that rank lower are offered.
fn Draft.settle(edit self, prints: [Print]) {
  loop {
    for _, edit packing in @by_paper { packing.spare_wide_rolls() }
    refused_before = @refused.size
    @retry_refused(prints)
    if @refused.size == refused_before { return }
  }
}

fn Draft.retry_refused(edit self, prints: [Print]) {
  for (at, reason) in replace(edit @refused, []) {
    print = prints[at]
    if @packing(print).cheapest_addition(piece_of(at, print)) is some(addition)
        and addition.extra_mm <= @left_mm {
      @left_mm -= addition.extra_mm
      @packing(print).add(addition)
    } else {
      @refused.push((at, reason))
    }
  }
}

// Why a print would be left out even if the rolls were endless.
fn lasting_reason(print: Print, rolls: [(Text, Roll)]) -> Reason? {
  var widest_mm = 0
  for (_, roll) in rolls {
    if roll.paper == print.paper { widest_mm = max(widest_mm, roll.width_mm) }
  }

  if widest_mm == 0 { return :unknown_paper }
  if min(print.across_mm(false), print.across_mm(true)) > widest_mm { :too_wide } else { none }
}

// Returns the rows, each with its roll.
fn Draft.shelves(self) -> List<(Int, Shelf)> {
  var shelves = List<(Int, Shelf)>()
  for _, packing in @by_paper {
    for shelf in packing.shelves { shelves.push((packing.rolls[shelf.roll].id, shelf)) }
  }

  shelves
}
