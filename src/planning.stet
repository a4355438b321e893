// Decides which prints of a ranked list to accept, and lays them out.
part lemmas/planning

import ./packing { Addition, Packing, Piece, Shelf, Stock }
import ./paper { Roll }
import ./strips { Print, Strip }

// The planner never gives the last. It's for the prints of a row that was withdrawn.
pub type Reason = over_allowance | too_wide | out_of_paper | unknown_paper | cancelled
pub data LeftOut { print: Print, reason: Reason }

pub data PlannedRow { roll: Text, strip: Strip }
pub data Layout { rows: List<PlannedRow>, left_out: List<LeftOut> }

pub fn Layout.length_mm(self) -> Int { @rows.sum(row => row.strip.length_mm) }

pub spec fn times_placed(print: Print, rows: [PlannedRow]) -> Int {
  rows.sum(row => row.strip.copies_of(print))
}

// Whether each print is either placed or left out, and just once.
pub spec fn Layout.accounts_for(self, prints: [Print]) -> Bool {
  every print: Print {
    times_left_out = @left_out.count(left_out => left_out.print == print)
    times_placed(print, @rows) + times_left_out == prints.count_of(print)
  }
}

// Goes down the list, and accepts each print that fits along with those that are accepted already.
// An accepted print may move, and is only dropped for a higher one. `rolls` has each roll's id too.
pub fn plan(prints: [Print], rolls: [(Text, Roll)], budget_mm: Int) -> Layout {
  require budget_mm >= 0

  // Whatever the packing proposes, each print in the layout is one of the list's, unchanged.
  claim every row in result.rows {
    every placed in row.strip.placements { prints.has(placed.print) }
  }

  claim result.accounts_for(prints)

  // The rows are never longer than what there is to spend.
  claim result.rows.sum(row => row.strip.length_mm) <= budget_mm

  var draft = Draft(prints, rolls, budget_mm), at = 0
  while at < prints.size {
    invariant at >= 0 and draft.budget_mm() == budget_mm
    invariant every piece: Piece {
      draft.copies_of(piece) == Int(piece.id < at and is_from(prints, piece))
    }

    is_accepted = draft.offer(piece_of(at, prints[at]), prints[at])

    // While everything fits, rows stay on the widest rolls, where later prints can join them.
    if at == prints.size - 1 or not draft.refused.is_empty() { draft.settle(prints) }

    // Repacking for this print can show that a higher one would have fitted, so go back to that
    // one. This ends, since it's then accepted, and the prints above it keep their answers.
    if is_accepted and draft.first_displaced(prints) is some(higher) {
      draft.rewind(higher.id)
      at = higher.id
    } else {
      at += 1
    }
  }

  draft.layout(prints, rolls)
}

// Lays out all of a spoiled strip's prints again, or returns none if they don't all fit.
pub fn plan_reprint(strip: Strip, rolls: [(Text, Roll)], budget_mm: Int) -> List<PlannedRow>? {
  claim if result is some(rows) {
    rows.sum(row => row.strip.length_mm) <= budget_mm
      and every print: Print { times_placed(print, rows) == strip.copies_of(print) }
  }

  if budget_mm < 0 { return none }

  // A copy of the strip is tried first, since planning a crowded one afresh may not find it again.
  fitting = rolls.filter(((_, roll)) => strip.suits(roll) and strip.length_mm <= roll.left_mm())
  if strip.length_mm <= budget_mm
      and fitting.min_by(((_, roll)) => (roll.width_mm, roll.left_mm())) is some((id, _)) {
    return [PlannedRow { roll: id, strip }]
  }

  layout = plan(strip.placements.map(placed => placed.print), rolls, budget_mm)
  if layout.left_out.is_empty() { layout.rows } else { none }
}

fn strip_of(shelf: Shelf, prints: [Print]) -> Strip {
  proved require every spot in shelf.spots { is_from(prints, spot.piece) }
  claim every placed in result.placements { prints.has(placed.print) }
  claim every print: Print {
    result.copies_of(print) == copies_among(shelf.pieces(), prints, print)
  }

  claim result.length_mm <= shelf.length_mm

  var strip = Strip()
  for spot in shelf.spots { strip.add(prints[spot.piece.id], spot.is_turned) }
  strip
}

fn piece_of(at: Int, print: Print) -> Piece {
  Piece { id: at, width_mm: print.across_mm(false), height_mm: print.along_mm(false) }
}

// A layout in the making. Prints and rolls are known by their positions in `plan`'s lists.
type Draft { by_paper: Map<Text, Packing>, left_mm: Int, refused: List<(Piece, Reason)> = [] }
  claim @left_mm >= 0

fn Draft.new(prints: [Print], rolls: [(Text, Roll)], budget_mm: Int) -> Draft {
  proved require budget_mm >= 0
  claim result.budget_mm() == budget_mm and every piece: Piece { result.copies_of(piece) == 0 }

  var by_paper = Map<Text, Packing>()
  for print in prints {
    invariant every _, packing in by_paper { packing.shelves.is_empty() }

    if not by_paper.has(print.paper) {
      by_paper[print.paper] = Packing(stock_of(print.paper, rolls))
    }
  }

  Draft { by_paper, left_mm: budget_mm }
}

fn stock_of(paper: Str, rolls: [(Text, Roll)]) -> List<Stock> {
  var stock = List<Stock>()
  for id, (_, roll) in rolls {
    if roll.paper == paper and roll.left_mm() > 0 {
      stock.push(Stock { id, width_mm: roll.width_mm, left_mm: roll.left_mm() })
    }
  }

  stock
}

fn Draft.packing(self, print: Print) -> edit Packing {
  @by_paper.get(print.paper) else panic("each paper in the list has a packing")
}

// Returns whether the piece was accepted.
fn Draft.offer(edit self, piece: Piece, print: Print) -> Bool {
  proved require @copies_of(piece) == 0 and every other: Piece { @copies_of(other) <= 1 }
  claim every other: Piece {
    @copies_of(other) == (old self).copies_of(other) + Int(other == piece)
  }

  claim @budget_mm() == (old self).budget_mm()

  grown = @packing(print).with_piece(piece) else {
    @refused.push((piece, :out_of_paper))
    return false
  }

  extra_mm = grown.length_mm - @packing(print).length_mm
  if extra_mm > @left_mm {
    @refused.push((piece, :over_allowance))
    return false
  }

  @left_mm -= extra_mm
  @by_paper[print.paper] = grown
  true
}

// A long list's packing isn't always the best, so repacking it or moving its rows to narrower rolls
// can open up room. That goes to the refused prints, before any that rank lower are offered.
fn Draft.settle(edit self, prints: [Print]) {
  claim @rearranges(old self)

  loop {
    @spare_wide_rolls()
    refused_before = @refused.size
    @retry_refused(prints)
    if @refused.size == refused_before { return }
  }
}

fn Draft.spare_wide_rolls(edit self) {
  claim @rearranges(old self)

  for _, edit packing in @by_paper { packing.spare_wide_rolls() }
}

fn Draft.retry_refused(edit self, prints: [Print]) {
  claim @rearranges(old self)

  for done, (piece, reason) in replace(edit @refused, []) {
    invariant @budget_mm() == (old self).budget_mm()
    invariant every other: Piece {
      @copies_of(other)
        == (old self).copies_packed(other) + (old @refused)[..done].count(((it, _)) => it == other)
    }

    print = prints[piece.id]
    if @room_for(piece, print) is some(addition) {
      @left_mm -= addition.extra_mm
      @packing(print).add(addition)
    } else {
      @refused.push((piece, reason))
    }
  }
}

// A place for the piece that's within the budget, and moves no other piece.
fn Draft.room_for(self, piece: Piece, print: Print) -> Addition? {
  addition = try @packing(print).cheapest_addition(piece)
  if addition.extra_mm <= @left_mm { addition } else { none }
}

// The highest refused piece that would have room if the ones below it were taken out.
fn Draft.first_displaced(self, prints: [Print]) -> Piece? {
  claim if result is some(piece) { @copies_of(piece) > 0 }

  for (piece, _) in @refused {
    var above = copy self
    above.rewind(piece.id)
    if above.room_for(piece, prints[piece.id]) is not none { return piece }
  }

  none
}

// Forgets the prints from this position on. The others stay in their rows.
fn Draft.rewind(edit self, at: Int) {
  claim @budget_mm() == (old self).budget_mm()
  claim every piece: Piece {
    @copies_of(piece) == if piece.id < at { (old self).copies_of(piece) } else { 0 }
  }

  var freed_mm = 0
  for _, edit packing in @by_paper {
    kept = packing.up_to(at)
    freed_mm += packing.length_mm - kept.length_mm
    packing = kept
  }

  @left_mm += freed_mm
  @refused.retain(((piece, _)) => piece.id < at)
}

// Why a print would be left out even if the rolls were endless.
fn lasting_reason(print: Print, rolls: [(Text, Roll)]) -> Reason? {
  var widest_mm = 0
  for (_, roll) in rolls {
    if roll.paper == print.paper { widest_mm = max(widest_mm, roll.width_mm) }
  }

  if widest_mm == 0 { return :unknown_paper }
  if min(print.across_mm(false), print.across_mm(true)) > widest_mm { :too_wide } else { none }
}

// Builds the real strips from the packings.
fn Draft.layout(self, prints: [Print], rolls: [(Text, Roll)]) -> Layout {
  proved require every piece: Piece { @copies_of(piece) == Int(is_from(prints, piece)) }
  claim every row in result.rows {
    every placed in row.strip.placements { prints.has(placed.print) }
  }

  claim result.accounts_for(prints)
  claim result.rows.sum(row => row.strip.length_mm) <= @budget_mm()

  shelves = @shelves()
  spec placed = pieces_on(shelves)
  spec refused = @refused.map(((piece, _)) => piece)
  proof pieces_of_shelves(shelves)
  proof stand_for_the_list(placed + refused, prints)
  prove every (_, shelf) in shelves {
    every spot in shelf.spots { is_from(prints, spot.piece) }
  }

  var rows = List<PlannedRow>()
  for done, (roll, shelf) in shelves {
    invariant rows.sum(row => row.strip.length_mm) <= shelves[..done].sum(((_, it)) => it.length_mm)
    invariant every print: Print {
      times_placed(print, rows) == copies_among(pieces_on(shelves[..done]), prints, print)
    }

    rows.push(PlannedRow { roll: rolls[roll].0, strip: strip_of(shelf, prints) })
  }

  left_out = @refused.map(((piece, reason)) => {
    print = prints[piece.id]
    LeftOut { print, reason: lasting_reason(print, rolls) else reason }
  })

  prove every print: Print {
    left_out.count(it => it.print == print) == copies_among(refused, prints, print)
  }

  Layout { rows, left_out }
}

// Returns the rows, each with its roll.
fn Draft.shelves(self) -> List<(Int, Shelf)> {
  claim result.sum(((_, shelf)) => shelf.length_mm) == @budget_mm() - @left_mm
  claim every piece: Piece {
    result.sum(((_, shelf)) => shelf.copies_of(piece)) == @copies_packed(piece)
  }

  var shelves = List<(Int, Shelf)>()
  packings = @by_paper.values()
  for done, packing in packings {
    invariant shelves.sum(((_, shelf)) => shelf.length_mm)
      == packings[..done].sum(it => it.length_mm)

    shelves.append(packing.shelves.map(shelf => (packing.rolls[shelf.roll].id, shelf)))
  }

  shelves
}
