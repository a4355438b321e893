// How `plan` goes down a list, a print at a time.
part of planning

// A layout in the making. Prints and rolls are known by their positions in `plan`'s lists.
type Draft {
  by_paper: Map<Text, Packing>,
  left_mm: Int,
  hopeless: Set<Int> = Set(),  // the prints that would be refused even if each were ordered alone
  offered: Size = 0,           // how many prints have been accepted or refused
  refused: List<(Piece, Reason)> = [],

  // The papers and sizes that have been refused since the layout last changed. Packing a series
  // again for each of its prints would be slow, and would give the same answer.
  refused_sizes: Map<(Text, Int, Int), Reason> = Map(),
}
  claim @left_mm >= 0

fn Draft.new(prints: [Print], rolls: [(Text, Roll)], budget_mm: Int) -> Draft {
  proved require budget_mm >= 0
  claim result.budget_mm() == budget_mm and result.is_part_of(prints)

  var by_paper = Map<Text, Packing>()
  for print in prints {
    invariant every _, packing in by_paper { packing.shelves.is_empty() }

    if not by_paper.has(print.paper) {
      by_paper[print.paper] = Packing(stock_of(print.paper, rolls))
    }
  }

  empty = Draft { by_paper, left_mm: budget_mm }
  var hopeless = Set<Int>()
  for at, print in prints {
    if not empty.has_room_for(piece_of(at, print), print) { hopeless.add(at) }
  }

  Draft { ..empty, hopeless }
}

// One more print can make a long list's layout shorter, so a budget may cover a list although it
// didn't cover the first part. So this goes down the list on credit, just as an ample budget would,
// and returns the last draft that isn't on credit.
//
// A draft goes on credit when it passes the real budget. It comes off once it's back within that,
// but only if it has every print that could be had. Otherwise the prints that it bought on credit
// may have taken the paper that a refused one needed.
//
// It looks at every part of the list, and not just the whole, so that a lower print never takes
// away what the higher ones would have got without it.
fn covered_start(prints: [Print], rolls: [(Text, Roll)], budget_mm: Int) -> Draft {
  proved require budget_mm >= 0
  claim result.is_part_of(prints) and result.budget_mm() == budget_mm

  credit_mm: Size = rolls.sum(((_, roll)) => roll.left_mm())
  var start = Draft(prints, rolls, budget_mm)
  var ample = Draft { ..start, left_mm: budget_mm + credit_mm }
  var is_on_credit = false
  while ample.offered < prints.size and ample.least_mm() <= budget_mm {
    invariant ample.is_part_of(prints) and ample.budget_mm() == budget_mm + credit_mm

    ample.advance(prints)
    if ample.left_mm < credit_mm {
      is_on_credit = true
    } else if not is_on_credit or ample.has_all_it_could() {
      is_on_credit = false
      start = Draft { ..ample, left_mm: ample.left_mm - credit_mm }
    }
  }

  start
}

fn Draft.packing(self, print: Print) -> edit Packing {
  @by_paper.get(print.paper) else panic("each paper in the list has a packing")
}

fn Draft.has_all_it_could(self) -> Bool { @refused.all(((piece, _)) => @hopeless.has(piece.id)) }

// No layout of the accepted prints is shorter than this.
fn Draft.least_mm(self) -> Int {
  var least_mm = 0
  for _, packing in @by_paper { least_mm += packing.least_mm() }
  least_mm
}

// Takes the next print of the list into account. If it's refused, the layout stays as it is.
fn Draft.advance(edit self, prints: [Print]) {
  proved require @is_part_of(prints) and @offered < prints.size
  claim @is_part_of(prints) and @budget_mm() == (old self).budget_mm()

  end = @offered + 1
  while @offered < end {
    invariant @is_part_of(prints) and @budget_mm() == (old self).budget_mm()

    // A refusal moves nothing, so it can't show room for a print that was refused before.
    at = @offered
    var from = if @offer(prints) { 0 } else { at }

    // A long list's packing isn't always the best, so a refused print may turn out to have room.
    // Going back to it ends, since it's then accepted, and the prints above it keep their answers.
    while @rewound_to_room(prints, from) is some(above) {
      self = above
      _ = @offer(prints)
      @tighten()
      from = 0
    }
  }
}

// Returns whether the next print was accepted.
fn Draft.offer(edit self, prints: [Print]) -> Bool {
  proved require @is_part_of(prints) and @offered < prints.size
  claim @is_part_of(prints) and @budget_mm() == (old self).budget_mm()

  (piece, print) = (piece_of(@offered, prints[@offered]), prints[@offered])
  @offered += 1
  size: (Text, Int, Int) = (print.paper, piece.width_mm, piece.height_mm)
  reason = @refused_sizes.get(size) else @try_to_accept(piece, print) else {
    @refused_sizes.clear()
    return true
  }

  @refused_sizes[size] = reason
  @refused.push((piece, reason))
  false
}

// Returns why not, if the piece can't be accepted.
fn Draft.try_to_accept(edit self, piece: Piece, print: Print) -> Reason? {
  proved require @copies_of(piece) == 0 and every other: Piece { @copies_of(other) <= 1 }
  claim @offered == old @offered and @budget_mm() == (old self).budget_mm()
  claim every other: Piece {
    @copies_of(other) == (old self).copies_of(other) + Int(other == piece and result is none)
  }

  grown = @packing(print).with_piece(piece) else return :out_of_paper
  extra_mm = grown.length_mm - @packing(print).length_mm
  if extra_mm > @left_mm or @hopeless.has(piece.id) { return :over_allowance }

  @left_mm -= extra_mm
  @by_paper[print.paper] = grown
  none
}

// Rows that pieces have been taken out of may be longer than the rest need.
fn Draft.tighten(edit self) {
  proved require every piece: Piece { @copies_of(piece) <= 1 }
  claim @rearranges(old self)

  var freed_mm = 0
  for _, edit packing in @by_paper {
    loose_mm = packing.length_mm
    packing.tighten()
    freed_mm += loose_mm - packing.length_mm
  }

  @left_mm += freed_mm
}

fn Draft.spare_wide_rolls(edit self) {
  claim @rearranges(old self) and @refused == old @refused

  for _, edit packing in @by_paper { packing.spare_wide_rolls() }
}

// Whether the piece has a place that's within the budget, and moves no other piece.
fn Draft.has_room_for(self, piece: Piece, print: Print) -> Bool {
  @packing(print).cheapest_addition(piece) is some(addition) and addition.extra_mm <= @left_mm
}

// Looks for the highest refused piece, from this position on, that would have room in the finished
// layout if the ones below it were taken out. Returns what would be left of the layout then.
fn Draft.rewound_to_room(self, prints: [Print], from: Int) -> Draft? {
  proved require @is_part_of(prints)
  claim if result is some(above) {
    above.is_part_of(prints) and above.offered < prints.size and above.budget_mm() == @budget_mm()
  }

  suspects = @refused.filter(((piece, _)) => piece.id >= from and not @hopeless.has(piece.id))
  if suspects.is_empty() { return none }
  var finished = copy self
  finished.spare_wide_rolls()
  for (piece, _) in suspects {
    var above = copy finished
    above.rewind(piece.id)
    if above.has_room_for(piece, prints[piece.id]) { return above }
  }

  none
}

// Forgets the prints from this position on. The others stay in their rows.
fn Draft.rewind(edit self, at: Size) {
  claim @offered == at and @budget_mm() == (old self).budget_mm()
  claim every piece: Piece {
    @copies_of(piece) == if piece.id < at { (old self).copies_of(piece) } else { 0 }
  }

  var freed_mm = 0
  for _, edit packing in @by_paper {
    kept = packing.up_to(at)
    freed_mm += packing.length_mm - kept.length_mm
    packing = kept
  }

  @left_mm += freed_mm
  @offered = at
  @refused_sizes.clear()
  @refused.retain(((piece, _)) => piece.id < at)
}

// Why a print would be left out even if the rolls were endless.
fn lasting_reason(print: Print, rolls: [(Text, Roll)]) -> Reason? {
  var widest_mm = 0
  for (_, roll) in rolls {
    if roll.paper == print.paper { widest_mm = max(widest_mm, roll.width_mm) }
  }

  if widest_mm == 0 { return :unknown_paper }
  if min(print.across_mm(false), print.across_mm(true)) > widest_mm { :too_wide } else { none }
}

// Builds the real strips from the packings.
fn Draft.layout(self, prints: [Print], rolls: [(Text, Roll)]) -> Layout {
  proved require every piece: Piece { @copies_of(piece) == Int(is_from(prints, piece)) }
  claim every row in result.rows {
    every placed in row.strip.placements { prints.has(placed.print) }
  }

  claim result.accounts_for(prints) and result.left_out.size == @refused.size
  claim result.rows.sum(row => row.strip.length_mm) <= @budget_mm()

  shelves = @shelves()
  spec placed = pieces_on(shelves)
  spec refused = @refused.map(((piece, _)) => piece)
  proof pieces_of_shelves(shelves)
  proof stand_for_the_list(placed + refused, prints)
  rows = rows_of(shelves, prints, rolls)
  left_out = @refused.map(((piece, reason)) => {
    print = prints[piece.id]
    LeftOut { print, reason: lasting_reason(print, rolls) else reason }
  })

  prove every print: Print {
    left_out.count(it => it.print == print) == copies_among(refused, prints, print)
  }

  Layout { rows, left_out }
}

// Returns the rows, each with its roll.
fn Draft.shelves(self) -> List<(Int, Shelf)> {
  claim result.sum(((_, shelf)) => shelf.length_mm) == @budget_mm() - @left_mm
  claim every piece: Piece {
    result.sum(((_, shelf)) => shelf.copies_of(piece)) == @copies_packed(piece)
  }

  var shelves = List<(Int, Shelf)>()
  packings = @by_paper.values()
  for done, packing in packings {
    invariant shelves.sum(((_, shelf)) => shelf.length_mm)
      == packings[..done].sum(it => it.length_mm)

    shelves.append(packing.shelves_with_rolls())
  }

  shelves
}
