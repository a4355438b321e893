// Packs a long list into the rows that series.stet plans for it.
part of packing

const max_planned_widths = 3

// Plans the pieces for the widest roll, and what that's too short for, for the next widest. Those
// that still have no row stay in `pieces`.
fn Packing.add_by_size(edit self, edit pieces: List<Piece>) {
  claim every piece: Piece {
    @copies_of(piece) + pieces.count_of(piece)
      == (old self).copies_of(piece) + (old pieces).count_of(piece)
  }

  for width_mm in @widths_to_plan(pieces) {
    if @can_search(pieces) { return }

    // The widest pieces go first, since they have the fewest rolls to choose from.
    var patterns = series.patterns_for(pieces.map(piece => piece.sides()), width_mm)
    patterns.sort_by(pattern => pattern.pieces.map(sides => -sides.short_mm).min() else 0)
    for pattern in patterns {
      roll = @widest_roll(pattern.width_mm(), pattern.length_mm) else continue
      if @rolls[roll].width_mm >= width_mm { @add_shelf(take_shelf(edit pieces, pattern, roll)) }
    }
  }
}

// The widest that could help, or none if they're all so nearly finished that it isn't worth the
// time.
fn Packing.widths_to_plan(self, pieces: [Piece]) -> List<Int> {
  useful = @rolls_to_search(pieces).map(at => @rolls[at])
  var widths = useful.map(roll => roll.width_mm)
  widths.dedup()
  if widths.size <= max_planned_widths { return widths }

  widths.truncate(max_planned_widths)
  room =
    useful.sum(roll => if widths.has(roll.width_mm) { roll.width_mm * roll.left_mm } else { 0 })
  if 2 * room >= pieces.sum(piece => piece.area()) { widths } else { [] }
}

fn take_shelf(edit pieces: List<Piece>, pattern: Pattern, roll: Int) -> Shelf {
  claim every piece: Piece {
    result.copies_of(piece) + pieces.count_of(piece) == (old pieces).count_of(piece)
  }

  var shelf = Shelf { roll }
  for sides in pattern.pieces {
    at = pieces.find_where(piece => piece.sides() == sides) else panic("a plan has each piece once")
    piece = pieces.remove(at)
    shelf.add(piece.narrowest_within(pattern.length_mm) else panic("the row suits its pieces"))
  }

  shelf
}
