// Packs a list that's too long to search, a row at a time, until what's left is short enough.
part of packing

// Returns false if it finds no room for some piece. The packing then has only some of them.
fn Packing.add_by_row(edit self, take pieces: List<Piece>) -> Bool {
  proved require every piece: Piece { pieces.count_of(piece) <= 1 }
  claim if result {
    every piece: Piece {
      @copies_of(piece) == (old self).copies_of(piece) + (old pieces).count_of(piece)
    }
  }

  // The widest go first, since they have the fewest rolls and neighbors to choose from.
  pieces.sort_by(piece => (-min(piece.width_mm, piece.height_mm), -piece.area(), piece.id))
  var spots = spots_of(pieces).sorted_by(spot => (-spot.along_mm(), -spot.across_mm()))
  while not @can_search(pieces) {
    invariant every spot in spots { pieces.has(spot.piece) }
    invariant every piece: Piece { pieces.count_of(piece) <= 1 }

    // A piece leaves the list just when it joins the packing.
    invariant every piece: Piece {
      @copies_of(piece) + pieces.count_of(piece)
        == (old self).copies_of(piece) + (old pieces).count_of(piece)
    }

    shelf = @densest_shelf(pieces[0], spots) else return false
    spec unplaced = pieces
    prove every piece: Piece { shelf.copies_of(piece) <= unplaced.count_of(piece) }
    pieces.retain(piece => not shelf.has(piece))
    spots.retain(spot => not shelf.has(spot.piece))
    @add_shelf(shelf)
  }

  @add_by_search(pieces)
}

fn Shelf.has(self, piece: Piece) -> Bool {
  claim result == (@copies_of(piece) > 0)

  @spots.any(spot => spot.piece == piece)
}

// Whether it has no piece twice, and each is `first` or is in `spots`.
spec fn Shelf.is_drawn_from(self, first: Piece, spots: [Spot]) -> Bool {
  (every piece: Piece { @copies_of(piece) <= 1 })
    and every spot in @spots { spot.piece == first or spots.has(spot) }
}

// The row that begins with this piece, turned either way, and has the most print in each
// millimeter of its length. `spots` has every unplaced piece both ways, from the longest.
fn Packing.densest_shelf(self, first: Piece, spots: [Spot]) -> Shelf? {
  claim if result is some(shelf) { shelf.is_drawn_from(first, spots) }

  shelves = first.both_ways().filter_map(spot => @filled_shelf(spot, spots))

  // The densest rows can leave an awkward number over. If all are of one size, that's avoidable.
  // Going by size doesn't make up for this, since it plans for an endless roll. Where a series has
  // to go on from a wide roll's end to a narrower roll, these rows can be the shorter.
  if shelves is [upright, turned] and spots.all(spot => spot.piece.sides() == first.sides()) {
    return if upright_rows(spots.size / 2, upright, turned) > 0 { upright } else { turned }
  }

  shelves.max_by(shelf => shelf.spots.sum(spot => spot.piece.area()) / shelf.length_mm)
}

// How many rows are like `upright` in the shortest mix of these two that holds `count` pieces.
fn upright_rows(count: Int, upright: Shelf, turned: Shelf) -> Int {
  lengths = List.filled_by(count.ceil_div(upright.spots.size) + 1, rows => {
    others = max(count - rows * upright.spots.size, 0)
    rows * upright.length_mm + others.ceil_div(turned.spots.size) * turned.length_mm
  })

  lengths.find_min_by(length_mm => length_mm) else panic("no upright rows is always a choice")
}

// Fills the width beside `first` with the longest spots that don't lengthen the row.
fn Packing.filled_shelf(self, first: Spot, spots: [Spot]) -> Shelf? {
  claim if result is some(shelf) { shelf.is_drawn_from(first.piece, spots) }

  var shelf = Shelf { roll: try @widest_roll(first.across_mm(), first.along_mm()) }
  shelf.add(first)
  roll_width_mm = @rolls[shelf.roll].width_mm
  for spot in spots {
    fits = spot.along_mm() <= shelf.length_mm and shelf.width_mm + spot.across_mm() <= roll_width_mm
    if fits and not shelf.has(spot.piece) { shelf.add(spot) }
  }

  shelf
}
