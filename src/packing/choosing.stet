// Which way of packing is used when.
//
// `with_piece` puts a new piece into a gap if that costs nothing. Otherwise it also packs all of
// the pieces again, and keeps that if it's shorter. `with_all` does that packing, in these ways:
//
//   Way       File            Used for                                     Is it the shortest?
//   search    by_search.stet  up to ten pieces, if `can_search`            yes
//   by row    by_row.stet     any other list                               not always
//   counted   counted.stet    any other list, if `can_count` its sizes     on an endless roll
//   priced    priced.stet     any other list, if it can't count them       not always
//
// So a list that's too long to search is packed twice: once by row, and once by size, which is
// counted or priced. The shorter is kept, and in a tie the one by row. Going by size is usually the
// shorter. But it plans for endless rolls, so going by row is often better on nearly finished ones.
//
// Each way hands over to a more exact one as soon as what's left allows it. series.stet takes
// priced rows until the rest can be counted, by_size.stet puts those rows on the real rolls, what
// they have no room for goes by row, and that ends with a search.
part of packing

// Returns the shortest packing that it finds for these pieces and one more, or none if it finds no
// room.
pub fn Packing.with_piece(self, piece: Piece) -> Packing? {
  proved require @copies_of(piece) == 0 and every other: Piece { @copies_of(other) <= 1 }
  claim if result is some(grown) { grown.adds_to(self, piece) }

  addition = @cheapest_addition(piece) else return @repacked_with([piece])
  if addition.extra_mm > 0
      and @repacked_with([piece]) is some(repacked)
      and repacked.length_mm < @length_mm + addition.extra_mm {
    return repacked
  }

  var grown = copy self
  grown.add(addition)
  grown
}

// Packs the same pieces again, if that's shorter.
pub fn Packing.tighten(edit self) {
  proved require every piece: Piece { @copies_of(piece) <= 1 }
  claim every piece: Piece { @copies_of(piece) == (old self).copies_of(piece) }
  claim @length_mm <= old @length_mm

  if @repacked_with([]) is some(repacked) and repacked.length_mm < @length_mm { self = repacked }
}

// Starts again from empty rolls.
fn Packing.repacked_with(self, added: [Piece]) -> Packing? {
  proved require every piece: Piece { @copies_of(piece) + added.count_of(piece) <= 1 }
  claim if result is some(grown) {
    every piece: Piece {
      grown.copies_of(piece) == @copies_of(piece) + added.count_of(piece)
    }
  }

  var empty = Packing { rolls: @rolls }, pieces = copy added
  for done, shelf in @shelves {
    invariant every piece: Piece {
      pieces.count_of(piece)
        == added.count_of(piece) + @shelves[..done].sum(it => it.copies_of(piece))
    }

    empty.rolls[shelf.roll].left_mm += shelf.length_mm
    pieces.append(shelf.spots.map(spot => spot.piece))
  }

  empty.with_all(pieces)
}

// Adds the pieces in the shortest way that it finds, or returns none if it finds no room.
pub fn Packing.with_all(self, take pieces: List<Piece>) -> Packing? {
  proved require every piece: Piece { pieces.count_of(piece) <= 1 }
  claim if result is some(grown) {
    every piece: Piece {
      grown.copies_of(piece) == @copies_of(piece) + (old pieces).count_of(piece)
    }
  }

  var by_row = copy self, by_size = copy self
  fits_by_row = by_row.add_by_row(pieces)
  if not @can_search(pieces) {
    by_size.add_by_size(edit pieces)
    if by_size.add_by_row(pieces) and (not fits_by_row or by_size.length_mm < by_row.length_mm) {
      return by_size
    }
  }

  if fits_by_row { by_row } else { none }
}
