// Why a layout has each print once. A Draft has each piece once, and a piece stands for the print
// at its position in the list.
part of planning

// What's spent and what's left.
spec fn Draft.budget_mm(self) -> Int {
  @by_paper.values().sum(packing => packing.length_mm) + @left_mm
}

spec fn Draft.copies_packed(self, piece: Piece) -> Int {
  claim every _, packing in @by_paper { packing.copies_of(piece) <= result }
  claim result >= 0

  @by_paper.values().sum(packing => packing.copies_of(piece))
}

spec fn Draft.copies_of(self, piece: Piece) -> Int {
  @copies_packed(piece) + @refused.count(((refused, _)) => refused == piece)
}

// Whether it has a piece for each print that's been offered, and no others.
spec fn Draft.is_part_of(self, prints: [Print]) -> Bool {
  @offered <= prints.size and every piece: Piece {
    @copies_of(piece) == Int(piece.id < @offered and is_from(prints, piece))
  }
}

// Whether it has just the pieces and the budget that `was` has.
spec fn Draft.rearranges(self, was: Draft) -> Bool {
  @budget_mm() == was.budget_mm()
    and @offered == was.offered
    and every piece: Piece { @copies_of(piece) == was.copies_of(piece) }
}

// Whether the piece has the size of the print that its id names.
spec fn is_from(prints: [Print], piece: Piece) -> Bool {
  prints.get(piece.id) is some(print) and piece == piece_of(piece.id, print)
}

// How many of the pieces stand for this print.
spec fn copies_among(pieces: [Piece], prints: [Print], print: Print) -> Int {
  pieces.count(piece => prints.get(piece.id) == print)
}

spec fn pieces_on(shelves: [(Int, Shelf)]) -> List<Piece> {
  shelves.flat_map(((_, shelf)) => shelf.pieces())
}

proof fn pieces_of_shelves(shelves: [(Int, Shelf)]) {
  claim every piece: Piece {
    pieces_on(shelves).count_of(piece) == shelves.sum(((_, shelf)) => shelf.copies_of(piece))
  }
}

// One piece for each position gives each print as often as the list has it, even if two are equal.
proof fn stand_for_the_list(pieces: [Piece], prints: [Print]) {
  require prints.size <= 1 << 48
  require every piece: Piece { pieces.count_of(piece) == Int(is_from(prints, piece)) }
  claim every print: Print {
    copies_among(pieces, prints, print) == prints.count_of(print)
  }

  if prints.last() is some(last) {
    at = prints.size - 1
    if pieces.find(piece_of(at, last)) is some(found) {
      rest = pieces.without(found)
      stand_for_the_list(rest, prints[..at])
      prove every piece in rest { is_from(prints[..at], piece) }

      prove every print: Print {
        copies_among(pieces, prints, print)
          == copies_among(rest, prints, print) + Int(print == last)
      }

      prove every print: Print {
        prints.count_of(print) == prints[..at].count_of(print) + Int(print == last)
      }
    }
  }
}
