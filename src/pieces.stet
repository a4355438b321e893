// The rectangles that are packed, and the ways to turn them.

// A print with its border. `id` is the caller's.
pub data Piece { id: Int, width_mm: Size, height_mm: Size }

pub fn Piece.area(self) -> Int { @width_mm * @height_mm }

// A piece's size, whichever way it's turned.
pub data Sides { short_mm: Int, long_mm: Int }

pub fn Piece.sides(self) -> Sides {
  Sides { short_mm: min(@width_mm, @height_mm), long_mm: max(@width_mm, @height_mm) }
}

// The least width that it takes in a row of this length, or none if the row is too short for it.
pub fn Sides.across_mm(self, length_mm: Int) -> Int? {
  if @long_mm <= length_mm { @short_mm } else if @short_mm <= length_mm { @long_mm } else { none }
}

// A piece that's turned one way or the other.
pub data Spot { piece: Piece, is_turned: Bool }

pub fn Spot.across_mm(self) -> Int {
  if @is_turned { @piece.height_mm } else { @piece.width_mm }
}

pub fn Spot.along_mm(self) -> Int {
  if @is_turned { @piece.width_mm } else { @piece.height_mm }
}

pub fn Piece.both_ways(self) -> [Spot; 2] {
  [Spot { piece: self, is_turned: false }, Spot { piece: self, is_turned: true }]
}

pub fn spots_of(pieces: [Piece]) -> List<Spot> {
  claim every spot in result { pieces.has(spot.piece) }

  pieces.flat_map(piece => copy piece.both_ways()[..])
}

// The way of turning the piece that takes the least width in a row of this length.
pub fn Piece.narrowest_within(self, length_mm: Int) -> Spot? {
  claim if result is some(spot) { spot.piece == self }

  across_mm = try @sides().across_mm(length_mm)
  Spot { piece: self, is_turned: across_mm != @width_mm }
}

test "a piece is turned the narrowest way that its row's length allows, and a square never is" {
  piece = Piece { id: 0, width_mm: 300, height_mm: 200 }
  expect piece.narrowest_within(300)?.is_turned == true
  expect piece.narrowest_within(299)?.is_turned == false
  expect piece.narrowest_within(199) is none
  expect Piece { ..piece, height_mm: 300 }.narrowest_within(300)?.is_turned == false
}
