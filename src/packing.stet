// Arranges rectangles in rows on the rolls of one paper type, in as little length as it can. It
// only proposes: planning.stet builds the real strips, and nothing is cut unless it fits.
part densest, shortest

// A print with its border. `id` is the caller's.
pub data Piece { id: Int, width_mm: Int, height_mm: Int }

pub data Spot { piece: Piece, is_turned: Bool }

fn Spot.across_mm(self) -> Int {
  if @is_turned { @piece.height_mm } else { @piece.width_mm }
}

fn Spot.along_mm(self) -> Int {
  if @is_turned { @piece.width_mm } else { @piece.height_mm }
}

fn Piece.both_ways(self) -> [Spot; 2] {
  [Spot { piece: self, is_turned: false }, Spot { piece: self, is_turned: true }]
}

fn spots_of(pieces: [Piece]) -> List<Spot> { pieces.flat_map(piece => copy piece.both_ways()[..]) }

// What's left of a roll. `id` is the caller's.
pub data Stock { id: Int, width_mm: Int, left_mm: Int }

fn Stock.holds(self, width_mm: Int, length_mm: Int) -> Bool {
  width_mm <= @width_mm and length_mm <= @left_mm
}

// One row. `roll` is a position in its Packing's `rolls`.
pub data Shelf { roll: Int, spots: List<Spot> = [], width_mm: Int = 0, length_mm: Int = 0 }

fn Shelf.add(edit self, spot: Spot) {
  @spots.push(spot)
  @width_mm += spot.across_mm()
  @length_mm = max(@length_mm, spot.along_mm())
}

pub type Packing {
  pub readonly rolls: List<Stock>,  // from the narrowest, and without what the shelves take
  pub readonly shelves: List<Shelf> = [],
  pub readonly length_mm: Int = 0,
}

pub fn Packing.new(rolls: [Stock]) -> Packing {
  Packing { rolls: rolls.sorted_by(roll => (roll.width_mm, roll.left_mm)) }
}

// Length costs the same on every roll, so a row starts where it has the most room to fill.
fn Packing.widest_roll(self, width_mm: Int, length_mm: Int) -> Int? {
  @rolls.find_last_where(roll => roll.holds(width_mm, length_mm))
}

// A place for one more piece. If `shelf` is none, it starts a row.
pub data Addition { spot: Spot, roll: Int, shelf: Int?, extra_mm: Int }

// Returns the place that adds the least length without moving any other piece.
pub fn Packing.cheapest_addition(self, piece: Piece) -> Addition? {
  var options = List<Addition>()
  for spot in piece.both_ways() {
    for at, shelf in @shelves {
      extra_mm = max(spot.along_mm() - shelf.length_mm, 0)
      if @rolls[shelf.roll].holds(shelf.width_mm + spot.across_mm(), extra_mm) {
        options.push(Addition { spot, roll: shelf.roll, shelf: at, extra_mm })
      }
    }

    if @widest_roll(spot.across_mm(), spot.along_mm()) is some(roll) {
      options.push(Addition { spot, roll, shelf: none, extra_mm: spot.along_mm() })
    }
  }

  options.min_by(option => (option.extra_mm, option.spot.across_mm()))
}

pub fn Packing.add(edit self, addition: Addition) {
  if addition.shelf is none { @shelves.push(Shelf { roll: addition.roll }) }
  @shelves[addition.shelf else (@shelves.size - 1)].add(addition.spot)
  @rolls[addition.roll].left_mm -= addition.extra_mm
  @length_mm += addition.extra_mm
}

fn Packing.add_shelf(edit self, take shelf: Shelf) {
  @rolls[shelf.roll].left_mm -= shelf.length_mm
  @length_mm += shelf.length_mm
  @shelves.push(shelf)
}

// Returns the shortest packing that it finds for these pieces and one more, or none if it finds no
// room.
pub fn Packing.with_piece(self, piece: Piece) -> Packing? {
  addition = @cheapest_addition(piece) else return @repacked_with(piece)
  if addition.extra_mm > 0
      and @repacked_with(piece) is some(repacked)
      and repacked.length_mm < @length_mm + addition.extra_mm {
    return repacked
  }

  var grown = copy self
  grown.add(addition)
  grown
}

// Starts again from empty rolls.
fn Packing.repacked_with(self, piece: Piece) -> Packing? {
  var repacked = Packing { rolls: @rolls }, pieces: List<Piece> = [piece]
  for shelf in @shelves {
    repacked.rolls[shelf.roll].left_mm += shelf.length_mm
    for spot in shelf.spots { pieces.push(spot.piece) }
  }

  if repacked.add_all(pieces) { repacked } else { none }
}

// Moves each row to the narrowest roll that holds it, and of those to the one that's nearest its
// end. The charge is the same, and the wide paper is kept for the prints that need it.
pub fn Packing.spare_wide_rolls(edit self) {
  for edit shelf in @shelves {
    @rolls[shelf.roll].left_mm += shelf.length_mm
    shelf.roll = @rolls.find_where(roll => roll.holds(shelf.width_mm, shelf.length_mm))
      else panic("a row fits the roll that it was on")
    @rolls[shelf.roll].left_mm -= shelf.length_mm
  }
}
