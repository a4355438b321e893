// Arranges rectangles in rows on the rolls of one paper type, in as little length as it can. It
// only proposes: planning.stet builds the real strips, and nothing is cut unless it fits.
// packing/choosing.stet says which way of packing is used when.
part packing/by_row, packing/by_search, packing/by_size, packing/choosing, lemmas/groups

import ./packing/series { Pattern }
import ./pieces { Piece, Spot, spots_of }

// What's left of a roll. `id` is the caller's.
pub data Stock { id: Int, width_mm: Int, left_mm: Int }

fn Stock.holds(self, width_mm: Int, length_mm: Int) -> Bool {
  width_mm <= @width_mm and length_mm <= @left_mm
}

// One row. `roll` is a position in its Packing's `rolls`.
pub type Shelf {
  pub readonly roll: Int,
  pub readonly spots: List<Spot> = [],
  pub readonly width_mm: Int = 0,
  pub readonly length_mm: Size = 0,
}
  claim every spot in @spots { spot.along_mm() <= @length_mm }

pub spec fn Shelf.pieces(self) -> List<Piece> { @spots.map(spot => spot.piece) }
pub spec fn Shelf.copies_of(self, piece: Piece) -> Int { @spots.count(spot => spot.piece == piece) }

fn Shelf.add(edit self, spot: Spot) {
  @spots.push(spot)
  @width_mm += spot.across_mm()
  @length_mm = max(@length_mm, spot.along_mm())
}

pub type Packing {
  pub readonly rolls: List<Stock>,  // from the narrowest, and without what the shelves take
  pub readonly shelves: List<Shelf> = [],
  pub readonly length_mm: Int = 0,
}
  claim @length_mm == @shelves.sum(shelf => shelf.length_mm)

pub spec fn Packing.copies_of(self, piece: Piece) -> Int {
  claim result >= 0

  @shelves.sum(shelf => shelf.copies_of(piece))
}

// Whether it has the pieces that `was` has, this one, and no others.
pub spec fn Packing.adds_to(self, was: Packing, added: Piece) -> Bool {
  every piece: Piece {
    @copies_of(piece) == was.copies_of(piece) + Int(piece == added)
  }
}

pub fn Packing.new(rolls: [Stock]) -> Packing {
  Packing { rolls: rolls.sorted_by(roll => (roll.width_mm, roll.left_mm)) }
}

// The length that its pieces would take on the widest roll, if nothing were wasted.
pub fn Packing.least_mm(self) -> Int {
  widest = @rolls.last() else return 0
  @shelves.sum(shelf => shelf.spots.sum(spot => spot.piece.area())) / widest.width_mm
}

// Each row, with the caller's id for its roll.
pub inline fn Packing.shelves_with_rolls(self) -> List<(Int, Shelf)> {
  @shelves.map(shelf => (@rolls[shelf.roll].id, shelf))
}

// Length costs the same on every roll, so a row starts where it has the most room to fill.
fn Packing.widest_roll(self, width_mm: Int, length_mm: Int) -> Int? {
  @rolls.find_last_where(roll => roll.holds(width_mm, length_mm))
}

// A place for one more piece. If `shelf` is none, it starts a row.
pub data Addition { spot: Spot, roll: Int, shelf: Int?, extra_mm: Int }

// Whether `extra_mm` is what the addition would really cost.
pub spec fn Packing.is_priced(self, addition: Addition) -> Bool {
  at = addition.shelf else return addition.extra_mm == addition.spot.along_mm()
  0 <= at < @shelves.size
    and addition.extra_mm == max(addition.spot.along_mm() - @shelves[at].length_mm, 0)
}

// Returns the place that adds the least length without moving any other piece.
pub fn Packing.cheapest_addition(self, piece: Piece) -> Addition? {
  claim if result is some(addition) { addition.spot.piece == piece and @is_priced(addition) }

  var options = List<Addition>()
  for spot in piece.both_ways() {
    for at, shelf in @shelves {
      extra_mm = max(spot.along_mm() - shelf.length_mm, 0)
      if @rolls[shelf.roll].holds(shelf.width_mm + spot.across_mm(), extra_mm) {
        options.push(Addition { spot, roll: shelf.roll, shelf: at, extra_mm })
      }
    }

    if @widest_roll(spot.across_mm(), spot.along_mm()) is some(roll) {
      options.push(Addition { spot, roll, shelf: none, extra_mm: spot.along_mm() })
    }
  }

  options.min_by(option => (option.extra_mm, option.spot.across_mm()))
}

pub fn Packing.add(edit self, addition: Addition) {
  proved require @is_priced(addition)
  claim @adds_to(old self, addition.spot.piece)
  claim @length_mm == old @length_mm + addition.extra_mm

  if addition.shelf is none { @shelves.push(Shelf { roll: addition.roll }) }
  @shelves[addition.shelf else (@shelves.size - 1)].add(addition.spot)
  @rolls[addition.roll].left_mm -= addition.extra_mm
  @length_mm += addition.extra_mm
}

fn Packing.add_shelf(edit self, take shelf: Shelf) {
  claim every piece: Piece {
    @copies_of(piece) == (old self).copies_of(piece) + shelf.copies_of(piece)
  }

  @rolls[shelf.roll].left_mm -= shelf.length_mm
  @length_mm += shelf.length_mm
  @shelves.push(shelf)
}

// Returns the same rows on the same rolls, with just the pieces whose ids are below `end`.
pub fn Packing.up_to(self, end: Int) -> Packing {
  claim result.length_mm <= @length_mm
  claim every piece: Piece {
    result.copies_of(piece) == if piece.id < end { @copies_of(piece) } else { 0 }
  }

  var kept = Packing { rolls: @rolls }
  for done, shelf in @shelves {
    invariant kept.length_mm <= @shelves[..done].sum(it => it.length_mm)
    invariant every piece: Piece {
      kept.copies_of(piece)
        == if piece.id < end { @shelves[..done].sum(it => it.copies_of(piece)) } else { 0 }
    }

    kept.rolls[shelf.roll].left_mm += shelf.length_mm
    shorter = shelf.up_to(end)
    if not shorter.spots.is_empty() { kept.add_shelf(shorter) }
  }

  kept
}

fn Shelf.up_to(self, end: Int) -> Shelf {
  claim result.length_mm <= @length_mm
  claim every piece: Piece {
    result.copies_of(piece) == if piece.id < end { @copies_of(piece) } else { 0 }
  }

  var kept = Shelf { roll: @roll }
  for spot in @spots {
    if spot.piece.id < end { kept.add(spot) }
  }

  kept
}

// Moves each row to the narrowest roll that holds it, and of those to the one that's nearest its
// end. The charge is the same, and the wide paper is kept for the prints that need it.
pub fn Packing.spare_wide_rolls(edit self) {
  claim every piece: Piece { @copies_of(piece) == (old self).copies_of(piece) }
  claim @length_mm == old @length_mm

  // A row that moves can leave room for an earlier one.
  loop {
    var has_moved = false
    for edit shelf in @shelves {
      was_on = shelf.roll
      @rolls[was_on].left_mm += shelf.length_mm
      shelf.roll = tightest_roll(@rolls, shelf.width_mm, shelf.length_mm)
        else panic("a row fits the roll that it was on")
      @rolls[shelf.roll].left_mm -= shelf.length_mm
      if shelf.roll != was_on { has_moved = true }
    }

    if not has_moved { return }
  }
}

// Of the narrowest rolls that hold a row, the first with the least left. `rolls` goes by width.
fn tightest_roll(rolls: [Stock], width_mm: Int, length_mm: Int) -> Int? {
  too_narrow = rolls.partition_point(roll => roll.width_mm < width_mm)
  var best = too_narrow + try rolls[too_narrow..].find_where(roll => roll.left_mm >= length_mm)
  for at in (best + 1)..rolls.size {
    if rolls[at].width_mm != rolls[best].width_mm { break }
    if length_mm <= rolls[at].left_mm < rolls[best].left_mm { best = at }
  }

  best
}
