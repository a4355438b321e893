// The shortest way to add a few pieces to a packing, by trying every way to group them.
//
// A group of pieces is an Int with one bit for each piece, so a list that's indexed by group has an
// entry for every subset. The work grows as 3^pieces for each roll.
part of packing

const max_searched_pieces = 10
const max_search_steps = 300_000  // enough for ten pieces on five rolls

// The length of what can't be done. It's more than any real length, and small enough to add.
const impossible = 1 << 50

fn Packing.can_search(self, pieces: [Piece]) -> Bool {
  // README.md promises a full search in this case.
  claim if pieces.size <= 10 and @nearly_finished_rolls(pieces) <= 4 { result }

  pieces.size <= max_searched_pieces
    and @rolls_to_search(pieces).size * 3.pow(pieces.size) <= max_search_steps
}

// How many rolls are shorter than the pieces' longer sides, end to end.
spec fn Packing.nearly_finished_rolls(self, pieces: [Piece]) -> Int {
  @rolls.count(roll => roll.left_mm < pieces.sum(piece => max(piece.width_mm, piece.height_mm)))
}

// The rolls that could help, from the widest. Once one is long enough for everything, a narrower
// one can't do better.
fn Packing.rolls_to_search(self, pieces: [Piece]) -> List<Int> {
  claim result.size <= @nearly_finished_rolls(pieces) + 1

  enough_mm = pieces.sum(piece => max(piece.width_mm, piece.height_mm))
  spots = spots_of(pieces)
  var useful = List<Int>()
  for at, roll in reverse @rolls {
    invariant useful.size <= @rolls[at..].count(it => it.left_mm < enough_mm)

    if not spots.any(spot => roll.holds(spot.across_mm(), spot.along_mm())) { continue }
    useful.push(at)
    if roll.left_mm >= enough_mm { break }
  }

  useful
}

// Returns false, and adds nothing, if there's no way to fit all of the pieces.
fn Packing.add_by_search(edit self, pieces: [Piece]) -> Bool {
  proved require pieces.size <= max_searched_pieces
  claim if result {
    every piece: Piece {
      @copies_of(piece) == (old self).copies_of(piece) + pieces.count_of(piece)
    }
  }

  all = (1 << pieces.size) - 1

  // The shortest length for each group, on the rolls that have been tried so far.
  var lengths = List.filled(all + 1, impossible), tried = List<(Int, Groupings, List<Int>)>()
  lengths[0] = 0
  for at in @rolls_to_search(pieces) {
    invariant every group, length_mm in lengths {
      length_mm == impossible or is_shared_out(group, tried)
    }

    groupings = Groupings(pieces, @rolls[at].width_mm)
    shares = share_out(edit lengths, groupings.lengths, @rolls[at].left_mm)
    tried.push((at, groupings, shares))
  }

  if lengths[all] == impossible { return false }

  var unplaced = all
  proof whole_group(pieces)
  for left, (at, groupings, shares) in reverse tried {
    invariant is_shared_out(unplaced, tried[..left])
    invariant every piece: Piece {
      @copies_of(piece) + copies_in(unplaced, pieces, piece)
        == (old self).copies_of(piece) + pieces.count_of(piece)
    }

    var share = shares[unplaced]
    proof group_splits(unplaced, share, pieces)
    unplaced -= share
    while share != 0 {
      invariant every piece: Piece {
        @copies_of(piece) + copies_in(unplaced, pieces, piece) + copies_in(share, pieces, piece)
          == (old self).copies_of(piece) + pieces.count_of(piece)
      }

      row = groupings.first_rows[share]
      proof group_splits(share, row, pieces)
      @add_shelf(shelf_of(pieces, row, groupings.row_lengths[row], at))
      share -= row
    }
  }

  true
}

// Shortens `lengths` by using one more roll. Returns the part of each group that goes on that roll.
fn share_out(edit lengths: List<Int>, lengths_on_roll: [Int], left_mm: Int) -> List<Int> {
  proved require 0 < lengths.size <= 1 << max_searched_pieces
    and (lengths.size & (lengths.size - 1)) == 0
  claim are_shares_of(result, lengths, old lengths)

  (before, all) = (copy lengths, lengths.size - 1)
  var shares = List.filled(lengths.size, 0)
  for placed, length_mm in before {
    if length_mm == impossible { continue }
    var share = all - placed
    while share != 0 {
      prove is_part(share, placed + share) by bits
      extra_mm = lengths_on_roll[share]
      if extra_mm <= left_mm and length_mm + extra_mm < lengths[placed + share] {
        lengths[placed + share] = length_mm + extra_mm
        shares[placed + share] = share
      }

      share = (share - 1) & (all - placed)
    }
  }

  shares
}

// The best that each group can do on an endless roll of one width.
type Groupings {
  row_lengths: List<Int>,  // as a single row
  lengths: List<Int>,      // as any number of rows
  first_rows: List<Int>,   // one of those rows
}
  claim every group, row in @first_rows { is_part(row, group) }

fn Groupings.new(pieces: [Piece], width_mm: Int) -> Groupings {
  proved require pieces.size <= max_searched_pieces

  row_lengths = single_row_lengths(pieces, width_mm)
  var lengths = copy row_lengths, first_rows = List.filled_by(row_lengths.size, group => group)
  for group in 1..lengths.size {
    // The group's lowest piece is in some row. This tries each choice of the pieces that aren't.
    others = group & (group - 1)
    var rest = others
    while rest != 0 {
      invariant every whole, row in first_rows { is_part(row, whole) }

      prove is_part(group - rest, group) by bits
      length_mm = row_lengths[group - rest] + lengths[rest]
      if length_mm < lengths[group] {
        lengths[group] = length_mm
        first_rows[group] = group - rest
      }

      rest = (rest - 1) & others
    }
  }

  Groupings { row_lengths, lengths, first_rows }
}

// A row is as long as a side of one of its pieces, so this tries each side.
fn single_row_lengths(pieces: [Piece], width_mm: Int) -> List<Int> {
  claim result.size == 1 << pieces.size

  var lengths = List.filled(1 << pieces.size, impossible), widths = List.filled(lengths.size, 0)
  for side in spots_of(pieces) {
    length_mm = side.along_mm()
    across = pieces.map(piece => piece.sides().across_mm(length_mm) else impossible)
    for group in 1..lengths.size {
      widths[group] = widths[group & (group - 1)] + across[group.trailing_zeros()]
      if widths[group] <= width_mm { lengths[group] = min(lengths[group], length_mm) }
    }
  }

  lengths
}

fn shelf_of(pieces: [Piece], group: Int, length_mm: Int, roll: Int) -> Shelf {
  claim every piece: Piece { result.copies_of(piece) == copies_in(group, pieces, piece) }

  var shelf = Shelf { roll }
  for at, piece in pieces {
    invariant every other: Piece {
      shelf.copies_of(other) == copies_in(group, pieces[..at], other)
    }

    if ((group >> at) & 1) == 0 { continue }
    shelf.add(piece.narrowest_within(length_mm) else panic("the row's length suits its pieces"))
  }

  shelf
}
