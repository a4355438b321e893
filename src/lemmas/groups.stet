// Why the search in by_search.stet places each piece once. It only ever splits a group into a part
// and the rest, and it goes on until nothing is left.
part of packing

spec fn is_part(some_of: Int, group: Int) -> Bool {
  0 <= some_of <= group < 1 << max_searched_pieces and (some_of & group) == some_of
}

spec fn copies_in(group: Int, pieces: [Piece], piece: Piece) -> Int {
  range_list(0, pieces.size)
    .count(at => at >= 0 and ((group >> at) & 1) == 1 and pieces.get(at) == piece)
}

proof fn group_splits(group: Int, some_of: Int, pieces: [Piece]) {
  require is_part(some_of, group), pieces.size <= max_searched_pieces
  claim every piece: Piece {
    copies_in(group, pieces, piece)
      == copies_in(some_of, pieces, piece) + copies_in(group - some_of, pieces, piece)
  }

  prove every at in 0..max_searched_pieces {
    ((group >> at) & 1) == ((some_of >> at) & 1) + (((group - some_of) >> at) & 1)
  } by bits
}

proof fn whole_group(pieces: [Piece]) {
  require pieces.size <= max_searched_pieces
  claim every piece: Piece {
    copies_in((1 << pieces.size) - 1, pieces, piece) == pieces.count_of(piece)
  }

  claim every piece: Piece { copies_in(0, pieces, piece) == 0 }
}

// Whether each group that fits has a share for one more roll, and the rest of it fitted `before`.
spec fn are_shares_of(shares: [Int], lengths: [Int], before: [Int]) -> Bool {
  shares.size == before.size and lengths.size == before.size and every group, share in shares {
    is_part(share, group) and (lengths[group] == impossible or before[group - share] != impossible)
  }
}

// Whether taking each roll's share from the group, from the last roll back, leaves nothing.
spec fn is_shared_out(group: Int, tried: [(Int, Groupings, List<Int>)]) -> Bool {
  (_, _, shares) = tried.last() else return group == 0
  shares.get(group) is some(share)
    and is_part(share, group)
    and is_shared_out(group - share, tried[..tried.size - 1])
}
