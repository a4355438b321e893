fn rolls_of(sizes: [(Int, Int)]) -> List<Stock> {
  List.filled_by(sizes.size, id => Stock { id, width_mm: sizes[id].0, left_mm: sizes[id].1 })
}

fn pieces_of(sizes: [(Int, Int)]) -> List<Piece> {
  List.filled_by(sizes.size, id => Piece { id, width_mm: sizes[id].0, height_mm: sizes[id].1 })
}

fn one_by_one(pieces: [(Int, Int)], rolls: [(Int, Int)]) -> Packing? {
  var packing = Packing(rolls_of(rolls))
  for piece in pieces_of(pieces) { packing.add(try packing.cheapest_addition(piece)) }
  packing
}

test "a piece is turned if that's shorter, or if it wouldn't fit across" {
  expect one_by_one([(200, 300)], [(610, 1_000)])?.length_mm == 200
  expect one_by_one([(700, 300)], [(610, 1_000)])?.length_mm == 700
  expect one_by_one([(700, 611)], [(610, 1_000)]) is none
}

test "a piece goes beside the others while there's room" {
  expect one_by_one([(305, 305), (305, 305)], [(610, 1_000)])?.length_mm == 305
  expect one_by_one([(305, 305), (306, 306)], [(610, 1_000)])?.length_mm == 611
  expect one_by_one([(100, 100), (305, 305)], [(610, 1_000)])?.length_mm == 305
}

test "a row stops at the end of its roll" {
  expect one_by_one([(600, 600)], [(610, 600)])?.length_mm == 600
  expect one_by_one([(600, 600)], [(610, 599)]) is none
  expect one_by_one([(100, 100), (305, 305)], [(610, 304)]) is none
  expect one_by_one([(600, 600), (600, 600)], [(610, 700), (610, 700)])?.length_mm == 1_200
}

test "a row ends up on the narrowest roll that holds it" {
  rolls = [(1_118, 5_000), (610, 5_000), (610, 900), (432, 5_000)]
  var packing = one_by_one([(1_000, 700), (500, 500)], rolls) else panic("they fit")
  packing.spare_wide_rolls()
  expect packing.shelves.map(shelf => packing.rolls[shelf.roll].id) == [0, 2]
}

fn roll_ids_after_sparing(pieces: [(Int, Int)], rolls: [(Int, Int)]) -> List<Int> {
  var packing = one_by_one(pieces, rolls) else panic("they fit")
  packing.spare_wide_rolls()
  packing.shelves.map(shelf => packing.rolls[shelf.roll].id)
}

test "a row moves to the narrower roll that a later row leaves" {
  rolls = [(700, 500), (600, 500), (300, 1_000)]
  expect roll_ids_after_sparing([(550, 500), (300, 300)], rolls) == [1, 2]
}

test "a roll's end is judged with the order's other rows on it" {
  expect roll_ids_after_sparing([(610, 800), (600, 150)], [(610, 700), (610, 1_000)]) == [1, 1]
}
