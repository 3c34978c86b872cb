import ./samples

test "the final check notices a lost, repeated or unknown tile" {
  lots = samples.stock_of([(0, 2), (0, 1)])
  expect uses_every_tile_once([0, 1, 0], lots)
  expect not uses_every_tile_once([0, 1], lots)
  expect not uses_every_tile_once([0, 1, 1], lots)
  expect not uses_every_tile_once([0, 1, 0, 2], lots)
}

test "it accepts just the stock, whether or not that's all single tiles" (choices: [u8]) {
  lots = samples.stock_of([(0, 1), (0, each(u32(0), 1, 3)), (0, 1)])
  tiles = choices.first_items(6).map(choice => u32(choice % 4))
  is_stock = tiles.sorted() == [0] + List.filled(lots.count(1), u32(1)) + [2]
  expect uses_every_tile_once(tiles, lots) == is_stock
}

test "the final check notices a pinned tile that has moved" {
  lots = samples.stock_of([(0, 1), (0, 1)])
  var fixed = Pins(lots, 2)
  fixed.add(lots, 1, 0)
  expect keeps_every_pin([1, 0], fixed) and not keeps_every_pin([0, 1], fixed)
}
