import random
import ./color { Color }
import ./samples

test "ordering the wall keeps each tile with its position, and puts in the pins" {
  position_count = each(1, 63, 64, 200, 128 * 64, 128 * 64 + 1, chunk_size * 2)
  lots = samples.stock_of([(0, u32(position_count))])
  var fixed = Pins(lots, position_count)
  var positions = List<Swatch>()
  var rng = random.new(position_count)
  expected = List.filled_by(
    position_count,
    position => u32(if position % 7 == 3 { 0 } else { position * 3 }),
  )
  for position in 0..position_count {
    if position % 7 == 3 {
      fixed.add(lots, u32(position), 0)
    } else {
      positions.push(Color(1, 2, 3).with_id(u32(position)))
    }
  }

  rng.shuffle(edit positions)
  tiles = positions.map(position => Color(4, 5, 6).with_id(expected[position.id()]))
  expect place_lots(tiles, positions, fixed) == expected
}

test "a position that's lost has no lot" {
  (tile, first) = (Color(0, 0, 0).with_id(0), Color(0, 0, 0).with_id(0))
  fixed = Pins(samples.stock_of([(0, 2)]), 2)
  expect place_lots([tile, tile], [first, first], fixed) == [0, missing]
}
