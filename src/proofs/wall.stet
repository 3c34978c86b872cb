// Why the steps' claims add up to a right wall, with no help from the final checks.
part of wall

proof fn order_is_ignored(
  tiles: [Swatch],
  listed_tiles: [Swatch],
  positions: [Swatch],
  listed_positions: [Swatch],
  lots: Stock,
  pixels: [Rgb],
  fixed: Pins,
) {
  require is_permutation(tiles, listed_tiles),
    swatches.are_the_free_tiles(listed_tiles, lots, fixed)
  require is_permutation(positions, listed_positions),
    swatches.are_the_free_positions(listed_positions, pixels, fixed)
  claim swatches.are_the_free_tiles(tiles, lots, fixed)
  claim swatches.are_the_free_positions(positions, pixels, fixed)

  permutation_map(positions, listed_positions, swatch => Int(swatch.id()))
}

// A sum over the wall is the pins' share and the main arrays'. `f` takes a lot and its position.
proof fn sum_over_wall(
  wall: [u32],
  tiles: [Swatch],
  positions: [Swatch],
  fixed: Pins,
  f: fn(Int, Int) -> Int,
) {
  require wall_order.is_placed(wall, tiles, positions, fixed)
  require is_permutation(color.ids_of(positions), fixed.free_positions())
  claim range_list(0, wall.size).sum(at => f(wall[at], at))
    == range_list(0, wall.size)
        .sum(at => if fixed.pin_at(at) == -1 { 0 } else { f(fixed.pin_at(at), at) })
      + range_list(0, tiles.size).sum(i => f(tiles[i].id(), positions[i].id()))

  prove range_list(0, wall.size).sum(at => f(wall[at], at))
    == range_list(0, wall.size)
        .sum(at => if fixed.pin_at(at) == -1 { 0 } else { f(fixed.pin_at(at), at) })
      + fixed.free_positions().sum(at => f(wall.get(at) else 0, at))

  permutation_sum(color.ids_of(positions), fixed.free_positions(), at => f(wall.get(at) else 0, at))
  prove color.ids_of(positions).sum(at => f(wall.get(at) else 0, at))
    == range_list(0, tiles.size).sum(i => f(tiles[i].id(), positions[i].id()))
}

proof fn wall_has_the_stock(
  wall: [u32],
  tiles: [Swatch],
  positions: [Swatch],
  lots: Stock,
  fixed: Pins,
) {
  require wall_order.is_placed(wall, tiles, positions, fixed), fixed.are_for(lots, wall.size)
  require is_permutation(color.ids_of(positions), fixed.free_positions())
  require swatches.are_the_free_tiles(tiles, lots, fixed)
  claim is_exactly_the_stock(wall, lots) and has_every_pin(wall, fixed)

  prove wall.count(tile => tile >= lots.lot_count) == 0 by {
    sum_over_wall(wall, tiles, positions, fixed, (lot, _) => Int(lot >= lots.lot_count))
  }

  prove every lot in 0..lots.lot_count {
    wall.count(tile => tile == lot) == lots.all_counts()[lot]
  } by {
    sum_over_wall(wall, tiles, positions, fixed, (each, _) => Int(each == lot))
    prove range_list(0, wall.size).sum(at => Int(wall[at] == lot))
      == wall.count(tile => tile == lot)
    prove range_list(0, wall.size)
        .sum(at => if fixed.pin_at(at) == -1 { 0 } else { Int(fixed.pin_at(at) == lot) })
      == range_list(0, fixed.area).count(at => fixed.pin_at(at) == lot)
  }
}

proof fn wall_has_the_error(
  wall: [u32],
  tiles: [Swatch],
  positions: [Swatch],
  lots: Stock,
  pixels: [Rgb],
  fixed: Pins,
) {
  require wall_order.is_placed(wall, tiles, positions, fixed)
  require swatches.are_the_free_tiles(tiles, lots, fixed),
    swatches.are_the_free_positions(positions, pixels, fixed)
  claim picture_error(wall, lots, pixels)
    == swatches.error_at_pins(pixels, lots, fixed, 0, fixed.area)
      + color.wall_error(tiles, positions)

  sum_over_wall(
    wall,
    tiles,
    positions,
    fixed,
    (lot, at) => swatches.error_of_tile(lots, lot, pixels, at),
  )
  prove every i, tile in tiles {
    swatches.error_of_tile(lots, tile.id(), pixels, positions[i].id())
      == color.squared_distance(tile.color(), positions[i].color())
  }
}
