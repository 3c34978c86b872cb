// Why the steps' claims add up to a right wall, with no help from the final checks.
part of wall

proof fn order_is_ignored(
  tiles: [Swatch],
  listed_tiles: [Swatch],
  positions: [Swatch],
  listed_positions: [Swatch],
  lots: Stock,
  pixels: [Rgb],
  fixed: Pins,
) {
  require is_permutation(tiles, listed_tiles),
    swatches.are_the_free_tiles(listed_tiles, lots, fixed)
  require is_permutation(positions, listed_positions),
    swatches.are_the_free_positions(listed_positions, pixels, fixed)
  claim swatches.are_the_free_tiles(tiles, lots, fixed)
  claim swatches.are_the_free_positions(positions, pixels, fixed)

  permutation_map(positions, listed_positions, swatch => Int(swatch.id()))
}

// A sum over the wall is the pins' share and the main arrays'. `f` takes a lot and its position.
proof fn sum_over_wall(
  wall: [u32],
  tiles: [Swatch],
  positions: [Swatch],
  fixed: Pins,
  f: fn(Int, Int) -> Int,
) {
  require wall_order.is_placed(wall, tiles, positions, fixed)
  require is_permutation(color.ids_of(positions), fixed.free_positions())
  claim range_list(0, wall.size).sum(at => f(wall[at], at))
    == range_list(0, wall.size)
        .sum(at => if fixed.pin_at(at) == -1 { 0 } else { f(fixed.pin_at(at), at) })
      + range_list(0, tiles.size).sum(i => f(tiles[i].id(), positions[i].id()))

  prove range_list(0, wall.size).sum(at => f(wall[at], at))
    == range_list(0, wall.size)
        .sum(at => if fixed.pin_at(at) == -1 { 0 } else { f(fixed.pin_at(at), at) })
      + fixed.free_positions().sum(at => f(wall.get(at) else 0, at))

  permutation_sum(color.ids_of(positions), fixed.free_positions(), at => f(wall.get(at) else 0, at))
  prove color.ids_of(positions).sum(at => f(wall.get(at) else 0, at))
    == range_list(0, tiles.size).sum(i => f(tiles[i].id(), positions[i].id()))
}

proof fn wall_has_the_stock(
  wall: [u32],
  tiles: [Swatch],
  positions: [Swatch],
  lots: Stock,
  fixed: Pins,
) {
  require wall_order.is_placed(wall, tiles, positions, fixed), fixed.are_for(lots, wall.size)
  require is_permutation(color.ids_of(positions), fixed.free_positions())
  require swatches.are_the_free_tiles(tiles, lots, fixed)
  claim is_exactly_the_stock(wall, lots) and has_every_pin(wall, fixed)

  prove wall.count(tile => tile >= lots.lot_count) == 0 by {
    sum_over_wall(wall, tiles, positions, fixed, (lot, _) => Int(lot >= lots.lot_count))
  }

  prove every lot in 0..lots.lot_count {
    wall.count(tile => tile == lot) == lots.all_counts()[lot]
  } by {
    lot_over_wall(wall, tiles, positions, fixed, lot)
  }
}

proof fn wall_has_the_error(
  wall: [u32],
  tiles: [Swatch],
  positions: [Swatch],
  lots: Stock,
  pixels: [Rgb],
  fixed: Pins,
) {
  require wall_order.is_placed(wall, tiles, positions, fixed)
  require swatches.are_the_free_tiles(tiles, lots, fixed),
    swatches.are_the_free_positions(positions, pixels, fixed)
  claim whole_wall_error(wall, lots, pixels)
    == color_error.pins_error(pixels, lots, fixed, 0, fixed.position_count)
      + color_error.arrays_error(tiles, positions)

  sum_over_wall(
    wall,
    tiles,
    positions,
    fixed,
    (lot, at) => color_error.placement_error(lots, lot, pixels, at),
  )
  prove every i, tile in tiles {
    color_error.placement_error(lots, tile.id(), pixels, positions[i].id())
      == color_error.squared_distance(tile.color(), positions[i].color())
  }
}

proof fn limits_are_the_arrays(positions: [Swatch], lots: Stock, pixels: [Rgb], fixed: Pins) {
  require swatches.are_the_free_positions(positions, pixels, fixed)
  claim is_within_limits(lots, pixels, fixed)
    == exact.is_within_limits(swatches.free_tiles(lots, fixed), positions)

  prove positions == color.ids_of(positions).map(at => swatches.swatch_at(pixels, at))

  permutation_map(
    color.ids_of(positions),
    fixed.free_positions(),
    at => swatches.swatch_at(pixels, at),
  )
  exact.limits_ignore_order(
    swatches.free_tiles(lots, fixed),
    positions,
    swatches.free_positions(pixels, fixed),
  )
}

// The tiles that a wall has at these positions.
spec fn tiles_at(wall: [u32], positions: [Swatch], lots: Stock) -> [Swatch] {
  positions.map(position => swatches.tile_from(lots, wall.get(position.id()) else 0))
}

// Any right wall is some order of the free tiles, in the free positions.
proof fn wall_has_the_free_tiles(wall: [u32], positions: [Swatch], lots: Stock, fixed: Pins) {
  require fixed.are_for(lots, wall.size),
    is_exactly_the_stock(wall, lots),
    has_every_pin(wall, fixed)
  require is_permutation(color.ids_of(positions), fixed.free_positions())

  spec tiles = tiles_at(wall, positions, lots)
  claim wall_order.is_placed(wall, tiles, positions, fixed)
  claim swatches.are_the_free_tiles(tiles, lots, fixed)

  prove every position in positions { fixed.free_positions().has(position.id()) }
  prove every position in positions { position.id() < wall.size }
  prove every i, tile in tiles { tile.id() == wall[positions[i].id()] }
  prove every lot, count in lots.all_counts() {
    tiles.count(tile => tile.id() == lot) == count - fixed.used.tiles_of(lot)
  } by {
    lot_over_wall(wall, tiles, positions, fixed, lot)
  }
}

proof fn lot_over_wall(wall: [u32], tiles: [Swatch], positions: [Swatch], fixed: Pins, lot: Int) {
  require wall_order.is_placed(wall, tiles, positions, fixed), 0 <= lot < fixed.used.lot_count()
  require is_permutation(color.ids_of(positions), fixed.free_positions())
  claim wall.count(tile => tile == lot)
    == fixed.used.tiles_of(lot) + tiles.count(tile => tile.id() == lot)

  sum_over_wall(wall, tiles, positions, fixed, (each, _) => Int(each == lot))
  prove range_list(0, wall.size).sum(at => Int(wall[at] == lot)) == wall.count(tile => tile == lot)
}

proof fn count_of_free_tile(tiles: [Swatch], lots: Stock, fixed: Pins, each: Swatch) {
  require swatches.are_the_free_tiles(tiles, lots, fixed)
  require each.id() < lots.lot_count, each == swatches.tile_from(lots, each.id())
  claim tiles.count_of(each) == lots.all_counts()[each.id()] - fixed.used.tiles_of(each.id())
}

proof fn free_tiles_are_alike(tiles: [Swatch], others: [Swatch], lots: Stock, fixed: Pins) {
  require swatches.are_the_free_tiles(tiles, lots, fixed),
    swatches.are_the_free_tiles(others, lots, fixed)
  claim is_permutation(others, tiles)

  prove every each in others + tiles { others.count_of(each) == tiles.count_of(each) } by {
    // Both have all that its lot has left.
    count_of_free_tile(tiles, lots, fixed, each)
    count_of_free_tile(others, lots, fixed, each)
  }
}

proof fn wall_is_best(
  wall: [u32],
  tiles: [Swatch],
  positions: [Swatch],
  lots: Stock,
  pixels: [Rgb],
  fixed: Pins,
) {
  require wall_order.is_placed(wall, tiles, positions, fixed), fixed.are_for(lots, wall.size)
  require swatches.are_the_free_tiles(tiles, lots, fixed),
    swatches.are_the_free_positions(positions, pixels, fixed)
  claim if exact.has_least_error(tiles, positions) { is_best(wall, lots, pixels, fixed) }

  if exact.has_least_error(tiles, positions) {
    wall_has_the_error(wall, tiles, positions, lots, pixels, fixed)
    prove every other: List<u32> {
      if other.size == wall.size
          and is_exactly_the_stock(other, lots)
          and has_every_pin(other, fixed) {
        whole_wall_error(wall, lots, pixels) <= whole_wall_error(other, lots, pixels)
      }
    } by {
      wall_has_the_free_tiles(other, positions, lots, fixed)
      free_tiles_are_alike(tiles, tiles_at(other, positions, lots), lots, fixed)
      wall_has_the_error(other, tiles_at(other, positions, lots), positions, lots, pixels, fixed)

      // The pins add the same error to both walls.
      prove color_error.arrays_error(tiles, positions)
        <= color_error.arrays_error(tiles_at(other, positions, lots), positions)
    }
  }
}
