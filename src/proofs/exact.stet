// Why dealing into piles gives the least error, and happens just within the limits.
part of exact

// Every other glaze is further from the shade than this one is.
spec fn beats_the_rest(glazes: [Color], number: Int, shade: Color) -> Bool {
  0 <= number < glazes.size and every other, rival in glazes {
    other == number or squared_distance(glazes[number], shade) < squared_distance(rival, shade)
  }
}

spec fn are_least_keys(glazes: [Color], shade: Color, first: Int, last: Int) -> Bool {
  if glazes.size == 0 { return first == i32.max_value() and last == i32.max_value() }
  (earliest, latest) = (first % most_glazes, most_glazes - 1 - last % most_glazes)
  0 <= first
    and 0 <= last
    and earliest < glazes.size
    and latest < glazes.size
    and first / most_glazes == squared_distance(glazes[earliest], shade)
    and last / most_glazes == squared_distance(glazes[latest], shade)
    and every number, glaze in glazes {
      first <= squared_distance(glaze, shade) * most_glazes + number
        and last <= squared_distance(glaze, shade) * most_glazes + most_glazes - 1 - number
    }
}

spec fn is_tie(glazes: [Color], shade: Color) -> Bool {
  every number in 0..glazes.size { not beats_the_rest(glazes, number, shade) }
}

spec fn has_tie(glazes: [Color], positions: [Swatch]) -> Bool {
  any position in positions { is_tie(glazes, position.color()) }
}

spec fn are_nearest_counts(counts: [Int], glazes: [Color], positions: [Swatch]) -> Bool {
  counts.size == glazes.size and not has_tie(glazes, positions) and every number, count in counts {
    count == positions.count(position => beats_the_rest(glazes, number, position.color()))
  }
}

// The counts by a glaze's number say what the rule does by a tile's color.
proof fn counts_decide(tiles: [Swatch], positions: [Swatch], supply: Palette, found: List<Int>?) {
  spec glazes = supply.counts.keys()

  require are_counts_of(supply.counts, tiles)
  require if found is some(counts) {
    are_nearest_counts(counts, glazes, positions)
  } else {
    has_tie(glazes, positions)
  }

  claim (found == supply.counts.values()) == can_all_get_nearest(tiles, positions)

  prove every tile in tiles { supply.counts.has(tile.color()) }
  prove every glaze in glazes {
    any tile in tiles { tile.color() == glaze }
  }

  prove every number, glaze in glazes {
    every position in positions {
      beats_the_rest(glazes, number, position.color())
        == is_single_nearest(glaze, position.color(), tiles)
    }
  }
}

spec fn are_in_piles(tiles: [Swatch], places: Piles, glazes: [Color]) -> Bool {
  every i, tile in tiles { glazes.get(places.pile_at(i)) == tile.color() }
}

proof fn priced_error(tiles: [Swatch], positions: [Swatch], price: fn(Swatch) -> Int) {
  require tiles.size == positions.size
  claim range_list(0, tiles.size)
      .sum(i => color_error.pair_error(tiles[i], positions[i]) + price(tiles[i]))
    == arrays_error(tiles, positions) + tiles.sum(price)
}

// Any order of the tiles pays the same in prices. So if no position could get a tile for less, in
// error and price together, then no order has a lower error.
proof fn best_buys_are_best(tiles: [Swatch], positions: [Swatch], price: fn(Swatch) -> Int) {
  require tiles.size == positions.size
  require every i, position in positions {
    every rival in tiles {
      color_error.pair_error(tiles[i], position) + price(tiles[i])
        <= color_error.pair_error(rival, position) + price(rival)
    }
  }

  claim has_least_error(tiles, positions)

  prove every other: List<Swatch> {
    if is_permutation(other, tiles) {
      arrays_error(tiles, positions) <= arrays_error(other, positions)
    }
  } by {
    permutation_sum(other, tiles, price)
    priced_error(tiles, positions, price)
    priced_error(other, positions, price)
    sum_le(
      range_list(0, tiles.size),
      i => color_error.pair_error(tiles[i], positions[i]) + price(tiles[i]),
      i => color_error.pair_error(other[i], positions[i]) + price(other[i]),
    )
  }
}

proof fn nearest_is_best(tiles: [Swatch], positions: [Swatch], places: Piles, glazes: [Color]) {
  require tiles.size == positions.size, are_in_piles(tiles, places, glazes)
  require every i, position in positions {
    beats_the_rest(glazes, places.pile_at(i), position.color())
  }

  claim has_least_error(tiles, positions)

  best_buys_are_best(tiles, positions, _ => 0)
}

proof fn shares_are_best(
  tiles: [Swatch],
  positions: [Swatch],
  places: Piles,
  supply: Palette,
  demand: Palette,
  cheapest: Sharing,
) {
  spec glazes = supply.counts.keys()

  require tiles.size == positions.size, are_in_piles(tiles, places, glazes)
  require cheapest.has_best_buys(glazes, demand.counts.keys())
  require every i, position in positions {
    piles.has_share(cheapest.shares, demand.counts.position(position.color()), places.pile_at(i))
  }

  claim has_least_error(tiles, positions)

  prove every i, tile in tiles { supply.counts.position(tile.color()) == places.pile_at(i) }
  best_buys_are_best(
    tiles,
    positions,
    tile => cheapest.prices.get(supply.counts.position(tile.color()) else 0) else 0,
  )
}

pub proof fn limits_ignore_order(tiles: [Swatch], positions: [Swatch], reordered: [Swatch]) {
  require is_permutation(positions, reordered)
  claim is_within_limits(tiles, positions) == is_within_limits(tiles, reordered)

  pigeonhole(colors_in(positions), shade => shade, colors_in(reordered))
  pigeonhole(colors_in(reordered), shade => shade, colors_in(positions))
  prove can_all_get_nearest(tiles, positions) == can_all_get_nearest(tiles, reordered)
}
