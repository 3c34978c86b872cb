// The best matching that there is, for tiles in only a few colors. Here those are called *glazes*,
// and the positions' colors are *shades*. The *supply* is how many tiles have each glaze, and the
// *demand* is how many positions have each shade.
//
// Both arrays are dealt into piles, one for each glaze. A pile's tiles are those of its glaze, and
// its positions are the ones that are to get them.
part proofs/exact

import parallel
import random
import cpu/simd512
import ./color { Color, Swatch }
import ./color_error { arrays_error, squared_distance }
import ./palette { Palette, are_counts_of, chunk_size, colors_in, count_in }
import ./piles { Piles }
import ./sharing { Sharing }

const most_glazes = 64
const most_shades = 256

// Any tile of another color is further from this shade than the glaze is.
spec fn is_single_nearest(glaze: Color, shade: Color, tiles: [Swatch]) -> Bool {
  every tile in tiles {
    tile.color() == glaze or squared_distance(glaze, shade) < squared_distance(tile.color(), shade)
  }
}

// Each position has a single nearest glaze, and there are just enough tiles for it to get that.
spec fn can_all_get_nearest(tiles: [Swatch], positions: [Swatch]) -> Bool {
  (every position in positions {
    any tile in tiles { is_single_nearest(tile.color(), position.color(), tiles) }
  })
    and every tile in tiles {
      count_in(tiles, tile.color())
        == positions.count(position => is_single_nearest(tile.color(), position.color(), tiles))
    }
}

pub spec fn is_within_limits(tiles: [Swatch], positions: [Swatch]) -> Bool {
  opaque

  colors_in(tiles).size <= 64
    and (colors_in(positions).size <= 256 or can_all_get_nearest(tiles, positions))
}

// No other order of the tiles has a lower error.
pub spec fn has_least_error(tiles: [Swatch], positions: [Swatch]) -> Bool {
  opaque

  every other: List<Swatch> {
    if is_permutation(other, tiles) {
      arrays_error(tiles, positions) <= arrays_error(other, positions)
    }
  }
}

type Glazes = List<Color> where it.size <= most_glazes

// Returns the number of the glaze that's nearest to a shade, or none if there's a tie.
inline fn nearest(glazes: Glazes, shade: Color) -> Int? {
  claim never panics
  claim if result is some(number) { 0 <= number < glazes.size }
  claim every number in 0..glazes.size {
    (result == number) == beats_the_rest(glazes, number, shade)
  }

  // A key has a glaze's error and then its number, so that vector code can find the least. Ties go
  // to the first glaze in one key, and to the last in the other.
  var first = i32.max_value(), last = i32.max_value()
  for number, glaze in glazes {
    invariant are_least_keys(glazes[..number], shade, first, last)

    key = i32(color_error.measure_colors(glaze, shade)) * most_glazes
    first = min(first, key + i32(number))
    last = min(last, key + i32(most_glazes - 1 - number))
  }

  number = Int(first % most_glazes)
  if number == most_glazes - 1 - last % most_glazes { number } else { none }
}

// Returns how many positions each glaze is nearest to, or none if there's a tie.
simd fn count_nearest(glazes: Glazes, positions: [Swatch]) -> List<Int>? {
  claim if result is some(counts) {
    are_nearest_counts(counts, glazes, positions)
  } else {
    has_tie(glazes, positions)
  }

  simd512.enable()
  var counts = List.filled(glazes.size, 0)
  for at, position in positions {
    invariant are_nearest_counts(counts, glazes, positions[..at])

    counts[try nearest(glazes, position.color())] += 1
  }

  counts
}

// Does the same on all cores.
fn count_all_nearest(glazes: Glazes, positions: [Swatch]) -> List<Int>? {
  claim if result is some(counts) {
    are_nearest_counts(counts, glazes, positions)
  } else {
    has_tie(glazes, positions)
  }

  parts = parallel.filled_by(positions.size.ceil_div(chunk_size), chunk => {
    count_nearest(glazes, positions.chunk_up_to(chunk, chunk_size))
  })

  var counts = List.filled(glazes.size, 0)
  for chunk, part in parts {
    spec start = min(chunk * chunk_size, positions.size)

    invariant are_nearest_counts(counts, glazes, positions[..start])

    more = try part
    counts = List.filled_by(glazes.size, number => counts[number] + more[number])
  }

  counts
}

// The shares that send each kind to the pile that has its number.
fn own_piles(supply: Palette) -> List<List<Size>> {
  claim every kind, row in result {
    every pile, share in row { pile == kind or share == 0 }
  }

  sizes = supply.counts.values()
  List.filled_by(sizes.size, kind => {
    List<Size>.filled_by(sizes.size, pile => if pile == kind { sizes[pile] } else { 0 })
  })
}

fn deal_tiles(edit tiles: [Swatch], places: Piles, supply: Palette) {
  claim is_permutation(tiles, old tiles) and are_in_piles(tiles, places, supply.counts.keys())

  places.deal(edit tiles, own_piles(supply), tile => supply.counts.position(tile.color()))
}

simd fn deal_to_nearest(edit positions: [Swatch], places: Piles, supply: Palette) {
  claim is_permutation(positions, old positions)
  claim every i, position in positions {
    beats_the_rest(supply.counts.keys(), places.pile_at(i), position.color())
  }

  simd512.enable()
  glazes: Glazes = supply.counts.keys()
  places.deal(edit positions, own_piles(supply), position => nearest(glazes, position.color()))
}

fn deal_by_shares(edit positions: [Swatch], places: Piles, demand: Palette, shares: [List<Size>]) {
  claim is_permutation(positions, old positions)
  claim every i, position in positions {
    piles.has_share(shares, demand.counts.position(position.color()), places.pile_at(i))
  }

  places.deal(edit positions, shares, position => demand.counts.position(position.color()))
}

// In the order that they were listed, a flat area would get its glazes and lots in bands.
fn scatter(edit swatches: [Swatch]) {
  claim is_permutation(swatches, old swatches)

  var rng = random.new(0)
  rng.shuffle(edit swatches)
}

fn match_by_shares(
  edit tiles: [Swatch],
  edit positions: [Swatch],
  supply: Palette,
  demand: Palette,
) {
  require tiles.size == positions.size
  claim is_permutation(tiles, old tiles) and is_permutation(positions, old positions)
  claim has_least_error(tiles, positions)

  (places, cheapest) = (Piles(supply.counts.values()), Sharing.cheapest(supply, demand))
  _ = parallel.both_complete(
    () => deal_tiles(edit tiles, places, supply),
    () => {
      scatter(edit positions)
      deal_by_shares(edit positions, places, demand, cheapest.shares)
    },
  )

  proof shares_are_best(tiles, positions, places, supply, demand, cheapest)
}

// A flat area gets only one glaze here, so it's enough to scatter the tiles, whose core has less
// to do.
fn match_to_nearest(edit tiles: [Swatch], edit positions: [Swatch], supply: Palette) {
  require tiles.size == positions.size
  claim is_permutation(tiles, old tiles) and is_permutation(positions, old positions)
  claim has_least_error(tiles, positions)

  places = Piles(supply.counts.values())
  _ = parallel.both_complete(
    () => {
      scatter(edit tiles)
      deal_tiles(edit tiles, places, supply)
    },
    () => deal_to_nearest(edit positions, places, supply),
  )

  proof nearest_is_best(tiles, positions, places, supply.counts.keys())
}

// Returns whether they're within the limits. If so, it has reordered both arrays.
pub fn try_match(edit tiles: [Swatch], edit positions: [Swatch]) -> Bool {
  require tiles.size == positions.size
  claim result == is_within_limits(old tiles, old positions)
  claim is_permutation(tiles, old tiles) and is_permutation(positions, old positions)
  claim if result {
    has_least_error(tiles, positions)
  } else {
    tiles == old tiles and positions == old positions
  }

  supply = Palette.of(tiles, most_glazes) else return false
  if Palette.of(positions, most_shades) is some(demand) {
    match_by_shares(edit tiles, edit positions, supply, demand)
    return true
  }

  counts = count_all_nearest(supply.counts.keys(), positions)
  proof counts_decide(tiles, positions, supply, counts)
  if counts != supply.counts.values() { return false }
  match_to_nearest(edit tiles, edit positions, supply)
  true
}
