// The best matching that there is, for tiles in only a few colors. Here those are called *glazes*,
// and the positions' colors are *shades*.
//
// Both arrays are dealt into piles, one for each glaze. A pile's tiles are those of its glaze, and
// its positions are the ones that are to get them.
import parallel
import random
import cpu/simd512
import ./color { Color, Swatch }
import ./palette { Palette, chunk_size }
import ./piles { Piles }
import ./sharing { Sharing }

const most_glazes = 64
const most_shades = 256

// Returns the number of the glaze that's nearest to a color, or none if there's a tie.
inline fn nearest(glazes: [Color], wanted: Color) -> Size? {
  require 0 < glazes.size <= most_glazes

  // A key has a glaze's error and then its number, so that vector code can find the least. Ties go
  // to the first glaze in one key, and to the last in the other.
  var first = i32.max_value(), last = i32.max_value()
  for number, glaze in glazes {
    key = i32(color.error_between(glaze, wanted)) * most_glazes
    first = min(first, key + i32(number))
    last = min(last, key + i32(most_glazes - 1 - number))
  }

  number = Int(first % most_glazes)
  if number == most_glazes - 1 - last % most_glazes { number } else { none }
}

// Returns how many positions each glaze is nearest to, or none if there's a tie.
simd fn count_nearest(glazes: [Color], positions: [Swatch]) -> List<Int>? {
  simd512.enable()
  var counts = List.filled(glazes.size, 0)
  for position in positions { counts[try nearest(glazes, position.color())] += 1 }
  counts
}

// Whether each position has a single nearest glaze, and there are just enough tiles for that.
fn suits_nearest(stock: Palette, positions: [Swatch]) -> Bool {
  glazes = stock.counts.keys()
  parts = parallel.filled_by(positions.size.ceil_div(chunk_size), chunk => {
    count_nearest(glazes, positions.chunk_up_to(chunk, chunk_size))
  })

  var counts = List.filled(glazes.size, 0)
  for part in parts {
    for number, count in part else return false { counts[number] += count }
  }

  counts == stock.counts.values()
}

// The shares that send each kind to the pile that has its number.
fn own_piles(stock: Palette) -> List<List<Size>> {
  sizes = stock.counts.values()
  List.filled_by(sizes.size, kind => {
    List<Size>.filled_by(sizes.size, pile => if pile == kind { sizes[pile] } else { 0 })
  })
}

fn deal_tiles(edit tiles: [Swatch], stock: Palette) {
  Piles(stock.counts.values()).deal(edit tiles, own_piles(stock), tile => stock.number_of(tile))
}

simd fn deal_to_nearest(edit positions: [Swatch], stock: Palette) {
  simd512.enable()
  glazes = stock.counts.keys()
  Piles(stock.counts.values()).deal(edit positions, own_piles(stock), position => {
    nearest(glazes, position.color()) else panic("there was no tie when they were counted")
  })
}

fn deal_by_shares(edit positions: [Swatch], stock: Palette, wanted: Palette, shares: [List<Size>]) {
  Piles(stock.counts.values()).deal(edit positions, shares, position => wanted.number_of(position))
}

// In the order that they were listed, a flat area would get its glazes and lots in bands.
fn scatter(edit swatches: [Swatch]) {
  var rng = random.new(0)
  rng.shuffle(edit swatches)
}

fn match_by_shares(
  edit tiles: [Swatch],
  edit positions: [Swatch],
  stock: Palette,
  wanted: Palette,
) {
  cheapest = Sharing.cheapest(stock, wanted)
  _ = parallel.both_complete(
    () => deal_tiles(edit tiles, stock),
    () => {
      scatter(edit positions)
      deal_by_shares(edit positions, stock, wanted, cheapest.shares)
    },
  )
}

// A flat area gets only one glaze here, so it's enough to scatter the tiles, whose core has less
// to do.
fn match_to_nearest(edit tiles: [Swatch], edit positions: [Swatch], stock: Palette) {
  _ = parallel.both_complete(
    () => {
      scatter(edit tiles)
      deal_tiles(edit tiles, stock)
    },
    () => deal_to_nearest(edit positions, stock),
  )
}

// Reorders both arrays for the least possible error. Beyond the limits, it returns false and
// changes nothing.
pub fn try_match(edit tiles: [Swatch], edit positions: [Swatch]) -> Bool {
  require tiles.size == positions.size

  stock = Palette.of(tiles, most_glazes) else return false
  if Palette.of(positions, most_shades) is some(wanted) {
    match_by_shares(edit tiles, edit positions, stock, wanted)
    return true
  }

  if not suits_nearest(stock, positions) { return false }
  match_to_nearest(edit tiles, edit positions, stock)
  true
}
