// Turns a stock and a picture into a finished wall.
import bitset { BitSet }
import parallel
import ./color { Color, Swatch }
import ./picture { Picture, Shape }
import ./pins { Pins }
import ./refine
import ./split
import ./stock { Stock }

pub data Mismatch { tiles: Int, shape: Shape }

// How the matching went. Errors are totals over the wall.
pub data Progress { error_after_split: Int, error_after_refining: Int, swaps: Int }

// The tiles are row by row, from the top left. Only `arrange` makes a Wall.
pub type Wall {
  pub readonly shape: Shape,
  pub readonly tiles: List<Swatch>,
  pub readonly progress: Progress,
  pinned: BitSet,
}

// The number of the lot whose tile goes here. Rows and columns count from 0.
pub fn Wall.lot_at(self, row: Size, column: Size) -> u32 {
  require row < @shape.height, column < @shape.width

  @tiles[row * @shape.width + column].id()
}

pub fn Wall.is_pinned(self, row: Size, column: Size) -> Bool {
  @pinned.has(row * @shape.width + column)
}

// Each lot has as many tiles among these as it has in the stock, and there are no others.
pub spec fn is_exactly_the_stock(tiles: [Swatch], lots: Stock) -> Bool {
  (every tile in tiles { tile.id() < lots.lot_count }) and every lot in 0..lots.lot_count {
    tiles.count(tile => tile.id() == lot) == lots.count(u32(lot))
  }
}

// The pins have to be for this stock and this picture.
pub fn arrange(lots: Stock, take target: Picture, fixed: Pins, rounds: Size) -> Wall {
  claim fails == (lots.tile_count != old target.shape.width * old target.shape.height)
  claim if succeeds {
    result.shape == old target.shape and result.tiles.size == old target.pixels.size
  }

  claim if succeeds { is_exactly_the_stock(result.tiles, lots) }
  claim if succeeds { keeps_every_pin(result.tiles, fixed) }

  shape = target.shape
  if lots.tile_count != shape.area() { fail Mismatch { tiles: lots.tile_count, shape } }

  // Both arrays start with the pinned pairs, in this order.
  var pinned = List<u32>()
  fixed.each_in(0, fixed.pinned.size, (position, _) => pinned.push(u32(position)))
  var positions = list_positions(target, pinned)
  var tiles = list_tiles(lots, fixed, pinned)
  progress = match_tiles(edit tiles, edit positions, pinned.size, rounds)
  put_in_wall_order(edit tiles, edit positions)
  if not uses_every_tile_once(tiles, lots) { panic("the arranged wall doesn't match the stock") }
  if not keeps_every_pin(tiles, fixed) { panic("a pinned tile has moved") }
  Wall { shape, tiles, progress, pinned: BitSet.of(pinned.map(position => Size(position))) }
}

// It takes the picture so that its memory is free again before the tiles are listed.
fn list_positions(take target: Picture, pinned: [u32]) -> List<Swatch> {
  var positions =
    parallel.filled_by(target.pixels.size, i => { Color.of_rgb(target.pixels[i]).with_id(u32(i)) })

  // As `pinned` is sorted, no swap disturbs a position that a later one fetches.
  for at, position in pinned { positions.swap(at, position) }
  positions
}

fn list_tiles(lots: Stock, fixed: Pins, pinned: [u32]) -> List<Swatch> {
  var tiles = List<Swatch>()
  tiles.reserve(lots.tile_count)
  for position in pinned {
    tiles.push(tile_from(lots, fixed.lot_at(position) else panic("it's pinned")))
  }

  for number in 0..lots.lot_count {
    tiles.grow_by(
      lots.count(u32(number)) - fixed.used.count(u32(number)),
      tile_from(lots, u32(number)),
    )
  }

  tiles
}

fn tile_from(lots: Stock, lot: u32) -> Swatch {
  Color.of_rgb(lots.record(lot).color()).with_id(lot)
}

// Splitting and refining never see the first `pinned` pairs.
fn match_tiles(
  edit tiles: [Swatch],
  edit positions: [Swatch],
  pinned: Size,
  rounds: Size,
) -> Progress {
  require tiles.size == positions.size, pinned <= tiles.size
  claim tiles[..pinned] == (old tiles)[..pinned]
    and positions[..pinned] == (old positions)[..pinned]
  claim is_permutation(tiles, old tiles) and is_permutation(positions, old positions)
  claim result.error_after_refining == color.wall_error(tiles, positions)

  split.match_by_medians(edit tiles[pinned..], edit positions[pinned..])
  error_after_split = color.total_error(tiles, positions)
  swaps = refine.refine(edit tiles[pinned..], positions[pinned..], rounds)
  Progress { error_after_split, error_after_refining: color.total_error(tiles, positions), swaps }
}

// Moves each position to the index that's its id, and its tile with it.
//
// Every swap sends one pair home for good. Following a cycle to its end would wait for one cache
// miss after another, so each sweep moves on at once instead, which lets the misses overlap. A
// sweep sends at least half of the remaining pairs home.
fn put_in_wall_order(edit tiles: [Swatch], edit positions: [Swatch]) {
  require tiles.size == positions.size
  claim is_permutation(tiles, old tiles)
  claim every at, position in positions { position.id() == at }

  loop {
    var is_ordered = true
    for at in 0..positions.size {
      home = positions[at].id()
      if home == at { continue }
      if positions[home].id() == home { panic("two positions have the same number") }
      positions.swap(at, home)
      tiles.swap(at, home)
      is_ordered = false
    }

    if is_ordered { return }
  }
}

fn uses_every_tile_once(tiles: [Swatch], lots: Stock) -> Bool {
  claim if result { is_exactly_the_stock(tiles, lots) }

  var used = List.filled(lots.lot_count, u32(0))
  for tile in tiles {
    if tile.id() >= used.size { return false }
    used[tile.id()] += 1
  }

  every lot in 0..lots.lot_count { used[lot] == lots.count(u32(lot)) }
}

fn keeps_every_pin(tiles: [Swatch], fixed: Pins) -> Bool {
  every position in 0..tiles.size {
    (fixed.lot_at(position) else tiles[position].id()) == tiles[position].id()
  }
}
