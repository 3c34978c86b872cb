// Checks a wall before it's saved: it has to have exactly the stock's tiles, and every pin.
//
// A right wall passes, and the caller has to prove that it's right. So this is only a defense
// against what no proof covers, such as a faulty compiler or memory.
import parallel
import ./picture
import ./pins { Pins, has_every_pin, is_kept, page_size }
import ./stock { Stock, is_exactly_the_stock }
import ./tally { Tally }

pub fn check_wall(tiles: [u32], lots: Stock, fixed: Pins) {
  proved require is_exactly_the_stock(tiles, lots) and has_every_pin(tiles, fixed)
  proved require tiles.size <= picture.max_area
  claim never panics

  if not uses_every_tile_once(tiles, lots) { panic("the arranged wall doesn't match the stock") }
  if not keeps_every_pin(tiles, fixed) { panic("a pinned tile has moved") }
}

// Each of these parts of the wall is counted by one core, and may need a count for every lot.
const counted_parts = 4

fn uses_every_tile_once(tiles: [u32], lots: Stock) -> Bool {
  proved require tiles.size <= picture.max_area
  claim never panics
  claim result == is_exactly_the_stock(tiles, lots)

  size = tiles.size / counted_parts + 1
  tallies = parallel.filled_by(counted_parts, part => {
    tally_of(
      tiles[min(part * size, tiles.size)..min(part * size + size, tiles.size)],
      lots.lot_count,
    )
  })

  var used = Tally(lots.lot_count)
  for part, tally in tallies {
    spec counted = tiles[..min(part * size, tiles.size)]

    invariant is_tally_of(used, counted, lots.lot_count)

    spec added = tiles[min(part * size, tiles.size)..min(part * size + size, tiles.size)]
    prove tiles[..min(part * size + size, tiles.size)] == counted + added
    used.add_all(tally else return false)
  }

  if lots.has_only_single_tiles() { return used.has_one_of_each() }
  every lot in 0..lots.lot_count { used.count(u32(lot)) == lots.count(u32(lot)) }
}

spec fn is_tally_of(used: Tally, tiles: [u32], lot_count: Int) -> Bool {
  used.lot_count() == lot_count
    and (every tile in tiles { tile < lot_count })
    and every lot in 0..lot_count { used.tiles_of(lot) == tiles.count(tile => tile == lot) }
}

// Returns none if a tile isn't from any lot.
fn tally_of(tiles: [u32], lot_count: Size) -> Tally? {
  proved require tiles.size <= picture.max_area
  claim never panics
  claim if result is some(used) {
    is_tally_of(used, tiles, lot_count)
  } else {
    any tile in tiles { tile >= lot_count }
  }

  var used = Tally(lot_count)
  for at, tile in tiles {
    invariant is_tally_of(used, tiles[..at], lot_count)

    if tile >= lot_count { return none }
    used.add(tile)
  }

  used
}

const pages_per_task = 1024

fn keeps_every_pin(tiles: [u32], fixed: Pins) -> Bool {
  claim never panics
  claim result == has_every_pin(tiles, fixed)

  pages = fixed.pinned.size
  verdicts = parallel.filled_by(pages.ceil_div(pages_per_task), task => {
    keeps_pins_in(tiles, fixed, task * pages_per_task, min((task + 1) * pages_per_task, pages))
  })

  prove every position in 0..fixed.position_count {
    verdicts[position / page_size / pages_per_task] == false or is_kept(tiles, fixed, position)
  }

  verdicts.all(verdict => verdict)
}

// `from..to` are pages.
fn keeps_pins_in(tiles: [u32], fixed: Pins, from: Size, to: Size) -> Bool {
  require from <= to <= fixed.pinned.size
  claim never panics
  claim result
    == every position in from * page_size..to * page_size { is_kept(tiles, fixed, position) }

  for position in fixed.in_pages(from, to) {
    if tiles.get(position) != fixed.pinned_lot(position) { return false }
  }

  true
}
