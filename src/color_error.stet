// The color error: what it is, and how it's measured.
part proofs/color_error

import parallel
import ./bit_list
import ./color { Color, Rgb, Swatch, batch_size }
import ./pins { Pins, page_size }
import ./stock { Stock }

pub spec fn squared_distance(first: Color, second: Color) -> Int {
  (first.lightness() - second.lightness()) * (first.lightness() - second.lightness())
    + (first.a() - second.a()) * (first.a() - second.a())
    + (first.b() - second.b()) * (first.b() - second.b())
}

pub spec fn error_at(tile: Swatch, position: Swatch) -> Int {
  squared_distance(tile.color(), position.color())
}

// The wall's color error, when each tile is set in the position that has the same index.
pub spec fn wall_error(tiles: [Swatch], positions: [Swatch]) -> Int {
  range_list(0, min(tiles.size, positions.size))
    .sum(i => squared_distance(tiles[i].color(), positions[i].color()))
}

// How much lower the error is at two positions, once their tiles have changed places.
pub spec fn saving(
  tile: Swatch,
  position: Swatch,
  other_tile: Swatch,
  other_position: Swatch,
) -> Int {
  opaque

  error_at(tile, position)
    + error_at(other_tile, other_position)
    - error_at(other_tile, position)
    - error_at(tile, other_position)
}

// The color error of a tile from this lot, at this position.
pub spec fn error_of_tile(lots: Stock, lot: Int, pixels: [Rgb], position: Int) -> Int {
  opaque

  squared_distance(color.of_rgb(lots.color_of(lot)), color.of_rgb(pixels.get(position) else 0))
}

// The color error at the pinned positions among `from..to`.
pub spec fn error_at_pins(pixels: [Rgb], lots: Stock, fixed: Pins, from: Int, to: Int) -> Int {
  range_list(from, to).sum(position => {
    if fixed.pin_at(position) == -1 {
      0
    } else {
      error_of_tile(lots, fixed.pin_at(position), pixels, position)
    }
  })
}

// The sum, over the positions, of each one's squared distance from the color of the tile there.
pub spec fn picture_error(tiles: [u32], lots: Stock, pixels: [Rgb]) -> Int {
  range_list(0, tiles.size).sum(position => error_of_tile(lots, tiles[position], pixels, position))
}

// The color error of showing one color in place of the other.
pub fn error_between(first: Color, second: Color) -> Int {
  claim result == squared_distance(first, second)

  lightness = first.lightness() - second.lightness()
  a = first.a() - second.a()
  b = first.b() - second.b()
  Int(lightness * lightness + a * a + b * b)
}

pub fn total_error(tiles: [Swatch], positions: [Swatch]) -> Int {
  require tiles.size == positions.size
  claim result == wall_error(tiles, positions)

  size = 1 << 14
  errors = parallel.filled_by(tiles.size.ceil_div(size), chunk => {
    chunk_error(tiles.chunk_up_to(chunk, size), positions.chunk_up_to(chunk, size))
  })

  var total = 0
  for chunk, error in errors {
    spec done = min(chunk * size, tiles.size)

    invariant total == wall_error(tiles[..done], positions[..done])

    proof error_adds_up(tiles, positions, chunk * size, min((chunk + 1) * size, tiles.size))
    total += error
  }

  total
}

simd fn chunk_error(tiles: [Swatch], positions: [Swatch]) -> Int {
  require tiles.size == positions.size <= 1 << 14
  claim result == wall_error(tiles, positions)

  var total = 0
  for i, tile in tiles { total += error_between(tile.color(), positions[i].color()) }
  total
}

// The color error of one tile from this lot, where the picture has this color.
pub fn tile_error(lots: Stock, lot: u32, wanted: Rgb) -> Int {
  claim result == error_of_tile(lots, lot, [wanted], 0)

  error_of(lots, [lot], [wanted])
}

simd fn error_of(lots: Stock, tiles: [u32], pixels: [Rgb]) -> Int {
  require tiles.size == pixels.size
  claim result == error_of_pairs(lots, tiles, pixels, tiles.size)

  var wanted: [Rgb; batch_size] = [0; batch_size]
  var measured: [Rgb; batch_size] = [0; batch_size]
  var total = 0
  for number in 0..tiles.size.ceil_div(batch_size) {
    spec first = number * batch_size

    invariant total == error_of_pairs(lots, tiles, pixels, min(first, tiles.size))

    records = lots.fetch(tiles.chunk_up_to(number, batch_size))
    wanted[..records.size].copy_from(pixels.chunk_up_to(number, batch_size))
    wanted_colors = color.convert_all(wanted, records.size)
    for i, record in records { measured[i] = record.color() }
    prove every i in 0..records.size {
      measured[i] == lots.color_of(tiles[number * batch_size + i])
    }

    colors = color.convert_all(measured, records.size)
    for i in 0..records.size {
      invariant total == error_of_pairs(lots, tiles, pixels, number * batch_size + i)

      total += error_between(Color { bits: colors[i] }, Color { bits: wanted_colors[i] })
    }
  }

  total
}

const pages_per_task = 256

pub fn pinned_error(pixels: [Rgb], lots: Stock, fixed: Pins) -> Int {
  claim result == error_at_pins(pixels, lots, fixed, 0, fixed.position_count)

  pages = fixed.pinned.size
  errors = parallel.filled_by(pages.ceil_div(pages_per_task), task => {
    error_in_pages(
      pixels,
      lots,
      fixed,
      task * pages_per_task,
      min((task + 1) * pages_per_task, pages),
    )
  })

  var total = 0
  for task, error in errors {
    invariant total
      == error_at_pins(pixels, lots, fixed, 0, min(task * pages_per_task, pages) * page_size)

    total += error
  }

  proof no_pins_no_error(pixels, lots, fixed, 0, fixed.position_count, pages * page_size)
  total
}

fn error_in_pages(pixels: [Rgb], lots: Stock, fixed: Pins, from: Size, to: Size) -> Int {
  claim result == error_at_pins(pixels, lots, fixed, from * page_size, to * page_size)

  var wanted = List<Rgb>(), pinned_lots = List<u32>()
  spec var done = from * page_size
  for position in fixed.in_pages(from, to) {
    invariant done == _rest.reached
      and from * page_size <= done <= to * page_size
      and wanted.size == pinned_lots.size
    invariant error_of_pairs(lots, pinned_lots, wanted, wanted.size)
      == error_at_pins(pixels, lots, fixed, from * page_size, done)

    proof no_pins_no_error(pixels, lots, fixed, from * page_size, done, position)
    proof error_of_next_pair(
      lots,
      pinned_lots,
      wanted,
      fixed.pinned_lot(position),
      pixels,
      position,
    )
    wanted.push(pixels[position])
    pinned_lots.push(fixed.pinned_lot(position))
    spec done = position + 1
  }

  proof no_pins_no_error(pixels, lots, fixed, from * page_size, done, to * page_size)
  error_of(lots, pinned_lots, wanted)
}
