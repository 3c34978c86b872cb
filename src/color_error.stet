// The color error: what it is, and how it's measured.
//
// The specs come first. They're only for claims, and each is named for what it's the error of. The
// functions that run are all named `measure_…`, and each is proved to give one of those errors.
part proofs/color_error

import parallel
import ./bit_list
import ./color { Color, Rgb, Swatch, batch_size }
import ./pins { Pins, page_size }
import ./stock { Stock }

// The error of showing one color in place of the other. Every other error is a sum of these.
pub spec fn squared_distance(first: Color, second: Color) -> Int {
  (first.lightness() - second.lightness()) * (first.lightness() - second.lightness())
    + (first.a() - second.a()) * (first.a() - second.a())
    + (first.b() - second.b()) * (first.b() - second.b())
}

// A *pair* is a tile and a position from the two main arrays.
pub spec fn pair_error(tile: Swatch, position: Swatch) -> Int {
  squared_distance(tile.color(), position.color())
}

// Each tile is paired with the position that has its index. The main arrays leave out the pins, so
// this does too.
pub spec fn arrays_error(tiles: [Swatch], positions: [Swatch]) -> Int {
  range_list(0, min(tiles.size, positions.size))
    .sum(i => squared_distance(tiles[i].color(), positions[i].color()))
}

// How much lower the error is at two positions, once their tiles have changed places.
pub spec fn saving(
  tile: Swatch,
  position: Swatch,
  other_tile: Swatch,
  other_position: Swatch,
) -> Int {
  opaque

  pair_error(tile, position)
    + pair_error(other_tile, other_position)
    - pair_error(other_tile, position)
    - pair_error(tile, other_position)
}

// A *placement* is a tile from some lot at some position, in the colors that the stock and the
// picture give. `pixels` has a color for each position.
pub spec fn placement_error(lots: Stock, lot: Int, pixels: [Rgb], position: Int) -> Int {
  opaque

  squared_distance(color.of_rgb(lots.color_of(lot)), color.of_rgb(pixels.get(position) else 0))
}

// The error at the pinned positions among `from..to`.
pub spec fn pins_error(pixels: [Rgb], lots: Stock, fixed: Pins, from: Int, to: Int) -> Int {
  range_list(from, to).sum(position => {
    if fixed.pin_at(position) == -1 {
      0
    } else {
      placement_error(lots, fixed.pin_at(position), pixels, position)
    }
  })
}

// The error at all of a wall's positions, pinned or not. `tiles` has the lot at each.
pub spec fn whole_wall_error(tiles: [u32], lots: Stock, pixels: [Rgb]) -> Int {
  range_list(0, tiles.size)
    .sum(position => placement_error(lots, tiles[position], pixels, position))
}

pub fn measure_colors(first: Color, second: Color) -> Int {
  claim result == squared_distance(first, second)

  lightness = first.lightness() - second.lightness()
  a = first.a() - second.a()
  b = first.b() - second.b()
  Int(lightness * lightness + a * a + b * b)
}

pub fn measure_arrays(tiles: [Swatch], positions: [Swatch]) -> Int {
  require tiles.size == positions.size
  claim result == arrays_error(tiles, positions)

  size = 1 << 14
  errors = parallel.filled_by(tiles.size.ceil_div(size), chunk => {
    measure_chunk(tiles.chunk_up_to(chunk, size), positions.chunk_up_to(chunk, size))
  })

  var total = 0
  for chunk, error in errors {
    spec done = min(chunk * size, tiles.size)

    invariant total == arrays_error(tiles[..done], positions[..done])

    proof error_adds_up(tiles, positions, chunk * size, min((chunk + 1) * size, tiles.size))
    total += error
  }

  total
}

simd fn measure_chunk(tiles: [Swatch], positions: [Swatch]) -> Int {
  require tiles.size == positions.size <= 1 << 14
  claim result == arrays_error(tiles, positions)

  var total = 0
  for i, tile in tiles { total += measure_colors(tile.color(), positions[i].color()) }
  total
}

// `wanted` is the picture's color where the tile is placed.
pub fn measure_placement(lots: Stock, lot: u32, wanted: Rgb) -> Int {
  claim result == placement_error(lots, lot, [wanted], 0)

  measure_placements(lots, [lot], [wanted])
}

simd fn measure_placements(lots: Stock, tiles: [u32], pixels: [Rgb]) -> Int {
  require tiles.size == pixels.size
  claim result == placements_error(lots, tiles, pixels, tiles.size)

  var wanted: [Rgb; batch_size] = [0; batch_size]
  var measured: [Rgb; batch_size] = [0; batch_size]
  var total = 0
  for number in 0..tiles.size.ceil_div(batch_size) {
    spec first = number * batch_size

    invariant total == placements_error(lots, tiles, pixels, min(first, tiles.size))

    records = lots.fetch(tiles.chunk_up_to(number, batch_size))
    wanted[..records.size].copy_from(pixels.chunk_up_to(number, batch_size))
    wanted_colors = color.convert_all(wanted, records.size)
    for i, record in records { measured[i] = record.color() }
    prove every i in 0..records.size {
      measured[i] == lots.color_of(tiles[number * batch_size + i])
    }

    colors = color.convert_all(measured, records.size)
    for i in 0..records.size {
      invariant total == placements_error(lots, tiles, pixels, number * batch_size + i)

      total += measure_colors(Color { bits: colors[i] }, Color { bits: wanted_colors[i] })
    }
  }

  total
}

const pages_per_task = 256

pub fn measure_pins(pixels: [Rgb], lots: Stock, fixed: Pins) -> Int {
  claim result == pins_error(pixels, lots, fixed, 0, fixed.position_count)

  pages = fixed.pinned.size
  errors = parallel.filled_by(pages.ceil_div(pages_per_task), task => {
    measure_pins_in(
      pixels,
      lots,
      fixed,
      task * pages_per_task,
      min((task + 1) * pages_per_task, pages),
    )
  })

  var total = 0
  for task, error in errors {
    invariant total
      == pins_error(pixels, lots, fixed, 0, min(task * pages_per_task, pages) * page_size)

    total += error
  }

  proof no_pins_no_error(pixels, lots, fixed, 0, fixed.position_count, pages * page_size)
  total
}

// `from..to` are pages.
fn measure_pins_in(pixels: [Rgb], lots: Stock, fixed: Pins, from: Size, to: Size) -> Int {
  claim result == pins_error(pixels, lots, fixed, from * page_size, to * page_size)

  var wanted = List<Rgb>(), pinned_lots = List<u32>()
  spec var done = from * page_size
  for position in fixed.in_pages(from, to) {
    invariant done == _rest.reached
      and from * page_size <= done <= to * page_size
      and wanted.size == pinned_lots.size
    invariant placements_error(lots, pinned_lots, wanted, wanted.size)
      == pins_error(pixels, lots, fixed, from * page_size, done)

    proof no_pins_no_error(pixels, lots, fixed, from * page_size, done, position)
    proof next_placement_adds_its_error(
      lots,
      pinned_lots,
      wanted,
      fixed.pinned_lot(position),
      pixels,
      position,
    )
    wanted.push(pixels[position])
    pinned_lots.push(fixed.pinned_lot(position))
    spec done = position + 1
  }

  proof no_pins_no_error(pixels, lots, fixed, from * page_size, done, to * page_size)
  measure_placements(lots, pinned_lots, wanted)
}
