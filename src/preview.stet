// Draws the wall in its tiles' measured colors.
import ./color { Rgb }
import ./division { divides }
import ./layout { Layout }
import ./picture { Shape }
import ./png
import ./stock { Stock }
import ./wall { Wall }

// A small wall is enlarged toward this many pixels on its longer side.
const preferred_side = 1600
const longest_cell_side = 24

// In smaller cells, a line of grout would darken the picture more than real grout does.
const shortest_side_with_grout = 8
const grout = color.channels(0x46423e)

// The side of each cell's square, in pixels.
fn cell_side_for(shape: Shape) -> Int {
  (preferred_side / max(shape.width, shape.height)).clamp(1, longest_cell_side)
}

const batch_size = 256

// A line of pixels has this color at `x`.
pub spec fn has_pixel(line: [u8], x: Int, red_green_blue: [u8]) -> Bool {
  0 <= x
    and x * 3 + 3 <= line.size
    and red_green_blue.size == 3
    and line[x * 3] == red_green_blue[0]
    and line[x * 3 + 1] == red_green_blue[1]
    and line[x * 3 + 2] == red_green_blue[2]
}

// Unless this cell is an opening, it has a tile, whose color is at `x`.
spec fn shows_cell(colors: [u8], x: Int, plan: Wall, lots: Stock, cell: Int) -> Bool {
  if plan.layout.has_opening_at(cell) { return true }
  lot = plan.tiles.get(plan.layout.position_of(cell)) else return false
  has_pixel(colors, x, color.channels(lots.color_of(lot)))
}

// Returns the measured colors of some rows of the wall, with three bytes for each cell.
pub fn colors_of_rows(plan: Wall, lots: Stock, first_row: Size, rows: Size) -> List<u8> {
  spec start = first_row * plan.layout.shape.width
  claim result.size == rows * plan.layout.shape.width * 3
  claim every x in 0..rows * plan.layout.shape.width {
    shows_cell(result, x, plan, lots, start + x)
  }

  layout = plan.layout
  (first, cells) = (first_row * layout.shape.width, rows * layout.shape.width)
  packed = colors_of(
    plan.tiles[layout.positions_before(first)..layout.positions_before(first + cells)],
    lots,
  )
  if not layout.has_openings() { return packed }
  var colors = List.filled(cells * 3, u8(0)), next: Size = 0
  for x in 0..cells {
    invariant colors.size == cells * 3
      and next == layout.position_of(first + x) - layout.position_of(first)

    if layout.is_opening(first + x) { continue }
    colors[x * 3..x * 3 + 3].copy_from(packed[next * 3..next * 3 + 3])
    next += 1
  }

  colors
}

fn colors_of(tiles: [u32], lots: Stock) -> List<u8> {
  claim result.size == tiles.size * 3
  claim every x, lot in tiles { has_pixel(result, x, color.channels(lots.color_of(lot))) }

  // Each color is stored as four bytes, and the next overwrites the last of them.
  var colors = List.filled(tiles.size * 3 + 1, u8(0))
  for number in 0..tiles.size.ceil_div(batch_size) {
    invariant every x in 0..min(number * batch_size, tiles.size) {
      has_pixel(colors, x, color.channels(lots.color_of(tiles[x])))
    }

    for i, record in lots.fetch(tiles.chunk_up_to(number, batch_size)) {
      invariant every x in 0..number * batch_size + i {
        has_pixel(colors, x, color.channels(lots.color_of(tiles[x])))
      }

      store_color(edit colors, number * batch_size + i, record.color())
    }
  }

  colors.truncate(tiles.size * 3)
  colors
}

inline fn store_color(edit colors: [u8], x: Size, measured: Rgb) {
  claim has_pixel(colors, x, color.channels(measured))
  claim every at in 0..x * 3 { colors[at] == (old colors)[at] }

  colors.store_be32(x * 3, measured << 8)
}

// Passes `add` a PNG file in pieces. `next_row` fills in the colors of each of the wall's rows.
pub fn write<E>(layout: Layout, next_row: fn(edit [u8]) fails E, add: fn([u8]) fails E) {
  cell_side = cell_side_for(layout.shape)
  if cell_side == 1 and not layout.has_openings() {
    return png.write(layout.shape, :rgb, (_, edit line) => next_row(edit line), add)
  }

  shape = Shape { width: layout.shape.width * cell_side, height: layout.shape.height * cell_side }
  var colors = List.filled(layout.shape.width * 3, u8(0))
  var opaque_line = List.filled(shape.width * 3, u8(0))
  png.write(
    shape,
    if layout.has_openings() { :rgb_alpha } else { :rgb },
    (y, edit line) => {
      if y % cell_side == 0 { next_row(edit colors) }
      if not layout.has_openings() { return paint_line(colors, cell_side, y, edit line) }
      paint_line(colors, cell_side, y, edit opaque_line)
      cut_openings(opaque_line, layout, cell_side, y, edit line)
    },
    add,
  )
}

// Any grout runs along the right and the bottom of each cell. `offset` is within the cell.
spec fn is_grout(cell_side: Int, offset: Int) -> Bool {
  cell_side >= shortest_side_with_grout and offset == cell_side - 1
}

spec fn is_painted(line: [u8], colors: [u8], cell_side: Int, y: Int, x: Int) -> Bool {
  require cell_side > 0

  if is_grout(cell_side, x % cell_side) or is_grout(cell_side, y % cell_side) {
    return has_pixel(line, x, grout)
  }

  0 <= x / cell_side < colors.size / 3
    and has_pixel(line, x, colors[x / cell_side * 3..x / cell_side * 3 + 3])
}

fn paint_line(colors: [u8], cell_side: Int, y: Size, edit line: [u8]) {
  require cell_side > 0

  // Each pixel is grout, or else has the color of the tile whose cell it's in.
  claim every x in 0..colors.size / 3 * cell_side { is_painted(line, colors, cell_side, y, x) }

  face = if cell_side >= shortest_side_with_grout { cell_side - 1 } else { cell_side }
  is_below_face = y % cell_side >= face
  for column in 0..colors.size / 3 {
    tile = colors[column * 3..column * 3 + 3]
    for offset in 0..cell_side {
      invariant every x in 0..column * cell_side + offset {
        is_painted(line, colors, cell_side, y, x)
      }

      at = (column * cell_side + offset) * 3
      line[at..at + 3].copy_from(if is_below_face or offset >= face { grout[..] } else { tile })
    }
  }
}

spec fn is_cut(line: [u8], painted: [u8], layout: Layout, cell_side: Int, y: Int, x: Int) -> Bool {
  require cell_side > 0

  0 <= x
    and x * 4 + 4 <= line.size
    and if layout.has_opening_at(y / cell_side * layout.shape.width + x / cell_side) {
      line[x * 4 + 3] == 0
    } else {
      line[x * 4 + 3] == 255 and has_pixel(painted, x, line[x * 4..x * 4 + 3])
    }
}

// Copies a painted line into one that has a fourth byte, the alpha, for each pixel.
fn cut_openings(painted: [u8], layout: Layout, cell_side: Int, y: Size, edit line: [u8]) {
  require cell_side > 0

  // An opening's whole cell is transparent, and every other pixel is opaque and as it was painted.
  claim every x in 0..layout.shape.width * cell_side {
    is_cut(line, painted, layout, cell_side, y, x)
  }

  first = y / cell_side * layout.shape.width
  for x in 0..layout.shape.width * cell_side {
    pixel: [u8; 4] = if layout.is_opening(first + x / cell_side) {
      [0, 0, 0, 0]
    } else {
      [painted[x * 3], painted[x * 3 + 1], painted[x * 3 + 2], 255]
    }

    line[x * 4..x * 4 + 4].copy_from(pixel)
  }
}
