// Draws the wall in its tiles' measured colors.
import ./color
import ./picture { Shape }
import ./png
import ./stock { Stock }
import ./wall { Wall }

// A small wall is enlarged toward this many pixels on its longer side.
const preferred_side = 1600
const largest_cell = 24

// In smaller cells, a line of grout would darken the picture more than real grout does.
const smallest_cell_with_grout = 8
const grout = color.channels(0x46423e)

// The side of a tile's square, in pixels.
fn cell_size(shape: Shape) -> Int {
  (preferred_side / max(shape.width, shape.height)).clamp(1, largest_cell)
}

const batch_size = 256

// Returns the measured colors of some rows of the wall, with three bytes for each tile.
pub fn colors_of_rows(plan: Wall, lots: Stock, first_row: Size, rows: Size) -> List<u8> {
  tiles = plan.tiles[first_row * plan.shape.width..(first_row + rows) * plan.shape.width]

  // Each color is stored as four bytes, and the next overwrites the last of them.
  var colors = List.filled(tiles.size * 3 + 1, u8(0)), at: Size = 0
  for batch in tiles.chunks(batch_size) {
    for record in lots.fetch(batch) {
      colors.store_be32(at, record.color() << 8)
      at += 3
    }
  }

  colors.truncate(at)
  colors
}

// Passes `add` a PNG file in pieces. `next_row` fills in the colors of each of the wall's rows.
pub fn write<E>(wall_shape: Shape, next_row: fn(edit [u8]) fails E, add: fn([u8]) fails E) {
  cell = cell_size(wall_shape)
  if cell == 1 {
    return png.write(wall_shape, (_, edit line) => next_row(edit line), add)
  }

  var colors = List.filled(wall_shape.width * 3, u8(0))
  png.write(
    Shape { width: wall_shape.width * cell, height: wall_shape.height * cell },
    (y, edit line) => {
      if y % cell == 0 { next_row(edit colors) }
      paint_line(colors, cell, y, edit line)
    },
    add,
  )
}

// Any grout runs along the right and the bottom of each cell.
fn paint_line(colors: [u8], cell: Int, y: Size, edit line: [u8]) {
  face = if cell >= smallest_cell_with_grout { cell - 1 } else { cell }
  is_grout = y % cell >= face
  for column, tile in colors.chunks(3).list() {
    for x in 0..cell {
      at = (column * cell + x) * 3
      line[at..at + 3].copy_from(if is_grout or x >= face { grout[..] } else { tile })
    }
  }
}
