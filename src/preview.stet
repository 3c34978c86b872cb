// Draws the wall in its tiles' measured colors.
import ./color
import ./picture { Shape }
import ./png
import ./stock { Stock }
import ./wall { Wall }

// A small wall is enlarged toward this many pixels on its longer side.
const preferred_side = 1600
const largest_cell = 24

// In smaller cells, a line of grout would darken the picture more than real grout does.
const smallest_cell_with_grout = 8
const grout: color.Rgb = 0x46423e

// The side of a tile's square, in pixels.
fn cell_size(shape: Shape) -> Int {
  (preferred_side / max(shape.width, shape.height)).clamp(1, largest_cell)
}

// Passes `add` a PNG file in pieces.
pub fn write<E>(plan: Wall, lots: Stock, add: fn([u8]) fails E) {
  cell = cell_size(plan.shape)
  shape = Shape { width: plan.shape.width * cell, height: plan.shape.height * cell }
  png.write(shape, (y, edit line) => paint_line(plan, lots, cell, y, edit line), add)
}

// Any grout runs along the right and the bottom of each cell.
fn paint_line(plan: Wall, lots: Stock, cell: Int, y: Size, edit line: [u8]) {
  face = if cell >= smallest_cell_with_grout { cell - 1 } else { cell }
  (row, is_grout) = (y / cell, y % cell >= face)
  for column in 0..plan.shape.width {
    tile = lots.record(plan.row(row)[column]).color()
    for x in 0..cell {
      at = (column * cell + x) * 3
      line[at..at + 3].copy_from(color.channels(if is_grout or x >= face { grout } else { tile }))
    }
  }
}
