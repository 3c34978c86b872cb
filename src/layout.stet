// Which cells of the wall's grid are positions, and which are openings.
//
// Cells are numbered row by row from the top left, over the whole rectangle. Positions are numbered
// in the same order, but skip the openings. Tiles and pins are kept by position, so an opening has
// no place for one.
import ./bit_list { count_before }
import ./color { Rgb }
import ./picture { Picture, Shape }
import ./problem { refuse }

pub type Layout {
  pub readonly shape: Shape,
  pub readonly position_count: Size,
  openings: List<u64> = [],     // a bit for each cell, or empty if there's no opening
  before_word: List<u32> = [],  // how many openings come before each word
}
  claim @openings.is_empty() or @openings.size == @shape.area() / 64 + 1
  claim bit_list.are_running_counts(@before_word, @openings)
  claim 1 <= @position_count == @position_of(@shape.area())

pub spec fn Layout.has_opening_at(self, cell: Int) -> Bool { bit_list.has(@openings, cell) }

// How many positions come before a cell. If it's a position itself, that's its number.
pub spec fn Layout.position_of(self, cell: Int) -> Int { cell - count_before(@openings, cell) }

// The cells that aren't openings get the positions' numbers in order, with none left out.
pub proof fn positions_are_in_order(layout: Layout, cell: Int, end: Int) {
  require 0 <= cell <= end
  decreases end
  claim 0 <= layout.position_of(cell) <= layout.position_of(end)
  claim layout.position_of(end + 1) == layout.position_of(end) + Int(not layout.has_opening_at(end))
  claim cell == end
    or layout.has_opening_at(cell)
    or layout.position_of(cell) < layout.position_of(end)

  if cell < end { positions_are_in_order(layout, cell, end - 1) }
}

// A wall with no openings.
pub fn Layout.full(shape: Shape) -> Layout {
  claim result.shape == shape and result.position_count == shape.area()
  claim every cell in 0..shape.area() { not result.has_opening_at(cell) }

  Layout { shape, position_count: shape.area() }
}

const white: Rgb = 0xffffff
const black: Rgb = 0x000000

pub fn Layout.of_drawing(drawing: Picture) -> Layout {
  // A drawing is refused exactly when it has another color, or no position.
  claim succeeds
    == (drawing.pixels.has(white) and every pixel in drawing.pixels { pixel is 0xffffff | 0 })
  claim if succeeds {
    result.shape == drawing.shape
      and every cell, pixel in drawing.pixels { result.has_opening_at(cell) == (pixel == 0) }
  }

  shape = drawing.shape

  // The end of the last row is in a word too, so that the positions before it can be counted.
  var openings = List.filled(shape.area() / 64 + 1, u64(0)), position_count: Size = 0
  for cell, pixel in drawing.pixels {
    invariant every other in 0..openings.size * 64 {
      bit_list.has(openings, other) == (other < cell and drawing.pixels[other] == black)
    }

    invariant every other in 0..cell { drawing.pixels[other] is 0xffffff | 0 }
    invariant position_count == cell - count_before(openings, cell)
    invariant (position_count > 0) == any other in 0..cell { drawing.pixels[other] == white }

    if pixel == white {
      position_count += 1
    } else if pixel == black {
      bit_list.set(edit openings, cell)
    } else {
      refuse(
        "row {cell / shape.width + 1}, column {cell % shape.width + 1} isn't opaque white "
          + "(#ffffff) for a position, or opaque black (#000000) for an opening"
      )
    }
  }

  if position_count == 0 { refuse("it has no position, since no cell is white") }
  proof bit_list.count_is_zero(openings, shape.area())
  if position_count == shape.area() { return Layout.full(shape) }
  before_word = bit_list.running_counts(openings)
  Layout { shape, position_count, openings, before_word }
}

pub inline fn Layout.has_openings(self) -> Bool { not @openings.is_empty() }

pub inline fn Layout.is_opening(self, cell: Size) -> Bool {
  claim result == @has_opening_at(cell)

  @has_openings() and bit_list.is_set(@openings, cell)
}

// The cell may be one past the last.
pub inline fn Layout.positions_before(self, cell: Size) -> Size {
  claim result == @position_of(cell)

  if @has_openings() { cell - bit_list.rank(@openings, @before_word, cell) } else { cell }
}

// How many successive cells from `first` on are positions, up to `most`.
pub inline fn Layout.run_from(self, first: Size, most: Size) -> Size {
  claim result <= most and every cell in first..first + result { not @has_opening_at(cell) }
  claim result == most or @has_opening_at(first + result)

  if not @has_openings() { return most }
  for count in 0..most {
    if @is_opening(first + count) { return count }
  }

  most
}

// The picture's colors at the positions among the cells before `end`, in order.
pub spec fn Layout.colors_before(self, pixels: [Rgb], end: Int) -> [Rgb] {
  range_list(0, end).filter(cell => not @has_opening_at(cell)).map(cell => pixels.get(cell) else 0)
}

// Each position has the color of its own cell, so that no other cell's matters.
pub proof fn colors_are_their_cells(layout: Layout, pixels: [Rgb], cell: Int, end: Int) {
  require 0 <= cell < end <= pixels.size, not layout.has_opening_at(cell)
  decreases end
  claim layout.colors_before(pixels, end).size == layout.position_of(end)
  claim layout.colors_before(pixels, end).get(layout.position_of(cell)) == pixels[cell]

  prove layout.colors_before(pixels, cell).size == layout.position_of(cell)
  prove layout.colors_before(pixels, end)
    == layout.colors_before(pixels, end - 1)
      + if layout.has_opening_at(end - 1) { [] } else { [pixels[end - 1]] }

  if cell < end - 1 { colors_are_their_cells(layout, pixels, cell, end - 1) }
}

// Returns a color for each position, and drops those under openings.
pub fn Layout.wanted_colors(self, take target: Picture) -> List<Rgb> {
  require target.shape == @shape
  claim result.size == @position_count
  claim result == @colors_before(old target.pixels, @shape.area())

  if not @has_openings() { return target.pixels }
  var wanted = List<Rgb>()
  wanted.reserve_exact(@position_count)
  for cell, pixel in target.pixels {
    invariant wanted.size == @position_of(cell) and wanted == @colors_before(target.pixels, cell)

    if not @is_opening(cell) { wanted.push(pixel) }
  }

  wanted
}
