// Which walls have to get the least possible error, and what that is, worked out plainly.
import graph
import ./color { Color, Rgb }
import ./color_error
import ./pins { Pins }
import ./plain_color
import ./stock { Stock }

// The colors of the tiles and the positions that aren't pinned.
pub data Free { tiles: List<Color>, positions: List<Color> }

pub fn Free.new(lots: Stock, pixels: [Rgb], fixed: Pins) -> Free {
  var left = List.filled_by(lots.lot_count, lot => Int(lots.count(u32(lot))))
  var free = Free { tiles: [], positions: [] }
  for position, pixel in pixels {
    match fixed.lot_at(position) {
      some(lot) => left[lot] -= 1
      none => free.positions.push(plain_color.of_rgb(pixel))
    }
  }

  for lot, count in left {
    free.tiles.grow_by(count, plain_color.of_rgb(lots.record(u32(lot)).color()))
  }

  free
}

pub fn Free.is_within_limits(self) -> Bool {
  glazes = Set.of(@tiles).keys()
  if glazes.size > 64 { return false }
  if Set.of(@positions).size <= 256 { return true }
  var nearest = List<Color>()
  for position in @positions {
    least = glazes.map(glaze => color_error.measure_colors(glaze, position)).min()
    [only] =
      glazes.filter(glaze => color_error.measure_colors(glaze, position) == least) else return false
    nearest.push(only)
  }

  nearest.sorted_by(each => each.bits) == @tiles.sorted_by(each => each.bits)
}

// It takes each tile and each position by itself, which the program never does.
pub fn Free.least_error(self) -> Int {
  size = @tiles.size
  costs = @tiles.flat_map(tile => @positions.map(x => u32(color_error.measure_colors(tile, x))))
  chosen = graph.min_cost_assignment(size, size, costs)
  List
    .filled_by(size, tile => {
      Int(costs[tile * size + (chosen[tile] else panic("there are as many positions as tiles"))])
    })
    .sum()
}
