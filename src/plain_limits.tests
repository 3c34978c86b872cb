// Which walls have to get the least possible error, worked out plainly from the rule's words.
import ./color { Color, Rgb }
import ./pins { Pins }
import ./plain_color
import ./stock { Stock }

// The colors of the tiles and the positions that aren't pinned.
pub data Free { tiles: List<Color>, positions: List<Color> }

pub fn Free.new(lots: Stock, pixels: [Rgb], fixed: Pins) -> Free {
  var left = List.filled_by(lots.lot_count, lot => Int(lots.count(u32(lot))))
  var free = Free { tiles: [], positions: [] }
  for position, pixel in pixels {
    match fixed.lot_at(position) {
      some(lot) => left[lot] -= 1
      none => free.positions.push(plain_color.of_rgb(pixel))
    }
  }

  for lot, count in left {
    free.tiles.grow_by(count, plain_color.of_rgb(lots.record(u32(lot)).color()))
  }

  free
}

pub fn Free.is_within_limits(self) -> Bool {
  glazes = Set.of(@tiles).keys()
  if glazes.size > 64 { return false }
  if Set.of(@positions).size <= 256 { return true }
  var nearest = List<Color>()
  for position in @positions {
    least = glazes.map(glaze => color.error_between(glaze, position)).min()
    [only] = glazes.filter(glaze => color.error_between(glaze, position) == least) else return false
    nearest.push(only)
  }

  nearest.sorted_by(each => each.bits) == @tiles.sorted_by(each => each.bits)
}
