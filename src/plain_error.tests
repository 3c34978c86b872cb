// The color error, worked out from sRGB colors a position at a time.
import ./color { Rgb }
import ./plain_color

pub fn between(measured: Rgb, wanted: Rgb) -> Int {
  (tile, position) = (plain_color.of_rgb(measured), plain_color.of_rgb(wanted))
  gaps = [tile.lightness() - position.lightness(), tile.a() - position.a(), tile.b() - position.b()]
  gaps.sum(gap => Int(gap * gap))
}

// For each position, `measured` has its tile's color and `wanted` has the picture's.
pub fn of_wall(measured: [Rgb], wanted: [Rgb]) -> Int {
  require measured.size == wanted.size

  List.filled_by(wanted.size, at => between(measured[at], wanted[at])).sum()
}
