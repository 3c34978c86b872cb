// Inputs that several modules' tests share.
import random
import ./color { Color, Rgb, Swatch }
import ./layout { Layout }
import ./picture { Picture, Shape }
import ./pins { Pins }
import ./plain_color
import ./stock { Stock }

// Returns swatches whose ids count from 0, in colors drawn from a random palette of this size.
pub fn swatches(seed: Int, count: Size, palette_size: Size) -> List<Swatch> {
  var rng = random.new(seed)
  palette = List.filled_by(palette_size, _ => plain_color.of_rgb(u32(rng.below(1 << 24))))
  List.filled_by(count, i => palette[rng.below(palette_size)].with_id(u32(i)))
}

pub fn by_id(items: [Swatch]) -> List<Swatch> { items.sorted_by(item => item.id()) }

// Returns a stock with these colors and counts, whose lots are named t0, t1 and so on.
pub fn stock_of(lots: [(Rgb, u32)]) -> Stock {
  var result = Stock()
  for i, (measured, count) in lots { result.add("t{i}", measured, count) }
  result
}

// Draws this many pins for a wall that the stock matches, and leaves out any that are refused.
pub fn random_pins(lots: Stock, tries: Int, edit rng: random.Rng) -> Pins {
  var fixed = Pins(lots, lots.tile_count)
  for _ in 0..tries {
    (position, lot) = (rng.below(lots.tile_count), rng.below(lots.lot_count))
    fixed.add(lots, u32(position), u32(lot)) catch _ { continue }
  }

  fixed
}

// A small wall has few colors, so it's matched exactly. This tries the given width and height, and
// then a wall with enough positions for `noise` to put it beyond the limits, so that it's split and
// refined. That takes more cells if many may be openings.
pub fn each_size(width: Int, height: Int, has_openings: Bool = false) -> (Int, Int) {
  margin = each(0, if has_openings { 40 } else { 21 })
  (width + margin, height + margin)
}

// Returns a picture that's this wide, from its pixels row by row.
pub fn picture_of(width: Int, pixels: [Rgb]) -> Picture {
  Picture { shape: Shape { width, height: pixels.size / width }, pixels }
}

pub fn grays(width: Int, levels: [u8]) -> Picture {
  picture_of(width, levels.map(level => color.rgb(level, level, level)))
}

pub fn noise(seed: Int, width: Int, height: Int) -> Picture {
  var rng = random.new(seed)
  pixels = List<Rgb>.filled_by(width * height, _ => u32(rng.below(1 << 24)))
  Picture { shape: Shape { width, height }, pixels }
}

// Fills the first six columns with noise. In a hundred rows, that's well over 256 colors.
pub fn add_noisy_edge(edit target: Picture) {
  for at, speck in noise(1, 6, target.shape.height).pixels {
    target.pixels[at / 6 * target.shape.width + at % 6] = speck
  }
}

// Returns a drawing from rows such as ".#.", where # is an opening and a dot is a position.
pub fn drawing_of(rows: [Str]) -> Picture {
  cells = rows.join("")
  picture_of(
    rows[0].size,
    cells.bytes.map(cell => Rgb(if cell == '#' { 0x000000 } else { 0xffffff })),
  )
}

// Returns a drawing with at least one position. It has no openings, a few, many or nearly all.
pub fn drawing(seed: Int, width: Int, height: Int) -> Picture {
  var rng = random.new(seed)
  percent_open = [0, 5, 30, 50, 70, 95][rng.below(6)]
  var pixels = List<Rgb>.filled_by(width * height, _ => {
    if rng.below(100) < percent_open { 0x000000 } else { 0xffffff }
  })

  pixels[rng.below(width * height)] = 0xffffff
  Picture { shape: Shape { width, height }, pixels }
}

pub fn full_wall(width: Int, height: Int) -> Layout { Layout.full(Shape { width, height }) }

// Returns tiles from this many lots, so that some are identical. Their colors are within `spread`
// levels of each other, and 1024 reaches every corner of the color space.
pub fn lots_of_tiles(seed: Int, count: Size, lots: Size, spread: Int) -> List<Swatch> {
  var rng = random.new(seed)
  kinds = List.filled_by(lots, lot => {
    levels = List.filled_by(
      3,
      _ => i32([0, spread - 1, rng.below(spread), rng.below(spread)][rng.below(4)]),
    )
    Color(levels[0], levels[1], levels[2]).with_id(u32(lot))
  })

  List.filled_by(count, _ => kinds[rng.below(lots)])
}

// Returns a CSV file with runs of blank rows added above, between and below its lines.
pub fn with_blank_rows(seed: Int, file: Str) -> Text {
  lines = file.lines()
  var rng = random.new(seed), text = ""
  cells: List<Text> = ["", " ", "\"\"", "\" \t\"", "\t\u{c}", " ".repeat(70)]
  for at in 0..=lines.size {
    for _ in 0..[0, 1, 2, 9][rng.below(4)] {
      kinds = 1 + rng.below(cells.size)
      text.add(List.filled_by(1 + rng.below(5), _ => cells[rng.below(kinds)]).join(","))
      text.add(["\n", "\r\n"][rng.below(2)])
    }

    if lines.get(at) is some(line) { text.add("{line}\n") }
  }

  text
}
