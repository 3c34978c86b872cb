// The different colors among some tiles or positions, if there are only a few.
import parallel
import ./color { Color, Swatch }

// A core counts this many swatches at a time.
pub const chunk_size = 1 << 16

// How many swatches have each color. The colors are numbered in the order that they first appear.
pub data Palette { counts: Map<Color, Int> }

// Returns none if there are more than `most` colors.
pub fn Palette.of(swatches: [Swatch], most: Size) -> Palette? {
  parts = parallel.filled_by(swatches.size.ceil_div(chunk_size), chunk => {
    count_colors(swatches.chunk_up_to(chunk, chunk_size), most)
  })

  var counts = Map<Color, Int>()
  for part in parts {
    for shade, count in try part { counts.get_or_insert(shade, 0) += count }
    if counts.size > most { return none }
  }

  Palette { counts }
}

fn count_colors(swatches: [Swatch], most: Size) -> Map<Color, Int>? {
  var counts = Map<Color, Int>()
  for swatch in swatches {
    counts.increment(swatch.color())
    if counts.size > most { return none }
  }

  counts
}

pub inline fn Palette.number_of(self, swatch: Swatch) -> Size {
  @counts.position(swatch.color()) else panic("a palette has all of its swatches' colors")
}
