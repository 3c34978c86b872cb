// The different colors among some tiles or positions, if there are only a few.
part proofs/palette

import parallel
import ./color { Color, Swatch }

// A core counts this many swatches at a time.
pub const chunk_size = 1 << 16

// How many swatches have each color. The colors are numbered in the order that they first appear.
pub data Palette { counts: Map<Color, Int> }

// Each of their colors, once.
pub spec fn colors_in(swatches: [Swatch]) -> [Color] {
  claim result.all_distinct(shade => shade)
  claim every shade: Color { result.has(shade) == (count_in(swatches, shade) > 0) }

  last = swatches.last() else return []
  earlier = colors_in(swatches[..swatches.size - 1])
  if earlier.has(last.color()) { earlier } else { earlier + [last.color()] }
}

pub spec fn count_in(swatches: [Swatch], shade: Color) -> Int {
  swatches.count(swatch => swatch.color() == shade)
}

// It has just their colors, with the right count for each.
pub spec fn are_counts_of(counts: Map<Color, Int>, swatches: [Swatch]) -> Bool {
  every shade: Color {
    counts.has(shade) == (count_in(swatches, shade) > 0)
      and (counts.get(shade) else 0) == count_in(swatches, shade)
  }
}

pub fn Palette.of(swatches: [Swatch], most: Size) -> Palette? {
  claim (result is none) == (colors_in(swatches).size > most)
  claim if result is some(found) { are_counts_of(found.counts, swatches) }

  parts = parallel.filled_by(swatches.size.ceil_div(chunk_size), chunk => {
    count_colors(swatches.chunk_up_to(chunk, chunk_size), most)
  })

  var counts = Map<Color, Int>()
  for chunk, part in parts {
    spec start = min(chunk * chunk_size, swatches.size)

    invariant are_counts_of(counts, swatches[..start]) and counts.size <= most

    spec end = min(start + chunk_size, swatches.size)
    proof part_has_no_more_colors(swatches, start, end)
    add_counts(edit counts, try part)
    proof has_no_more_colors(counts, swatches)
    if counts.size > most { return none }
  }

  proof has_as_many_colors(counts, swatches)
  Palette { counts }
}

fn count_colors(swatches: [Swatch], most: Size) -> Map<Color, Int>? {
  claim if result is some(counts) {
    are_counts_of(counts, swatches)
  } else {
    colors_in(swatches).size > most
  }

  var counts = Map<Color, Int>()
  for at, swatch in swatches {
    invariant are_counts_of(counts, swatches[..at])

    counts.increment(swatch.color())
    proof has_no_more_colors(counts, swatches)
    if counts.size > most { return none }
  }

  counts
}

fn add_counts(edit counts: Map<Color, Int>, more: Map<Color, Int>) {
  claim every shade: Color {
    counts.has(shade) == ((old counts).has(shade) or more.has(shade))
      and (counts.get(shade) else 0) == ((old counts).get(shade) else 0) + (more.get(shade) else 0)
  }

  for shade, count in more { counts.get_or_insert(shade, 0) += count }
}
