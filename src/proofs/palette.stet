// How the size of a table of counts compares with the number of colors.
part of palette

proof fn has_no_more_colors(counts: Map<Color, Int>, swatches: [Swatch]) {
  require every shade: Color {
    if counts.has(shade) { count_in(swatches, shade) > 0 }
  }

  claim counts.size <= colors_in(swatches).size

  pigeonhole(counts.keys(), shade => shade, colors_in(swatches))
}

proof fn has_as_many_colors(counts: Map<Color, Int>, swatches: [Swatch]) {
  require are_counts_of(counts, swatches)
  claim counts.size == colors_in(swatches).size

  has_no_more_colors(counts, swatches)
  pigeonhole(colors_in(swatches), shade => shade, counts.keys())
}

proof fn part_has_no_more_colors(swatches: [Swatch], from: Int, to: Int) {
  require 0 <= from <= to <= swatches.size
  claim colors_in(swatches[from..to]).size <= colors_in(swatches).size

  pigeonhole(colors_in(swatches[from..to]), shade => shade, colors_in(swatches))
}
