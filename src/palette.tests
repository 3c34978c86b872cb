import ./samples

test "it counts each color, unless there are too many" (seed: u16, count: u8, most: u8) {
  swatches = samples.swatches(seed, count, each(3, 300))
  colors = Set.of(swatches.map(swatch => swatch.color())).keys()
  found = Palette.of(swatches, most)
  expect (found is none) == (colors.size > most)
  if found is some(counted) {
    expect counted.counts.keys() == colors
    expect counted.counts.values() == colors.map(x => swatches.count(swatch => swatch.color() == x))
  }
}

test "the chunks' colors are counted together" {
  swatches = List.filled_by(2 * chunk_size + 1, at => Color(i32(at / 40_000), 0, 0).with_id(0))
  expect Palette.of(swatches, 3) is none
  expect Palette.of(swatches, 4)?.counts.values() == [40_000, 40_000, 40_000, 11_073]
}
