import random
import ./samples

// It has these colors, with counts that add up to `total`.
fn palette_of(colors: [Color], total: Int, edit rng: random.Rng) -> Palette {
  cuts = ([0, total] + List.filled_by(colors.size - 1, _ => rng.below(total))).sorted()
  var counts = Map<Color, Int>()
  for i, shade in colors { counts.get_or_insert(shade, 0) += cuts[i + 1] - cuts[i] }
  Palette { counts }
}

test "the most colors and tiles are all shared out, and pass the check" {
  var rng = random.new(1)
  spread = each(5, 30, 1024)
  colors = samples.lots_of_tiles(2, 64 + 256, 100_000, spread).map(tile => tile.color())
  grays = List.filled_by(64 + 256, i => Color(i32(i * 3), 512, 512))
  chosen = each(colors, grays)
  supply = palette_of(chosen[..64], (1 << 31) - 1, edit rng)
  demand = palette_of(chosen[64..], (1 << 31) - 1, edit rng)
  shares = Sharing.cheapest(supply, demand).shares
  expect shares.map(row => row.sum()) == demand.counts.values()
  expect List.filled_by(supply.counts.size, glaze => shares.sum(row => row[glaze]))
    == supply.counts.values()
}

test "the check refuses shares that aren't the cheapest" {
  grays = [Color(0, 512, 512), Color(1000, 512, 512)]
  stray = each(0, 1)
  shares: List<List<Size>> = [[9, stray], [stray, 9]]
  found = Sharing { prices: find_prices(grays, grays, shares), shares }
  expect found.has_best_buys(grays, grays) == (stray == 0)
}
