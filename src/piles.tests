import random
import ./samples

test "each pile gets its share of each kind, and no swatch is lost" (seed: u16, count: u8) {
  var rng = random.new(seed)
  (kinds, pile_count) = (1 + rng.below(5), 1 + rng.below(9))
  original = samples.swatches(seed, count, 9)
  var shares = List.filled(kinds, List<Size>.filled(pile_count, 0))
  for swatch in original { shares[swatch.id() % kinds][rng.below(pile_count)] += 1 }
  piles = Piles(List.filled_by(pile_count, pile => shares.sum(row => row[pile])))
  var dealt = copy original
  rng.shuffle(edit dealt)
  piles.deal(edit dealt, shares, swatch => swatch.id() % kinds)
  expect samples.by_id(dealt) == original
  for pile in 0..pile_count {
    part = dealt[piles.bounds[pile]..piles.bounds[pile + 1]]
    for kind, row in shares {
      expect part.count(swatch => swatch.id() % kinds == kind) == row[pile]
    }
  }
}
