// Inputs that several modules' tests share.
import random
import ./color { Color, Rgb, Swatch }
import ./picture { Picture, Shape }
import ./stock { Stock }

// Returns swatches whose ids count from 0, in colors drawn from a random palette of this size.
pub fn swatches(seed: Int, count: Size, palette_size: Size) -> List<Swatch> {
  var rng = random.new(seed)
  palette = List.filled_by(palette_size, _ => Color.of_rgb(u32(rng.below(1 << 24))))
  List.filled_by(count, i => Swatch(palette[rng.below(palette_size)], u32(i)))
}

pub fn by_id(items: [Swatch]) -> List<Swatch> { items.sorted_by(item => item.id()) }

// Returns a stock with these colors and counts, whose lots are named t0, t1 and so on.
pub fn stock_of(lots: [(Rgb, u32)]) -> Stock {
  var result = Stock()
  for i, (measured, count) in lots { result.add("t{i}", measured, count) }
  result
}

pub fn noise(seed: Int, width: Int, height: Int) -> Picture {
  var rng = random.new(seed)
  pixels = List<Rgb>.filled_by(width * height, _ => u32(rng.below(1 << 24)))
  Picture { shape: Shape { width, height }, pixels }
}
