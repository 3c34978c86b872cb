// Inputs that several modules' tests share.
import random
import ./color { Color, Swatch }

// Returns swatches whose ids count from 0, in colors drawn from a random palette of this size.
pub fn swatches(seed: Int, count: Size, palette_size: Size) -> List<Swatch> {
  var rng = random.new(seed)
  palette = List.filled_by(palette_size, _ => Color.of_rgb(u32(rng.below(1 << 24))))
  List.filled_by(count, i => Swatch { color: palette[rng.below(palette_size)], id: u32(i) })
}

pub fn by_id(items: [Swatch]) -> List<Swatch> { items.sorted_by(item => item.id) }
