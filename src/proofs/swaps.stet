// Why a bundle's terms give the true change in the wall's error.
part of swaps

spec fn Scene.is_valid(self) -> Bool { @tiles.size == @positions.size }

spec fn Scene.position(self, number: Number, lane: Int) -> Swatch {
  opaque

  @positions.get(@index(number, lane)) else Swatch(0)
}

spec data Levels { lightness: Int, a: Int, b: Int }

spec fn levels_of(swatch: Swatch) -> Levels {
  opaque

  Levels {
    lightness: 8 * swatch.color().lightness(),
    a: 8 * swatch.color().a(),
    b: 8 * swatch.color().b(),
  }
}

spec fn product(x: Levels, y: Levels) -> Int { x.lightness * y.lightness + x.a * y.a + x.b * y.b }

spec fn Terms.tile_levels(self, k: Lane) -> Levels {
  Levels { lightness: @tile[2 * k], a: @tile[2 * k + 1], b: @both_b[2 * k] }
}

spec fn Terms.position_levels(self, k: Lane) -> Levels {
  Levels { lightness: @position[2 * k], a: @position[2 * k + 1], b: @both_b[2 * k + 1] }
}

spec fn Terms.has_colors(self, k: Lane, tile: Swatch, position: Swatch) -> Bool {
  @tile_levels(k) == levels_of(tile) and @position_levels(k) == levels_of(position)
}

spec fn Terms.has_base(self, k: Lane, number: Number) -> Bool {
  @base[k] != absent
    and @base[k] == block_size - 1 - number - product(@tile_levels(k), @position_levels(k))
}

// The first two terms of the gain, times 64.
spec fn Terms.cross(self, other: Terms, k: Lane) -> Int {
  opaque

  claim 0 <= result < 1 << 29

  product(@tile_levels(k), other.position_levels(k))
    + product(@position_levels(k), other.tile_levels(k))
}

spec fn offer_of(other: Terms, own: Terms, number: Number, k: Lane) -> Int {
  other.base[k] + own.cross(other, k) + own.base[k] - (block_size - 1 - number)
}

// The stages that an item goes through as it's loaded.
spec fn Scene.is_fetched(
  self,
  number: Number,
  k: Lane,
  present: u32,
  tiles: Row,
  positions: Row,
) -> Bool {
  has_bit(present, k) == @has(number, k)
    and if @has(number, k) {
      tiles[k] == @tiles[@index(number, k)] and positions[k] == @position(number, k)
    }
}

spec fn Scene.has_colors(self, terms: Terms, tile: Swatch, number: Number, k: Lane) -> Bool {
  (terms.base[k] != absent) == @has(number, k)
    and if @has(number, k) { terms.has_colors(k, tile, @position(number, k)) }
}

spec fn Scene.is_loaded(self, terms: Terms, tile: Swatch, number: Number, k: Lane) -> Bool {
  @has_colors(terms, tile, number, k) and if @has(number, k) { tile == @tiles[@index(number, k)] }
}

spec fn Scene.is_described(self, terms: Terms, tile: Swatch, number: Number, k: Lane) -> Bool {
  @has_colors(terms, tile, number, k) and if @has(number, k) { terms.has_base(k, number) }
}

// The terms are up to date.
spec fn Bundle.describes(self, scene: Scene) -> Bool {
  every number in 0..block_size {
    every k in 0..lanes {
      scene.is_described(@terms[number], @tiles[number][k], number, k)
    }
  }
}

spec fn Scene.saving(self, rows: [Row; block_size], number: Number, other: Number, k: Lane) -> Int {
  color_error.saving(rows[number][k], @position(number, k), rows[other][k], @position(other, k))
}

spec fn Scene.is_best_offer(
  self,
  rows: [Row; block_size],
  number: Number,
  k: Lane,
  offer: i32,
) -> Bool {
  if offer >= block_size {
    partner_of(offer) != number
      and @has(number, k)
      and @has(partner_of(offer), k)
      and @lowers_error(rows, number, partner_of(offer), k)
  } else {
    every other in 0..block_size { not @lowers_error(rows, number, other, k) }
  }
}

proof fn rows_as_fetched(scene: Scene, rows: [Row; block_size]) {
  require every number in 0..block_size {
    every k in 0..lanes {
      if scene.has(number, k) { rows[number][k] == scene.tiles[scene.index(number, k)] }
    }
  }

  claim scene.with_rows(rows) == scene.tiles
}

proof fn tile_after_swapping(
  scene: Scene,
  before: [Row; block_size],
  after: [Row; block_size],
  i: Number,
  j: Number,
  lane: Lane,
  at: Int,
) {
  spec (first, second) = (scene.index(i, lane), scene.index(j, lane))

  require scene.has(i, lane), scene.has(j, lane), at >= 0
  require every k in 0..lanes {
    is_swapped(after, before, i, if k == lane { j } else { i }, k)
  }

  claim scene.tile_at(after, at)
    == scene.tile_at(before, if at == first { second } else if at == second { first } else { at })

  k = scene.blocks.block_of(scene.start + at) - scene.span.first
  if 0 <= k < lanes {
    prove is_swapped(after, before, i, if k == lane { j } else { i }, k)
  }
}

proof fn rows_after_swapping(
  scene: Scene,
  before: [Row; block_size],
  after: [Row; block_size],
  i: Number,
  j: Number,
  lane: Lane,
) {
  require scene.lowers_error(before, i, j, lane), scene.has(i, lane), scene.has(j, lane)
  require every k in 0..lanes {
    is_swapped(after, before, i, if k == lane { j } else { i }, k)
  }

  claim is_improved(scene.with_rows(after), scene.with_rows(before), scene.positions, 1)

  swapped = scene.with_rows(before).swapped(scene.index(i, lane), scene.index(j, lane))
  prove every at in 0..swapped.size { scene.tile_at(after, at) == swapped[at] } by {
    tile_after_swapping(scene, before, after, i, j, lane, at)
  }

  prove scene.with_rows(after) == swapped
  unfold scene.lowers_error(before, i, j, lane)
}

// Whether a swap lowers the wall's error depends on just those two items.
proof fn lowering_is_local(scene: Scene, rows: [Row; block_size], i: Number, j: Number, k: Lane) {
  require scene.is_valid()
  claim scene.lowers_error(rows, i, j, k)
    == (scene.has(i, k) and scene.has(j, k) and scene.saving(rows, i, j, k) > 0)

  if scene.has(i, k) and scene.has(j, k) {
    blocks_are_apart(scene.blocks, scene.span.first + k, i)
    blocks_are_apart(scene.blocks, scene.span.first + k, j)
    color_error.error_after_swapping(
      scene.with_rows(rows),
      scene.positions,
      scene.index(i, k),
      scene.index(j, k),
    )
  }
}

spec fn gain(t: Swatch, p: Swatch, u: Swatch, q: Swatch) -> Int {
  opaque

  (c, d, e, f) = (t.color(), p.color(), u.color(), q.color())
  (c.lightness() - e.lightness()) * (f.lightness() - d.lightness())
    + (c.a() - e.a()) * (f.a() - d.a())
    + (c.b() - e.b()) * (f.b() - d.b())
}

proof fn gain_is_half_the_saving(t: Swatch, p: Swatch, u: Swatch, q: Swatch) {
  claim color_error.saving(t, p, u, q) == 2 * gain(t, p, u, q)
  claim 64 * gain(t, p, u, q)
    == product(levels_of(t), levels_of(q))
      + product(levels_of(p), levels_of(u))
      - product(levels_of(t), levels_of(p))
      - product(levels_of(u), levels_of(q))
  claim if t == u { gain(t, p, u, q) == 0 }
}

proof fn offer_is_right(scene: Scene, bundle: Bundle, number: Number, other: Number, k: Lane) {
  require scene.is_valid(), bundle.describes(scene)

  spec offer = offer_of(bundle.terms[other], bundle.terms[number], number, k)
  claim (offer >= block_size) == scene.lowers_error(bundle.tiles, number, other, k)
  claim if offer >= block_size {
    offer % block_size == block_size - 1 - other
      and other != number
      and scene.has(number, k)
      and scene.has(other, k)
  }

  lowering_is_local(scene, bundle.tiles, number, other, k)
  (own, theirs) = (bundle.terms[number], bundle.terms[other])
  prove scene.is_described(own, bundle.tiles[number][k], number, k)
  prove scene.is_described(theirs, bundle.tiles[other][k], other, k)
  if scene.has(number, k) and scene.has(other, k) {
    (t, p) = (bundle.tiles[number][k], scene.position(number, k))
    (u, q) = (bundle.tiles[other][k], scene.position(other, k))
    gain_is_half_the_saving(t, p, u, q)
    prove offer == 64 * gain(t, p, u, q) + block_size - 1 - other
  }
}

proof fn best_offer_is_right(scene: Scene, bundle: Bundle, number: Number, k: Lane, best: i32) {
  spec own = bundle.terms[number]

  require scene.is_valid(), bundle.describes(scene)
  require every other in 0..block_size { best >= offer_of(bundle.terms[other], own, number, k) }
  require best < block_size
    or any other in 0..block_size { best == offer_of(bundle.terms[other], own, number, k) }

  claim scene.is_best_offer(bundle.tiles, number, k, best)

  if best >= block_size {
    prove every other in 0..block_size {
      if best == offer_of(bundle.terms[other], own, number, k) {
        scene.is_best_offer(bundle.tiles, number, k, best)
      }
    } by {
      offer_is_right(scene, bundle, number, other, k)
    }
  } else {
    prove every other in 0..block_size {
      not scene.lowers_error(bundle.tiles, number, other, k)
    } by {
      offer_is_right(scene, bundle, number, other, k)
    }
  }
}

proof fn clearing_counts_down(mask: u64) {
  require 0 < mask < 1 << lanes
  claim masks.clear_first_set_bit(mask).count_ones() == mask.count_ones() - 1 by bits
}
