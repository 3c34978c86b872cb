// Makes the swaps within sixteen blocks at once, one block in each lane of a vector.
//
// Swapping tiles i and j lowers the error by twice this *gain*, where t is a tile's color and p is
// its position's:
//
//     t[i] · p[j] + p[i] · t[j] - t[i] · p[i] - t[j] · p[j]
//
// The last two terms are kept for each item. The first two are six products, which is three
// instructions on a processor that multiplies and adds pairs of 16-bit numbers.
part proofs/swaps

import masks
import ./blocks { Blocks, Place, Run, Span, block_size, blocks_are_apart }
import ./color { Swatch }
import ./color_error { arrays_error }

pub const lanes = 16

type Lane = Int where 0 <= it < lanes

// An item's number within its block.
type Number = Int where 0 <= it < block_size

// An item of each block.
pub type Row = [Swatch; lanes]

// Part of an array in the order of a round's places, from the place `start`. It's in two pieces if
// it wraps around the array's end.
pub data Stretch { start: Place, front: [Swatch], back: [Swatch] }

pub spec fn Stretch.items(self) -> [Swatch] { @front + @back }

// Returns the items from this place to the end of their piece.
inline fn Stretch.from(self, place: Place) -> [Swatch] {
  claim place >= @start
  claim if place - @start < @items().size {
    0 < result.size <= @items().size - (place - @start)
      and every i, item in result { item == @items()[place - @start + i] }
  } else {
    result.size == 0
  }

  at = place - @start
  if at < @front.size { @front[at..] } else { @back[min(at - @front.size, @back.size)..] }
}

inline fn Stretch.prefetch_row(self, place: Place) {
  items = @from(place)
  items.prefetch(lanes / 2 - 1)
  items.prefetch(lanes - 1)
}

// `after` has the same tiles as `before`, and an error that's lower by at least one for each swap.
pub spec fn is_improved(
  after: [Swatch],
  before: [Swatch],
  positions: [Swatch],
  swaps: Int,
) -> Bool {
  after.size == before.size
    and is_permutation(after, before)
    and 0 <= swaps <= arrays_error(before, positions) - arrays_error(after, positions)
}

// For proofs, the part of the wall that a bundle's blocks come from. It starts at the place
// `start`.
pub spec data Scene {
  blocks: Blocks,
  span: Span,
  start: Place,
  tiles: List<Swatch>,
  positions: List<Swatch>,
}

// Sixteen blocks, or fewer.
pub type Bundle {
  pub readonly tiles: [Row; block_size] = [[Swatch(0); lanes]; block_size],
  terms: [Terms; block_size] = [Terms {}; block_size],
}

pub fn Bundle.new() -> Bundle { Bundle {} }

// A coordinate times eight. So a product of two is 64 times its true value, which leaves room below
// a gain for the number of the item that offers it.
type Scaled = i16 where 0 <= it < 8 * 1024

// Two coordinates for each lane, side by side.
type Pairs = [Scaled; 2 * lanes]

inline fn dot(x: Pairs, y: Pairs, k: Lane) -> i32 {
  i32(x[2 * k]) * i32(y[2 * k]) + i32(x[2 * k + 1]) * i32(y[2 * k + 1])
}

inline fn crossed(pairs: Pairs) -> Pairs {
  var result: Pairs = [0; 2 * lanes]
  for k in 0..2 * lanes { result[k] = pairs[k ^ 1] }
  result
}

// The base of an item that a short block lacks. No gain makes up for it.
const absent: i32 = -(1 << 29)

type Base = i32 where absent <= it < block_size
type Offer = i32 where absent <= it < -absent

// The terms of the gain, for an item of each block.
type Terms {
  tile: Pairs = [0; 2 * lanes],           // the tile's lightness and a
  position: Pairs = [0; 2 * lanes],       // the position's
  both_b: Pairs = [0; 2 * lanes],         // the tile's b and the position's
  base: [Base; lanes] = [absent; lanes],  // 63 - number - 64 t · p. The first of equal gains wins
}

// `present` has a bit for each lane that has an item. This leaves the base to be updated.
inline fn Terms.load(edit self, tiles: Row, positions: Row, present: u32) {
  claim every k in 0..lanes {
    @has_colors(k, tiles[k], positions[k]) and (@base[k] != absent) == has_bit(present, k)
  }

  var tile = [u32(0); lanes], position = [u32(0); lanes]
  for k in 0..lanes { tile[k] = tiles[k].color().bits }
  for k in 0..lanes { position[k] = positions[k].color().bits }
  for k in 0..lanes {
    (@tile[2 * k], @tile[2 * k + 1]) = (scaled(tile[k] >> 20), scaled(tile[k] >> 10))
  }

  for k in 0..lanes {
    (@position[2 * k], @position[2 * k + 1]) =
      (scaled(position[k] >> 20), scaled(position[k] >> 10))
  }

  for k in 0..lanes {
    (@both_b[2 * k], @both_b[2 * k + 1]) = (scaled(tile[k]), scaled(position[k]))
  }

  for k in 0..lanes {
    @base[k] = if present & (u32(1) << k) != 0 { 0 } else { absent }
  }
}

inline fn scaled(bits: u32) -> Scaled { i16((bits & 1023) << 3) }

inline fn Terms.update_base(edit self, number: Number) {
  claim @tile == old @tile and @position == old @position and @both_b == old @both_b
  claim every k in 0..lanes {
    if (old @base)[k] == absent { @base[k] == absent } else { @has_base(k, number) }
  }

  other_b = crossed(@both_b)
  for k in 0..lanes {
    own = dot(@tile, @position, k) + (dot(@both_b, other_b, k) >> 1)
    @base[k] = if @base[k] == absent { absent } else { i32(block_size - 1 - number) - own }
  }
}

// Returns 64 times the best gain for this item, plus 63 less the number of the item to swap with.
inline fn best_offers(terms: [Terms; block_size], own: Terms, number: Number) -> [i32; lanes] {
  claim every k in 0..lanes {
    every other in 0..block_size { result[k] >= offer_of(terms[other], own, number, k) }
  }

  claim every k in 0..lanes {
    result[k] < block_size
      or any other in 0..block_size { result[k] == offer_of(terms[other], own, number, k) }
  }

  other_b = crossed(own.both_b)
  var best: [Offer; lanes] = [absent; lanes], offers = [i32(0); lanes]
  for other in 0..block_size {
    invariant every k in 0..lanes {
      every seen in 0..other { best[k] >= terms[seen].base[k] + own.cross(terms[seen], k) }
    }

    invariant every k in 0..lanes {
      best[k] == absent
        or any seen in 0..other { best[k] == terms[seen].base[k] + own.cross(terms[seen], k) }
    }

    for k in 0..lanes {
      offer = terms[other].base[k]
        + dot(own.position, terms[other].tile, k)
        + dot(own.tile, terms[other].position, k)
        + dot(other_b, terms[other].both_b, k)
      prove offer == terms[other].base[k] + own.cross(terms[other], k)

      best[k] = max(best[k], offer)
    }
  }

  for k in 0..lanes {
    offers[k] = best[k] + own.base[k] - i32(block_size - 1 - number)
  }

  offers
}

// In one lane, gives this item the other's tile.
inline fn Terms.take_tile(edit self, other: Terms, lane: Lane) {
  claim @position == old @position and @base == old @base
  claim every k in 0..lanes {
    @tile_levels(k) == (if k == lane { other } else { old self }).tile_levels(k)
      and @position_levels(k) == (old self).position_levels(k)
  }

  for k in 0..2 * lanes {
    @tile[k] = if i16(k / 2) == i16(lane) { other.tile[k] } else { @tile[k] }
  }

  for k in 0..2 * lanes {
    @both_b[k] = if i16(k) == i16(2 * lane) { other.both_b[k] } else { @both_b[k] }
  }
}

// Copies a run's items into a row from this lane on, and returns a bit for each lane that got one.
fn Stretch.fetch(self, place: Place, size: Place, edit row: Row, lane: Place) -> u32 {
  spec at = place - @start
  proved require lane + size <= lanes
  claim every k in 0..lanes {
    if lane <= k < lane + size and at + k - lane < @items().size {
      has_bit(result, k) and row[k] == @items()[at + k - lane]
    } else {
      not has_bit(result, k) and row[k] == (old row)[k]
    }
  }

  early = @from(place).first_items(size)
  late = @from(place + early.size).first_items(size - early.size)
  row[lane..lane + early.size].copy_from(early)
  row[lane + early.size..lane + early.size + late.size].copy_from(late)
  u32(((1 << (early.size + late.size)) - 1) << lane)
}

// Fetches the items that a span's blocks take from a strip. Returns a bit for each lane that has
// one, and the place that follows them.
inline fn fetch_strip(
  blocks: Blocks,
  span: Span,
  strip: Number,
  tiles: Stretch,
  positions: Stretch,
  edit tile_row: Row,
  edit position_row: Row,
) -> (u32, Place) {
  spec scene = scene_of(blocks, span, tiles, positions)
  proved require fits(blocks, span, tiles, positions)
  claim every k in 0..lanes { scene.is_fetched(strip, k, result.0, tile_row, position_row) }

  var present: u32 = 0, following: Place = 0
  for Run { done: lane, place, size } in blocks.runs(span, strip) {
    invariant every k in 0.._rest.done {
      scene.is_fetched(strip, k, present, tile_row, position_row)
    }

    invariant every k in _rest.done..lanes { not has_bit(present, k) }

    (tile_run, position_run) = (tiles.from(place), positions.from(place))
    following = place + size
    if size == lanes and tile_run.size >= lanes and position_run.size >= lanes {
      for k in 0..lanes { tile_row[k] = tile_run[k] }
      for k in 0..lanes { position_row[k] = position_run[k] }
      present = (1 << lanes) - 1
    } else {
      fetched = tiles.fetch(place, size, edit tile_row, lane)
      prove every k in 0..lanes {
        has_bit(present | fetched, k) == (has_bit(present, k) or has_bit(fetched, k))
      }

      present |= fetched
      _ = positions.fetch(place, size, edit position_row, lane)
    }
  }

  (present, following)
}

// Fetches a span's blocks, and returns the place that follows them in each strip.
simd fn Bundle.load(
  edit self,
  blocks: Blocks,
  span: Span,
  tiles: Stretch,
  positions: Stretch,
) -> [Place; block_size] {
  spec scene = scene_of(blocks, span, tiles, positions)
  proved require fits(blocks, span, tiles, positions)
  claim @describes(scene) and scene.with_rows(@tiles) == scene.tiles

  var following: [Place; block_size] = [0; block_size], wanted = [Swatch(0); lanes]
  used = blocks.strips_used(span)
  for strip in 0..used {
    invariant every done in 0..strip {
      every k in 0..lanes { scene.is_loaded(@terms[done], @tiles[done][k], done, k) }
    }

    (present, next) =
      fetch_strip(blocks, span, strip, tiles, positions, edit @tiles[strip], edit wanted)
    following[strip] = next
    @terms[strip].load(@tiles[strip], wanted, present)
  }

  for strip in 0..used {
    invariant every done in 0..strip {
      every k in 0..lanes { scene.is_described(@terms[done], @tiles[done][k], done, k) }
    }

    @terms[strip].update_base(strip)
  }

  for strip in used..block_size { @terms[strip] = Terms {} }

  proof rows_as_fetched(scene, @tiles)
  following
}

// Exchanges two of a block's tiles. No other code moves a tile during refining.
inline fn swap_tiles(
  edit rows: [Row; block_size],
  number: Number,
  partner: Number,
  lane: Lane,
  scene: ProofOnly<Scene>,
) {
  spec wall = scene.with_rows(old rows)
  proved require scene.is_valid() and scene.has(number, lane) and scene.has(partner, lane)

  // The swap has to lower the wall's error.
  proved require scene.lowers_error(rows, number, partner, lane)
  claim is_improved(scene.with_rows(rows), wall, scene.positions, 1)
  claim every k in 0..lanes {
    is_swapped(rows, old rows, number, if k == lane { partner } else { number }, k)
  }

  (rows[number][lane], rows[partner][lane]) = (rows[partner][lane], rows[number][lane])
  proof rows_after_swapping(scene, old rows, rows, number, partner, lane)
}

// In each block, swaps this item's tile with the one that lowers the error the most, if any lowers
// it. Returns the number of swaps.
inline fn Bundle.visit(edit self, number: Number, scene: ProofOnly<Scene>) -> Int {
  proved require scene.is_valid() and @describes(scene)
  claim @describes(scene)
  claim is_improved(scene.with_rows(@tiles), scene.with_rows(old @tiles), scene.positions, result)

  // A block has a swap exactly when some swap of this item lowers the wall's error, and then it has
  // just one, which does.
  claim every lane in 0..lanes {
    if any other in 0..block_size { scene.lowers_error(old @tiles, number, other, lane) } {
      any other in 0..block_size {
        scene.lowers_error(old @tiles, number, other, lane)
          and is_swapped(@tiles, old @tiles, number, other, lane)
      }
    } else {
      every other in 0..block_size { @tiles[other][lane] == (old @tiles)[other][lane] }
    }
  }

  before = copy @terms[number]
  offers = best_offers(@terms, before, number)
  var gaining = u64(masks.bitmask_x16(k => offers[k] >= block_size)), own = copy before
  swaps = gaining.count_ones()
  prove every k in 0..lanes { scene.is_best_offer(old @tiles, number, k, offers[k]) } by {
    best_offer_is_right(scene, old self, number, k, offers[k])
  }

  while gaining != 0 {
    spec made = swaps - gaining.count_ones()

    invariant every k in 0..64 {
      not has_bit(gaining, k) or (k < lanes and offers[k] >= block_size)
    }

    invariant every k in 0..lanes {
      is_swapped(
        @tiles,
        old @tiles,
        number,
        if offers[k] >= block_size and not has_bit(gaining, k) {
          partner_of(offers[k])
        } else {
          number
        },
        k,
      )
    }

    invariant every other in 0..block_size {
      every k in 0..lanes {
        other == number or scene.is_described(@terms[other], @tiles[other][k], other, k)
      }
    }

    invariant every k in 0..lanes { scene.has_colors(own, @tiles[number][k], number, k) }
    invariant is_improved(
      scene.with_rows(@tiles),
      scene.with_rows(old @tiles),
      scene.positions,
      made,
    )

    lane = masks.first_set_bit(gaining)
    proof clearing_counts_down(gaining)
    gaining = masks.clear_first_set_bit(gaining)
    partner = partner_of(offers[lane])
    proof lowering_is_local(scene, old @tiles, number, partner, lane)
    proof lowering_is_local(scene, @tiles, number, partner, lane)
    prove is_swapped(@tiles, old @tiles, number, number, lane)
    prove scene.is_described(before, @tiles[number][lane], number, lane)
    spec rows = @tiles
    swap_tiles(edit @tiles, number, partner, lane, scene)
    prove is_swapped(@tiles, rows, number, partner, lane)
    prove every k in 0..lanes {
      @tiles[partner][k] == (if k == lane { rows[number][k] } else { rows[partner][k] })
        and @tiles[number][k] == (if k == lane { rows[partner][k] } else { rows[number][k] })
    }

    prove every other in 0..block_size {
      every k in 0..lanes {
        other == number or other == partner or @tiles[other][k] == rows[other][k]
      }
    }

    spec stale = @terms[partner]
    own.take_tile(@terms[partner], lane)
    @terms[partner].take_tile(before, lane)
    @terms[partner].update_base(partner)
    prove every k in 0..lanes {
      @terms[partner].tile_levels(k) == (if k == lane { before } else { stale }).tile_levels(k)
        and @terms[partner].position_levels(k) == stale.position_levels(k)
    }

    prove every k in 0..lanes { scene.is_described(stale, rows[partner][k], partner, k) }
    prove every k in 0..lanes {
      scene.is_described(@terms[partner], @tiles[partner][k], partner, k)
    }
  }

  prove every k in 0..lanes {
    if offers[k] >= block_size {
      scene.lowers_error(old @tiles, number, partner_of(offers[k]), k)
        and is_swapped(@tiles, old @tiles, number, partner_of(offers[k]), k)
    } else {
      is_swapped(@tiles, old @tiles, number, number, k)
    }
  }

  own.update_base(number)
  @terms[number] = own
  swaps
}

inline fn partner_of(offer: i32) -> Number { Int(~offer & (block_size - 1)) }

// Visits each block's items in turn. It leaves the tiles in the bundle, and returns the number of
// swaps.
pub simd fn Bundle.improve(
  edit self,
  blocks: Blocks,
  span: Span,
  tiles: Stretch,
  positions: Stretch,
) -> Int {
  require span.count <= lanes
  spec scene = scene_of(blocks, span, tiles, positions)
  proved require fits(blocks, span, tiles, positions)
  claim is_improved(scene.with_rows(@tiles), scene.tiles, scene.positions, result)

  following = @load(blocks, span, tiles, positions)
  var swaps = 0
  for number in 0..blocks.strips_used(span) {
    // The terms still describe the rows, and the swaps so far have each lowered the wall's error.
    invariant @describes(scene)
    invariant is_improved(scene.with_rows(@tiles), scene.tiles, scene.positions, swaps)

    // The next blocks take the next items of each strip, and the processor can't follow so many.
    tiles.prefetch_row(following[number])
    positions.prefetch_row(following[number])
    swaps += @visit(number, proof_only(scene))
  }

  swaps
}

// The positions' stretch is the whole array, and the tiles' is some part of it.
pub spec fn fits(blocks: Blocks, span: Span, tiles: Stretch, positions: Stretch) -> Bool {
  positions.start == 0
    and tiles.start + tiles.items().size <= positions.items().size == blocks.item_count
    and blocks.has_span(span)
    and span.count <= lanes
}

pub spec fn scene_of(blocks: Blocks, span: Span, tiles: Stretch, positions: Stretch) -> Scene {
  Scene {
    blocks,
    span,
    start: tiles.start,
    tiles: tiles.items(),
    positions: positions.items_at(tiles.start, tiles.items().size),
  }
}

pub spec fn Stretch.items_at(self, at: Size, size: Int) -> [Swatch] {
  if size >= 0 and at + size <= @items().size { @items()[at..at + size] } else { [] }
}

// The scene's tiles, once a bundle's rows have been stored in their places.
pub spec fn Scene.with_rows(self, rows: [Row; block_size]) -> [Swatch] {
  claim result.size == @tiles.size

  range_list(0, @tiles.size).map(at => @tile_at(rows, at))
}

pub spec fn Scene.tile_at(self, rows: [Row; block_size], at: Int) -> Swatch {
  lane = @blocks.block_of(@start + at) - @span.first
  if 0 <= lane < min(@span.count, lanes) {
    rows[@blocks.strip_of(@start + at)][lane]
  } else {
    @tiles.get(at) else Swatch(0)
  }
}

// Where a block's item is among the scene's tiles.
spec fn Scene.index(self, number: Number, lane: Int) -> Int {
  @blocks.place_of(@span.first + lane, number) - @start
}

spec fn Scene.has(self, number: Number, lane: Int) -> Bool {
  0 <= lane < min(@span.count, lanes) and 0 <= @index(number, lane) < @tiles.size
}

// The block has both items, and the error would be lower if their tiles changed places.
spec fn Scene.lowers_error(
  self,
  rows: [Row; block_size],
  number: Number,
  other: Number,
  lane: Lane,
) -> Bool {
  opaque

  wall = @with_rows(rows)
  @has(number, lane)
    and @has(other, lane)
    and arrays_error(wall.swapped(@index(number, lane), @index(other, lane)), @positions)
      < arrays_error(wall, @positions)
}

// In this lane, two items' tiles have changed places, and the rest haven't moved.
spec fn is_swapped(
  after: [Row; block_size],
  before: [Row; block_size],
  i: Number,
  j: Number,
  lane: Lane,
) -> Bool {
  every at in 0..block_size {
    after[at][lane] == before[if at == i { j } else if at == j { i } else { at }][lane]
  }
}
