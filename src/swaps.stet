// Makes the swaps within sixteen blocks at once, one block in each lane of a vector.
//
// Swapping tiles i and j lowers the error by twice this *gain*, where t is a tile's color and p is
// its position's:
//
//     t[i] · p[j] + p[i] · t[j] - t[i] · p[i] - t[j] · p[j]
//
// The last two terms are kept for each item. The first two are six products, which is three
// instructions on a processor that multiplies and adds pairs of 16-bit numbers.
import masks
import ./blocks { Blocks, Place, Run, Span, block_size }
import ./color { Swatch }

pub const lanes = 16

type Lane = Int where 0 <= it < lanes

// An item's number within its block.
type Number = Int where 0 <= it < block_size

// An item of each block.
pub type Row = [Swatch; lanes]

// Part of an array in the order of a round's places, from the place `start`. It's in two pieces if
// it wraps around the array's end.
pub data Stretch { start: Place, front: [Swatch], back: [Swatch] }

// Returns the items from this place to the end of their piece.
inline fn Stretch.from(self, place: Place) -> [Swatch] {
  at = place - @start
  if at < @front.size { @front[at..] } else { @back[min(at - @front.size, @back.size)..] }
}

inline fn Stretch.prefetch_row(self, place: Place) {
  items = @from(place)
  items.prefetch(lanes / 2 - 1)
  items.prefetch(lanes - 1)
}

// Sixteen blocks, or fewer.
pub type Bundle {
  pub readonly tiles: [Row; block_size] = [[Swatch(0); lanes]; block_size],
  terms: [Terms; block_size] = [Terms {}; block_size],
}

pub fn Bundle.new() -> Bundle { Bundle {} }

// A coordinate times eight. So a product of two is 64 times its true value, which leaves room below
// a gain for the number of the item that offers it.
type Scaled = i16 where 0 <= it < 8 * 1024

// Two coordinates for each lane, side by side.
type Pairs = [Scaled; 2 * lanes]

inline fn dot(x: Pairs, y: Pairs, k: Lane) -> i32 {
  i32(x[2 * k]) * i32(y[2 * k]) + i32(x[2 * k + 1]) * i32(y[2 * k + 1])
}

inline fn crossed(pairs: Pairs) -> Pairs {
  var result: Pairs = [0; 2 * lanes]
  for k in 0..2 * lanes { result[k] = pairs[k ^ 1] }
  result
}

// The base of an item that a short block lacks. No gain makes up for it.
const absent: i32 = -(1 << 29)

type Base = i32 where absent <= it < block_size
type Offer = i32 where absent <= it < -absent

// The terms of the gain, for an item of each block.
type Terms {
  tile: Pairs = [0; 2 * lanes],           // the tile's lightness and a
  position: Pairs = [0; 2 * lanes],       // the position's
  both_b: Pairs = [0; 2 * lanes],         // the tile's b and the position's
  base: [Base; lanes] = [absent; lanes],  // 63 - number - 64 t · p. The first of equal gains wins
}

// `present` has a bit for each lane that has an item. This leaves the base to be updated.
inline fn Terms.load(edit self, tiles: Row, positions: Row, present: u32) {
  var tile = [u32(0); lanes], position = [u32(0); lanes]
  for k in 0..lanes { tile[k] = tiles[k].color().bits }
  for k in 0..lanes { position[k] = positions[k].color().bits }
  for k in 0..lanes {
    (@tile[2 * k], @tile[2 * k + 1]) = (scaled(tile[k] >> 20), scaled(tile[k] >> 10))
  }

  for k in 0..lanes {
    (@position[2 * k], @position[2 * k + 1]) =
      (scaled(position[k] >> 20), scaled(position[k] >> 10))
  }

  for k in 0..lanes {
    (@both_b[2 * k], @both_b[2 * k + 1]) = (scaled(tile[k]), scaled(position[k]))
  }

  for k in 0..lanes {
    @base[k] = if present & (u32(1) << k) != 0 { 0 } else { absent }
  }
}

inline fn scaled(bits: u32) -> Scaled { i16((bits & 1023) << 3) }

inline fn Terms.update_base(edit self, number: Number) {
  other_b = crossed(@both_b)
  for k in 0..lanes {
    own = dot(@tile, @position, k) + (dot(@both_b, other_b, k) >> 1)
    @base[k] = if @base[k] == absent { absent } else { i32(block_size - 1 - number) - own }
  }
}

// Returns 64 times the best gain for this item, plus 63 less the number of the item to swap with.
inline fn best_offers(terms: [Terms; block_size], own: Terms, number: Number) -> [i32; lanes] {
  other_b = crossed(own.both_b)
  var best: [Offer; lanes] = [absent; lanes], offers = [i32(0); lanes]
  for other in 0..block_size {
    for k in 0..lanes {
      offer = terms[other].base[k]
        + dot(own.position, terms[other].tile, k)
        + dot(own.tile, terms[other].position, k)
        + dot(other_b, terms[other].both_b, k)
      best[k] = max(best[k], offer)
    }
  }

  for k in 0..lanes {
    offers[k] = best[k] + own.base[k] - i32(block_size - 1 - number)
  }

  offers
}

// In one lane, gives this item the other's tile.
inline fn Terms.take_tile(edit self, other: Terms, lane: Lane) {
  for k in 0..2 * lanes {
    @tile[k] = if i16(k / 2) == i16(lane) { other.tile[k] } else { @tile[k] }
  }

  for k in 0..2 * lanes {
    @both_b[k] = if i16(k) == i16(2 * lane) { other.both_b[k] } else { @both_b[k] }
  }
}

// Copies a run's items into a row from this lane on, and returns a bit for each lane that got one.
fn Stretch.fetch(self, place: Place, size: Place, edit row: Row, lane: Place) -> u32 {
  early = @from(place).first_items(size)
  late = @from(place + early.size).first_items(size - early.size)
  row[lane..lane + early.size].copy_from(early)
  row[lane + early.size..lane + early.size + late.size].copy_from(late)
  u32(((1 << (early.size + late.size)) - 1) << lane)
}

// Fetches a span's blocks, and returns the place that follows them in each strip.
simd fn Bundle.load(
  edit self,
  layout: Blocks,
  span: Span,
  tiles: Stretch,
  positions: Stretch,
) -> [Place; block_size] {
  proved require layout.has_span(span)

  var following: [Place; block_size] = [0; block_size], wanted = [Swatch(0); lanes]
  used = layout.strips_used(span)
  for strip in 0..used {
    var present: u32 = 0
    for Run { done: lane, place, size } in layout.runs(span, strip) {
      (tile_run, position_run) = (tiles.from(place), positions.from(place))
      following[strip] = place + size
      if size == lanes and tile_run.size >= lanes and position_run.size >= lanes {
        for k in 0..lanes { @tiles[strip][k] = tile_run[k] }
        for k in 0..lanes { wanted[k] = position_run[k] }
        present = (1 << lanes) - 1
      } else {
        present |= tiles.fetch(place, size, edit @tiles[strip], lane)
        _ = positions.fetch(place, size, edit wanted, lane)
      }
    }

    @terms[strip].load(@tiles[strip], wanted, present)
  }

  for strip in 0..used { @terms[strip].update_base(strip) }
  for strip in used..block_size { @terms[strip] = Terms {} }
  following
}

// Takes each block's items in turn, and swaps the item's tile with the one that lowers the error
// the most, if any lowers it. It leaves the tiles in the bundle, and returns the number of swaps.
pub simd fn Bundle.improve(
  edit self,
  layout: Blocks,
  span: Span,
  tiles: Stretch,
  positions: Stretch,
) -> Int {
  require span.count <= lanes
  proved require layout.has_span(span)

  following = @load(layout, span, tiles, positions)
  edit terms = @terms
  var swaps = 0
  for number in 0..layout.strips_used(span) {
    // The next blocks take the next items of each strip, and the processor can't follow so many.
    tiles.prefetch_row(following[number])
    positions.prefetch_row(following[number])
    before = copy terms[number]
    offers = best_offers(terms, before, number)
    var gaining = u64(masks.bitmask_x16(k => offers[k] >= block_size)), own = copy before
    swaps += gaining.count_ones()
    while gaining != 0 {
      lane = masks.first_set_bit(gaining)
      gaining = masks.clear_first_set_bit(gaining)
      partner = Int(~offers[lane] & (block_size - 1))
      (@tiles[number][lane], @tiles[partner][lane]) = (@tiles[partner][lane], @tiles[number][lane])
      own.take_tile(terms[partner], lane)
      terms[partner].take_tile(before, lane)
      terms[partner].update_base(partner)
    }

    own.update_base(number)
    terms[number] = own
  }

  swaps
}
