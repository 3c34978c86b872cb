// Divides the arrays into the small blocks within which a round of refining swaps tiles.
import random

pub const block_size = 64

// Items are numbered in 32 bits, and the last region may reach a little further.
pub type Place = Int where 0 <= it < 1 << 33

pub type StripCount = Int where 0 <= it <= block_size

// One round's blocks, which hold each index exactly once.
//
// Splitting leaves similar colors side by side, and neighbors are already well matched. What's left
// to mend lies across the splits. So the arrays are cut into regions, and each region into 64
// strips of `strip_size` items. A block takes one item from each strip of its region.
//
// The first region starts at the index `rotation`, and the regions wrap around the arrays' end. An
// item's *place* is how far it is from that start.
pub type Blocks {
  pub readonly item_count: Place,
  pub readonly strip_size: Place,
  pub readonly rotation: Place,
  pub readonly offsets: [Place; block_size],  // where a region's first block falls in each strip
} where strip_size > 0

// Successive rounds use 1, 8, 64 and 512 regions, to mend both coarse and fine mistakes.
pub fn Blocks.for_round(item_count: Place, round: Size) -> Blocks {
  require item_count > 0

  var rng = random.new(round), offsets: [Place; block_size] = [0; block_size]
  strip_size = item_count.ceil_div(block_size << (round % 4 * 3))
  for edit offset in offsets { offset = rng.below(strip_size) }
  Blocks { item_count, strip_size, rotation: rng.below(item_count), offsets }
}

pub fn Blocks.region_size(self) -> Int { @strip_size * block_size }
pub fn Blocks.region_count(self) -> Int { @item_count.ceil_div(@region_size()) }

// Some successive blocks. It has `column` to save dividing for each strip.
pub data Span { first: Place, count: Place, column: Place }

pub fn Blocks.span(self, first: Place, count: Place) -> Span {
  Span { first, count, column: first % @strip_size }
}

// How many strips a span takes items from. It's less than 64 only in the last region.
pub fn Blocks.strips_used(self, span: Span) -> StripCount {
  (@item_count - (span.first - span.column) * block_size).ceil_div(@strip_size).clamp(0, block_size)
}

// Calls `visit` with each run of side-by-side items that a span's blocks take from a strip. It gets
// how many of the blocks come before the run, and the run's place and size. In the last region, a
// run may go past the last item.
pub inline fn Blocks.each_run(self, span: Span, strip: Size, visit: fn(Place, Place, Place)) {
  require strip < block_size

  var done: Place = 0, column = span.column
  while done < span.count {
    unwrapped = column + @offsets[strip]
    shifted = if unwrapped >= @strip_size { unwrapped - @strip_size } else { unwrapped }
    size = min(span.count - done, @strip_size - max(column, shifted))
    visit(done, (span.first + done - column) * block_size + strip * @strip_size + shifted, size)
    done += size
    column = if column + size == @strip_size { 0 } else { column + size }
  }
}
