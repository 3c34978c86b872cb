// Divides the arrays into the small blocks within which a round of refining swaps tiles.
import random
import ./division { divides }

pub const block_size = 64

// Items are numbered in 32 bits, and the last region may reach a little further.
pub type Place = Int where 0 <= it < 1 << 33

pub type StripCount = Int where 0 <= it <= block_size

// One round's blocks, which hold each index exactly once.
//
// Splitting leaves similar colors side by side, and neighbors are already well matched. What's left
// to mend lies across the splits. So the arrays are cut into regions, and each region into 64
// strips of `strip_size` items. A block takes one item from each strip of its region.
//
// The first region starts at the index `rotation`, and the regions wrap around the arrays' end. An
// item's *place* is how far it is from that start.
pub type Blocks {
  pub readonly item_count: Place,
  pub readonly strip_size: Place,
  pub readonly rotation: Place,
  pub readonly offsets: [Place; block_size],  // where a region's first block falls in each strip
} where strip_size > 0
  claim every offset in @offsets { offset < @strip_size }

// The place of the item that a block takes from a strip. Blocks are numbered region by region.
pub spec fn Blocks.place_of(self, block: Int, strip: Int) -> Int {
  opaque

  require 0 <= strip < block_size

  (block / @strip_size * block_size + strip) * @strip_size
    + @wrapped(block % @strip_size + @offsets[strip])
}

pub spec fn Blocks.strip_of(self, place: Int) -> Int {
  opaque

  claim 0 <= result < block_size

  (place / @strip_size).floor_mod(block_size)
}

pub spec fn Blocks.block_of(self, place: Int) -> Int {
  opaque

  place / @strip_size / block_size * @strip_size
    + @wrapped(place % @strip_size + @strip_size - @offsets[@strip_of(place)])
}

spec fn Blocks.wrapped(self, column: Int) -> Int {
  if column >= @strip_size { column - @strip_size } else { column }
}

// No two blocks share an item, and no block has one twice.
pub proof fn blocks_are_apart(blocks: Blocks, block: Int, strip: Int) {
  require block >= 0, 0 <= strip < block_size

  about blocks.place_of(block, strip)
  spec place = blocks.place_of(block, strip)
  claim place >= 0 and blocks.block_of(place) == block and blocks.strip_of(place) == strip
}

// Every item is in a block.
pub proof fn blocks_cover(blocks: Blocks, place: Int) {
  require place >= 0

  about blocks.block_of(place)
  spec block = blocks.block_of(place)
  claim block >= 0 and blocks.place_of(block, blocks.strip_of(place)) == place
}

// A region's blocks have just that region's items.
pub proof fn blocks_stay_in_regions(blocks: Blocks, place: Int, region: Int) {
  require place >= 0, region >= 0
  claim (blocks.block_of(place) >= region * blocks.strip_size)
    == (place >= region * blocks.strip_size * block_size)
}

pub proof fn strip_in_first_region(blocks: Blocks, place: Int) {
  require 0 <= place < blocks.strip_size * block_size
  claim blocks.strip_of(place) == place / blocks.strip_size
}

// Successive rounds use 1, 8, 64 and 512 regions, to mend both coarse and fine mistakes.
pub fn Blocks.for_round(item_count: Place, round: Size) -> Blocks {
  require item_count > 0
  claim result.item_count == item_count and result.rotation < item_count

  var rng = random.new(round), offsets: [Place; block_size] = [0; block_size]
  strip_size = item_count.ceil_div(block_size << (round % 4 * 3))
  for edit offset in offsets { offset = rng.below(strip_size) }
  Blocks { item_count, strip_size, rotation: rng.below(item_count), offsets }
}

pub fn Blocks.region_size(self) -> Int { @strip_size * block_size }
pub fn Blocks.region_count(self) -> Int { @item_count.ceil_div(@region_size()) }

// Some successive blocks. It has `column` to save dividing for each strip.
pub data Span { first: Place, count: Place, column: Place }

pub spec fn Blocks.has_span(self, span: Span) -> Bool { span.column == span.first % @strip_size }

pub fn Blocks.span(self, first: Place, count: Place) -> Span {
  Span { first, count, column: first % @strip_size }
}

// How many strips a span takes items from. It's less than 64 only in the last region.
pub fn Blocks.strips_used(self, span: Span) -> StripCount {
  proved require @has_span(span)
  claim every place in 0..@item_count { @block_of(place) < span.first or @strip_of(place) < result }

  prove every place in 0..@item_count {
    if @block_of(place) >= span.first {
      place >= (span.first - span.column) * block_size + @strip_of(place) * @strip_size
    }
  }

  (@item_count - (span.first - span.column) * block_size).ceil_div(@strip_size).clamp(0, block_size)
}

// Side-by-side items that a span's blocks take from a strip. `done` is how many of the blocks come
// before them. In the last region, a run may go past the last item.
pub data Run { done: Place, place: Place, size: Place }

pub type Runs {
  pub readonly blocks: read Blocks,
  pub readonly span: Span,
  pub readonly strip: Size,
  pub readonly done: Place = 0,
  column: Place,
} where strip < block_size
  claim @done <= @span.count
  claim @column == (@span.first + @done) % @blocks.strip_size

pub inline fn Blocks.runs(self, span: Span, strip: Size) -> Runs {
  require strip < block_size
  proved require @has_span(span)

  Runs { blocks: self, span, strip, column: span.column }
}

pub Runs is Iterator {
  inline fn next(edit self) -> Run? {
    claim @blocks == old @blocks and @span == old @span and @strip == old @strip
    claim (result is none) == (old @done == @span.count)
    claim if result is some(run) {
      run.done == old @done
        and @done == run.done + run.size
        and every taken in run.done..@done {
          @blocks.place_of(@span.first + taken, @strip) == run.place + taken - run.done
        }
        and every place in run.place..run.place + run.size {
          @blocks.strip_of(place) == @strip
            and @blocks.block_of(place) == @span.first + run.done + place - run.place
        }
    }

    if @done >= @span.count { return none }
    (block, strip_size) = (@span.first + @done, @blocks.strip_size)
    unwrapped = @column + @blocks.offsets[@strip]
    shifted = if unwrapped >= strip_size { unwrapped - strip_size } else { unwrapped }
    size = min(@span.count - @done, strip_size - max(@column, shifted))
    run = Run {
      done: @done,
      place: (block - @column) * block_size + @strip * strip_size + shifted,
      size,
    }

    prove every place in run.place..run.place + size {
      @blocks.strip_of(place) == @strip and @blocks.block_of(place) == block + place - run.place
    } by {
      blocks_are_apart(@blocks, block + place - run.place, @strip)
    }

    @done += size
    @column = if @column + size == strip_size { 0 } else { @column + size }
    run
  }
}
