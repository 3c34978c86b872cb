// The swaps that people ask for with --swap, which are made once the wall has been planned.
part proofs/hand_swaps

import ./color { Rgb }
import ./color_error { whole_wall_error }
import ./final_check
import ./layout { Layout, colors_are_their_cells }
import ./picture { Picture }
import ./pins { Pins, has_every_pin, is_kept }
import ./problem
import ./stock { Stock, is_exactly_the_stock }
import ./wall { Wall }

// Both count from 1, as in the lists. It may be off the wall.
pub data Cell { row: Size, column: Size }

// A number that's too large for a Size is off any wall, and still is once it's clamped.
fn parse_cell(text: Str) -> Cell? {
  (row, column) = text.cut(',')
  Cell { row: try row.parse_size_clamped(), column: try (try column).parse_size_clamped() }
}

fn Cell.is_within(self, layout: Layout) -> Bool {
  1 <= @row <= layout.shape.height and 1 <= @column <= layout.shape.width
}

// Its number in the layout.
fn Cell.number(self, layout: Layout) -> Size { (@row - 1) * layout.shape.width + @column - 1 }

spec fn Cell.is_position(self, layout: Layout) -> Bool {
  1 <= @row <= layout.shape.height
    and 1 <= @column <= layout.shape.width
    and not layout.has_opening_at((@row - 1) * layout.shape.width + @column - 1)
}

spec fn Cell.position(self, layout: Layout) -> Int {
  layout.position_of((@row - 1) * layout.shape.width + @column - 1)
}

pub data HandSwap { given: Text, first: Cell, second: Cell }

pub HandSwap is Shown {
  fn text(self) -> Text { @given }
}

pub HandSwap is FromText {
  misfit = "must be the row and column of two positions, such as 12,40:87,3"

  fn read(text: Str) -> HandSwap? {
    (first, second) = text.cut(':')
    HandSwap { given: text, first: try parse_cell(first), second: try parse_cell(try second) }
  }
}

fn HandSwap.refuse(self, reason: Str) -> never { problem.refuse("--swap \"{@given}\": {reason}") }

// A position, and the color that the picture wants there.
data Spot { position: Size, wanted: Rgb }

// `wanted` has a color for each position.
spec fn Spot.is_at(self, cell: Cell, layout: Layout, wanted: [Rgb]) -> Bool {
  @position == cell.position(layout) and wanted.get(@position) == @wanted
}

spec fn HandSwap.names_positions(self, layout: Layout) -> Bool {
  @first.is_position(layout) and @second.is_position(layout)
}

fn HandSwap.locate(self, layout: Layout, target: Picture) -> (Spot, Spot) {
  require target.shape == layout.shape
  spec wanted = layout.colors_before(target.pixels, layout.shape.area())
  claim succeeds == @names_positions(layout)
  claim if succeeds {
    result.0.is_at(@first, layout, wanted) and result.1.is_at(@second, layout, wanted)
  }

  for cell in [@first, @second] {
    if cell.is_within(layout) and layout.is_opening(cell.number(layout)) {
      @refuse("row {cell.row}, column {cell.column} is an opening")
    }
  }

  if not (@first.is_within(layout) and @second.is_within(layout)) {
    @refuse(
      "it names a cell off the wall, whose rows are 1 to {layout.shape.height} "
        + "and columns 1 to {layout.shape.width}"
    )
  }

  (@first.spot(layout, target), @second.spot(layout, target))
}

fn Cell.spot(self, layout: Layout, target: Picture) -> Spot {
  proved require target.shape == layout.shape and @is_position(layout)
  claim result.is_at(self, layout, layout.colors_before(target.pixels, layout.shape.area()))

  number = @number(layout)
  proof colors_are_their_cells(layout, target.pixels, number, layout.shape.area())
  Spot { position: layout.positions_before(number), wanted: target.pixels[number] }
}

// The wall once the first `count` swaps have been made, each on the wall that the one before left.
spec fn after_swaps(tiles: [u32], layout: Layout, swaps: [HandSwap], count: Int) -> [u32] {
  decreases count
  claim result.size == tiles.size

  last = swaps.get(count - 1) else return tiles
  before = after_swaps(tiles, layout, swaps, count - 1)
  (first, second) = (last.first.position(layout), last.second.position(layout))
  if 0 <= first < tiles.size and 0 <= second < tiles.size {
    before.swapped(first, second)
  } else {
    before
  }
}

spec fn is_named(position: Int, layout: Layout, swaps: [HandSwap]) -> Bool {
  any each in swaps {
    position == each.first.position(layout) or position == each.second.position(layout)
  }
}

// After each of the first `count` swaps, every pin has its tile.
spec fn keeps_pins(
  tiles: [u32],
  layout: Layout,
  fixed: Pins,
  swaps: [HandSwap],
  count: Int,
) -> Bool {
  every i in 0..count {
    has_every_pin(after_swaps(tiles, layout, swaps, i + 1), fixed)
  }
}

// Plans the wall and then makes the swaps, in order. Returns it with its total error after those.
pub fn arrange_and_swap(
  lots: Stock,
  layout: Layout,
  take target: Picture,
  fixed: Pins,
  rounds: Size,
  swaps: [HandSwap],
) -> (Wall, Int) {
  require target.shape == layout.shape
  proved require fixed.are_for(lots, layout.position_count)
  spec wanted = layout.colors_before(old target.pixels, layout.shape.area())
  spec is_plannable = lots.all_counts().sum() == layout.position_count

  // The wall and the summary are the usual ones, with the swaps then made in order.
  claim if succeeds {
    usual = wall.arrange(lots, layout, old target, fixed, rounds)
    result.0.tiles == after_swaps(usual.tiles, layout, swaps, swaps.size)
      and result.0.progress == usual.progress
      and every position, tile in result.0.tiles {
        is_named(position, layout, swaps) or tile == usual.tiles[position]
      }
  }

  // No swap loses a tile or moves a pin, and the error is the finished wall's.
  claim if succeeds {
    result.0.layout == layout and is_exactly_the_stock(result.0.tiles, lots)
  }

  claim if succeeds {
    has_every_pin(result.0.tiles, fixed) and result.0.pinned == fixed.pinned
  }

  claim if succeeds { result.1 == whole_wall_error(result.0.tiles, lots, wanted) }

  // Apart from a stock that doesn't match, it only refuses a swap that names something other than
  // a position, or would leave a pin without its tile.
  claim succeeds
    == (is_plannable
      and (every each in swaps { each.names_positions(layout) })
      and keeps_pins(
        wall.arrange(lots, layout, old target, fixed, rounds).tiles,
        layout,
        fixed,
        swaps,
        swaps.size,
      ))

  // Arranging frees the picture, so the few colors that the swaps need are looked up first.
  var pairs = List<(Spot, Spot)>()
  for i, each in swaps {
    invariant are_located(pairs, swaps[..i], layout, wanted)

    pairs.push(each.locate(layout, target))
  }

  var plan = wall.arrange(lots, layout, target, fixed, rounds)
  spec usual = plan
  var error = plan.progress.error_after_refining
  for i, (first, second) in pairs {
    invariant plan.layout == layout
      and plan.progress == usual.progress
      and plan.pinned == fixed.pinned
    invariant plan.tiles == after_swaps(usual.tiles, layout, swaps, i)
    invariant keeps_pins(usual.tiles, layout, fixed, swaps, i)

    // The total is kept up to date from just the two positions that a swap names.
    invariant error == whole_wall_error(plan.tiles, lots, wanted)

    proof error_after_swap(plan.tiles, lots, wanted, first, second)
    before = first.error(plan, lots) + second.error(plan, lots)
    if not plan.try_swap(first.position, second.position) {
      spec moved = after_swaps(usual.tiles, layout, swaps, i + 1)
      prove not (is_kept(moved, fixed, first.position) and is_kept(moved, fixed, second.position))
      swaps[i].refuse("it would move a pinned tile")
    }

    error += first.error(plan, lots) + second.error(plan, lots) - before
  }

  proof others_stay(usual.tiles, layout, swaps, swaps.size)
  if not swaps.is_empty() { final_check.check_wall(plan.tiles, lots, fixed) }
  (plan, error)
}

fn Spot.error(self, plan: Wall, lots: Stock) -> Int {
  color_error.measure_placement(lots, plan.tiles[@position], @wanted)
}
