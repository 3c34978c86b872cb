// The swaps that people ask for with --swap, which are made once the wall has been planned.
import ./color { Rgb }
import ./layout { Layout }
import ./picture { Picture }
import ./pins { Pins }
import ./problem
import ./stock { Stock }
import ./swatches
import ./wall { Wall }

// Both count from 1, as in the lists. It may be off the wall.
pub data Cell { row: Size, column: Size }

// A number that's too large for a Size is off any wall, and still is once it's clamped.
fn parse_cell(text: Str) -> Cell? {
  (row, column) = text.cut(',')
  Cell { row: try row.parse_size_clamped(), column: try (try column).parse_size_clamped() }
}

fn Cell.is_within(self, site: Layout) -> Bool {
  1 <= @row <= site.shape.height and 1 <= @column <= site.shape.width
}

// Its number in the layout.
fn Cell.number(self, site: Layout) -> Size { (@row - 1) * site.shape.width + @column - 1 }

pub data HandSwap { given: Text, first: Cell, second: Cell }

pub HandSwap is Shown {
  fn text(self) -> Text { @given }
}

pub HandSwap is FromText {
  misfit = "must be the row and column of two positions, such as 12,40:87,3"

  fn read(text: Str) -> HandSwap? {
    (first, second) = text.cut(':')
    HandSwap { given: text, first: try parse_cell(first), second: try parse_cell(try second) }
  }
}

fn HandSwap.refuse(self, reason: Str) -> never { problem.refuse("--swap \"{@given}\": {reason}") }

// A position, and the color that the picture wants there.
data Spot { position: Size, wanted: Rgb }

fn HandSwap.locate(self, site: Layout, target: Picture) -> (Spot, Spot) {
  require target.shape == site.shape

  for cell in [@first, @second] {
    if cell.is_within(site) and site.is_opening(cell.number(site)) {
      @refuse("row {cell.row}, column {cell.column} is an opening")
    }
  }

  if not (@first.is_within(site) and @second.is_within(site)) {
    @refuse(
      "it names a cell off the wall, whose rows are 1 to {site.shape.height} "
        + "and columns 1 to {site.shape.width}"
    )
  }

  (@first.spot(site, target), @second.spot(site, target))
}

fn Cell.spot(self, site: Layout, target: Picture) -> Spot {
  number = @number(site)
  Spot { position: site.positions_before(number), wanted: target.pixels[number] }
}

// Plans the wall and then makes the swaps, in order. Returns it with its total error after those.
pub fn arrange_and_swap(
  lots: Stock,
  site: Layout,
  take target: Picture,
  fixed: Pins,
  rounds: Size,
  swaps: [HandSwap],
) -> (Wall, Int) {
  require target.shape == site.shape
  proved require fixed.are_for(lots, site.position_count)

  // Arranging frees the picture, so the few colors that the swaps need are looked up first.
  pairs = swaps.map(each => each.locate(site, target))
  var plan = wall.arrange(lots, site, target, fixed, rounds)
  var error = plan.progress.error_after_refining
  for i, (first, second) in pairs {
    before = first.error(plan, lots) + second.error(plan, lots)
    if not plan.try_swap(first.position, second.position) {
      swaps[i].refuse("it would move a pinned tile")
    }

    error += first.error(plan, lots) + second.error(plan, lots) - before
  }

  if not swaps.is_empty() { wall.check_wall(plan.tiles, lots, fixed) }
  (plan, error)
}

fn Spot.error(self, plan: Wall, lots: Stock) -> Int {
  swatches.tile_error(lots, plan.tiles[@position], @wanted)
}
