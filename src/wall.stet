// Turns a stock and a picture into the *planned* wall. Once the hand_swaps module has made any
// swaps by hand in that, it's the *finished* wall.
part proofs/wall

import ./bit_list
import ./color { Rgb, Swatch }
import ./color_error { whole_wall_error }
import ./exact
import ./final_check
import ./layout { Layout }
import ./picture { Picture }
import ./pins { Pins, has_every_pin }
import ./refine
import ./split
import ./stock { Stock, is_exactly_the_stock }
import ./swatches
import ./wall_order

pub data Mismatch { tiles: Int, positions: Int }

// How the matching went. Errors are totals over the wall.
pub data Progress { error_after_split: Int, error_after_refining: Int, swaps: Int }

spec fn Progress.is_unrefined(self) -> Bool {
  @swaps == 0 and @error_after_split == @error_after_refining
}

// Each position has a tile, which is the number of its lot. Only `arrange` makes a Wall.
pub type Wall {
  pub readonly layout: Layout,
  pub readonly tiles: List<u32>,
  pub readonly progress: Progress,
  pub readonly pinned: List<u64>,  // a bit for each position
}
  claim @tiles.size == @layout.position_count

pub inline fn Wall.is_pinned(self, position: Size) -> Bool { bit_list.is_set(@pinned, position) }

// Returns false, and changes nothing, if that would put another tile at a pin.
pub fn Wall.try_swap(edit self, first: Size, second: Size) -> Bool {
  require first < @tiles.size, second < @tiles.size
  claim result
    == (old @tiles[first] == old @tiles[second]
      or not (bit_list.has(@pinned, first) or bit_list.has(@pinned, second)))
  claim @tiles == if result { (old @tiles).swapped(first, second) } else { old @tiles }
  claim @layout == old @layout and @progress == old @progress and @pinned == old @pinned

  if @tiles[first] != @tiles[second] and (@is_pinned(first) or @is_pinned(second)) { return false }
  @tiles.swap(first, second)
  true
}

// The limits are on the tiles and the positions that aren't pinned.
spec fn is_within_limits(lots: Stock, pixels: [Rgb], fixed: Pins) -> Bool {
  exact.is_within_limits(swatches.free_tiles(lots, fixed), swatches.free_positions(pixels, fixed))
}

// No other arrangement of the same stock, with the same pins, has a lower error.
spec fn is_best(tiles: [u32], lots: Stock, pixels: [Rgb], fixed: Pins) -> Bool {
  opaque

  every other: List<u32> {
    if other.size == tiles.size
        and is_exactly_the_stock(other, lots)
        and has_every_pin(other, fixed) {
      whole_wall_error(tiles, lots, pixels) <= whole_wall_error(other, lots, pixels)
    }
  }
}

pub fn arrange(
  lots: Stock,
  layout: Layout,
  take target: Picture,
  fixed: Pins,
  rounds: Size,
) -> Wall {
  require target.shape == layout.shape
  proved require fixed.are_for(lots, layout.position_count)

  // A stock is refused exactly when its lots' counts don't add up to the number of positions.
  claim fails == (lots.all_counts().sum() != layout.position_count)
  claim if succeeds {
    result.layout == layout and result.tiles.size == layout.position_count
  }

  // Every tile is used exactly once, and each pinned tile is at its pin.
  claim if succeeds { is_exactly_the_stock(result.tiles, lots) }
  claim if succeeds {
    has_every_pin(result.tiles, fixed) and result.pinned == fixed.pinned
  }

  // The error that's reported is the wall's, and it fell by at least one for each swap.
  claim if succeeds {
    result.progress.error_after_refining == whole_wall_error(
      result.tiles,
      lots,
      layout.colors_before(old target.pixels, layout.shape.area()),
    )
      and 0
        <= result.progress.swaps
        <= result.progress.error_after_split - result.progress.error_after_refining
  }

  // With no refining, the error that's reported for splitting is the wall's too.
  claim if succeeds and rounds == 0 {
    result.progress.error_after_split == result.progress.error_after_refining
  }

  // Within the limits, the wall has the least possible error, and has it before any refining.
  spec shown = layout.colors_before(old target.pixels, layout.shape.area())
  claim if succeeds and is_within_limits(lots, shown, fixed) {
    is_best(result.tiles, lots, shown, fixed) and result.progress.is_unrefined()
  }

  if lots.tile_count != layout.position_count {
    fail Mismatch { tiles: lots.tile_count, positions: layout.position_count }
  }

  wanted = layout.wanted_colors(target)

  // The main arrays leave out the pinned pairs, so splitting and refining can't move those.
  spec pixels = wanted
  pinned_error = color_error.measure_pins(wanted, lots, fixed)
  var positions = list_positions(wanted, fixed)
  var tiles = swatches.list_tiles(lots, fixed)
  spec (listed_tiles, listed_positions) = (tiles, positions)
  progress = match_tiles(edit tiles, edit positions, pinned_error, rounds)
  proof order_is_ignored(tiles, listed_tiles, positions, listed_positions, lots, pixels, fixed)
  spec (matched_tiles, matched_positions) = (tiles, positions)
  placed = wall_order.place_lots(tiles, positions, fixed)
  proof wall_has_the_stock(placed, matched_tiles, matched_positions, lots, fixed)
  proof wall_has_the_error(placed, matched_tiles, matched_positions, lots, pixels, fixed)
  proof limits_are_the_arrays(listed_positions, lots, pixels, fixed)
  proof wall_is_best(placed, matched_tiles, matched_positions, lots, pixels, fixed)
  final_check.check_wall(placed, lots, fixed)
  Wall { layout, tiles: placed, progress, pinned: fixed.pinned }
}

// It takes the colors so that their memory is free again before the tiles are listed.
fn list_positions(take wanted: List<Rgb>, fixed: Pins) -> List<Swatch> {
  swatches.list_positions(wanted, fixed)
}

// Matches the main arrays exactly if they're within the limits, and otherwise splits and refines
// them.
fn match_tiles(
  edit tiles: [Swatch],
  edit positions: [Swatch],
  pinned_error: Int,
  rounds: Size,
) -> Progress {
  require tiles.size == positions.size
  claim is_permutation(tiles, old tiles) and is_permutation(positions, old positions)
  claim result.error_after_refining == pinned_error + color_error.arrays_error(tiles, positions)
  claim 0 <= result.swaps <= result.error_after_split - result.error_after_refining
  claim if rounds == 0 { result.error_after_split == result.error_after_refining }
  claim if exact.is_within_limits(old tiles, old positions) {
    exact.has_least_error(tiles, positions) and result.is_unrefined()
  }

  if exact.try_match(edit tiles, edit positions) {
    least = pinned_error + color_error.measure_arrays(tiles, positions)
    return Progress { error_after_split: least, error_after_refining: least, swaps: 0 }
  }

  split.match_by_medians(edit tiles, edit positions)
  error_after_split = pinned_error + color_error.measure_arrays(tiles, positions)
  swaps = refine.refine(edit tiles, positions, rounds)
  error_after_refining = pinned_error + color_error.measure_arrays(tiles, positions)
  Progress { error_after_split, error_after_refining, swaps }
}
