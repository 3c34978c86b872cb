import random
import ./picture { Shape }
import ./plain_error
import ./problem { Problem }
import ./samples

fn swap_of(text: Str) -> HandSwap { HandSwap.read(text) else panic("it's well formed") }

expect swap_of("12,040:87,3") == HandSwap {
  given: "12,040:87,3",
  first: Cell { row: 12, column: 40 },
  second: Cell { row: 87, column: 3 },
}

test "a swap is four numbers in digits, in just that form" {
  text = each(
    "",
    "1,1",
    "1,1:2",
    "1:2,2",
    "1,1:2,",
    ",1:2,2",
    "1,1,2,2",
    "1:1,2:2",
    "1,1,1:2,2",
    "1,1:2,2:",
    "1,1:2,2:3,3",
    "+1,1:2,2",
    "1,-1:2,2",
    "1,1: 2,2",
    "1,1:2,2\n",
    "1,1:2,2.0",
    "1,1:2,1_0",
    "1,1:2,0x2",
    "1,1:2,２",
    "1,1:2,99999999999999999999x",
  )

  expect HandSwap.read(text) is none
}

// It's 3 by 2, with an opening in the middle of the top row.
fn wall_with_window() -> Layout {
  pixels: List<Rgb> = [0xffffff, 0, 0xffffff, 0xffffff, 0xffffff, 0xffffff]
  Layout.of_drawing(Picture { shape: Shape { width: 3, height: 2 }, pixels })
}

test "rows and columns count openings, and positions don't" {
  target = samples.noise(1, 3, 2)
  expect swap_of("2,3:1,1").locate(wall_with_window(), target)
    == (
      Spot { position: 4, wanted: target.pixels[5] },
      Spot { position: 0, wanted: target.pixels[0] },
    )
}

test "a cell off the wall is refused, however far off it is" {
  cell = each("0,1", "1,0", "2,0", "3,1", "1,4", "4294967297,1", "1,18446744073709551617")
  text = each("{cell}:1,1", "01,1:{cell}", "{cell}:{cell}")
  reason = "it names a cell off the wall, whose rows are 1 to 2 and columns 1 to 3"
  expect swap_of(text).locate(wall_with_window(), samples.noise(1, 3, 2)) fails Problem {
    message: "--swap \"{text}\": {reason}",
  }
}

test "an opening is refused, whatever it's swapped with" {
  text = each("1,2:1,1", "2,2:1,02", "1,2:1,2", "0,0:1,2")
  expect swap_of(text).locate(wall_with_window(), samples.noise(1, 3, 2)) fails Problem {
    message: "--swap \"{text}\": row 1, column 2 is an opening",
  }
}

// Returns the tiles of a 4x1 wall whose plan is [0, 1, 0, 2], with the first one pinned.
fn swap_beside_pin(texts: [Str]) -> List<u32> {
  lots = samples.stock_of([(0x000000, 2), (0x808080, 1), (0xffffff, 1)])
  target = Picture { shape: Shape { width: 4, height: 1 }, pixels: [0, 0x808080, 0, 0xffffff] }
  var fixed = Pins(lots, 4)
  fixed.add(lots, 0, 0)
  (plan, _) =
    arrange_and_swap(lots, Layout.full(target.shape), target, fixed, 1, texts.map(swap_of))
  expect plan.pinned == [1]
  plan.tiles
}

fn moves_pin(text: Str) -> Text { "--swap \"{text}\": it would move a pinned tile" }

test "a pinned tile isn't moved, even to be put back" {
  text = each("1,1:1,2", "1,4:1,1")
  expect swap_beside_pin([text]) fails Problem { message: moves_pin(text) }
  expect swap_beside_pin([text, text]) fails Problem { message: moves_pin(text) }
}

test "a swap may name a pin if it changes nothing on the wall that the one before left" {
  expect swap_beside_pin(["1,1:1,1", "1,1:1,3"]) == [0, 1, 0, 2]
  expect swap_beside_pin(["1,2:1,3", "1,1:1,2"]) == [0, 0, 1, 2]
  expect swap_beside_pin(["1,2:1,3", "1,1:1,3"]) fails Problem { message: moves_pin("1,1:1,3") }
}

type Small = Int where 1 <= it <= 12

test "the swaps are made in order on the usual plan, and the error is the finished wall's" (
  seed: u16,
  across: Small,
  down: Small,
  wishes: [(u8, u8)],
) {
  (width, height) = samples.each_size(across, down, has_openings: true)
  var rng = random.new(seed)
  drawing = samples.drawing(seed, width, height)
  (layout, target) = (Layout.of_drawing(drawing), samples.noise(Int(seed) + 1, width, height))
  cells = List.filled_by(width * height, cell => cell).filter(cell => drawing.pixels[cell] != 0)
  var counts = List<(Rgb, u32)>.filled_by(1 + rng.below(20), _ => (u32(rng.below(1 << 24)), 0))
  for _ in cells { counts[rng.below(counts.size)].1 += 1 }
  lots = samples.stock_of(counts)
  fixed = samples.random_pins(lots, rng.below(cells.size), edit rng)
  usual = wall.arrange(lots, layout, target, fixed, 2)
  names = cells.map(cell => "{cell / width + 1},{cell % width + 1}")
  var tiles = copy usual.tiles, swaps = List<HandSwap>()
  for wish in wishes {
    (first, second) = (Int(wish.0) % cells.size, Int(wish.1) % cells.size)
    asked = swap_of("{names[first]}:{names[second]}")
    var next = copy tiles
    (next[first], next[second]) = (tiles[second], tiles[first])
    if any at, tile in next { fixed.lot_at(at) is some(pin) and tile != pin } {
      expect arrange_and_swap(lots, layout, target, fixed, 2, swaps + [asked]) fails Problem {
        message: moves_pin(asked.given),
      }
    } else {
      tiles = next
      swaps.push(asked)
    }
  }

  (plan, error) = arrange_and_swap(lots, layout, target, fixed, 2, swaps)
  expect (plan.tiles, plan.progress, plan.pinned) == (tiles, usual.progress, usual.pinned)
  measured = tiles.map(lot => counts[lot].0)
  expect error == plain_error.of_wall(measured, cells.map(cell => target.pixels[cell]))
}
