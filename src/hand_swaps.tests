import ./picture { Shape }
import ./problem { Problem }
import ./samples

fn swap_of(text: Str) -> HandSwap { HandSwap.read(text) else panic("it's well formed") }

expect swap_of("12,040:87,3") == HandSwap {
  given: "12,040:87,3",
  first: Cell { row: 12, column: 40 },
  second: Cell { row: 87, column: 3 },
}

test "a swap is four numbers in digits, in just that form" {
  text = each(
    "",
    "1,1",
    "1,1:2",
    "1:2,2",
    "1,1:2,",
    ",1:2,2",
    "1,1,2,2",
    "1:1,2:2",
    "1,1,1:2,2",
    "1,1:2,2:",
    "1,1:2,2:3,3",
    "+1,1:2,2",
    "1,-1:2,2",
    "1,1: 2,2",
    "1,1:2,2\n",
    "1,1:2,2.0",
    "1,1:2,1_0",
    "1,1:2,0x2",
    "1,1:2,２",
    "1,1:2,99999999999999999999x",
  )

  expect HandSwap.read(text) is none
}

// It's 3 by 2, with an opening in the middle of the top row.
fn wall_with_window() -> Layout {
  pixels: List<Rgb> = [0xffffff, 0, 0xffffff, 0xffffff, 0xffffff, 0xffffff]
  Layout.of_drawing(Picture { shape: Shape { width: 3, height: 2 }, pixels })
}

test "rows and columns count openings, and positions don't" {
  target = samples.noise(1, 3, 2)
  expect swap_of("2,3:1,1").locate(wall_with_window(), target)
    == (
      Spot { position: 4, wanted: target.pixels[5] },
      Spot { position: 0, wanted: target.pixels[0] },
    )
}

test "a cell off the wall is refused, however far off it is" {
  cell = each("0,1", "1,0", "2,0", "3,1", "1,4", "4294967297,1", "1,18446744073709551617")
  text = each("{cell}:1,1", "01,1:{cell}", "{cell}:{cell}")
  reason = "it names a cell off the wall, whose rows are 1 to 2 and columns 1 to 3"
  expect swap_of(text).locate(wall_with_window(), samples.noise(1, 3, 2)) fails Problem {
    message: "--swap \"{text}\": {reason}",
  }
}

test "an opening is refused, whatever it's swapped with" {
  text = each("1,2:1,1", "2,2:1,02", "1,2:1,2", "0,0:1,2")
  expect swap_of(text).locate(wall_with_window(), samples.noise(1, 3, 2)) fails Problem {
    message: "--swap \"{text}\": row 1, column 2 is an opening",
  }
}
