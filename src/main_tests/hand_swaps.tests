// Swaps by hand, with --swap.
import random
import server/scenarios { CommandResult, read_file, run_command, write_file }
import ../color { Rgb }
import ../main {
  expect_no_plan, failure, setting_list, summary, with_tool, with_wall, write_black_and_white,
  write_drawing, write_picture, write_pins, write_stock,
}
import ../picture { Shape }
import ../samples { drawing_of, grays, picture_of }
import ./read_back {
  Setting, Small, expect_previewed, printed_error, read_lists, sample_names, write_inputs,
}

const five_tiles = "coal,#18161a\nbrick,#b03428\nmoss,#54a048\nnavy,#203096\nstraw,#e2cc60\n"

// Writes a 3x2 picture of black, white, red, green, blue and yellow, and a tile for each.
fn write_six_colors() {
  write_file("stock.csv", "tile,color\n{five_tiles}milk,#f0ece0\n")
  write_picture(picture_of(3, [0x000000, 0xffffff, 0xff0000, 0x00ff00, 0x0000ff, 0xffff00]))
}

// `ending` is such as "1 swap by hand: 6.01".
fn with_last_line(usual: CommandResult, ending: Str) -> CommandResult {
  CommandResult { stdout: "{usual.stdout}color error after {ending}\n" }
}

test "a swap by hand may raise the error, which a fourth line gives" with scenarios {
  with_tool(() => {
    write_black_and_white()
    expect run_command("stock.csv picture.ppm plan --swap 1,1:1,2") == with_last_line(
      summary("2 tiles on a 2x1 wall, in 1 panel", "0.00"),
      "1 swap by hand: 100.00",
    )
  })
}

test "tiles are swapped between panels" with scenarios {
  with_tool(() => {
    write_six_colors()
    usual = summary("6 tiles on a 3x2 wall, in 4 panels", "18.05")
    expect run_command("stock.csv picture.ppm plan --panel 2x1 --swap 1,3:2,1")
      == with_last_line(usual, "1 swap by hand: 28.60")
    expect read_file("plan/panels/r1-c2.csv") == setting_list(["1,3,1,1,moss,#54a048,no"])
    expect read_file("plan/panels/r2-c1.csv")
      == setting_list(["2,1,1,1,brick,#b03428,no", "2,2,1,2,navy,#203096,no"])
  })
}

test "swaps are made in order, and all of them are counted" with scenarios {
  with_tool(() => {
    write_six_colors()
    (swaps, last_line) = each(
      ("--swap 1,1:1,2 --swap 1,2:2,3", "2 swaps by hand: 53.07"),
      ("--swap 1,2:2,2 --swap 2,3:2,3 --swap 2,2:1,2", "3 swaps by hand: 18.05"),
    )

    expect run_command("stock.csv picture.ppm plan {swaps}")
      == with_last_line(summary("6 tiles on a 3x2 wall, in 1 panel", "18.05"), last_line)
  })
}

test "a swap counts openings in its columns, and can't name one" with scenarios {
  with_tool(() => {
    top: List<Rgb> = [0x000000, 0x000000, 0xffffff, 0xffffff, 0xff0000, 0xff0000]
    bottom: List<Rgb> = [0x00ff00, 0x00ff00, 0x0000ff, 0x0000ff, 0xffff00, 0xffff00]
    write_file("stock.csv", "tile,color\n{five_tiles}")
    write_picture(picture_of(6, top + top + bottom + bottom))
    write_drawing(drawing_of([".#.", "..."]))
    expect run_command("{with_wall} --swap 1,1:1,2")
      == failure(1, "--swap \"1,1:1,2\": row 1, column 2 is an opening")
    expect_no_plan()
    expect run_command("{with_wall} --swap 1,3:2,2") == with_last_line(
      summary("5 tiles on a 3x2 wall, in 1 panel", "19.59"),
      "1 swap by hand: 32.56",
    )
  })
}

test "nothing is written if a swap is off the wall, or would move a pin" with scenarios {
  with_tool(() => {
    write_six_colors()
    off_wall = "it names a cell off the wall, whose rows are 1 to 2 and columns 1 to 3"
    expect run_command("stock.csv picture.ppm plan --swap 1,1:2,3 --swap 1,1:3,2")
      == failure(1, "--swap \"1,1:3,2\": {off_wall}")
    write_pins("2,2,navy\n")
    expect run_command("stock.csv picture.ppm plan --pins pins.csv --swap 1,1:2,3 --swap 1,1:02,2")
      == failure(1, "--swap \"1,1:02,2\": it would move a pinned tile")
    expect_no_plan()
  })
}

test "a swap may bring a pin a tile of its own lot, but no other, even for a moment"
    with scenarios {
  with_tool(() => {
    write_stock("slate,#303030,2\nash,#7a7a7a,1\n")
    write_picture(grays(3, [0x30, 0x7a, 0x30]))
    write_pins("1,1,slate\n")
    command = "stock.csv picture.ppm plan --pins pins.csv"
    expect run_command("{command} --swap 1,1:1,2 --swap 1,2:1,1")
      == failure(1, "--swap \"1,1:1,2\": it would move a pinned tile")
    expect run_command("{command} --swap 1,2:1,3 --swap 1,1:1,2") == with_last_line(
      summary("3 tiles on a 3x1 wall, in 1 panel", "0.00"),
      "2 swaps by hand: 22.13",
    )
  })
}

test "the lists, the preview and the last error are all of the wall after the swaps" (
  seed: u16,
  columns: Small,
  rows: Small,
  swap_count: Small,
) with scenarios {
  with_tool(() => {
    (width, height) = samples.each_size(columns, rows)
    var rng = random.new(seed)
    palette = List<Rgb>.filled_by(sample_names.size, _ => u32(rng.below(1 << 24)))
    target = samples.noise(Int(seed) + 1, width, height)
    example = List.filled_by(width * height, at => {
      Setting { lot: rng.below(palette.size), is_pinned: at > 0 and rng.below(4) == 0 }
    })

    write_inputs(example, palette, target)
    panel = Shape { width: 2 + width / 9, height: 2 + height / 9 }
    command = "stock.csv picture.ppm plan --pins pins.csv --panel {panel}"
    usual = run_command(command)
    var laid = read_lists(target.shape, panel, palette), options = ""
    free = List.filled_by(laid.size, at => at).filter(at => not laid[at].is_pinned)
    for _ in 0..swap_count {
      (a, b) = (free[rng.below(free.size)], free[rng.below(free.size)])
      options.add(" --swap {a / width + 1},{a % width + 1}:{b / width + 1},{b % width + 1}")
      laid.swap(a, b)
    }

    outcome = run_command(command.replace("plan", "swapped") + options)
    expect read_lists(target.shape, panel, palette, "swapped") == laid
    expect_previewed(laid, target.shape, palette, "swapped")
    error = printed_error(laid, palette, target)
    noun = if swap_count == 1 { "swap" } else { "swaps" }
    expect outcome == with_last_line(usual, "{swap_count} {noun} by hand: {error}")
  })
}
