// These tests run the real main on a simulated machine.
import csv
import random
import server/scenarios {
  CommandResult, check_all_or_nothing, check_concurrent, read_file, read_file_bytes, run_command,
  write_file,
}
import ./color { Rgb }
import ./plain_color
import ./samples { drawing_of, grays, picture_of }

const stock_file = "tile,color,count\nslate,#202020,2\nash,#505050,2\nstone,#808080,2\n"

// The machine starts with that stock in stock.csv, and with picture.ppm, whose 3 by 2 grays are
// light on the left and dark on the right.
fn with_tool(scene: fn()) {
  picture_file = ppm_file(grays(3, [0x7e, 0x50, 0x21, 0x7d, 0x4f, 0x23]))
  files = [("stock.csv", stock_file.bytes), ("picture.ppm", picture_file[..])]
  scenarios.run(main, autostart: false, files: files, scene)
}

// The image's levels are written as they are, and the header says that `brightest` stands for 255.
fn ppm_file(image: Picture, brightest: u8 = 255) -> List<u8> {
  header = "P6 {image.shape.width} {image.shape.height} {brightest}\n"
  concat([header, image.pixels.flat_map(pixel => color.channels(pixel).list())])
}

fn write_picture(image: Picture, brightest: u8 = 255) {
  write_file("picture.ppm", ppm_file(image, brightest))
}

fn write_drawing(drawing: Picture) { write_file("drawing.ppm", ppm_file(drawing)) }

// Each line has a lot's name, color and count.
fn write_stock(lines: Str) { write_file("stock.csv", "tile,color,count\n{lines}") }

// Each line has a pin's row, column and tile.
fn write_pins(lines: Str) { write_file("pins.csv", "row,column,tile\n{lines}") }

fn failure(exit_code: u8, message: Str) -> CommandResult {
  CommandResult { exit_code, stderr: "mosaic: {message}\n" }
}

// What a run prints if refining makes no swap.
fn summary(first_line: Str, error: Str) -> CommandResult {
  CommandResult {
    stdout: "{first_line}\n"
      + "color error after splitting: {error}\ncolor error after 0 swaps: {error}\n",
  }
}

// `ending` is such as "1 swap by hand: 6.01".
fn with_last_line(usual: CommandResult, ending: Str) -> CommandResult {
  CommandResult { stdout: "{usual.stdout}color error after {ending}\n" }
}

fn setting_list(lines: [Str]) -> Text {
  "row,column,panel_row,panel_column,tile,color,pinned\n{lines.join("\n")}\n"
}

fn expect_no_plan() {
  expect read_file_bytes("plan/preview.png") is none and read_file("plan/panels/r1-c1.csv") is none
}

test "it writes a setting list for each panel" with scenarios {
  with_tool(() => {
    expect run_command("stock.csv picture.ppm plan --panel 2x2")
      == summary("6 tiles on a 3x2 wall, in 2 panels", "0.73")

    expect read_file("plan/panels/r1-c1.csv") == setting_list([
      "1,1,1,1,stone,#808080,no", "1,2,1,2,ash,#505050,no", "2,1,2,1,stone,#808080,no",
      "2,2,2,2,ash,#505050,no",
    ])

    expect read_file("plan/panels/r1-c2.csv")
      == setting_list(["1,3,1,1,slate,#202020,no", "2,3,2,1,slate,#202020,no"])
  })
}

type Small = Int where 1 <= it <= 5

// A small wall has few colors, so it's matched exactly. This also tries one that's large enough to
// be split and refined.
fn each_size(width: Small, height: Small) -> (Int, Int) {
  margin = each(0, 21)
  (width + margin, height + margin)
}

// Each name, and how a CSV file has it.
const sample_names = [
  ("ash", "ash"),
  ("grès", "grès"),
  ("blue, deep", "\"blue, deep\""),
  ("6\" slate", "\"6\"\" slate\""),
]

// A position's tile, as an index into `sample_names`, and whether it's pinned.
data Setting { lot: Size, is_pinned: Bool }

// Writes inputs that this wall would satisfy.
fn write_inputs(example: [Setting], palette: [Rgb], target: Picture) {
  var stock_text = "", pins_text = ""
  for lot, measured in palette {
    stock_text.add("{sample_names[lot].1},#{measured.hex(6)},{example.count(x => x.lot == lot)}\n")
  }

  for position, setting in example {
    (row, column) = (position / target.shape.width, position % target.shape.width)
    if setting.is_pinned {
      pins_text.add("{row + 1},{column + 1},{sample_names[setting.lot].1}\n")
    }
  }

  write_stock(stock_text)
  write_pins(pins_text)
  write_picture(target)
}

// Returns the wall as its setters would lay it.
fn read_lists(shape: Shape, panel: Shape, palette: [Rgb], out: Str = "plan") -> List<Setting> {
  var laid = List<Setting?>.filled(shape.area(), none)
  for top in 0..shape.height by panel.height {
    for left in 0..shape.width by panel.width {
      name = "{out}/panels/r{top / panel.height + 1}-c{left / panel.width + 1}.csv"
      for cells in csv.rows(read_file(name) else panic("{name} is missing"), ',')[1..] {
        numbers = cells[..4].map(cell => (cell.to_int() else panic("it isn't a number")) - 1)
        (row, column) = (numbers[0], numbers[1])
        lot = sample_names.find_where(x => x.0 == cells[4]) else panic("it's an unknown tile")
        expect cells.size == 7 and cells[5] == "#{palette[lot].hex(6)}"
        expect numbers[2..] == [row - top, column - left] and column < shape.width
        expect laid[row * shape.width + column] is none
        laid[row * shape.width + column] = Setting { lot, is_pinned: cells[6] == "yes" }
      }
    }
  }

  laid.map(setting => setting else panic("a position isn't on any list"))
}

// So small a wall has 24 pixels for a tile, of which the last is grout.
fn expect_previewed(laid: [Setting], shape: Shape, palette: [Rgb], out: Str = "plan") {
  shown = png_reader.decode(read_file_bytes("{out}/preview.png") else panic("it's missing"))
  expect shown.shape == Shape { width: shape.width * 24, height: shape.height * 24 }
  expect shown.pixels == List.filled_by(shown.pixels.size, at => {
    (y, x) = (at / shown.shape.width, at % shown.shape.width)
    is_grout = y % 24 == 23 or x % 24 == 23
    if is_grout { u32(0x46423e) } else { palette[laid[y / 24 * shape.width + x / 24].lot] }
  })
}

test "the saved plan has the stock and the pins that were read, and the error that's printed" (
  seed: u16,
  columns: Small,
  rows: Small,
  panel_columns: Small,
  panel_rows: Small,
) with scenarios {
  with_tool(() => {
    (width, height) = each_size(columns, rows)
    (across, down) = (panel_columns + width / 9, panel_rows + height / 9)
    var rng = random.new(seed)
    palette = List<Rgb>.filled_by(1 + rng.below(sample_names.size), _ => u32(rng.below(1 << 24)))
    target = samples.noise(Int(seed) + 1, width, height)
    example = List.filled_by(width * height, _ => {
      Setting { lot: rng.below(palette.size), is_pinned: rng.below(3) == 0 }
    })

    write_inputs(example, palette, target)
    outcome = run_command("stock.csv picture.ppm plan --pins pins.csv --panel {across}x{down}")
    expect outcome.exit_code == 0
    laid = read_lists(target.shape, Shape { width: across, height: down }, palette)
    expect laid.map(x => x.lot).sorted() == example.map(x => x.lot).sorted()
    expect_previewed(laid, target.shape, palette)

    var error = 0
    for position, setting in laid {
      expect if example[position].is_pinned {
        setting == example[position]
      } else {
        not setting.is_pinned
      }

      error += color.error_between(
        plain_color.of_rgb(palette[setting.lot]),
        plain_color.of_rgb(target.pixels[position]),
      )
    }

    typical = (F64(error) / F64(width * height)).sqrt() / 10.0
    expect outcome.stdout.ends_with(": {typical.to_fixed(2)}\n")
  })
}

test "a stock that doesn't match is refused, and nothing is written" with scenarios {
  with_tool(() => {
    write_file("few.csv", "tile,color\na,#000000\n")
    write_file("many.csv", "{stock_file}extra,#000000,1\n")
    start = "the 3x2 picture has 6 positions and the stock has"
    expect run_command("few.csv picture.ppm plan")
      == failure(1, "{start} 1 tile, which is 5 too few{no_count_column}")
    expect run_command("many.csv picture.ppm plan")
      == failure(1, "{start} 7 tiles, which is 1 too many")
    expect_no_plan()
  })
}

test "pins stay put, and a finished panel's list can be pinned for a new picture" with scenarios {
  with_tool(() => {
    write_pins("1,1,slate\n")
    expect run_command("stock.csv picture.ppm plan --pins pins.csv --panel 1x2").exit_code == 0
    expect read_file("plan/panels/r1-c1.csv")
      == setting_list(["1,1,1,1,slate,#202020,yes", "2,1,2,1,stone,#808080,no"])

    write_file("new.ppm", ppm_file(grays(3, [0x7e, 0x7e, 0x50, 0x21, 0x21, 0x50])))
    both = "--pins pins.csv --pins plan/panels/r1-c1.csv"
    expect run_command("stock.csv new.ppm second {both} --panel 1x2").exit_code == 0
    expect read_file("second/panels/r1-c1.csv")
      == setting_list(["1,1,1,1,slate,#202020,yes", "2,1,2,1,stone,#808080,yes"])
    expect run_command("stock.csv picture.ppm third --pins stock.csv")
      == failure(1, "stock.csv: the header has no column \"row\"")
  })
}

test "a bad input is named" with scenarios {
  with_tool(() => {
    write_file("twice.csv", "{stock_file}ash,#000000,0\n")
    expect run_command("twice.csv picture.ppm plan")
      == failure(1, "twice.csv: the tile \"ash\" is listed twice")
    expect run_command("stock.csv stock.csv plan")
      == failure(1, "stock.csv: it isn't a PNG or a binary PPM file")
    expect run_command("none.csv picture.ppm plan")
      == failure(2, "none.csv: no such file or folder")
    option = each("--panel 0x4", "--panel 4", "--rounds -1")
    expect run_command("stock.csv picture.ppm plan {option}").exit_code == 2
  })
}

test "an earlier plan is never overwritten" with scenarios {
  with_tool(() => {
    expect run_command("stock.csv picture.ppm plan --panel 2x2").exit_code == 0
    before = read_file("plan/panels/r1-c1.csv")
    expect run_command("stock.csv picture.ppm plan") == failure(3, "plan: it already exists")
    expect run_command("stock.csv picture.ppm stock.csv")
      == failure(3, "stock.csv: it already exists")
    expect read_file("plan/panels/r1-c1.csv") == before and read_file("stock.csv") == stock_file
  })
}

test "whatever fails, the plan is whole or missing" with scenarios {
  with_tool(() => check_all_or_nothing("stock.csv picture.ppm plan --panel 2x2"))
}

test "two runs into one folder don't mix their plans" with scenarios {
  with_tool(() => {
    check_concurrent(
      "stock.csv picture.ppm plan --panel 2x2",
      "stock.csv picture.ppm plan --panel 3x1",
    )
  })
}

// Writes a picture of two grays, and a tile for each.
fn write_two_grays() {
  write_stock("slate,#303030,1\nash,#7a7a7a,1\n")
  write_picture(grays(2, [0x30, 0x7a]))
}

test "a stock's blank rows are skipped" with scenarios {
  with_tool(() => {
    text = each(
      "tile,color,count\nslate,#303030,1\n,,\nash,#7a7a7a,1\n",
      ",\r\n  \r\ntile,color\r\n\"\",\"\"\r\nslate,#303030\r\n , ,,\r\nash,#7a7a7a\r\n,",
    )

    write_two_grays()
    write_file("stock.csv", text)
    expect run_command("stock.csv picture.ppm plan")
      == summary("2 tiles on a 2x1 wall, in 1 panel", "0.00")
  })
}

test "blank rows among the pins are skipped" with scenarios {
  with_tool(() => {
    write_two_grays()
    write_file("pins.csv", ",,\nrow,column,tile\n,,\n1,1,ash\n,,\n")
    expect run_command("stock.csv picture.ppm plan --pins pins.csv")
      == summary("2 tiles on a 2x1 wall, in 1 panel", "27.10")
  })
}

test "a row with one cell filled in is refused, and its number counts blank rows" with scenarios {
  with_tool(() => {
    write_picture(grays(2, [0x30, 0x7a]))
    write_file("stock.csv", ",,\ntile,color,count\nslate,#303030,1\n , ,\n,,1\nash,#7a7a7a,1\n")
    expect run_command("stock.csv picture.ppm plan")
      == failure(1, "stock.csv: line 5: \"\" isn't a color such as #1a2b3c")

    write_two_grays()
    write_file("pins.csv", "row,column,tile,note\n,,,\n,,,the signature goes here\n1,1,ash,\n")
    expect run_command("stock.csv picture.ppm plan --pins pins.csv")
      == failure(1, "pins.csv: line 3: \"\" isn't a row from 1 to 1")
  })
}

test "a file of only blank rows is empty" with scenarios {
  with_tool(() => {
    write_file("blank.csv", ",,\n  \n,,\n")
    expect run_command(
      each("blank.csv picture.ppm plan", "stock.csv picture.ppm plan --pins blank.csv")
    ) == failure(1, "blank.csv: it's empty")
  })
}

const no_count_column = "; the stock has no column \"count\", so each row is one tile"

test "a stock that doesn't match is told if it has no count column" with scenarios {
  with_tool(() => {
    write_file("stock.csv", "tile,color,qty\nslate,#303030,2\nash,#7a7a7a,1\n")
    write_picture(grays(3, [0x30, 0x30, 0x7a]))
    too_few = "the 3x1 picture has 3 positions and the stock has 2 tiles, which is 1 too few"
    expect run_command("stock.csv picture.ppm plan") == failure(1, too_few + no_count_column)

    write_file("stock.csv", "tile,color\nslate,#303030\n,\nash,#7a7a7a\nchalk,#ffffff\n")
    write_picture(grays(2, [0x30, 0x7a]))
    too_many = "the 2x1 picture has 2 positions and the stock has 3 tiles, which is 1 too many"
    expect run_command("stock.csv picture.ppm plan") == failure(1, too_many + no_count_column)
  })
}

test "only the header decides whether a refusal mentions the count column" with scenarios {
  with_tool(() => {
    (header, has_column) = each(
      ("tile,color", false),
      ("tile,color,qty", false),
      ("tile,color,counts", false),
      ("tile,color,", false),
      ("tile,color,count", true),
      ("tile,color,\" Count\"", true),
    )

    (rows, count) = (each(0, 1, 6, 7), each(1, 6))
    last_cell = if header == "tile,color" { "" } else { ",{count}" }
    lines = List.filled_by(rows, i => "t{i},#000000{last_cell}\n")
    write_file("stock.csv", "{header}\n{lines.join("")}")
    tiles = if has_column { rows * count } else { rows }
    outcome = run_command("stock.csv picture.ppm plan")
    if tiles == 6 {
      expect outcome.exit_code == 0 and outcome.stderr == "" and outcome.stdout.lines().size == 3
    } else {
      verdict = if tiles < 6 { "{6 - tiles} too few" } else { "{tiles - 6} too many" }
      reason = if has_column { "" } else { no_count_column }
      expect outcome.exit_code == 1 and outcome.stderr.ends_with("which is {verdict}{reason}\n")
    }
  })
}

// Writes a 3x2 wall with a door in the middle of its bottom row, and a picture and a stock for it.
fn write_wall_with_door() {
  write_stock("slate,#303030,3\nash,#7a7a7a,2\n")
  write_picture(picture_of(3, [0x303030, 0x7a7a7a, 0x303030, 0x7a7a7a, 0x7a3030, 0x303030]))
  write_drawing(drawing_of(["...", ".#."]))
}

const with_wall = "stock.csv picture.ppm plan --wall drawing.ppm"

test "a door gets no tile, and its wall's list works as pins" with scenarios {
  with_tool(() => {
    write_wall_with_door()
    expect run_command(with_wall) == summary("5 tiles on a 3x2 wall, in 1 panel", "0.00")
    list = setting_list([
      "1,1,1,1,slate,#303030,no", "1,2,1,2,ash,#7a7a7a,no", "1,3,1,3,slate,#303030,no",
      "2,1,2,1,ash,#7a7a7a,no", "2,3,2,3,slate,#303030,no",
    ])

    expect read_file("plan/panels/r1-c1.csv") == list
    write_file("new.ppm", ppm_file(grays(2, [0x30, 0x7a])))
    again = "stock.csv new.ppm again --wall drawing.ppm --pins plan/panels/r1-c1.csv"
    expect run_command(again).exit_code == 0
    expect read_file("again/panels/r1-c1.csv") == list.replace(",no\n", ",yes\n")
  })
}

test "a panel with no position gets no list, and the others keep their names" with scenarios {
  with_tool(() => {
    write_picture(grays(5, [0x41, 0x30, 0x41, 0x41, 0x7a, 0x30, 0x7a, 0x41, 0x41, 0x41]))
    write_stock("slate,#303030,2\nash,#7a7a7a,2\n")
    write_drawing(drawing_of(["#.##.", "..###"]))
    write_pins("1,5,slate\n2,1,ash\n")
    expect run_command("{with_wall} --pins pins.csv --panel 2x2")
      == summary("4 tiles on a 5x2 wall, in 2 panels", "19.16")
    expect read_file("plan/panels/r1-c1.csv") == setting_list([
      "1,2,1,2,slate,#303030,no", "2,1,2,1,ash,#7a7a7a,yes", "2,2,2,2,ash,#7a7a7a,no",
    ])
    expect read_file("plan/panels/r1-c2.csv") is none
    expect read_file("plan/panels/r1-c3.csv") == setting_list(["1,5,1,1,slate,#303030,yes"])
  })
}

test "a wide picture is cut off at the sides" with scenarios {
  with_tool(() => {
    write_picture(grays(5, [0x30, 0x40, 0x50, 0x64, 0x78, 0x30, 0x40, 0x54, 0x64, 0x78]))
    write_stock("slate,#414141,1\nash,#656565,1\n")
    write_drawing(drawing_of([".."]))
    expect run_command(with_wall) == summary("2 tiles on a 2x1 wall, in 1 panel", "0.00")
  })
}

test "a tall picture is cut off at the top and the bottom" with scenarios {
  with_tool(() => {
    write_picture(grays(2, [0x7a, 0x7a, 0x30, 0x7a, 0x40, 0x64, 0x70, 0x30, 0x7a, 0x7a]))
    write_stock("slate,#383838,1\nflint,#585858,1\nsmoke,#4a4a4a,1\n")
    write_drawing(drawing_of([".#", ".."]))
    expect run_command(with_wall) == summary("3 tiles on a 2x2 wall, in 1 panel", "0.00")
  })
}

test "a small picture is scaled up" with scenarios {
  with_tool(() => {
    write_stock("blue,#303c64,1\nplum,#553c4b,1\nrust,#793c31,1\n")
    write_picture(picture_of(2, [0x303c64, 0x793c31]))
    write_drawing(drawing_of(["..."]))
    write_pins("1,2,plum\n1,1,blue\n")
    expect run_command("{with_wall} --pins pins.csv")
      == summary("3 tiles on a 3x1 wall, in 1 panel", "0.00")
  })
}

test "the stock has to match the wall's positions" with scenarios {
  with_tool(() => {
    write_stock("slate,#303030,3\nash,#7a7a7a,3\n")
    write_picture(grays(6, [0x41; 24]))
    write_drawing(drawing_of(["...", ".#."]))
    start = "the 3x2 wall has 5 positions and the stock has"
    expect run_command(with_wall) == failure(1, "{start} 6 tiles, which is 1 too many")
    write_file("stock.csv", "tile,color\na,#000000\n")
    expect run_command(with_wall)
      == failure(1, "{start} 1 tile, which is 4 too few{no_count_column}")
    expect_no_plan()
  })
}

test "a pin on an opening is refused" with scenarios {
  with_tool(() => {
    write_wall_with_door()
    write_pins("2,3,slate\n2,2,ash\n")
    expect run_command("{with_wall} --pins pins.csv")
      == failure(1, "pins.csv: line 3: row 2, column 2 is an opening")
  })
}

const not_white_or_black =
  "isn't opaque white (#ffffff) for a position, or opaque black (#000000) for an opening"

test "a bad drawing is named" with scenarios {
  with_tool(() => {
    write_wall_with_door()
    write_drawing(grays(3, [0xff, 0xff, 0xff, 0xfd, 0x00, 0xfd]))
    expect run_command(with_wall) == failure(1, "drawing.ppm: row 2, column 1 {not_white_or_black}")
    write_drawing(drawing_of(["###", "###"]))
    expect run_command(with_wall)
      == failure(1, "drawing.ppm: it has no position, since no cell is white")
    expect run_command("stock.csv picture.ppm plan --wall stock.csv")
      == failure(1, "stock.csv: it isn't a PNG or a binary PPM file")
    expect run_command("stock.csv picture.ppm plan --wall none.png")
      == failure(2, "none.png: no such file or folder")
  })
}

test "in a picture or a drawing, white is the level that its header gives" with scenarios {
  with_tool(() => {
    white = each(u8(1), 122, 255)
    write_stock("black,#000000,1\nwhite,#ffffff,1\n")
    write_picture(grays(3, [0, 0, white]), brightest: white)
    write_file("drawing.ppm", ppm_file(grays(3, [white, 0, white]), brightest: white))
    expect run_command(with_wall) == summary("2 tiles on a 3x1 wall, in 1 panel", "0.00")
  })
}

// A PNG file of one row, whose pixels are 0xRRGGBBAA.
fn png_row(pixels: [u32]) -> List<u8> {
  var file = List<u8>()
  png.write(
    Shape { width: pixels.size, height: 1 },
    :rgb_alpha,
    (_, edit line) => line.copy_from(pixels.flat_map(pixel => pixel.be_bytes().list())),
    piece => file.extend(piece),
  )

  file
}

test "a drawing's transparent cell is refused in its turn, as another color is" with scenarios {
  with_tool(() => {
    write_file("drawing.png", png_row([
      0xffffffff,
      each(u32(0), 0xfffffffe, 0xfefefeff),
      0,
      0x123456ff,
    ]))
    expect run_command("stock.csv picture.ppm plan --wall drawing.png")
      == failure(1, "drawing.png: row 1, column 2 {not_white_or_black}")
  })
}

test "the picture has to be opaque even where it's cut off" with scenarios {
  with_tool(() => {
    write_stock("ash,#7a7a7a,1\n")
    write_file("picture.png", png_row([0x7a7a7aff, 0x7a7a7aff, 0]))
    write_drawing(drawing_of(["."]))
    expect run_command("stock.csv picture.png plan --wall drawing.ppm")
      == failure(1, "picture.png: row 1, column 3 isn't opaque, and every position needs a color")
  })
}

// Plans a wall that's this wide and high, and returns all that's printed and saved.
fn whole_plan(
  width: Int,
  height: Int,
  art: Picture,
  out: Str,
  options: Str,
) -> (CommandResult, List<List<u8>?>) {
  write_picture(art)
  panel = "{max(width / 3 + 1, 2)}x{max(height / 3 + 1, 2)}"
  outcome = run_command("stock.csv picture.ppm {out} --pins pins.csv --panel {panel}{options}")
  expect outcome.exit_code == 0
  names = List.filled_by(9, i => "panels/r{i / 3 + 1}-c{i % 3 + 1}.csv") + ["preview.png"]
  (outcome, names.map(name => read_file_bytes("{out}/{name}")))
}

// Writes a drawing, a stock of single tiles for it, and a pin at its last position.
fn write_drawn_site(seed: Int, drawing: Picture) {
  colors = samples.noise(seed, drawing.pixels.count(pixel => pixel != 0), 1).pixels
  lots = List.filled_by(colors.size, i => "t{i},#{colors[i].hex(6)}\n")
  write_file("stock.csv", "tile,color\n{lots.join("")}")
  last = drawing.pixels.find_last_where(pixel => pixel != 0) else panic("it has a position")
  width = drawing.shape.width
  write_pins("{last / width + 1},{last % width + 1},t0\n")
  write_drawing(drawing)
}

test "an all-white drawing of the picture's size changes nothing" (
  seed: u16,
  columns: Small,
  rows: Small,
) with scenarios {
  with_tool(() => {
    (width, height) = each_size(columns, rows)
    art = samples.noise(Int(seed) + 1, width, height)
    write_drawn_site(seed, grays(width, List.filled(width * height, 0xff)))

    expect whole_plan(width, height, art, "drawn", " --wall drawing.ppm")
      == whole_plan(width, height, art, "plain", "")
  })
}

test "colors that are under openings or cut off change nothing" (
  seed: u16,
  columns: Small,
  rows: Small,
  art_width: Small,
  art_height: Small,
) with scenarios {
  with_tool(() => {
    (width, height) = each_size(columns, rows)
    drawing = samples.drawing(seed, width, height)
    write_drawn_site(seed, drawing)
    art = samples.noise(Int(seed) + 1, art_width * 3, art_height * 3)

    // Lengths are in cells. A pixel overlaps a cell if their centers are within `reach` both ways.
    scale = max(F64(width) / F64(art.shape.width), F64(height) / F64(art.shape.height))
    reach = (scale + 1.0) / 2.0 - 0.000001
    var changed = copy art
    for at in 0..art.pixels.size {
      x = (F64(at % art.shape.width) + 0.5 - F64(art.shape.width) / 2.0) * scale + F64(width) / 2.0
      y = (F64(at / art.shape.width) + 0.5 - F64(art.shape.height) / 2.0) * scale
        + F64(height) / 2.0
      is_seen = any cell, drawn in drawing.pixels {
        drawn != 0
          and (F64(cell % width) + 0.5 - x).abs() < reach
          and (F64(cell / width) + 0.5 - y).abs() < reach
      }

      if not is_seen { changed.pixels[at] ^= 0x808080 }
    }

    expect whole_plan(width, height, changed, "changed", " --wall drawing.ppm")
      == whole_plan(width, height, art, "original", " --wall drawing.ppm")
  })
}

// Writes a 3x2 picture of black, white, red, green, blue and yellow, and a tile for each.
fn write_six_colors() {
  write_file("stock.csv", "tile,color\n{five_tiles}milk,#f0ece0\n")
  write_picture(picture_of(3, [0x000000, 0xffffff, 0xff0000, 0x00ff00, 0x0000ff, 0xffff00]))
}

const five_tiles = "coal,#18161a\nbrick,#b03428\nmoss,#54a048\nnavy,#203096\nstraw,#e2cc60\n"

test "a swap by hand may raise the error, which a fourth line gives" with scenarios {
  with_tool(() => {
    write_black_and_white()
    expect run_command("stock.csv picture.ppm plan --swap 1,1:1,2") == with_last_line(
      summary("2 tiles on a 2x1 wall, in 1 panel", "0.00"),
      "1 swap by hand: 100.00",
    )
  })
}

test "tiles are swapped between panels" with scenarios {
  with_tool(() => {
    write_six_colors()
    usual = summary("6 tiles on a 3x2 wall, in 4 panels", "18.05")
    expect run_command("stock.csv picture.ppm plan --panel 2x1 --swap 1,3:2,1")
      == with_last_line(usual, "1 swap by hand: 28.60")
    expect read_file("plan/panels/r1-c2.csv") == setting_list(["1,3,1,1,moss,#54a048,no"])
    expect read_file("plan/panels/r2-c1.csv")
      == setting_list(["2,1,1,1,brick,#b03428,no", "2,2,1,2,navy,#203096,no"])
  })
}

test "swaps are made in order, and all of them are counted" with scenarios {
  with_tool(() => {
    write_six_colors()
    (swaps, last_line) = each(
      ("--swap 1,1:1,2 --swap 1,2:2,3", "2 swaps by hand: 53.07"),
      ("--swap 1,2:2,2 --swap 2,3:2,3 --swap 2,2:1,2", "3 swaps by hand: 18.05"),
    )

    expect run_command("stock.csv picture.ppm plan {swaps}")
      == with_last_line(summary("6 tiles on a 3x2 wall, in 1 panel", "18.05"), last_line)
  })
}

test "a swap counts openings in its columns, and can't name one" with scenarios {
  with_tool(() => {
    top: List<Rgb> = [0x000000, 0x000000, 0xffffff, 0xffffff, 0xff0000, 0xff0000]
    bottom: List<Rgb> = [0x00ff00, 0x00ff00, 0x0000ff, 0x0000ff, 0xffff00, 0xffff00]
    write_file("stock.csv", "tile,color\n{five_tiles}")
    write_picture(picture_of(6, top + top + bottom + bottom))
    write_drawing(drawing_of([".#.", "..."]))
    expect run_command("{with_wall} --swap 1,1:1,2")
      == failure(1, "--swap \"1,1:1,2\": row 1, column 2 is an opening")
    expect_no_plan()
    expect run_command("{with_wall} --swap 1,3:2,2") == with_last_line(
      summary("5 tiles on a 3x2 wall, in 1 panel", "19.59"),
      "1 swap by hand: 32.56",
    )
  })
}

test "nothing is written if a swap is off the wall, or would move a pin" with scenarios {
  with_tool(() => {
    write_six_colors()
    off_wall = "it names a cell off the wall, whose rows are 1 to 2 and columns 1 to 3"
    expect run_command("stock.csv picture.ppm plan --swap 1,1:2,3 --swap 1,1:3,2")
      == failure(1, "--swap \"1,1:3,2\": {off_wall}")
    write_pins("2,2,navy\n")
    expect run_command("stock.csv picture.ppm plan --pins pins.csv --swap 1,1:2,3 --swap 1,1:02,2")
      == failure(1, "--swap \"1,1:02,2\": it would move a pinned tile")
    expect_no_plan()
  })
}

test "a swap in another form is a wrong option" with scenarios {
  with_tool(() => {
    write_six_colors()
    form = "must be the row and column of two positions, such as 12,40:87,3"
    expect run_command("stock.csv picture.ppm plan --swap {each("1,1:2", "-1,1:2,2")}")
      == failure(2, "--swap {form} (see --help)")
  })
}

test "the lists, the preview and the last error are all of the wall after the swaps" (
  seed: u16,
  columns: Small,
  rows: Small,
  swap_count: Small,
) with scenarios {
  with_tool(() => {
    (width, height) = each_size(columns, rows)
    var rng = random.new(seed)
    palette = List<Rgb>.filled_by(sample_names.size, _ => u32(rng.below(1 << 24)))
    target = samples.noise(Int(seed) + 1, width, height)
    example = List.filled_by(width * height, at => {
      Setting { lot: rng.below(palette.size), is_pinned: at > 0 and rng.below(4) == 0 }
    })

    write_inputs(example, palette, target)
    panel = Shape { width: 2 + width / 9, height: 2 + height / 9 }
    command = "stock.csv picture.ppm plan --pins pins.csv --panel {panel}"
    usual = run_command(command)
    var laid = read_lists(target.shape, panel, palette), options = ""
    free = List.filled_by(laid.size, at => at).filter(at => not laid[at].is_pinned)
    for _ in 0..swap_count {
      (a, b) = (free[rng.below(free.size)], free[rng.below(free.size)])
      options.add(" --swap {a / width + 1},{a % width + 1}:{b / width + 1},{b % width + 1}")
      laid.swap(a, b)
    }

    outcome = run_command(command.replace("plan", "swapped") + options)
    expect read_lists(target.shape, panel, palette, "swapped") == laid
    expect_previewed(laid, target.shape, palette, "swapped")
    errors = List.filled_by(laid.size, at => {
      measured = plain_color.of_rgb(palette[laid[at].lot])
      color.error_between(measured, plain_color.of_rgb(target.pixels[at]))
    })

    typical = (F64(errors.sum()) / F64(laid.size)).sqrt() / 10.0
    noun = if swap_count == 1 { "swap" } else { "swaps" }
    expect outcome == with_last_line(usual, "{swap_count} {noun} by hand: {typical.to_fixed(2)}")
  })
}

test "a second drawing is a wrong option, and nothing is written" with scenarios {
  with_tool(() => {
    write_two_grays()
    write_drawing(drawing_of(["#.."]))
    write_file("window.ppm", ppm_file(drawing_of(["..#"])))
    expect run_command("{with_wall} --wall window.ppm")
      == failure(2, "--wall was given more than once (see --help)")
    expect_no_plan()
  })
}

// A drawing that's named again, or can't be read, counts like any other.
const drawing_options = [
  "--wall drawing.ppm", "--wall=drawing.ppm", "--wall same.ppm", "--wall none.ppm",
]

test "any command line with two drawings is wrong, and other options may be repeated" (seed: u16)
    with scenarios {
  with_tool(() => {
    write_wall_with_door()
    write_file("same.ppm", ppm_file(drawing_of(["...", ".#."])))
    write_pins("1,1,slate\n")
    var rng = random.new(seed)
    drawings = 1 + rng.below(3)
    choices = if drawings == 1 { 3 } else { 4 }
    var words = List<Text>.filled_by(drawings, _ => drawing_options[rng.below(choices)])
    for other in ["--panel 3x2", "--rounds 1", "--pins pins.csv", "--swap 1,2:1,2"] {
      words.grow_by(rng.below(3), other)
    }

    words.push("stock.csv picture.ppm plan")
    rng.shuffle(edit words)
    outcome = run_command(words.join(" "))
    if drawings == 1 {
      expect outcome.exit_code == 0
    } else {
      expect outcome == failure(2, "--wall was given more than once (see --help)")
      expect_no_plan()
    }
  })
}

test "a file that's called --wall isn't a second drawing" with scenarios {
  with_tool(() => {
    write_wall_with_door()
    write_file("--wall", read_file_bytes("picture.ppm") else panic("it has been written"))
    expect run_command("--wall drawing.ppm -- stock.csv --wall plan").exit_code == 0
  })
}

// Writes a picture of black and white, and a tile for each.
fn write_black_and_white() {
  write_file("stock.csv", "tile,color\nt1,#000000\nt12,#ffffff\n")
  write_picture(grays(2, [0x00, 0xff]))
}

test "an old list is refused if a tile's color isn't the stock's" with scenarios {
  with_tool(() => {
    write_black_and_white()
    write_file("r1-c1.csv", setting_list(["1,2,1,2,t1,#ffffff,no"]))
    expect run_command("stock.csv picture.ppm plan --pins r1-c1.csv")
      == failure(1, "r1-c1.csv: line 2: \"t1\" is #000000 in the stock, not #ffffff")
    expect_no_plan()
  })
}

test "a pin's color has to be a color" with scenarios {
  with_tool(() => {
    write_black_and_white()
    write_file("pins.csv", "row,column,tile,color\n1,2,t12,#ffffff\n,,,\n1,1,t1,black\n")
    expect run_command("stock.csv picture.ppm plan --pins pins.csv")
      == failure(1, "pins.csv: line 4: \"black\" isn't a color such as #1a2b3c")
  })
}

// These pictures were reported as ASCII text, so their levels stop at 127, which stands for 255.
// They're kept that way, since a slightly different picture may not show the same fault.
const ascii_white: u8 = 127

// Writes a picture from runs of pixels, each a color and a length.
fn write_runs(width: Int, runs: [(Rgb, Int)]) {
  pixels = runs.flat_map(((value, length)) => List<Rgb>.filled(length, value))
  write_picture(picture_of(width, pixels), brightest: ascii_white)
}

// Each stripe's color in the picture, and its lot.
const eight_stripes: List<(Rgb, Text)> = [
  (0x3a0343, "purple,#7c0a80"),
  (0x00267f, "blue,#0048f7"),
  (0x004013, "green,#007730"),
  (0x7f007f, "magenta,#f30bff"),
  (0x400000, "maroon,#7a0003"),
  (0x452209, "brown,#874e0a"),
  (0x196619, "lime,#38cf29"),
  (0x7a6f59, "wheat,#ecd3ad"),
]

fn write_eight_stripes(width: Int, rows: Int, counts: [Int]) {
  lots = List.filled_by(8, i => "{eight_stripes[i].1},{counts[i]}\n")
  write_stock(lots.join(""))
  write_runs(width, eight_stripes.map(x => (x.0, width * rows)))
}

test "each of eight stripes gets its own lot" with scenarios {
  with_tool(() => {
    write_eight_stripes(2, 1, [2; 8])
    expect run_command("stock.csv picture.ppm plan{each("", " --rounds 0")}")
      == summary("16 tiles on a 2x8 wall, in 1 panel", "2.45")
  })
}

// The levels are each pixel's red, green and blue in turn.
fn picture_of_levels(width: Int, levels: [u8]) -> Picture {
  picture_of(width, levels.chunks(3).map(pixel => color.rgb(pixel[0], pixel[1], pixel[2])))
}

// How far each level of a 20x24 picture is from its stripe's, plus 2.
const grain = """
  402331010423413223100430430141403312004243324324233431432022402004114243412033021143000411
  201432421404033203142034013133001314330042442203024210220323432040400121430432334133243020
  200441420222221240200342222332320210222230422412410240441332210242211332232300412401232201
  332232422240242422312442342241400202242242412202222201440232240442231232211212212300341222
  343200231201320204231343203432224432222443322320234410321242341423212442313334344304310344
  243420344230231420241201201433443230214301440414224211220310232232210322321341403240232212
  131240242131221242121240222222040122122241041022242020240220142022220030122122222121120022
  032022140220022022121232242222230230221231222242122232222221242222222022222122122142140140
  322324243144123424122143422322442122122244223422142022042223432422322322223122244322322124
  422224422424322423123224122234224434433143433024032344222122322223043322442332034432332244
  024121420303444140110430003112130023034220401104322024114404423210142440313241101231133231
  304340101400200201312401314300142314440410131312210322440031432232420443040212002214411042
  203210112410014112403011304011211032121202011020310022324314431404030130404324024223311400
  213013432013144131120301102021231030234340334024302303040110042200042340021300334233033234
  022240031204021433123120113133333013104111312130000002400023341301110004321243131102213213
  244100223223424442134224120203024334213130241212133013240141000131034433001300343001221112
  """

test "so does each stripe of a grainy picture" with scenarios {
  with_tool(() => {
    write_eight_stripes(20, 3, [60; 8])
    steps = grain.replace("\n", "")
    levels = List.filled_by(steps.size, at => {
      u8(Int(color.channels(eight_stripes[at / 180].0)[at % 3]) + steps[at] - '2')
    })

    write_picture(picture_of_levels(20, levels), brightest: ascii_white)
    expect run_command("stock.csv picture.ppm plan")
      == summary("480 tiles on a 20x24 wall, in 1 panel", "2.54")
  })
}

test "a flag's stripes aren't speckled" with scenarios {
  with_tool(() => {
    lots = "white,#fffffa,200\nbrown,#8e4213,200\nblue,#0055fd,200\n"
    write_stock(lots)
    write_runs(40, [(0x7f7f7f, 200), (0x452209, 200), (0x00267f, 200)])
    expect run_command("stock.csv picture.ppm plan")
      == summary("600 tiles on a 40x15 wall, in 2 panels", "1.13")
  })
}

test "a small shape is kept when there's a tile to spare for it" with scenarios {
  with_tool(() => {
    (blue, red) = (Rgb(0x183860), Rgb(0x681818))
    runs = [(blue, 61), (red, 2), (blue, 58), (red, 2), (blue, 2277)]
    write_stock("blue,#3070c0,2395\nred,#c02828,5\n")
    write_runs(60, runs)
    expect run_command("stock.csv picture.ppm plan")
      == summary("2,400 tiles on a 60x40 wall, in 4 panels", "0.65")
  })
}

test "uneven lots and pins get the least error with no refining" with scenarios {
  with_tool(() => {
    write_eight_stripes(3, 1, [2, 4, 3, 3, 5, 1, 3, 3])
    write_file("pins.csv", "row,column,tile,Color\n1,1,wheat,#ECD3AD\n2,3,maroon,\n")
    expect run_command("stock.csv picture.ppm plan --rounds 0 --pins pins.csv")
      == summary("24 tiles on a 3x8 wall, in 1 panel", "18.69")
  })
}
