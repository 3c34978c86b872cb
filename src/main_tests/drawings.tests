// Walls that are drawn with --wall: their openings, and the picture that's scaled to cover them.
import server/scenarios { CommandResult, read_file, read_file_bytes, run_command, write_file }
import ../main {
  failure, ppm_file, setting_list, summary, with_tool, with_wall, write_drawing, write_picture,
  write_pins, write_single_tiles, write_stock, write_wall_with_door,
}
import ../picture { Picture, Shape }
import ../png
import ../samples { drawing_of, grays, picture_of }
import ./read_back { Small }

test "a door gets no tile, and its wall's list works as pins" with scenarios {
  with_tool(() => {
    write_wall_with_door()
    expect run_command(with_wall) == summary("5 tiles on a 3x2 wall, in 1 panel", "0.00")
    list = setting_list([
      "1,1,1,1,slate,#303030,no", "1,2,1,2,ash,#7a7a7a,no", "1,3,1,3,slate,#303030,no",
      "2,1,2,1,ash,#7a7a7a,no", "2,3,2,3,slate,#303030,no",
    ])

    expect read_file("plan/panels/r1-c1.csv") == list
    write_file("new.ppm", ppm_file(grays(2, [0x30, 0x7a])))
    again = "stock.csv new.ppm again --wall drawing.ppm --pins plan/panels/r1-c1.csv"
    expect run_command(again).exit_code == 0
    expect read_file("again/panels/r1-c1.csv") == list.replace(",no\n", ",yes\n")
  })
}

test "a panel with no position gets no list, and the others keep their names" with scenarios {
  with_tool(() => {
    write_picture(grays(5, [0x41, 0x30, 0x41, 0x41, 0x7a, 0x30, 0x7a, 0x41, 0x41, 0x41]))
    write_stock("slate,#303030,2\nash,#7a7a7a,2\n")
    write_drawing(drawing_of(["#.##.", "..###"]))
    write_pins("1,5,slate\n2,1,ash\n")
    expect run_command("{with_wall} --pins pins.csv --panel 2x2")
      == summary("4 tiles on a 5x2 wall, in 2 panels", "19.16")
    expect read_file("plan/panels/r1-c1.csv") == setting_list([
      "1,2,1,2,slate,#303030,no", "2,1,2,1,ash,#7a7a7a,yes", "2,2,2,2,ash,#7a7a7a,no",
    ])
    expect read_file("plan/panels/r1-c2.csv") is none
    expect read_file("plan/panels/r1-c3.csv") == setting_list(["1,5,1,1,slate,#303030,yes"])
  })
}

const not_white_or_black =
  "isn't opaque white (#ffffff) for a position, or opaque black (#000000) for an opening"

test "a bad drawing is named" with scenarios {
  with_tool(() => {
    write_wall_with_door()
    write_drawing(grays(3, [0xff, 0xff, 0xff, 0xfd, 0x00, 0xfd]))
    expect run_command(with_wall) == failure(1, "drawing.ppm: row 2, column 1 {not_white_or_black}")
    write_drawing(drawing_of(["###", "###"]))
    expect run_command(with_wall)
      == failure(1, "drawing.ppm: it has no position, since no cell is white")
    expect run_command("stock.csv picture.ppm plan --wall stock.csv")
      == failure(1, "stock.csv: it isn't a PNG or a binary PPM file")
    expect run_command("stock.csv picture.ppm plan --wall none.png")
      == failure(2, "none.png: no such file or folder")
  })
}

test "in a picture or a drawing, white is the level that its header gives" with scenarios {
  with_tool(() => {
    white = each(u8(1), 122, 255)
    write_stock("black,#000000,1\nwhite,#ffffff,1\n")
    write_picture(grays(3, [0, 0, white]), brightest: white)
    write_file("drawing.ppm", ppm_file(grays(3, [white, 0, white]), brightest: white))
    expect run_command(with_wall) == summary("2 tiles on a 3x1 wall, in 1 panel", "0.00")
  })
}

// A PNG file of one row, whose pixels are 0xRRGGBBAA.
fn png_row(pixels: [u32]) -> List<u8> {
  var file = List<u8>()
  png.write(
    Shape { width: pixels.size, height: 1 },
    :rgb_alpha,
    (_, edit line) => line.copy_from(pixels.flat_map(pixel => pixel.be_bytes().list())),
    piece => file.extend(piece),
  )

  file
}

test "a drawing's transparent cell is refused in its turn, as another color is" with scenarios {
  with_tool(() => {
    write_file("drawing.png", png_row([
      0xffffffff,
      each(u32(0), 0xfffffffe, 0xfefefeff),
      0,
      0x123456ff,
    ]))
    expect run_command("stock.csv picture.ppm plan --wall drawing.png")
      == failure(1, "drawing.png: row 1, column 2 {not_white_or_black}")
  })
}

test "a wide picture is cut off at the sides" with scenarios {
  with_tool(() => {
    write_picture(grays(5, [0x30, 0x40, 0x50, 0x64, 0x78, 0x30, 0x40, 0x54, 0x64, 0x78]))
    write_stock("slate,#414141,1\nash,#656565,1\n")
    write_drawing(drawing_of([".."]))
    expect run_command(with_wall) == summary("2 tiles on a 2x1 wall, in 1 panel", "0.00")
  })
}

test "a tall picture is cut off at the top and the bottom" with scenarios {
  with_tool(() => {
    write_picture(grays(2, [0x7a, 0x7a, 0x30, 0x7a, 0x40, 0x64, 0x70, 0x30, 0x7a, 0x7a]))
    write_stock("slate,#383838,1\nflint,#585858,1\nsmoke,#4a4a4a,1\n")
    write_drawing(drawing_of([".#", ".."]))
    expect run_command(with_wall) == summary("3 tiles on a 2x2 wall, in 1 panel", "0.00")
  })
}

test "a small picture is scaled up" with scenarios {
  with_tool(() => {
    write_stock("blue,#303c64,1\nplum,#553c4b,1\nrust,#793c31,1\n")
    write_picture(picture_of(2, [0x303c64, 0x793c31]))
    write_drawing(drawing_of(["..."]))
    write_pins("1,2,plum\n1,1,blue\n")
    expect run_command("{with_wall} --pins pins.csv")
      == summary("3 tiles on a 3x1 wall, in 1 panel", "0.00")
  })
}

test "the picture has to be opaque even where it's cut off" with scenarios {
  with_tool(() => {
    write_stock("ash,#7a7a7a,1\n")
    write_file("picture.png", png_row([0x7a7a7aff, 0x7a7a7aff, 0]))
    write_drawing(drawing_of(["."]))
    expect run_command("stock.csv picture.png plan --wall drawing.ppm")
      == failure(1, "picture.png: row 1, column 3 isn't opaque, and every position needs a color")
  })
}

// Plans a wall that's this wide and high, and returns all that's printed and saved.
fn whole_plan(
  width: Int,
  height: Int,
  art: Picture,
  out: Str,
  options: Str,
) -> (CommandResult, List<List<u8>?>) {
  write_picture(art)
  panel = "{max(width / 3 + 1, 2)}x{max(height / 3 + 1, 2)}"
  outcome = run_command("stock.csv picture.ppm {out} --pins pins.csv --panel {panel}{options}")
  expect outcome.exit_code == 0
  names = List.filled_by(9, i => "panels/r{i / 3 + 1}-c{i % 3 + 1}.csv") + ["preview.png"]
  (outcome, names.map(name => read_file_bytes("{out}/{name}")))
}

// Writes a drawing, a stock of single tiles for it, and a pin at its last position.
fn write_drawn_wall(seed: Int, drawing: Picture) {
  write_single_tiles(samples.noise(seed, drawing.pixels.count(pixel => pixel != 0), 1).pixels)
  last = drawing.pixels.find_last_where(pixel => pixel != 0) else panic("it has a position")
  width = drawing.shape.width
  write_pins("{last / width + 1},{last % width + 1},t0\n")
  write_drawing(drawing)
}

test "an all-white drawing of the picture's size changes nothing" (
  seed: u16,
  columns: Small,
  rows: Small,
) with scenarios {
  with_tool(() => {
    (width, height) = samples.each_size(columns, rows)
    art = samples.noise(Int(seed) + 1, width, height)
    write_drawn_wall(seed, grays(width, List.filled(width * height, 0xff)))

    expect whole_plan(width, height, art, "drawn", " --wall drawing.ppm")
      == whole_plan(width, height, art, "plain", "")
  })
}

test "colors that are under openings or cut off change nothing" (
  seed: u16,
  columns: Small,
  rows: Small,
  art_width: Small,
  art_height: Small,
) with scenarios {
  with_tool(() => {
    (width, height) = samples.each_size(columns, rows, has_openings: true)
    drawing = samples.drawing(seed, width, height)
    write_drawn_wall(seed, drawing)
    art = samples.noise(Int(seed) + 1, art_width * 3, art_height * 3)

    // Lengths are in cells. A pixel overlaps a cell if their centers are within `reach` both ways.
    scale = max(F64(width) / F64(art.shape.width), F64(height) / F64(art.shape.height))
    reach = (scale + 1.0) / 2.0 - 0.000001
    var changed = copy art
    for at in 0..art.pixels.size {
      x = (F64(at % art.shape.width) + 0.5 - F64(art.shape.width) / 2.0) * scale + F64(width) / 2.0
      y = (F64(at / art.shape.width) + 0.5 - F64(art.shape.height) / 2.0) * scale
        + F64(height) / 2.0
      is_seen = any cell, drawn in drawing.pixels {
        drawn != 0
          and (F64(cell % width) + 0.5 - x).abs() < reach
          and (F64(cell / width) + 0.5 - y).abs() < reach
      }

      if not is_seen { changed.pixels[at] ^= 0x808080 }
    }

    expect whole_plan(width, height, changed, "changed", " --wall drawing.ppm")
      == whole_plan(width, height, art, "original", " --wall drawing.ppm")
  })
}
