// What the tests of the whole command share. They run the real main on a simulated machine, and are
// in main_tests/, with a file for each subject.
import server/scenarios { CommandResult, read_file, read_file_bytes, write_file }
import ./samples { drawing_of, grays, picture_of }

pub const stock_file = "tile,color,count\nslate,#202020,2\nash,#505050,2\nstone,#808080,2\n"

// The machine starts with that stock in stock.csv, and with picture.ppm, whose 3 by 2 grays are
// light on the left and dark on the right.
pub fn with_tool(scene: fn()) {
  picture_file = ppm_file(grays(3, [0x7e, 0x50, 0x21, 0x7d, 0x4f, 0x23]))
  files = [("stock.csv", stock_file.bytes), ("picture.ppm", picture_file[..])]
  scenarios.run(main, autostart: false, files: files, scene)
}

// The image's levels are written as they are, and the header says that `brightest` stands for 255.
pub fn ppm_file(image: Picture, brightest: u8 = 255) -> List<u8> {
  header = "P6 {image.shape.width} {image.shape.height} {brightest}\n"
  concat([header, image.pixels.flat_map(pixel => color.channels(pixel).list())])
}

pub fn write_picture(image: Picture, brightest: u8 = 255) {
  write_file("picture.ppm", ppm_file(image, brightest))
}

pub fn write_drawing(drawing: Picture) { write_file("drawing.ppm", ppm_file(drawing)) }

// Each line has a lot's name, color and count.
pub fn write_stock(lines: Str) { write_file("stock.csv", "tile,color,count\n{lines}") }

// Writes a stock with no count column, whose tiles are named t0, t1 and so on.
pub fn write_single_tiles(colors: [Rgb]) {
  lines = List.filled_by(colors.size, i => "t{i},#{colors[i].hex(6)}\n")
  write_file("stock.csv", "tile,color\n{lines.join("")}")
}

// Each line has a pin's row, column and tile.
pub fn write_pins(lines: Str) { write_file("pins.csv", "row,column,tile\n{lines}") }

// Writes a picture of two grays, and a tile for each.
pub fn write_two_grays() {
  write_stock("slate,#303030,1\nash,#7a7a7a,1\n")
  write_picture(grays(2, [0x30, 0x7a]))
}

// Writes a picture of black and white, and a tile for each.
pub fn write_black_and_white() {
  write_file("stock.csv", "tile,color\nt1,#000000\nt12,#ffffff\n")
  write_picture(grays(2, [0x00, 0xff]))
}

// Writes a 3x2 wall with a door in the middle of its bottom row, and a picture and a stock for it.
pub fn write_wall_with_door() {
  write_stock("slate,#303030,3\nash,#7a7a7a,2\n")
  write_picture(picture_of(3, [0x303030, 0x7a7a7a, 0x303030, 0x7a7a7a, 0x7a3030, 0x303030]))
  write_drawing(drawing_of(["...", ".#."]))
}

pub const with_wall = "stock.csv picture.ppm plan --wall drawing.ppm"

// What a run prints if refining makes no swap.
pub fn summary(first_line: Str, error: Str) -> CommandResult {
  CommandResult {
    stdout: "{first_line}\n"
      + "color error after splitting: {error}\ncolor error after 0 swaps: {error}\n",
  }
}

pub fn failure(exit_code: u8, message: Str) -> CommandResult {
  CommandResult { exit_code, stderr: "mosaic: {message}\n" }
}

pub fn setting_list(lines: [Str]) -> Text {
  "row,column,panel_row,panel_column,tile,color,pinned\n{lines.join("\n")}\n"
}

pub fn expect_no_plan() {
  expect read_file_bytes("plan/preview.png") is none and read_file("plan/panels/r1-c1.csv") is none
}
