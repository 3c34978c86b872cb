// mosaic STOCK PICTURE OUT
//
// Reads the inputs, has the wall planned and any swaps by hand made, and saves the plan.
import cli
import io
import system
import ./color { Rgb }
import ./failure { Failure, reading }
import ./hand_swaps { HandSwap }
import ./layout { Layout }
import ./names { NameIndex }
import ./output
import ./panels { Grid }
import ./picture { Picture, Shape }
import ./pin_files
import ./pins { Pins }
import ./png
import ./png_reader
import ./ppm
import ./problem { Problem, refuse }
import ./scaling
import ./stock { Stock }
import ./wall { Mismatch, Wall }

// Arranges a stock of tiles into a picture, using every tile exactly once.
data Options {
  stock: cli.File,  // a CSV file with the columns tile, color and, if you like, count
  picture: cli.File,  // a PNG or PPM file with one pixel for each position, or any size with --wall
  out: cli.File,  // a new folder for the plan
  wall: cli.File?,  // a PNG or PPM file with white for each position and black for each opening
  pins: List<cli.File>,  // a CSV file with the columns row, column, tile and, if you like, color
  panel: Shape = Shape { width: 32, height: 32 },  // a panel's size, in tiles
  rounds: Size = 12,  // rounds of refining swaps
  swaps: List<HandSwap>,  // two positions whose tiles trade places once the wall is planned
}

Options is cli.Cli {
  stock as "STOCK",
  picture as "PICTURE",
  out as "OUT",
  wall as "--wall DRAWING",
  pins as "--pins FILE",
  panel as "--panel WxH",
  swaps as "--swap ROW,COLUMN:ROW,COLUMN"
}

fn decode_picture(file: [u8], stand_in: Rgb? = none) -> Picture {
  if file.starts_with(png.signature) { return png_reader.decode(file, stand_in) }
  if file.starts_with(ppm.signature) { return ppm.decode(file) }
  refuse("it isn't a PNG or a binary PPM file")
}

// In a drawing, a cell that isn't opaque is read as this, and so refused in its turn.
const gray: Rgb = 0x808080

// Returns the wall's layout, and the picture with one pixel for each of its cells.
fn read_target(options: Options) -> (Layout, Picture) {
  art = reading(options.picture, () => decode_picture(io.read(options.picture.path())))
  file = options.wall else return (Layout.full(art.shape), art)
  layout =
    reading(file, () => Layout.of_drawing(decode_picture(io.read(file.path()), stand_in: gray)))
  target = scaling.cover(art, layout.shape)
  (layout, target)
}

// Even with no pins, indexing the names checks that each is listed once.
fn read_pins(options: Options, lots: Stock, layout: Layout) -> Pins {
  index = reading(options.stock, () => NameIndex(lots))
  pin_files.read_pins(options.pins, lots, index, layout)
}

fn describe(mismatch: Mismatch, subject: Str, lots: Stock) -> Text {
  positions = mismatch.positions
  gap = (mismatch.tiles - positions).abs().with_commas()
  verdict = if mismatch.tiles < positions { "{gap} too few" } else { "{gap} too many" }
  explanation = if lots.has_count_column {
    ""
  } else {
    "; the stock has no column \"count\", so each row is one tile"
  }

  "the {subject} has {counted(positions, "position")} and the stock has "
    + "{counted(mismatch.tiles, "tile")}, which is {verdict}{explanation}"
}

fn counted(number: Int, noun: Str) -> Text {
  "{number.with_commas()} {noun}{if number == 1 { "" } else { "s" }}"
}

// The root mean square of the distances, on a scale where black to white is 100.
fn typical_error(total: Int, plan: Wall) -> Text {
  ((F64(total) / F64(plan.tiles.size)).sqrt() / 10.0).to_fixed(2)
}

fn print_summary(plan: Wall, grid: Grid, swaps_by_hand: Size, final_error: Int) {
  (shape, progress) = (plan.layout.shape, plan.progress)
  panel_count = grid.list_count(plan.layout)
  Console.print(
    "{counted(plan.tiles.size, "tile")} on a {shape} wall, in {counted(panel_count, "panel")}"
  )
  Console.print("color error after splitting: {typical_error(progress.error_after_split, plan)}")
  refined = typical_error(progress.error_after_refining, plan)
  Console.print("color error after {counted(progress.swaps, "swap")}: {refined}")
  if swaps_by_hand > 0 {
    finished = typical_error(final_error, plan)
    Console.print("color error after {counted(swaps_by_hand, "swap")} by hand: {finished}")
  }
}

fn run(options: Options) {
  lots = reading(options.stock, () => stock.read_stock(io.reader(options.stock.path())))
  (layout, target) = read_target(options)
  fixed = read_pins(options, lots, layout)
  (plan, final_error) = hand_swaps.arrange_and_swap(
    lots, layout, target, fixed, options.rounds, options.swaps,
  ) catch e {
    subject = "{layout.shape} {if options.wall is none { "picture" } else { "wall" }}"
    message = match e {
      Mismatch(mismatch) => describe(mismatch, subject, lots)
      Problem(found) => found.message
    }

    fail Failure { reason: :refused, message }
  }

  grid = Grid { wall: layout.shape, panel: options.panel }
  output.save(options.out.path(), plan, lots, grid) catch e {
    fail Failure { reason: :not_saved, message: "{options.out.text()}: {e.text()}" }
  }

  print_summary(plan, grid, options.swaps.size, final_error)
}

// The library keeps a repeated option's last value, unless it's a List, which --help then says can
// be repeated. So the drawings are counted here. Up to `--`, only an option starts with two dashes.
fn read_options() -> Options {
  options = cli.read<Options>("mosaic")
  words = Env.args()
  named = words.first_items(words.find_where(word => word == "--") else words.size)
  if named.count(word => word == "--wall" or word.starts_with("--wall=")) > 1 {
    fail cli.invalid("mosaic", "--wall was given more than once")
  }

  options
}

fn main() -> u8 {
  options = read_options() catch e { return cli.report(e) }
  run(options) catch failure {
    return io.report(failure.reason.exit_code, "mosaic: {system.unquoted_line(failure.message)}")
  }

  0
}
