// Reads files of pins. All cores parse them and look up the tiles, and the pins are added in order.
import cli
import cores
import io
import ./color
import ./failure { Failure, reading, refused }
import ./layout { Layout }
import ./names { NameIndex }
import ./pins { Pins }
import ./problem { refuse }
import ./sheet { Column, Piece, Sheet }
import ./stock { Stock }

fn columns() -> [Column; 4] {
  [
    Column { name: "row" },
    Column { name: "column" },
    Column { name: "tile" },
    Column { name: "color", fallback: "" },
  ]
}

// People count from 1, and the result counts from 0.
inline fn coordinate(text: [u8], kind: Str, last: Int) -> Int {
  if (short_number(text) else text.to_int()) is some(number) and 1 <= number <= last {
    return number - 1
  }

  refuse("\"{text.utf8_lossy()}\" isn't a {kind} from 1 to {last}")
}

inline fn position_at(layout: Layout, row: [u8], column: [u8]) -> Size {
  y = coordinate(row, "row", layout.shape.height)
  x = coordinate(column, "column", layout.shape.width)
  cell = y * layout.shape.width + x
  if layout.is_opening(cell) { refuse("row {y + 1}, column {x + 1} is an opening") }
  layout.positions_before(cell)
}

// Reads up to eight digits, faster than `to_int` does.
inline fn short_number(text: [u8]) -> Int? {
  if text.size > 8 { return none }
  var number = 0
  for byte in text {
    if not byte.is_digit() { return none }
    number = number * 10 + (byte - '0')
  }

  number
}

// A name may mean another tile than it did when a list was written, and the color gives that away.
inline fn check_color(lots: Stock, lot: u32, cell: [u8]) {
  claim succeeds == (cell.is_empty() or color.parse_hex(cell) == lots.color_of(lot))

  if cell.is_empty() { return }
  measured = lots.record(lot).color()
  if stock.read_color(cell) != measured {
    refuse("\"{lots.name(lot)}\" is #{measured.hex(6)} in the stock, not {cell.utf8_lossy()}")
  }
}

// A piece's pins, up to its first mistake. There may be more places than lots.
type Found {
  file: cli.File,
  places: List<Place> = [],
  lots: List<u32> = [],
  mistake: Failure? = none,
}

data Place { position: u32, line_number: Size }

// Copies of one column's cells, end to end.
type Cells { text: List<u8> = [], bounds: List<Size> = [0] }

fn Cells.new(room: Size) -> Cells {
  var cells = Cells {}
  cells.text.reserve(room)
  cells
}

inline fn Cells.push(edit self, cell: [u8]) {
  @text.extend(cell)
  @bounds.push(@text.size)
}

inline fn Cells.at(self, index: Size) -> [u8] { @text[@bounds[index]..@bounds[index + 1]] }

// It reads all the rows before it looks up their tiles, since that's faster for many names at once.
simd fn find_pins(
  file: cli.File,
  piece: Piece<4>,
  lots: Stock,
  names: NameIndex,
  layout: Layout,
) -> Found {
  var found = Found { file }, tiles = Cells(piece.size()), colors = Cells(piece.size())
  piece.each_row(columns(), each => {
    [row, column, tile, hex] = each.cells
    position = position_at(layout, row, column)
    found.places.push(Place { position: u32(position), line_number: each.line_number })
    tiles.push(tile)
    colors.push(hex)
  }) catch e {
    found.mistake = refused(file, e)
  }

  // A mistake here is on an earlier line than one that stopped the reading, so it replaces that.
  found.look_up(tiles, colors, lots, names) catch e { found.mistake = refused(file, e) }
  found
}

const names_at_once = 128

// Adds each place's lot, until a tile isn't in the stock or has another color there.
inline fn Found.look_up(edit self, tiles: Cells, colors: Cells, lots: Stock, names: NameIndex) {
  var named = List<u32>()
  for first in 0..@places.size by names_at_once {
    wanted = List.filled_by(min(names_at_once, @places.size - first), i => tiles.at(first + i))
    named.clear()
    names.find_all(lots, wanted, edit named)
    for i, name in wanted {
      {
        lot = named.get(i) else refuse("the stock has no tile \"{name.utf8_lossy()}\"")
        check_color(lots, lot, colors.at(first + i))
        @lots.push(lot)
      } catch e {
        fail sheet.on_line(@places[first + i].line_number, e)
      }
    }
  }
}

fn add_found(edit fixed: Pins, lots: Stock, found: Found) {
  claim fixed.position_count == old fixed.position_count
  claim if (old fixed).are_for(lots, old fixed.position_count) {
    fixed.are_for(lots, old fixed.position_count)
  }

  for i, lot in found.lots {
    place = found.places[i]
    fixed.add(lots, place.position, lot) catch e {
      fail refused(found.file, sheet.on_line(place.line_number, e))
    }
  }

  if found.mistake is some(mistake) { fail mistake }
}

// One core's work at a time. There may be thousands of setting lists, so the cores open those too.
type Job = piece(file: cli.File, Piece<4>) | small_files(from: Size, to: Size)

// How many of the files have been handed out, and any that's partly read.
type Source { piece_size: Size, started: Size = 0, current: Sheet<4>? = none }

fn Source.next(edit self, files: [cli.File]) -> Job? {
  loop {
    if edit @current is some(current) {
      file = files[@started - 1]
      if reading(file, () => current.next_piece()) is some(piece) { return :piece(file, piece) }
      @current = none
    }

    first = @started
    var room = @piece_size
    while files.get(@started) is some(file) and regular_size(file) is some(size) and size <= room {
      (@started, room) = (@started + 1, room - size)
    }

    if @started > first { return :small_files(first, @started) }
    file = try files.get(first)
    @current = reading(file, () => Sheet(io.reader(file.path()), columns(), @piece_size))
    @started += 1
  }
}

// If the file can't be looked at, opening it will say why.
fn regular_size(file: cli.File) -> Int? {
  stat = try (io.stat(file.path()) catch _ { none })
  if stat.kind is :file { stat.size } else { none }
}

fn Job.run(self, files: [cli.File], lots: Stock, names: NameIndex, layout: Layout) -> List<Found> {
  var found = List<Found>()
  match self {
    :piece(file, piece) => found.push(find_pins(file, piece, lots, names, layout))
    :small_files(from, to) => for file in files[from..to] {
      reading(file, () => {
        var source = Sheet(io.reader(file.path()), columns())
        while source.next_piece() is some(piece) {
          found.push(find_pins(file, piece, lots, names, layout))
        }
      }) catch mistake {
        found.push(Found { file, mistake })
      }
    }
  }

  found
}

pub fn read_pins(
  files: [cli.File],
  lots: Stock,
  names: NameIndex,
  layout: Layout,
  piece_size: Size = sheet.piece_size,
) -> Pins {
  claim if succeeds { result.are_for(lots, layout.position_count) }

  (fixed, _) = cores.fold_stream(
    Source { piece_size },
    (edit source) => source.next(files),
    :in_order,
    Pins(lots, layout.position_count),
    job => job.run(files, lots, names, layout),
    (edit fixed, take found) => {
      for each in found { add_found(edit fixed, lots, each) }
    },
  )

  fixed
}
