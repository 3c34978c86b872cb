// Writes the inputs for a generated wall, and reads its saved plan back.
import csv
import server/scenarios { read_file, read_file_bytes }
import ../color { Rgb }
import ../main { write_picture, write_pins, write_stock }
import ../picture { Picture, Shape }
import ../plain_error
import ../png_reader

pub type Small = Int where 1 <= it <= 5

// Each name, and how a CSV file has it.
pub const sample_names = [
  ("ash", "ash"),
  ("grès", "grès"),
  ("blue, deep", "\"blue, deep\""),
  ("6\" slate", "\"6\"\" slate\""),
]

// A position's tile, as an index into `sample_names`, and whether it's pinned.
pub data Setting { lot: Size, is_pinned: Bool }

// Writes inputs that this wall would satisfy.
pub fn write_inputs(example: [Setting], palette: [Rgb], target: Picture) {
  var stock_text = "", pins_text = ""
  for lot, measured in palette {
    stock_text.add("{sample_names[lot].1},#{measured.hex(6)},{example.count(x => x.lot == lot)}\n")
  }

  for position, setting in example {
    (row, column) = (position / target.shape.width, position % target.shape.width)
    if setting.is_pinned {
      pins_text.add("{row + 1},{column + 1},{sample_names[setting.lot].1}\n")
    }
  }

  write_stock(stock_text)
  write_pins(pins_text)
  write_picture(target)
}

// Returns the wall as its setters would lay it.
pub fn read_lists(shape: Shape, panel: Shape, palette: [Rgb], out: Str = "plan") -> List<Setting> {
  var laid = List<Setting?>.filled(shape.area(), none)
  for top in 0..shape.height by panel.height {
    for left in 0..shape.width by panel.width {
      name = "{out}/panels/r{top / panel.height + 1}-c{left / panel.width + 1}.csv"
      for cells in csv.rows(read_file(name) else panic("{name} is missing"), ',')[1..] {
        numbers = cells[..4].map(cell => (cell.to_int() else panic("it isn't a number")) - 1)
        (row, column) = (numbers[0], numbers[1])
        lot = sample_names.find_where(x => x.0 == cells[4]) else panic("it's an unknown tile")
        expect cells.size == 7 and cells[5] == "#{palette[lot].hex(6)}"
        expect numbers[2..] == [row - top, column - left] and column < shape.width
        expect laid[row * shape.width + column] is none
        laid[row * shape.width + column] = Setting { lot, is_pinned: cells[6] == "yes" }
      }
    }
  }

  laid.map(setting => setting else panic("a position isn't on any list"))
}

// So small a wall has 24 pixels for a tile, of which the last is grout.
pub fn expect_previewed(laid: [Setting], shape: Shape, palette: [Rgb], out: Str = "plan") {
  shown = png_reader.decode(read_file_bytes("{out}/preview.png") else panic("it's missing"))
  expect shown.shape == Shape { width: shape.width * 24, height: shape.height * 24 }
  expect shown.pixels == List.filled_by(shown.pixels.size, at => {
    (y, x) = (at / shown.shape.width, at % shown.shape.width)
    is_grout = y % 24 == 23 or x % 24 == 23
    if is_grout { u32(0x46423e) } else { palette[laid[y / 24 * shape.width + x / 24].lot] }
  })
}

// This wall's error, as the summary should give it.
pub fn printed_error(laid: [Setting], palette: [Rgb], target: Picture) -> Text {
  total = plain_error.of_wall(laid.map(setting => palette[setting.lot]), target.pixels)
  ((F64(total) / F64(laid.size)).sqrt() / 10.0).to_fixed(2)
}
