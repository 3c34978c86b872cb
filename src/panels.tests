import csv
import ./picture { Picture }
import ./pins { Pins }
import ./samples

type Small = Int where 1 <= it <= 9

test "each position is on exactly one panel" (
  width: Small,
  height: Small,
  across: Small,
  down: Small,
) {
  grid = Grid { wall: Shape { width, height }, panel: Shape { width: across, height: down } }
  var seen = List.filled(width * height, 0)
  for row in 0..grid.down() {
    for column in 0..grid.across() {
      panel = grid.panel_at(row, column)
      expect 0 < panel.bottom - panel.top <= down and 0 < panel.right - panel.left <= across
      for y in panel.top..panel.bottom {
        for x in panel.left..panel.right { seen[y * width + x] += 1 }
      }
    }
  }

  expect seen.all(times => times == 1)
}

test "file names are padded to sort in order" {
  grid = Grid { wall: Shape { width: 1000, height: 91 }, panel: Shape { width: 10, height: 10 } }
  expect grid.file_name(0, 0) == "r01-c001.csv" and grid.file_name(9, 99) == "r10-c100.csv"
}

test "a long list with awkward names reads back as the wall has it" {
  var lots = Stock()
  lots.add("blue, \"deep\"", 0x0000aa, 1500)
  lots.add("grès", 0xc0b0a0, 1500)
  plan =
    wall.arrange(lots, samples.full_wall(60, 50), samples.noise(1, 60, 50), Pins(lots, 3000), 0)
  var written = List<u8>()
  var formatter = Formatter()
  panel = Panel { top: 2, left: 1, bottom: 50, right: 60 }
  formatter.write_part(plan, lots, panel, 0, panel.area(), (piece, _) => written.extend(piece))
  rows = csv.rows(written.utf8() else panic("a list is text"), ',')
  expect written.size > flush_size and rows.size == 1 + 48 * 59
  for i, cells in rows[1..] {
    (row, column) = (i / 59, i % 59)
    tile: List<Text> = if plan.tiles[(row + 2) * 60 + column + 1] == 0 {
      ["blue, \"deep\"", "#0000aa", "no"]
    } else {
      ["grès", "#c0b0a0", "no"]
    }

    expect cells[..4].join(" ") == "{row + 3} {column + 2} {row + 1} {column + 1}"
      and cells[4..] == tile
  }
}

test "a list skips openings, and still counts from its panel's corner" {
  (opening, white) = (u32(0), u32(0xffffff))
  shape = Shape { width: 4, height: 2 }
  pixels: List<Rgb> = [opening, opening, opening, white, opening, opening, white, white]
  (layout, lots) = (Layout.of_drawing(Picture { shape, pixels }), samples.stock_of([(0x123456, 3)]))
  var fixed = Pins(lots, 3), written = List<u8>(), formatter = Formatter()
  fixed.add(lots, 1, 0)
  plan = wall.arrange(lots, layout, samples.noise(1, 4, 2), fixed, 0)
  grid = Grid { wall: shape, panel: Shape { width: 2, height: 2 } }
  expect not grid.panel_at(0, 0).has_position(layout) and grid.list_count(layout) == 1
  formatter.write_lines(plan, lots, grid, 4, 8, (piece, _) => written.extend(piece))
  expect written.utf8_lossy()
    == "{header}1,4,1,2,t0,#123456,no\n2,3,2,1,t0,#123456,yes\n2,4,2,2,t0,#123456,no\n"
}

test "a label has room for the last column of the widest wall" {
  (index, text) = each((0, "1,"), (9, "10,"), ((1 << 31) - 2, "2147483647,"))
  label = Label(index)
  expect label.text[..label.size] == text.bytes
}
