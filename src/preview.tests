import ./picture { Picture }
import ./pins { Pins }
import ./samples

test "a small wall is enlarged, and a large one has a pixel for each tile" {
  expect cell_side_for(Shape { width: 3, height: 2 }) == 24
  expect cell_side_for(Shape { width: 100, height: 200 }) == 8
  expect cell_side_for(Shape { width: 4000, height: 1 }) == 1
}

fn painted(cell_side: Int, y: Size) -> List<u32> {
  lots = samples.stock_of([(0x0000aa, 2), (0xbb0000, 2)])
  target = Picture {
    shape: Shape { width: 2, height: 2 },
    pixels: [0xff, 0xff0000, 0xff0000, 0xff],
  }

  var line = List.filled(2 * cell_side * 3, u8(0))
  plan = wall.arrange(lots, samples.full_wall(2, 2), target, Pins(lots, 4), 0)
  paint_line(colors_of_rows(plan, lots, y / cell_side, 1), cell_side, y, edit line)
  line.chunks(3).map(pixel => color.rgb(pixel[0], pixel[1], pixel[2]))
}

test "tiles are drawn where they go, with grout only between large ones" {
  (blue, red, gray) = (u32(0x0000aa), u32(0xbb0000), u32(0x46423e))
  expect painted(2, 1) == [blue, blue, red, red] and painted(2, 2) == [red, red, blue, blue]
  expect painted(8, 6) == List.filled(7, blue) + [gray] + List.filled(7, red) + [gray]
  expect painted(8, 7).all(pixel => pixel == gray)
}

test "an opening is fully transparent, and the rest is opaque" {
  shape = Shape { width: 2, height: 2 }
  layout = Layout.of_drawing(Picture { shape, pixels: [0xffffff, 0xffffff, 0, 0xffffff] })
  var line = List.filled(16, u8(7))
  cut_openings([1, 2, 3, 4, 5, 6, 7, 8, 9, 10, 11, 12], layout, 2, 2, edit line)
  expect line == [0, 0, 0, 0, 0, 0, 0, 0, 7, 8, 9, 255, 10, 11, 12, 255]
}
