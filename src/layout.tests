import ./problem { Problem }
import ./samples

test "positions are numbered in order, skipping the openings" (seed: u16) {
  (width, height) = each((1, 1), (3, 2), (63, 1), (8, 8), (1, 65), (16, 8), (23, 11))
  drawing = samples.drawing(seed, width, height)
  drawn = Layout.of_drawing(drawing)
  var count = 0
  for cell, pixel in drawing.pixels {
    expect drawn.is_opening(cell) == (pixel == 0) and drawn.positions_before(cell) == count
    count += Int(pixel != 0)
  }

  expect drawn.position_count == count == drawn.positions_before(width * height)
  expect drawn.has_openings() == (count < width * height)
}

fn refusal(pixels: [Rgb]) -> Text {
  drawing = Picture { shape: Shape { width: 3, height: 2 }, pixels }
  _ = Layout.of_drawing(drawing) catch Problem(problem) { return problem.message }
  "accepted"
}

test "the first cell of another color is named" {
  other: Rgb = each(0xfffffe, 0x010000, 0xff00ff)
  expect refusal([white, black, white, other, black, other]).starts_with("row 2, column 1 isn't")
  expect refusal([black, black, other, other, black, black]).starts_with("row 1, column 3 isn't")
}

test "a drawing needs a position" {
  expect refusal(List.filled(6, black)) == "it has no position, since no cell is white"
  expect refusal(List.filled(5, black) + [white]) == "accepted"
}
