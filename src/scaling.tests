import ./samples

// Cuts each pixel into ever finer squares, until some cell size covers the grid with nothing to
// spare one way and an even number the other. A cell's color is then the plain mean of its squares.
fn plain_cover(art: Picture, grid: Shape) -> List<Rgb> {
  var fineness = 0
  loop {
    fineness += 1
    (width, height) = (art.shape.width * fineness, art.shape.height * fineness)
    side = min(width / grid.width, height / grid.height)
    (spare_across, spare_down) = (width - side * grid.width, height - side * grid.height)
    if min(spare_across, spare_down) > 0 or spare_across % 2 == 1 or spare_down % 2 == 1 {
      continue
    }

    return List.filled_by(grid.area(), cell => {
      (top, left) =
        (spare_down / 2 + cell / grid.width * side, spare_across / 2 + cell % grid.width * side)
      squares = List.filled_by(side * side, i => {
        art.pixels[(top + i / side) / fineness * art.shape.width + (left + i % side) / fineness]
      })

      means = List.filled_by(3, k => {
        sum = squares.sum(square => Int(color.channels(square)[k]))
        u8(sum / squares.size + Int(sum % squares.size * 2 >= squares.size))
      })

      color.rgb(means[0], means[1], means[2])
    })
  }
}

type Small = Int where 1 <= it <= 12

test "the colors are the plain version's" (
  seed: u16,
  width: Small,
  height: Small,
  across: Small,
  down: Small,
) {
  (art, grid) = (samples.noise(seed, width, height), Shape { width: across, height: down })
  expect cover(art, grid) == Picture { shape: grid, pixels: plain_cover(art, grid) }
}

test "a picture of the wall's size is unchanged" (seed: u16, width: Small, height: Small) {
  art = samples.noise(seed, width, height)
  expect cover(art, art.shape) == art
}

test "each channel is rounded once, with halves going up" {
  shape = Shape { width: 2, height: 2 }
  art = Picture { shape, pixels: [0x010101, 0x000101, 0x000001, 0x000000] }
  expect cover(art, Shape { width: 1, height: 1 }).pixels == [0x000101]
}

test "the longest picture and wall don't overflow" {
  longest = picture.max_area
  fit = Fit(Shape { width: longest - 1, height: 1 }, Shape { width: longest, height: 1 })
  white = Picture { shape: Shape { width: 1, height: 1 }, pixels: [0xffffff] }
  expect fit.mean(white, 0, 0) == 0xffffff  // The first cell is within the first pixel.

  crossed = Fit(Shape { width: longest, height: 1 }, Shape { width: 1, height: longest })
  expect crossed.left == longest * longest - 1 and crossed.top == 0
  expect crossed.weight(crossed.left, longest / 2) == crossed.cell
}
