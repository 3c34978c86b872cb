// Scales a picture to cover the wall's grid, so that it has one pixel for each cell.
part proofs/scaling

import ./color { Rgb }
import ./picture { Picture, Shape }

type Length = Int where 2 <= it <= 2 * picture.max_area

// How the grid lies on the picture, in a unit that puts every edge at a whole number. `pixel` and
// `cell` are the sides of those squares, and `left` and `top` are what's cut off there.
data Fit { pixel: Length, cell: Length, left: Int, top: Int } where left >= 0 and top >= 0

fn Fit.new(art: Shape, grid: Shape) -> Fit {
  // The picture covers the grid, is centered on it, and can't be any smaller.
  claim result.left + grid.width * result.cell + result.left == art.width * result.pixel
  claim result.top + grid.height * result.cell + result.top == art.height * result.pixel
  claim result.left == 0 or result.top == 0

  // This many pixels span this many cells. Both sides are doubled, so that centering is exact.
  is_taller = art.width * grid.height <= art.height * grid.width
  (pixels, cells) = if is_taller { (art.width, grid.width) } else { (art.height, grid.height) }
  Fit {
    pixel: 2 * cells,
    cell: 2 * pixels,
    left: art.width * cells - grid.width * pixels,
    top: art.height * cells - grid.height * pixels,
  }
}

// Along either axis, how much of a cell that begins at `start` is covered by this pixel.
spec fn Fit.overlap(self, start: Int, index: Int) -> Int {
  max(min(start + @cell, index * @pixel + @pixel) - max(start, index * @pixel), 0)
}

// The sum of a channel over the first pixels of the row `y`, each times its overlap with a cell.
spec fn Fit.row_total(self, art: Picture, left: Int, k: Int, y: Int, columns: Int) -> Int {
  range_list(0, columns)
    .sum(x => @overlap(left, x) * level(art.pixels.get(y * art.shape.width + x) else 0, k))
}

// The same over the picture's first rows, so that each pixel is weighted by the area that it
// covers.
spec fn Fit.total(self, art: Picture, top: Int, left: Int, k: Int, rows: Int) -> Int {
  range_list(0, rows).sum(y => @overlap(top, y) * @row_total(art, left, k, y, art.shape.width))
}

spec fn level(pixel: Rgb, k: Int) -> Int { Int(color.channels(pixel).get(k) else 0) }

// It's at most a half above `sum / area`, and less than a half below.
spec fn is_nearest(rounded: Int, sum: Int, area: Int) -> Bool {
  (2 * rounded - 1) * area <= 2 * sum < (2 * rounded + 1) * area
}

spec fn Fit.is_mean(self, found: Rgb, art: Picture, row: Int, column: Int) -> Bool {
  every k in 0..3 {
    sum = @total(art, @top + row * @cell, @left + column * @cell, k, art.shape.height)
    is_nearest(level(found, k), sum, @cell * @cell)
  }
}

// The overlap, for a pixel that's under the cell.
inline fn Fit.weight(self, start: Int, index: Int) -> Int {
  min(start + @cell, (index + 1) * @pixel) - max(start, index * @pixel)
}

// The sums of red, green and blue along one of the picture's rows, under a cell.
inline fn Fit.row_sums(self, art: Picture, y: Size, left: Int) -> [Int; 3] {
  proved require 0 <= left <= art.shape.width * @pixel - @cell
  claim every k in 0..3 { result[k] == @row_total(art, left, k, y, art.shape.width) }

  row = art.pixels.chunk(y, art.shape.width)
  var sums = [0; 3]
  proof only_pixels_under_count(self, left, art.shape.width)
  prove every k in 0..3 { @row_total(art, left, k, y, left / @pixel) == 0 }
  for x in left / @pixel..(left + @cell).ceil_div(@pixel) {
    invariant every k in 0..3 { sums[k] == @row_total(art, left, k, y, x) }

    (weight, channels) = (@weight(left, x), color.channels(row[x]))
    prove weight == @overlap(left, x)
    for k in 0..3 { sums[k] += weight * Int(channels[k]) }
  }

  prove every k in 0..3 { sums[k] == @row_total(art, left, k, y, art.shape.width) } by {
    rest_of_row_adds_nothing(
      self,
      art,
      left,
      k,
      y,
      (left + @cell).ceil_div(@pixel),
      art.shape.width,
    )
  }

  sums
}

fn Fit.mean(self, art: Picture, row: Size, column: Size) -> Rgb {
  proved require @top + (row + 1) * @cell <= art.shape.height * @pixel
  proved require @left + (column + 1) * @cell <= art.shape.width * @pixel
  claim @is_mean(result, art, row, column)

  (top, left) = (@top + row * @cell, @left + column * @cell)

  // A cell's area alone may need 64 bits.
  var sums = [i128(0); 3]
  proof only_pixels_under_count(self, top, art.shape.height)
  prove every k in 0..3 { @total(art, top, left, k, top / @pixel) == 0 }
  for y in top / @pixel..(top + @cell).ceil_div(@pixel) {
    invariant every k in 0..3 { sums[k] == @total(art, top, left, k, y) }

    (weight, across) = (@weight(top, y), @row_sums(art, y, left))
    prove weight == @overlap(top, y)
    for k in 0..3 { sums[k] += i128(weight) * i128(across[k]) }
  }

  prove every k in 0..3 { sums[k] == @total(art, top, left, k, art.shape.height) } by {
    other_rows_add_nothing(
      self,
      art,
      top,
      left,
      k,
      (top + @cell).ceil_div(@pixel),
      art.shape.height,
    )
  }

  area = i128(@cell) * i128(@cell)
  color.rgb(nearest(sums[0], area), nearest(sums[1], area), nearest(sums[2], area))
}

// Halves go up.
inline fn nearest(sum: i128, area: i128) -> u8 {
  require sum >= 0, area > 0
  claim is_nearest(result, sum, area)

  u8((2 * sum + area) / (2 * area))
}

const cells_per_task = 64

pub fn cover(art: Picture, grid: Shape) -> Picture {
  claim result.shape == grid
  claim every at, pixel in result.pixels {
    Fit(art.shape, grid).is_mean(pixel, art, at / grid.width, at % grid.width)
  }

  fit = Fit(art.shape, grid)
  var pixels = List<Rgb>.filled(grid.area(), 0)
  pixels.parallel_chunks(cells_per_task, (first, edit part) => {
    for i in 0..part.size {
      part[i] = fit.mean(art, (first + i) / grid.width, (first + i) % grid.width)
    }
  })

  Picture { shape: grid, pixels }
}
