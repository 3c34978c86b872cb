// Scales a picture to cover the wall's grid, so that it has one pixel for each cell.
import ./color { Rgb }
import ./picture { Picture, Shape }

type Length = Int where 2 <= it <= 2 * picture.max_positions

// How the grid lies on the picture, in a unit that puts every edge at a whole number. `pixel` and
// `cell` are the sides of those squares, and `left` and `top` are what's cut off there.
data Fit { pixel: Length, cell: Length, left: Int, top: Int } where left >= 0 and top >= 0

fn Fit.new(art: Shape, grid: Shape) -> Fit {
  // The picture covers the grid, is centered on it, and can't be any smaller.
  claim result.left + grid.width * result.cell + result.left == art.width * result.pixel
  claim result.top + grid.height * result.cell + result.top == art.height * result.pixel
  claim result.left == 0 or result.top == 0

  // This many pixels span this many cells. Both sides are doubled, so that centering is exact.
  is_taller = art.width * grid.height <= art.height * grid.width
  (pixels, cells) = if is_taller { (art.width, grid.width) } else { (art.height, grid.height) }
  Fit {
    pixel: 2 * cells,
    cell: 2 * pixels,
    left: art.width * cells - grid.width * pixels,
    top: art.height * cells - grid.height * pixels,
  }
}

// Along either axis, how much of a cell that begins at `start` is covered by this pixel.
inline fn Fit.weight(self, start: Int, index: Int) -> Int {
  min(start + @cell, (index + 1) * @pixel) - max(start, index * @pixel)
}

// The sums of red, green and blue along one of the picture's rows, under a cell.
inline fn Fit.row_sums(self, row: [Rgb], left: Int) -> [Int; 3] {
  var sums = [0; 3]
  for x in left / @pixel..(left + @cell).ceil_div(@pixel) {
    (weight, channels) = (@weight(left, x), color.channels(row[x]))
    for k in 0..3 { sums[k] += weight * Int(channels[k]) }
  }

  sums
}

fn Fit.mean(self, art: Picture, row: Size, column: Size) -> Rgb {
  (top, left) = (@top + row * @cell, @left + column * @cell)

  // A cell's area alone may need 64 bits.
  var sums = [i128(0); 3]
  for y in top / @pixel..(top + @cell).ceil_div(@pixel) {
    (weight, across) = (@weight(top, y), @row_sums(art.pixels.chunk(y, art.shape.width), left))
    for k in 0..3 { sums[k] += i128(weight) * i128(across[k]) }
  }

  area = i128(@cell) * i128(@cell)
  color.rgb(nearest(sums[0], area), nearest(sums[1], area), nearest(sums[2], area))
}

// Halves go up.
inline fn nearest(sum: i128, area: i128) -> u8 { u8((2 * sum + area) / (2 * area)) }

const cells_per_task = 64

pub fn cover(art: Picture, grid: Shape) -> Picture {
  fit = Fit(art.shape, grid)
  var pixels = List<Rgb>.filled(grid.area(), 0)
  pixels.parallel_chunks(cells_per_task, (first, edit part) => {
    for i in 0..part.size {
      part[i] = fit.mean(art, (first + i) / grid.width, (first + i) % grid.width)
    }
  })

  Picture { shape: grid, pixels }
}
