// A rectangle of pixels: the artwork, as it was read or once it's scaled, or a drawing of the wall.
import ./color { Rgb }
import ./problem { refuse }

// The most pixels in a picture, or cells in a wall or a panel. Cells are numbered in 32 bits, and
// no side of the preview, as a PNG file, can be longer.
pub const max_area = (1 << 31) - 1

pub type Side = Int where 1 <= it <= max_area

// The width and height of a picture, a wall or a panel.
pub data Shape { width: Side, height: Side } where height <= max_area / width

pub fn Shape.of(width: Int, height: Int) -> Shape? {
  if width < 1 or height < 1 or height > max_area / width { return none }
  Shape { width, height }
}

pub Shape is Shown {
  fn text(self) -> Text { "{@width}x{@height}" }
}

pub Shape is FromText {
  misfit = "must be a width and a height, such as 32x24"

  fn read(text: Str) -> Shape? {
    (width, height) = text.cut('x')
    Shape.of(try width.parse_digits(10), try (try height).parse_digits(10))
  }
}

// How many pixels or cells it has. A wall's cells include its openings.
pub fn Shape.area(self) -> Int { @width * @height }

// The pixels are row by row, from the top left.
pub data Picture { shape: Shape, pixels: List<Rgb> } where pixels.size == shape.area()

// Checks the size that a picture's header gives.
pub fn declared_shape(width: Int, height: Int) -> Shape {
  Shape.of(width, height)
    else refuse("it's {width} by {height}, and a picture needs from 1 to 2,147,483,647 pixels")
}

// Converts a sample in `0..=brightest` to the nearest of 256 levels.
pub fn to_eight_bits(sample: Int, brightest: Int) -> u8 {
  require 0 <= sample <= brightest, 1 <= brightest <= 65_535

  u8(if brightest == 255 { sample } else { (sample * 255 + brightest / 2) / brightest })
}
