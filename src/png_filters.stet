// Undoes the filters that a PNG file applies to each line of its pixels.

// A pixel has at most this many bytes. Each is handled as a vector of that size, so lines need this
// much to spare at their end.
pub const padding = 8

type Pixel = [Sample; padding]
type Sample = i16 where 0 <= it <= 255

inline fn load(line: [u8], at: Size) -> Pixel {
  require at + padding <= line.size

  var pixel: Pixel = [0; padding]
  for k in 0..padding { pixel[k] = i16(line[at + k]) }
  pixel
}

inline fn paeth(left: Sample, above: Sample, corner: Sample) -> Sample {
  (from_left, from_above) = ((above - corner).abs(), (left - corner).abs())
  from_corner = ((above - corner) + (left - corner)).abs()
  other = if from_above <= from_corner { above } else { corner }
  if from_left <= min(from_above, from_corner) { left } else { other }
}

// `predict` is given the samples to the left, above and in the corner between those.
inline fn add_predictions(
  filtered: [u8],
  previous: [u8],
  edit line: [u8],
  step: Size,
  predict: fn(Sample, Sample, Sample) -> Sample,
) {
  require filtered.size == line.size, previous.size == line.size, step > 0

  var left: Pixel = [0; padding], corner: Pixel = [0; padding], at: Size = 0
  while at + padding < line.size {
    (difference, above) = (load(filtered, at), load(previous, at))
    for k in 0..padding {
      left[k] = (difference[k] + predict(left[k], above[k], corner[k])) & 255
    }

    for k in 0..padding { line[at + k] = u8(left[k]) }
    (corner, at) = (above, at + step)
  }
}

// `step` is the bytes in a pixel. Returns false if there's no such filter.
pub simd fn unfilter(
  filter: u8,
  filtered: [u8],
  previous: [u8],
  edit line: [u8],
  step: Size,
) -> Bool {
  require filtered.size == line.size, previous.size == line.size, 1 <= step <= padding

  match filter {
    0 => line.copy_from(filtered)
    1 => add_predictions(filtered, previous, edit line, step, (left, _, _) => left)
    2 => for i in 0..line.size { line[i] = filtered[i] +% previous[i] }
    3 => add_predictions(
      filtered,
      previous,
      edit line,
      step,
      (left, above, _) => (left + above) >> 1,
    )
    4 => add_predictions(
      filtered,
      previous,
      edit line,
      step,
      (left, above, corner) => paeth(left, above, corner),
    )
    else => return false
  }

  true
}
