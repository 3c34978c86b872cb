import random

fn plain_paeth(left: u8, above: u8, corner: u8) -> u8 {
  estimate = Int(left) + above - corner
  (from_left, from_above, from_corner) =
    ((estimate - left).abs(), (estimate - above).abs(), (estimate - corner).abs())
  if from_left <= min(from_above, from_corner) { return left }
  if from_above <= from_corner { above } else { corner }
}

fn plain_unfilter(filter: u8, edit line: [u8], previous: [u8], step: Int) {
  for i, above in previous {
    (left, corner) = if i >= step { (line[i - step], previous[i - step]) } else { (u8(0), u8(0)) }
    line[i] = line[i] +% match filter {
      1 => left
      2 => above
      3 => u8((Int(left) + above) / 2)
      4 => plain_paeth(left, above, corner)
      else => 0
    }
  }
}

test "each filter is undone as it is a byte at a time" {
  (filter, step, spread) = (each(u8(0), 1, 2, 3, 4), each(1, 2, 3, 4, 6, 8), each(3, 256))
  var rng = random.new(step)
  for pixels in [1, 2, 200] {
    size = pixels * step
    filtered = List.filled_by(size + padding, _ => u8(rng.below(spread)))
    previous = List.filled_by(size + padding, _ => u8(rng.below(spread)))
    var line = List.filled(size + padding, u8(9)), expected = copy filtered[..size]
    plain_unfilter(filter, edit expected, previous[..size], step)
    expect unfilter(filter, filtered, previous, edit line, step) and line[..size] == expected
  }
}
