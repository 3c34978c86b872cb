// Why summing just the pixels under a cell gives the sum over the whole picture.
part of scaling

proof fn only_pixels_under_count(fit: Fit, start: Int, pixels: Int) {
  require 0 <= start <= pixels * fit.pixel - fit.cell

  spec (first, end) = (start / fit.pixel, (start + fit.cell).ceil_div(fit.pixel))
  claim 0 <= first < end <= pixels
  claim every index: Int { first <= index < end or fit.overlap(start, index) == 0 }
}

proof fn rest_of_row_adds_nothing(
  fit: Fit,
  art: Picture,
  left: Int,
  k: Int,
  y: Int,
  from: Int,
  to: Int,
) {
  require 0 <= from <= to, every x in from..to { fit.overlap(left, x) == 0 }
  decreases to
  claim fit.row_total(art, left, k, y, to) == fit.row_total(art, left, k, y, from)

  if from < to { rest_of_row_adds_nothing(fit, art, left, k, y, from, to - 1) }
}

proof fn other_rows_add_nothing(
  fit: Fit,
  art: Picture,
  top: Int,
  left: Int,
  k: Int,
  from: Int,
  to: Int,
) {
  require 0 <= from <= to, every y in from..to { fit.overlap(top, y) == 0 }
  decreases to
  claim fit.total(art, top, left, k, to) == fit.total(art, top, left, k, from)

  if from < to { other_rows_add_nothing(fit, art, top, left, k, from, to - 1) }
}
