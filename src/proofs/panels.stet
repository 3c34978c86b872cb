// Why the lists have a line for each position, and each line shows the tile there.
part of panels

spec fn Grid.panel_of(self, line: Int) -> Panel {
  opaque

  top = line / @wall.width / @panel.height * @panel.height
  bottom = min(top + @panel.height, @wall.height)
  if not (0 <= top < bottom) { return Panel { top: 0, left: 0, bottom: 0, right: 0 } }
  left = (line - top * @wall.width) / (bottom - top) / @panel.width * @panel.width
  if not (0 <= left < @wall.width) { return Panel { top: 0, left: 0, bottom: 0, right: 0 } }
  Panel { top, left, bottom, right: min(left + @panel.width, @wall.width) }
}

proof fn line_is_in_its_panel(grid: Grid, line: Int) {
  require 0 <= line < grid.wall.width * grid.wall.height

  spec panel = grid.panel_of(line)
  claim grid.has_panel(panel) and 0 <= line - grid.first_line(panel) < panel.line_count()

  width = grid.wall.width
  top = line / width / grid.panel.height * grid.panel.height
  bottom = min(top + grid.panel.height, grid.wall.height)
  prove top * width <= line < bottom * width
  (in_row, height) = (line - top * width, bottom - top)
  left = in_row / height / grid.panel.width * grid.panel.width
  right = min(left + grid.panel.width, width)
  prove left * height <= in_row < right * height
}

// A positive number's digits, or none for 0.
spec fn digits_of(number: Int) -> [u8] {
  decreases number

  if number <= 0 { [] } else { digits_of(number / 10) + ['0' + u8(number % 10)] }
}

proof fn digits_are_counted(number: u32) {
  require number > 0
  claim digits_of(number) == signed_decimal(number)
    and digits_of(number).size == number.ilog10() + 1

  unfold digits_of(number) 11
}

spec fn are_labels_for(labels: [(Label, Label)], panel: Panel, first: Int) -> Bool {
  panel.left < panel.right and every i, label in labels {
    column = (first + i) % (panel.right - panel.left)
    label.0.cell() == number_cell(panel.left + column) and label.1.cell() == number_cell(column)
  }
}

proof fn labels_repeat(first: Int, line: Int, i: Int, width: Int) {
  require 0 <= first <= line, width > 0, 0 <= i < width - line % width
  claim (line + i) / width == line / width and (line + i) % width == line % width + i
  claim (first + ((line - first) % width + i)) % width == line % width + i
}

spec fn Run.line(self, plan: Wall, may_quote: Bool, i: Int) -> [u8] {
  opaque

  if not (0 <= i < @records.size) { return [] }
  (record, column) = (@records[i].bytes, @columns[i])
  @rows.0.cell()
    + column.0.cell()
    + @rows.1.cell()
    + column.1.cell()
    + name_cell(stock.name_in(record), may_quote)
    + last_cells(stock.color_in(record), bit_list.has(plan.pinned, @first_position + i))
}

spec fn Run.lines(self, plan: Wall, may_quote: Bool, count: Int) -> [u8] {
  decreases count

  if count <= 0 {
    []
  } else {
    @lines(plan, may_quote, count - 1) + @line(plan, may_quote, count - 1)
  }
}

proof fn run_continues(
  run: Run,
  plan: Wall,
  lots: Stock,
  panel: Panel,
  first: Int,
  line: Int,
  count: Int,
) {
  require first <= line, 0 <= count
  require every i in 0..count {
    run.line(plan, lots.needs_quotes, i) == line_of(plan, lots, panel, line + i)
  }

  decreases count
  claim lines_of(plan, lots, panel, first, line + count)
    == lines_of(plan, lots, panel, first, line) + run.lines(plan, lots.needs_quotes, count)

  if count > 0 {
    run_continues(run, plan, lots, panel, first, line, count - 1)
  }
}

proof fn output_within_panel(
  plan: Wall,
  lots: Stock,
  grid: Grid,
  panel: Panel,
  from: Int,
  first: Int,
  end: Int,
) {
  spec start = grid.first_line(panel)

  require grid.has_panel(panel), 0 <= first < end <= panel.line_count(), from <= start + first
  decreases end

  claim output_for(plan, lots, grid, from, start + end)
    == output_for(plan, lots, grid, from, start + first)
      + part_of_list(plan, lots, panel, first, end)

  lines_are_their_panels(grid, panel, start + end - 1)
  if first < end - 1 {
    output_within_panel(plan, lots, grid, panel, from, first, end - 1)
    prove part_of_list(plan, lots, panel, first, end)
      == part_of_list(plan, lots, panel, first, end - 1)
        + part_of_list(plan, lots, panel, end - 1, end)
  }
}
