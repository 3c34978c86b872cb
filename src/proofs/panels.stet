// Why the lists have a line for each position, and each line shows the tile there.
part of panels

spec fn Grid.panel_of(self, line: Int) -> Panel {
  opaque

  top = line / @wall.width / @panel.height * @panel.height
  bottom = min(top + @panel.height, @wall.height)
  if not (0 <= top < bottom) { return Panel { top: 0, left: 0, bottom: 0, right: 0 } }
  left = (line - top * @wall.width) / (bottom - top) / @panel.width * @panel.width
  if not (0 <= left < @wall.width) { return Panel { top: 0, left: 0, bottom: 0, right: 0 } }
  Panel { top, left, bottom, right: min(left + @panel.width, @wall.width) }
}

proof fn line_is_in_its_panel(grid: Grid, line: Int) {
  require 0 <= line < grid.wall.width * grid.wall.height

  spec panel = grid.panel_of(line)
  claim grid.has_panel(panel) and 0 <= line - grid.first_line(panel) < panel.line_count()

  width = grid.wall.width
  top = line / width / grid.panel.height * grid.panel.height
  bottom = min(top + grid.panel.height, grid.wall.height)
  prove top <= line / width < bottom
  prove top * width <= line < bottom * width
  (in_row, height) = (line - top * width, bottom - top)
  prove 0 <= in_row / height < width
  left = in_row / height / grid.panel.width * grid.panel.width
  right = min(left + grid.panel.width, width)
  prove left <= in_row / height < right
  prove left * height <= in_row < right * height
  unfold grid.panel_of(line)
}
