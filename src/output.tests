import io
import random
import system { FakeDisk }
import unix
import ./layout { Layout }
import ./picture { Shape }
import ./pins { Pins }
import ./png_reader
import ./samples

with Fs, Disk, FileInfo, FileControl = FakeDisk.new(), Process = unix.FakeProcess.new()

// A plain model of a setting list, written a line at a time.
fn plain_list(plan: Wall, lots: Stock, panel: panels.Panel) -> Text {
  var list = "row,column,panel_row,panel_column,tile,color,pinned\n"
  for row in panel.top..panel.bottom {
    for column in panel.left..panel.right {
      at = row * plan.layout.shape.width + column
      if plan.layout.is_opening(at) { continue }
      position = plan.layout.positions_before(at)
      lot = plan.tiles[position]
      name = lots.name(lot)
      cell = if name.has(',') or name.has('"') { "\"{name.replace("\"", "\"\"")}\"" } else { name }
      pinned = if plan.is_pinned(position) { "yes" } else { "no" }
      list.add("{row + 1},{column + 1},{row - panel.top + 1},{column - panel.left + 1},")
      list.add("{cell},#{lots.record(lot).color().hex(6)},{pinned}\n")
    }
  }

  list
}

// Saves a wall whose lots have these names, and checks its lists.
fn expect_listed(names: [Text], layout: Layout, grid: Grid, lines_per_job: Size) -> (Wall, Stock) {
  var lots = Stock(), rng = random.new(lines_per_job)
  position_count = layout.position_count
  for i, name in names {
    lots.add(name, u32(rng.below(1 << 24)), u32((position_count + i) / names.size))
  }

  var fixed = Pins(lots, position_count)
  fixed.add(lots, u32(rng.below(position_count)), u32(names.size - 1))
  plan = wall.arrange(lots, layout, samples.noise(1, grid.wall.width, grid.wall.height), fixed, 0)
  save("plan", plan, lots, grid, lines_per_job)
  var lists = 0
  for row in 0..grid.down() {
    for column in 0..grid.across() {
      list = plain_list(plan, lots, grid.panel_at(row, column))
      if list.lines().size == 1 { continue }
      expect io.read_text("plan/panels/{grid.file_name(row, column)}") == list
      lists += 1
    }
  }

  expect io.list_names("plan/panels").size == lists == grid.list_count(layout)
  (plan, lots)
}

// The same for a wall with no openings, and its preview too.
fn expect_saved(names: [Text], grid: Grid, lines_per_job: Size) {
  (plan, lots) = expect_listed(names, Layout.full(grid.wall), grid, lines_per_job)
  expect grid.list_count(plan.layout) == grid.down() * grid.across()
  shown = png_reader.decode(io.read("plan/preview.png"))
  cell_side = shown.shape.width / grid.wall.width
  for position, lot in plan.tiles {
    (row, column) = (position / grid.wall.width, position % grid.wall.width)
    expect shown.pixels[(row * shown.shape.width + column) * cell_side] == lots.record(lot).color()
  }
}

type Small = Int where 1 <= it <= 7

test "the files show the wall, however the work is divided" (
  width: Small,
  height: Small,
  across: Small,
  down: Small,
  lines_per_job: Small,
) {
  grid = Grid { wall: Shape { width, height }, panel: Shape { width: across, height: down } }
  expect_saved(["a", "b, \"c\"", "grès d'Alsace, or like it"], grid, lines_per_job)
}

// Stands for a pixel that isn't opaque.
const clear: u32 = 0x010101

fn expect_saved_with_openings(seed: Int, grid: Grid, lines_per_job: Size) {
  drawing = samples.drawing(seed, grid.wall.width, grid.wall.height)
  (plan, lots) = expect_listed(["a", "b, c"], Layout.of_drawing(drawing), grid, lines_per_job)
  shown = png_reader.decode(io.read("plan/preview.png"), stand_in: clear)
  cell_side = shown.shape.width / grid.wall.width
  var next = 0
  for at, drawn in drawing.pixels {
    first = (at / grid.wall.width * shown.shape.width + at % grid.wall.width) * cell_side
    last = first + (cell_side - 1) * (shown.shape.width + 1)
    expect shown.pixels[first]
      == if drawn == 0 { clear } else { lots.record(plan.tiles[next]).color() }
    expect (shown.pixels[last] == clear) == (drawn == 0)
    next += Int(drawn != 0)
  }
}

test "the files show a wall with openings, however the work is divided" (
  seed: u16,
  width: Small,
  height: Small,
  across: Small,
  down: Small,
  lines_per_job: Small,
) {
  set_time_limit(120s)
  grid = Grid { wall: Shape { width, height }, panel: Shape { width: across, height: down } }
  expect_saved_with_openings(seed, grid, lines_per_job)
}

test "so do those of a wall with openings that's too wide to enlarge" {
  set_time_limit(120s)
  grid = Grid { wall: Shape { width: 1001, height: 3 }, panel: Shape { width: 300, height: 2 } }
  expect_saved_with_openings(each(0..8), grid, 700)
}

test "a wide wall's files do too" {
  set_time_limit(120s)
  grid = Grid {
    wall: Shape { width: 1001, height: 5 },
    panel: Shape { width: each(300, 5000), height: 2 },
  }

  expect_saved(["a", "bc"], grid, 700)
}

test "long names take several parcels" {
  set_time_limit(120s)
  shape = Shape { width: 6, height: 3 }
  expect_saved(["a", "\"".repeat(70_000)], Grid { wall: shape, panel: shape }, 100)
}

test "the files are the same in whatever order the cores run" {
  grid = Grid { wall: Shape { width: 3, height: 4 }, panel: Shape { width: 2, height: 3 } }
  lots = samples.stock_of([(0x102030, 5), (0xf0e0d0, 7)])
  plan = wall.arrange(lots, Layout.full(grid.wall), samples.noise(1, 3, 4), Pins(lots, 12), 0)
  is_saved = simulate(
    () => {
      save("plan", plan, lots, grid, 1)
      true
    } catch _ {
      false
    }
  )
  if is_saved {
    expect io.read_text("plan/panels/r2-c1.csv") == plain_list(plan, lots, grid.panel_at(1, 0))
  }
}
