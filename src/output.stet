// Saves a finished wall as a folder, which appears whole or not at all.
import file_trees
import system
import ./panels { Grid }
import ./preview
import ./stock { Stock }
import ./wall { Wall }

// Fails if anything but an empty folder is already there.
pub fn save(folder: Path, plan: Wall, lots: Stock, grid: Grid) {
  options = system.TreeOptions {
    max_total_bytes: Size.largest(),
    max_entries: Size.largest(),
    mode: 0o666,
    allow_empty_target: true,
  }

  file_trees.save_tree_with(folder, options, (edit tree) => {
    tree.add_file("preview.png", add => preview.write(plan, lots, add))
    for row in 0..grid.down() {
      for column in 0..grid.across() {
        tree.add_file("panels/{grid.file_name(row, column)}", add => {
          panels.write_list(plan, lots, grid.panel_at(row, column), add)
        })
      }
    }
  })
}
