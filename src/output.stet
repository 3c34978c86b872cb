// Saves a finished wall as a folder, which appears whole or not at all.
//
// Only one core can add files to such a folder, so it does nothing else. The others work out what
// goes in the files.
import cores
import file_trees
import system
import ./panels { Grid }
import ./parcels { Queues, Receiver, Sender, SenderQueue }
import ./preview
import ./stock { Stock }
import ./wall { Wall }

// More than these would only wait for the disk.
const most_senders = 4

// Fails if anything but an empty folder is already there.
pub fn save(folder: Path, plan: Wall, lots: Stock, grid: Grid, lines_per_job: Size = 1 << 13) {
  require lines_per_job > 0

  work = Work { plan, lots, grid, lines_per_job }
  senders = min(cores.count() - 1, work.list_jobs()).clamp(1, most_senders)
  with Queues = List.filled_by(senders, _ => SenderQueue()) {
    cores.each(1 + senders, core => {
      if core == 0 { write_files(folder, work, senders) } else { work.send(core - 1, senders) }
    })
  }
}

// The setting lists' jobs come first, and then the preview's.
type Work { plan: read Wall, lots: read Stock, grid: Grid, lines_per_job: Size }

fn Work.list_jobs(self) -> Int { @plan.layout.shape.area().ceil_div(@lines_per_job) }

fn Work.send(self, number: Int, senders: Int) {
  (area, list_jobs, height) = (@plan.layout.shape.area(), @list_jobs(), @plan.layout.shape.height)
  rows_per_job = height.ceil_div(list_jobs)
  var sender = Sender(number), formatter = panels.Formatter(), bands = List<List<u8>>()

  // The preview's jobs are bands of rows. The lists wait for the disk, so there's time to get a
  // band ready after each of those.
  var band = (number - list_jobs).floor_mod(senders), job = number
  while job < list_jobs or band * rows_per_job < height {
    if job < list_jobs {
      (from, to) = (job * @lines_per_job, min((job + 1) * @lines_per_job, area))
      formatter.write_lines(
        @plan,
        @lots,
        @grid,
        from,
        to,
        (bytes, is_end) => sender.add(bytes, is_end),
      )
      sender.end_job()
    }

    top = band * rows_per_job
    if top < height {
      bands.push(preview.colors_of_rows(@plan, @lots, top, min(rows_per_job, height - top)))
    }

    (job, band) = (job + senders, band + senders)
  }

  for colors in take bands {
    for row in colors.chunks(@plan.layout.shape.width * 3) { sender.add(row, false) }
    sender.end_job()
  }
}

fn write_files(folder: Path, work: Work, senders: Int) {
  options = system.TreeOptions {
    max_total_bytes: Size.largest(),
    max_entries: Size.largest(),
    mode: 0o666,
    allow_empty_target: true,
  }

  var receiver = Receiver(senders)
  file_trees.save_tree_with(folder, options, (edit tree) => {
    for row in 0..work.grid.down() {
      for column in 0..work.grid.across() {
        if work.grid.panel_at(row, column).has_position(work.plan.layout) {
          tree.add_file("panels/{work.grid.file_name(row, column)}", add => {
            while not receiver.pass_on(add) {}
          })
        } else {
          // Its list is only a header, which is dropped.
          while not receiver.pass_on(_ => {}) {}
        }
      }
    }

    tree.add_file("preview.png", add => {
      preview.write(work.plan.layout, (edit colors) => {
        _ = receiver.pass_on(row => colors.copy_from(row))
      }, add)
    })
  })
}
