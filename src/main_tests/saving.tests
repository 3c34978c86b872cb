// What a run saves in OUT, and that it overwrites nothing and leaves no part of a plan.
import random
import server/scenarios { check_all_or_nothing, check_concurrent, read_file, run_command }
import ../color { Rgb }
import ../main { failure, setting_list, stock_file, summary, with_tool }
import ../picture { Shape }
import ../samples
import ./read_back {
  Setting, Small, expect_previewed, printed_error, read_lists, sample_names, write_inputs,
}

test "it writes a setting list for each panel" with scenarios {
  with_tool(() => {
    expect run_command("stock.csv picture.ppm plan --panel 2x2")
      == summary("6 tiles on a 3x2 wall, in 2 panels", "0.73")

    expect read_file("plan/panels/r1-c1.csv") == setting_list([
      "1,1,1,1,stone,#808080,no", "1,2,1,2,ash,#505050,no", "2,1,2,1,stone,#808080,no",
      "2,2,2,2,ash,#505050,no",
    ])

    expect read_file("plan/panels/r1-c2.csv")
      == setting_list(["1,3,1,1,slate,#202020,no", "2,3,2,1,slate,#202020,no"])
  })
}

test "the saved plan has the stock and the pins that were read, and the error that's printed" (
  seed: u16,
  columns: Small,
  rows: Small,
  panel_columns: Small,
  panel_rows: Small,
) with scenarios {
  with_tool(() => {
    (width, height) = samples.each_size(columns, rows)
    (across, down) = (panel_columns + width / 9, panel_rows + height / 9)
    var rng = random.new(seed)
    palette = List<Rgb>.filled_by(1 + rng.below(sample_names.size), _ => u32(rng.below(1 << 24)))
    target = samples.noise(Int(seed) + 1, width, height)
    example = List.filled_by(width * height, _ => {
      Setting { lot: rng.below(palette.size), is_pinned: rng.below(3) == 0 }
    })

    write_inputs(example, palette, target)
    outcome = run_command("stock.csv picture.ppm plan --pins pins.csv --panel {across}x{down}")
    expect outcome.exit_code == 0
    laid = read_lists(target.shape, Shape { width: across, height: down }, palette)
    expect laid.map(x => x.lot).sorted() == example.map(x => x.lot).sorted()
    expect_previewed(laid, target.shape, palette)

    for position, setting in laid {
      expect if example[position].is_pinned {
        setting == example[position]
      } else {
        not setting.is_pinned
      }
    }

    expect outcome.stdout.ends_with(": {printed_error(laid, palette, target)}\n")
  })
}

test "an earlier plan is never overwritten" with scenarios {
  with_tool(() => {
    expect run_command("stock.csv picture.ppm plan --panel 2x2").exit_code == 0
    before = read_file("plan/panels/r1-c1.csv")
    expect run_command("stock.csv picture.ppm plan") == failure(3, "plan: it already exists")
    expect run_command("stock.csv picture.ppm stock.csv")
      == failure(3, "stock.csv: it already exists")
    expect read_file("plan/panels/r1-c1.csv") == before and read_file("stock.csv") == stock_file
  })
}

test "whatever fails, the plan is whole or missing" with scenarios {
  with_tool(() => check_all_or_nothing("stock.csv picture.ppm plan --panel 2x2"))
}

test "two runs into one folder don't mix their plans" with scenarios {
  with_tool(() => {
    check_concurrent(
      "stock.csv picture.ppm plan --panel 2x2",
      "stock.csv picture.ppm plan --panel 3x1",
    )
  })
}
