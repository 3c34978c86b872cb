// Stocks that have too few tiles or too many.
import server/scenarios { run_command, write_file }
import ../main {
  expect_no_plan, failure, stock_file, with_tool, with_wall, write_drawing, write_picture,
  write_stock,
}
import ../samples { drawing_of, grays }

const no_count_column = "; the stock has no column \"count\", so each row is one tile"

test "a stock that doesn't match is refused, and nothing is written" with scenarios {
  with_tool(() => {
    write_file("few.csv", "tile,color\na,#000000\n")
    write_file("many.csv", "{stock_file}extra,#000000,1\n")
    start = "the 3x2 picture has 6 positions and the stock has"
    expect run_command("few.csv picture.ppm plan")
      == failure(1, "{start} 1 tile, which is 5 too few{no_count_column}")
    expect run_command("many.csv picture.ppm plan")
      == failure(1, "{start} 7 tiles, which is 1 too many")
    expect_no_plan()
  })
}

test "a stock that doesn't match is told if it has no count column" with scenarios {
  with_tool(() => {
    write_file("stock.csv", "tile,color,qty\nslate,#303030,2\nash,#7a7a7a,1\n")
    write_picture(grays(3, [0x30, 0x30, 0x7a]))
    too_few = "the 3x1 picture has 3 positions and the stock has 2 tiles, which is 1 too few"
    expect run_command("stock.csv picture.ppm plan") == failure(1, too_few + no_count_column)

    write_file("stock.csv", "tile,color\nslate,#303030\n,\nash,#7a7a7a\nchalk,#ffffff\n")
    write_picture(grays(2, [0x30, 0x7a]))
    too_many = "the 2x1 picture has 2 positions and the stock has 3 tiles, which is 1 too many"
    expect run_command("stock.csv picture.ppm plan") == failure(1, too_many + no_count_column)
  })
}

test "only the header decides whether a refusal mentions the count column" with scenarios {
  with_tool(() => {
    (header, has_column) = each(
      ("tile,color", false),
      ("tile,color,qty", false),
      ("tile,color,counts", false),
      ("tile,color,", false),
      ("tile,color,count", true),
      ("tile,color,\" Count\"", true),
    )

    (rows, count) = (each(0, 1, 6, 7), each(1, 6))
    last_cell = if header == "tile,color" { "" } else { ",{count}" }
    lines = List.filled_by(rows, i => "t{i},#000000{last_cell}\n")
    write_file("stock.csv", "{header}\n{lines.join("")}")
    tiles = if has_column { rows * count } else { rows }
    outcome = run_command("stock.csv picture.ppm plan")
    if tiles == 6 {
      expect outcome.exit_code == 0 and outcome.stderr == "" and outcome.stdout.lines().size == 3
    } else {
      verdict = if tiles < 6 { "{6 - tiles} too few" } else { "{tiles - 6} too many" }
      reason = if has_column { "" } else { no_count_column }
      expect outcome.exit_code == 1 and outcome.stderr.ends_with("which is {verdict}{reason}\n")
    }
  })
}

test "the stock has to match the wall's positions" with scenarios {
  with_tool(() => {
    write_stock("slate,#303030,3\nash,#7a7a7a,3\n")
    write_picture(grays(6, [0x41; 24]))
    write_drawing(drawing_of(["...", ".#."]))
    start = "the 3x2 wall has 5 positions and the stock has"
    expect run_command(with_wall) == failure(1, "{start} 6 tiles, which is 1 too many")
    write_file("stock.csv", "tile,color\na,#000000\n")
    expect run_command(with_wall)
      == failure(1, "{start} 1 tile, which is 4 too few{no_count_column}")
    expect_no_plan()
  })
}
