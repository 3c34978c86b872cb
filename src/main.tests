// These tests run the real main on a simulated machine.
import server/scenarios {
  CommandResult, check_all_or_nothing, check_concurrent, read_file, run_command, write_file,
}

// A picture of 3 by 2 grays, which is light on the left and dark on the right.
const picture_file = "P6 3 2 255\n~~~PPP!!!}}}OOO###"
const stock_file = "tile,color,count\nslate,#202020,2\nash,#505050,2\nstone,#808080,2\n"

fn with_tool(scene: fn()) {
  files = [("stock.csv", stock_file), ("wall.ppm", picture_file)]
  scenarios.run(main, autostart: false, files: files.map(x => (x.0, x.1.bytes)), scene)
}

fn failure(exit_code: u8, message: Str) -> CommandResult {
  CommandResult { exit_code, stderr: "mosaic: {message}\n" }
}

test "it writes a setting list for each panel" with scenarios {
  with_tool(() => {
    expect run_command("stock.csv wall.ppm plan --panel 2x2") == CommandResult {
      stdout: """
        6 tiles on a 3x2 wall, in 2 panels
        color error after splitting: 0.73
        color error after 0 swaps: 0.73

        """,
    }

    expect read_file("plan/panels/r1-c1.csv") == """
      row,column,panel_row,panel_column,tile,color,pinned
      1,1,1,1,stone,#808080,no
      1,2,1,2,ash,#505050,no
      2,1,2,1,stone,#808080,no
      2,2,2,2,ash,#505050,no

      """

    expect read_file("plan/panels/r1-c2.csv") == """
      row,column,panel_row,panel_column,tile,color,pinned
      1,3,1,1,slate,#202020,no
      2,3,2,1,slate,#202020,no

      """
  })
}

test "a stock that doesn't match is refused, and nothing is written" with scenarios {
  with_tool(() => {
    write_file("few.csv", "tile,color\na,#000000\n")
    write_file("many.csv", "{stock_file}extra,#000000,1\n")
    start = "the 3x2 picture has 6 positions and the stock has"
    expect run_command("few.csv wall.ppm plan") == failure(1, "{start} 1 tile, which is 5 too few")
    expect run_command("many.csv wall.ppm plan")
      == failure(1, "{start} 7 tiles, which is 1 too many")
    expect read_file("plan/panels/r1-c1.csv") is none
  })
}

test "pins stay put, and a finished panel's list can be pinned for a new picture" with scenarios {
  with_tool(() => {
    write_file("pins.csv", "row,column,tile\n1,1,slate\n")
    expect run_command("stock.csv wall.ppm plan --pins pins.csv --panel 1x2").exit_code == 0
    header = "row,column,panel_row,panel_column,tile,color,pinned\n"
    expect read_file("plan/panels/r1-c1.csv")
      == "{header}1,1,1,1,slate,#202020,yes\n2,1,2,1,stone,#808080,no\n"

    write_file("new.ppm", "P6 3 2 255\n~~~~~~PPP!!!!!!PPP")
    both = "--pins pins.csv --pins plan/panels/r1-c1.csv"
    expect run_command("stock.csv new.ppm second {both} --panel 1x2").exit_code == 0
    expect read_file("second/panels/r1-c1.csv")
      == "{header}1,1,1,1,slate,#202020,yes\n2,1,2,1,stone,#808080,yes\n"
    expect run_command("stock.csv wall.ppm third --pins stock.csv")
      == failure(1, "stock.csv: the header has no column \"row\"")
  })
}

test "a bad input is named" with scenarios {
  with_tool(() => {
    write_file("twice.csv", "{stock_file}ash,#000000,0\n")
    expect run_command("twice.csv wall.ppm plan")
      == failure(1, "twice.csv: the tile \"ash\" is listed twice")
    expect run_command("stock.csv stock.csv plan")
      == failure(1, "stock.csv: it isn't a PNG or a binary PPM file")
    expect run_command("none.csv wall.ppm plan") == failure(2, "none.csv: no such file or folder")
    option = each("--panel 0x4", "--panel 4", "--rounds -1")
    expect run_command("stock.csv wall.ppm plan {option}").exit_code == 2
  })
}

test "an earlier plan is never overwritten" with scenarios {
  with_tool(() => {
    expect run_command("stock.csv wall.ppm plan --panel 2x2").exit_code == 0
    before = read_file("plan/panels/r1-c1.csv")
    expect run_command("stock.csv wall.ppm plan") == failure(3, "plan: it already exists")
    expect run_command("stock.csv wall.ppm stock.csv") == failure(3, "stock.csv: it already exists")
    expect read_file("plan/panels/r1-c1.csv") == before and read_file("stock.csv") == stock_file
  })
}

test "whatever fails, the plan is whole or missing" with scenarios {
  with_tool(() => check_all_or_nothing("stock.csv wall.ppm plan --panel 2x2"))
}

test "two runs into one folder don't mix their plans" with scenarios {
  with_tool(() => {
    check_concurrent("stock.csv wall.ppm plan --panel 2x2", "stock.csv wall.ppm plan --panel 3x1")
  })
}
