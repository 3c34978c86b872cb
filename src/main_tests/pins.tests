// Pins files, and setting lists that are given as pins.
import server/scenarios { read_file, run_command, write_file }
import ../main {
  expect_no_plan, failure, ppm_file, setting_list, summary, with_tool, with_wall,
  write_black_and_white, write_picture, write_pins, write_stock, write_wall_with_door,
}
import ../samples { grays }

test "pins stay put, and a finished panel's list can be pinned for a new picture" with scenarios {
  with_tool(() => {
    write_pins("1,1,slate\n")
    expect run_command("stock.csv picture.ppm plan --pins pins.csv --panel 1x2").exit_code == 0
    expect read_file("plan/panels/r1-c1.csv")
      == setting_list(["1,1,1,1,slate,#202020,yes", "2,1,2,1,stone,#808080,no"])

    write_file("new.ppm", ppm_file(grays(3, [0x7e, 0x7e, 0x50, 0x21, 0x21, 0x50])))
    both = "--pins pins.csv --pins plan/panels/r1-c1.csv"
    expect run_command("stock.csv new.ppm second {both} --panel 1x2").exit_code == 0
    expect read_file("second/panels/r1-c1.csv")
      == setting_list(["1,1,1,1,slate,#202020,yes", "2,1,2,1,stone,#808080,yes"])
    expect run_command("stock.csv picture.ppm third --pins stock.csv")
      == failure(1, "stock.csv: the header has no column \"row\"")
  })
}

test "a list works as pins even if its tile's name needs quotes" with scenarios {
  with_tool(() => {
    slate = `"slate, 6""",#303030`
    write_file("stock.csv", "tile,color\n{slate}\n007,#505050\nash,#7a7a7a\n")
    write_picture(grays(3, [0x30, 0x50, 0x7a]))
    expect run_command("stock.csv picture.ppm plan --panel 1x1")
      == summary("3 tiles on a 3x1 wall, in 3 panels", "0.00")

    write_file("new.ppm", ppm_file(grays(3, [0x7a, 0x50, 0x30])))
    expect run_command("stock.csv new.ppm plan") == failure(3, "plan: it already exists")
    expect run_command("stock.csv new.ppm again --pins plan/panels/r1-c1.csv")
      == summary("3 tiles on a 3x1 wall, in 1 panel", "19.19")
    expect read_file("again/panels/r1-c1.csv")
      == setting_list(["1,1,1,1,{slate},yes", "1,2,1,2,ash,#7a7a7a,no", "1,3,1,3,007,#505050,no"])
  })
}

test "of several pins files, the one that can't be read is named" with scenarios {
  with_tool(() => {
    write_stock("slate,#303030,2\nash,#7a7a7a,1\n")
    write_picture(grays(3, [0x30, 0x7a, 0x30]))
    write_pins("1,1,slate\n")
    expect run_command("stock.csv picture.ppm plan --pins pins.csv --pins missing.csv")
      == failure(2, "missing.csv: no such file or folder")
  })
}

test "a pin on an opening is refused" with scenarios {
  with_tool(() => {
    write_wall_with_door()
    write_pins("2,3,slate\n2,2,ash\n")
    expect run_command("{with_wall} --pins pins.csv")
      == failure(1, "pins.csv: line 3: row 2, column 2 is an opening")
  })
}

test "an old list is refused if a tile's color isn't the stock's" with scenarios {
  with_tool(() => {
    write_black_and_white()
    write_file("r1-c1.csv", setting_list(["1,2,1,2,t1,#ffffff,no"]))
    expect run_command("stock.csv picture.ppm plan --pins r1-c1.csv")
      == failure(1, "r1-c1.csv: line 2: \"t1\" is #000000 in the stock, not #ffffff")
    expect_no_plan()
  })
}

test "a pin's color has to be a color" with scenarios {
  with_tool(() => {
    write_black_and_white()
    write_file("pins.csv", "row,column,tile,color\n1,2,t12,#ffffff\n,,,\n1,1,t1,black\n")
    expect run_command("stock.csv picture.ppm plan --pins pins.csv")
      == failure(1, "pins.csv: line 4: \"black\" isn't a color such as #1a2b3c")
  })
}
