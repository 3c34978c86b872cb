// Pins files, and setting lists that are given as pins.
import server/scenarios { read_file, run_command, write_file }
import ../main {
  expect_no_plan, failure, ppm_file, setting_list, with_tool, with_wall, write_black_and_white,
  write_pins, write_wall_with_door,
}
import ../samples { grays }

test "pins stay put, and a finished panel's list can be pinned for a new picture" with scenarios {
  with_tool(() => {
    write_pins("1,1,slate\n")
    expect run_command("stock.csv picture.ppm plan --pins pins.csv --panel 1x2").exit_code == 0
    expect read_file("plan/panels/r1-c1.csv")
      == setting_list(["1,1,1,1,slate,#202020,yes", "2,1,2,1,stone,#808080,no"])

    write_file("new.ppm", ppm_file(grays(3, [0x7e, 0x7e, 0x50, 0x21, 0x21, 0x50])))
    both = "--pins pins.csv --pins plan/panels/r1-c1.csv"
    expect run_command("stock.csv new.ppm second {both} --panel 1x2").exit_code == 0
    expect read_file("second/panels/r1-c1.csv")
      == setting_list(["1,1,1,1,slate,#202020,yes", "2,1,2,1,stone,#808080,yes"])
    expect run_command("stock.csv picture.ppm third --pins stock.csv")
      == failure(1, "stock.csv: the header has no column \"row\"")
  })
}

test "a pin on an opening is refused" with scenarios {
  with_tool(() => {
    write_wall_with_door()
    write_pins("2,3,slate\n2,2,ash\n")
    expect run_command("{with_wall} --pins pins.csv")
      == failure(1, "pins.csv: line 3: row 2, column 2 is an opening")
  })
}

test "an old list is refused if a tile's color isn't the stock's" with scenarios {
  with_tool(() => {
    write_black_and_white()
    write_file("r1-c1.csv", setting_list(["1,2,1,2,t1,#ffffff,no"]))
    expect run_command("stock.csv picture.ppm plan --pins r1-c1.csv")
      == failure(1, "r1-c1.csv: line 2: \"t1\" is #000000 in the stock, not #ffffff")
    expect_no_plan()
  })
}

test "a pin's color has to be a color" with scenarios {
  with_tool(() => {
    write_black_and_white()
    write_file("pins.csv", "row,column,tile,color\n1,2,t12,#ffffff\n,,,\n1,1,t1,black\n")
    expect run_command("stock.csv picture.ppm plan --pins pins.csv")
      == failure(1, "pins.csv: line 4: \"black\" isn't a color such as #1a2b3c")
  })
}
