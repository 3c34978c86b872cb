// Blank rows in the stock and in pins files.
import server/scenarios { run_command, write_file }
import ../main { failure, summary, with_tool, write_picture, write_two_grays }
import ../samples { grays }

test "a stock's blank rows are skipped" with scenarios {
  with_tool(() => {
    text = each(
      "tile,color,count\nslate,#303030,1\n,,\nash,#7a7a7a,1\n",
      ",\r\n  \r\ntile,color\r\n\"\",\"\"\r\nslate,#303030\r\n , ,,\r\nash,#7a7a7a\r\n,",
    )

    write_two_grays()
    write_file("stock.csv", text)
    expect run_command("stock.csv picture.ppm plan")
      == summary("2 tiles on a 2x1 wall, in 1 panel", "0.00")
  })
}

test "blank rows among the pins are skipped" with scenarios {
  with_tool(() => {
    write_two_grays()
    write_file("pins.csv", ",,\nrow,column,tile\n,,\n1,1,ash\n,,\n")
    expect run_command("stock.csv picture.ppm plan --pins pins.csv")
      == summary("2 tiles on a 2x1 wall, in 1 panel", "27.10")
  })
}

test "a row with one cell filled in is refused, and its number counts blank rows" with scenarios {
  with_tool(() => {
    write_picture(grays(2, [0x30, 0x7a]))
    write_file("stock.csv", ",,\ntile,color,count\nslate,#303030,1\n , ,\n,,1\nash,#7a7a7a,1\n")
    expect run_command("stock.csv picture.ppm plan")
      == failure(1, "stock.csv: line 5: \"\" isn't a color such as #1a2b3c")

    write_two_grays()
    write_file("pins.csv", "row,column,tile,note\n,,,\n,,,the signature goes here\n1,1,ash,\n")
    expect run_command("stock.csv picture.ppm plan --pins pins.csv")
      == failure(1, "pins.csv: line 3: \"\" isn't a row from 1 to 1")
  })
}

test "a file of only blank rows is empty" with scenarios {
  with_tool(() => {
    write_file("blank.csv", ",,\n  \n,,\n")
    expect run_command(
      each("blank.csv picture.ppm plan", "stock.csv picture.ppm plan --pins blank.csv")
    ) == failure(1, "blank.csv: it's empty")
  })
}
