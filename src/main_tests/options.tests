// Wrong and repeated options, and files that can't be used.
import random
import server/scenarios { read_file_bytes, run_command, write_file }
import ../main {
  expect_no_plan, failure, ppm_file, stock_file, summary, with_tool, with_wall, write_drawing,
  write_pins, write_two_grays, write_wall_with_door,
}
import ../samples { drawing_of }
import ./matching { write_many_colors }

test "a bad input is named" with scenarios {
  with_tool(() => {
    write_file("twice.csv", "{stock_file}ash,#000000,0\n")
    expect run_command("twice.csv picture.ppm plan")
      == failure(1, "twice.csv: the tile \"ash\" is listed twice")
    expect run_command("stock.csv stock.csv plan")
      == failure(1, "stock.csv: it isn't a PNG or a binary PPM file")
    expect run_command("none.csv picture.ppm plan")
      == failure(2, "none.csv: no such file or folder")
  })
}

test "a panel needs two sides of at least 1, and the rounds can't be negative" with scenarios {
  with_tool(() => {
    option = each("--panel 0x4", "--panel 4", "--rounds -1")
    expect run_command("stock.csv picture.ppm plan {option}").exit_code == 2
  })
}

test "a swap in another form is a wrong option" with scenarios {
  with_tool(() => {
    form = "must be the row and column of two positions, such as 12,40:87,3"
    expect run_command("stock.csv picture.ppm plan --swap {each("1,1:2", "-1,1:2,2")}")
      == failure(2, "--swap {form} (see --help)")
  })
}

test "a repeated --rounds or --panel takes its last value" with scenarios {
  with_tool(() => {
    write_many_colors()
    expect run_command("stock.csv picture.ppm plan --rounds 5 --panel 2x2 --rounds 0 --panel 4x5")
      == summary("72 tiles on a 9x8 wall, in 6 panels", "5.36")
  })
}

test "a second drawing is a wrong option, and nothing is written" with scenarios {
  with_tool(() => {
    write_two_grays()
    write_drawing(drawing_of(["#.."]))
    write_file("window.ppm", ppm_file(drawing_of(["..#"])))
    expect run_command("{with_wall} --wall window.ppm")
      == failure(2, "--wall was given more than once (see --help)")
    expect_no_plan()
  })
}

// A drawing that's named again, or can't be read, counts like any other.
const drawing_options = [
  "--wall drawing.ppm", "--wall=drawing.ppm", "--wall same.ppm", "--wall none.ppm",
]

test "any command line with two drawings is wrong, and other options may be repeated" (seed: u16)
    with scenarios {
  with_tool(() => {
    write_wall_with_door()
    write_file("same.ppm", ppm_file(drawing_of(["...", ".#."])))
    write_pins("1,1,slate\n")
    var rng = random.new(seed)
    drawings = 1 + rng.below(3)
    choices = if drawings == 1 { 3 } else { 4 }
    var words = List<Text>.filled_by(drawings, _ => drawing_options[rng.below(choices)])
    for other in ["--panel 3x2", "--rounds 1", "--pins pins.csv", "--swap 1,2:1,2"] {
      words.grow_by(rng.below(3), other)
    }

    words.push("stock.csv picture.ppm plan")
    rng.shuffle(edit words)
    outcome = run_command(words.join(" "))
    if drawings == 1 {
      expect outcome.exit_code == 0
    } else {
      expect outcome == failure(2, "--wall was given more than once (see --help)")
      expect_no_plan()
    }
  })
}

test "a file that's called --wall isn't a second drawing" with scenarios {
  with_tool(() => {
    write_wall_with_door()
    write_file("--wall", read_file_bytes("picture.ppm") else panic("it has been written"))
    expect run_command("--wall drawing.ppm -- stock.csv --wall plan").exit_code == 0
  })
}
