import system { FakeDisk }
import ./problem { Problem }
import ./samples

with Fs, Disk, FileInfo, FileControl = FakeDisk.new()

// Returns these lines' pins on a wall of 3 by 2, as positions and lots, or else why they're
// refused.
fn describe(lines: Str) -> Text {
  io.save("pins.csv", "row,column,tile\n{lines}")
  lots = samples.stock_of([(0, 1), (0, 5), (0, 0)])
  var pins = Pins(lots)
  pins.add_file(io.reader("pins.csv"), lots, NameIndex(lots), Shape {
    width: 3,
    height: 2,
  }) catch Problem(e) {
    return e.message
  }

  pins.lot_by_position.map((position, lot) => "{position}={lot}").join(" ")
}

test describe {
  ""                       => ""
  "1,1,t1\n2,3,t0\n2,1,t1" => "0=1 5=0 3=1"
  "1,2,t0\n1,2,t0"         => "1=0"
  "1,2,t0\n1,2,t1"         => "line 3: \"t0\" is already pinned there"
  "1,1,t0\n1,2,t0"         => "line 3: \"t0\" is pinned more often than the 1 in the stock"
  "1,1,t2"                 => "line 2: \"t2\" is pinned more often than the 0 in the stock"
  "1,1,t3"                 => "line 2: the stock has no tile \"t3\""
  "0,1,t1"                 => "line 2: \"0\" isn't a row from 1 to 2"
  "3,1,t1"                 => "line 2: \"3\" isn't a row from 1 to 2"
  "1,4,t1"                 => "line 2: \"4\" isn't a column from 1 to 3"
}
