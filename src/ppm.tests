import sim
import ./picture { Shape }
import ./problem { Problem }

test "it reads pixels, past comments, even if the first looks like a space" {
  expect decode("P6 # by hand\n2\t1\r\n255\n \n#abc")
    == Picture { shape: Shape { width: 2, height: 1 }, pixels: [0x200a23, 0x616263] }
}

test "a comment may end with a CR alone" {
  expect decode("P6\r# by hand\r1 1\r255\rabc").pixels == [0x616263]
}

test "spaces and comments between the header's numbers change nothing" (pixel: [u8; 3]) {
  var header = "P6"
  for number in [1, 1, 255] {
    for _ in 0..=Sim.below(3) {
      comment = "#{sim.one_of(["", " 2 3", "#x"])}{sim.one_of(["\n", "\r", "\r\n"])}"
      header.add(sim.one_of([comment, " ", "\t", "\r", "\n"]))
    }

    header.add("{number}")
  }

  expect decode(concat([header, sim.one_of([" ", "\t", "\r", "\n"]), pixel])).pixels
    == [color.rgb(pixel[0], pixel[1], pixel[2])]
}

test "other depths are scaled to eight bits" {
  expect decode(concat(["P6 1 1 3\n", [0, 1, 3]])).pixels == [0x0055ff]
  expect decode(concat(["P6 1 1 65535\n", [0xff, 0xff, 0x12, 0x12, 0, 0x7f]])).pixels == [0xff1200]
}

fn refusal(file: Str) -> Text {
  _ = decode(file) catch Problem(e) { return e.message }
  "accepted"
}

test refusal {
  "P6"                              => "its PPM header is damaged"
  "P6 1 1 #"                        => "its PPM header is damaged"
  "P6 1 1 255"                      => "its PPM header is damaged"
  "P6 1 1 0\nabc"                   => "its PPM header is damaged"
  "P6 99999999999999999999 1 255\n" => "its PPM header is damaged"
  "P6 1 1 255\nab"                  => "it has 2 bytes of pixels, and its header calls for 3"
  "P6 1 1 255\nabcd"                => "it has 4 bytes of pixels, and its header calls for 3"
  "P6 1 1 98\nabc"                  => "a pixel is brighter than its header allows"
  "P6 0 1 255\n"                    => "it's 0 by 1, and a picture needs from 1 to 2,147,483,647 pixels"
  "P6 65536 65536 255\n"            => "it's 65536 by 65536, and a picture needs from 1 to 2,147,483,647 pixels"
}
