// How well the tiles are matched to the picture.
import server/scenarios { CommandResult, run_command, write_file }
import ../color { Rgb }
import ../main { summary, with_tool, write_picture, write_single_tiles, write_stock }
import ../picture { Picture }
import ../samples { picture_of }

// The flat artwork here comes from bug reports, whose PPM files had to be ASCII text. So its levels
// stop at 127, which stands for 255. A slightly different picture may not show the same fault.
const ascii_white: u8 = 127

// Writes a picture from runs of pixels, each a color and a length.
fn write_runs(width: Int, runs: [(Rgb, Int)]) {
  pixels = runs.flat_map(((value, length)) => List<Rgb>.filled(length, value))
  write_picture(picture_of(width, pixels), brightest: ascii_white)
}

// The levels are each pixel's red, green and blue in turn.
fn picture_of_levels(width: Int, levels: [u8]) -> Picture {
  picture_of(width, levels.chunks(3).map(pixel => color.rgb(pixel[0], pixel[1], pixel[2])))
}

// Each stripe's color in the picture, and its lot.
const eight_stripes: List<(Rgb, Text)> = [
  (0x3a0343, "purple,#7c0a80"),
  (0x00267f, "blue,#0048f7"),
  (0x004013, "green,#007730"),
  (0x7f007f, "magenta,#f30bff"),
  (0x400000, "maroon,#7a0003"),
  (0x452209, "brown,#874e0a"),
  (0x196619, "lime,#38cf29"),
  (0x7a6f59, "wheat,#ecd3ad"),
]

fn write_eight_stripes(width: Int, rows: Int, counts: [Int]) {
  lots = List.filled_by(8, i => "{eight_stripes[i].1},{counts[i]}\n")
  write_stock(lots.join(""))
  write_runs(width, eight_stripes.map(x => (x.0, width * rows)))
}

test "each of eight stripes gets its own lot" with scenarios {
  with_tool(() => {
    write_eight_stripes(2, 1, [2; 8])
    expect run_command("stock.csv picture.ppm plan{each("", " --rounds 0")}")
      == summary("16 tiles on a 2x8 wall, in 1 panel", "2.45")
  })
}

// How far each level of a 20x24 picture is from its stripe's, plus 2.
const grain = """
  402331010423413223100430430141403312004243324324233431432022402004114243412033021143000411
  201432421404033203142034013133001314330042442203024210220323432040400121430432334133243020
  200441420222221240200342222332320210222230422412410240441332210242211332232300412401232201
  332232422240242422312442342241400202242242412202222201440232240442231232211212212300341222
  343200231201320204231343203432224432222443322320234410321242341423212442313334344304310344
  243420344230231420241201201433443230214301440414224211220310232232210322321341403240232212
  131240242131221242121240222222040122122241041022242020240220142022220030122122222121120022
  032022140220022022121232242222230230221231222242122232222221242222222022222122122142140140
  322324243144123424122143422322442122122244223422142022042223432422322322223122244322322124
  422224422424322423123224122234224434433143433024032344222122322223043322442332034432332244
  024121420303444140110430003112130023034220401104322024114404423210142440313241101231133231
  304340101400200201312401314300142314440410131312210322440031432232420443040212002214411042
  203210112410014112403011304011211032121202011020310022324314431404030130404324024223311400
  213013432013144131120301102021231030234340334024302303040110042200042340021300334233033234
  022240031204021433123120113133333013104111312130000002400023341301110004321243131102213213
  244100223223424442134224120203024334213130241212133013240141000131034433001300343001221112
  """

test "so does each stripe of a grainy picture" with scenarios {
  with_tool(() => {
    write_eight_stripes(20, 3, [60; 8])
    steps = grain.replace("\n", "")
    levels = List.filled_by(steps.size, at => {
      u8(Int(color.channels(eight_stripes[at / 180].0)[at % 3]) + steps[at] - '2')
    })

    write_picture(picture_of_levels(20, levels), brightest: ascii_white)
    expect run_command("stock.csv picture.ppm plan")
      == summary("480 tiles on a 20x24 wall, in 1 panel", "2.54")
  })
}

test "a flag's stripes aren't speckled" with scenarios {
  with_tool(() => {
    lots = "white,#fffffa,200\nbrown,#8e4213,200\nblue,#0055fd,200\n"
    write_stock(lots)
    write_runs(40, [(0x7f7f7f, 200), (0x452209, 200), (0x00267f, 200)])
    expect run_command("stock.csv picture.ppm plan")
      == summary("600 tiles on a 40x15 wall, in 2 panels", "1.13")
  })
}

test "a small shape is kept when there's a tile to spare for it" with scenarios {
  with_tool(() => {
    (blue, red) = (Rgb(0x183860), Rgb(0x681818))
    runs = [(blue, 61), (red, 2), (blue, 58), (red, 2), (blue, 2277)]
    write_stock("blue,#3070c0,2395\nred,#c02828,5\n")
    write_runs(60, runs)
    expect run_command("stock.csv picture.ppm plan")
      == summary("2,400 tiles on a 60x40 wall, in 4 panels", "0.65")
  })
}

test "uneven lots and pins get the least error with no refining" with scenarios {
  with_tool(() => {
    write_eight_stripes(3, 1, [2, 4, 3, 3, 5, 1, 3, 3])
    write_file("pins.csv", "row,column,tile,Color\n1,1,wheat,#ECD3AD\n2,3,maroon,\n")
    expect run_command("stock.csv picture.ppm plan --rounds 0 --pins pins.csv")
      == summary("24 tiles on a 3x8 wall, in 1 panel", "18.69")
  })
}

const many_glazes: List<Rgb> = [
  0x4c3a79, 0x5a767c, 0x2f306f, 0x4c4d79, 0x3f5b38, 0x2d4e76, 0x3e6b5c, 0x453f32, 0x27663b,
  0x4b6c3a, 0x464e75, 0x2d724f, 0x6e3358, 0x486545, 0x5e4f74, 0x584858, 0x6b5727, 0x57363c,
  0x236072, 0x645a6a, 0x7e3f27, 0x5d7765, 0x47684e, 0x402b6e, 0x473242, 0x28277b, 0x643c5a,
  0x6c2924, 0x603238, 0x634941, 0x772566, 0x675729, 0x71314e, 0x334368, 0x602a50, 0x3f3c32,
  0x673238, 0x414633, 0x236173, 0x6c5629, 0x454245, 0x726665, 0x59295f, 0x4c232a, 0x332832,
  0x292b60, 0x277e2e, 0x646361, 0x4b374b, 0x2c4f54, 0x75546e, 0x495144, 0x3b4d59, 0x32336a,
  0x237e53, 0x2d6b39, 0x28525d, 0x707668, 0x537428, 0x725a29, 0x527362, 0x7c4b58, 0x7b585d,
  0x25423e, 0x67457b, 0x6e2c59, 0x3f5933, 0x264c52, 0x6a4432, 0x5e7b32, 0x776653, 0x78304b,
]

const many_shades: List<Rgb> = [
  0x416e68, 0x335270, 0x5f736d, 0x2b7024, 0x5f4469, 0x403b7e, 0x5f6869, 0x5f5574, 0x364074,
  0x366554, 0x24782b, 0x376e28, 0x492645, 0x5f6f54, 0x7e5955, 0x6c5b34, 0x512f27, 0x34623e,
  0x44795a, 0x734958, 0x63546c, 0x4f676d, 0x576d40, 0x4e7a26, 0x467078, 0x7c377c, 0x4c686c,
  0x6b307e, 0x763e74, 0x6c4547, 0x322b60, 0x74602e, 0x4f2b57, 0x362548, 0x595832, 0x287071,
  0x28537e, 0x6e4d69, 0x466341, 0x274a23, 0x2c306f, 0x67273c, 0x574871, 0x44367b, 0x284e4b,
  0x513453, 0x535d65, 0x54756f, 0x7a6a30, 0x726345, 0x5a747e, 0x41495a, 0x446549, 0x694e24,
  0x586d4b, 0x255371, 0x6e7334, 0x2a7473, 0x4d5e50, 0x795070, 0x7d4661, 0x256e2a, 0x792552,
  0x43735d, 0x496e6f, 0x4b3951, 0x3a4b52, 0x6f4449, 0x533026, 0x6b7a33, 0x4a633f, 0x764541,
]

// Writes a 9x8 picture, and 72 tiles whose colors all differ, which is beyond the limits.
pub fn write_many_colors() {
  write_single_tiles(many_glazes)
  write_picture(picture_of(9, many_shades))
}

test "a wall with many colors is split and refined" with scenarios {
  with_tool(() => {
    write_many_colors()
    expect run_command("stock.csv picture.ppm plan") == CommandResult {
      stdout: """
        72 tiles on a 9x8 wall, in 1 panel
        color error after splitting: 5.36
        color error after 49 swaps: 4.64

        """,
    }
  })
}
