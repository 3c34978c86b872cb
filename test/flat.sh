#!/bin/sh
# Plans flat artwork at full size, and walls of two million tiles on either side of the limits.
set -eu
here=$(dirname "$0")
export PYTHONPATH="$here" PYTHONDONTWRITEBYTECODE=1 LC_ALL=C

python3 - <<'END'
import collections, random

def write(name, width, pixels, lots):
    header = b"P6 %d %d 255\n" % (width, len(pixels) // width)
    open(f"{name}.ppm", "wb").write(header + b"".join(x.to_bytes(3, "big") for x in pixels))
    rows = [f"t{lot},#{color:06x},{count}\n" for lot, (color, count) in enumerate(lots)]
    open(f"{name}.csv", "w").write("tile,color,count\n" + "".join(rows))

def stripes(name, width, rows, pairs):
    pixels = [wanted for wanted, _ in pairs for _ in range(width * rows)]
    write(name, width, pixels, [(glaze, width * rows) for _, glaze in pairs])

stripes("eight", 160, 12, [
    (0x750787, 0x7C0A80), (0x004DFF, 0x0048F7), (0x008026, 0x007730), (0xFF00FF, 0xF30BFF),
    (0x800000, 0x7A0003), (0x8B4513, 0x874E0A), (0x32CD32, 0x38CF29), (0xF5DEB3, 0xECD3AD),
])
stripes("flag", 150, 33, [(0xFFFFFF, 0xFFFFFA), (0x8B4513, 0x8E4213), (0x004DFF, 0x0055FD)])
square = [
    0xD03030 if (y // 10, x // 10) == (15, 20) else 0x3070C0 for y in range(300) for x in range(400)
]
write("square", 400, square, [(0x3070C0, 119_900), (0xC02828, 100)])
write("spare", 400, square, [(0x3070C0, 119_895), (0xC02828, 105)])

# Each pixel is one of 64 glazes, with grain. Two bits of that make 256 colors, and eight make more.
draw = random.Random(1).getrandbits
levels = range(0x28, 0x100, 0x40)
glazes = [red << 16 | green << 8 | blue for red in levels for green in levels for blue in levels]
chosen = [glazes[draw(6)] for _ in range(2_000_000)]
lots = list(collections.Counter(chosen).items())
one_off = [(lots[0][0], lots[0][1] - 1), (lots[1][0], lots[1][1] + 1)] + lots[2:]
uneven = [(glaze, 500 + 976 * i + 12 * (i % 2)) for i, glaze in enumerate(glazes)]
few = [glaze + (draw(24) & 0x080800) for glaze in chosen]
grainy = [glaze + (draw(24) & 0x030707) for glaze in chosen]
write("few", 2000, few, uneven)
write("grainy", 2000, grainy, lots)
write("shade_more", 2000, few[:-1] + [0x000000], uneven)
write("glaze_more", 2000, few, [(glazes[0], 499), (0x000000, 1)] + uneven[1:])
write("one_off", 2000, grainy, one_off)
END

# Its summary gives this error twice, with no swap, and one core makes the same plan.
expect_least() {
  "$PROGRAM" $1.csv $1.ppm $1 > summary
  printf 'color error after %s: %s\n' splitting $2 '0 swaps' $2 > expected
  sed 1d summary | diff expected -
  STET_CORES=1 "$PROGRAM" $1.csv $1.ppm $1.again --rounds 0 | diff summary -
  diff -rq $1 $1.again
}

expect_least eight 2.30
expect_least flag 1.08
expect_least square 0.11
expect_least spare 0.22
expect_least few 9.02
expect_least grainy 1.16
python3 -c 'from check_plan import *; check_plan("few", "few.csv", 2000, 1000)'

# Just beyond the limits, the plan is the one from splitting and refining. These checksums are of
# what those two steps give by themselves, so they catch an exact matching that disturbs the arrays
# before it gives up.
expect_checksum() {
  "$PROGRAM" $1.csv $1.ppm $1 > summary
  [ "$(cat summary $1/preview.png $1/panels/* | cksum)" = "$2" ]
}

expect_checksum shade_more "831081503 63601126"
expect_checksum glaze_more "2300747802 63610422"
expect_checksum one_off "3889028455 63337027"
