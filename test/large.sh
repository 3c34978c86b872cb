#!/bin/sh
# Arranges two million tiles, each with its own measured color, and checks the whole plan.
set -eu
here=$(dirname "$0")

python3 "$here/../demo/make_demo.py" . 2000 1000 2000000
"$PROGRAM" stock.csv sunset.ppm plan --pins pins.csv --panel 48x64 > summary
PYTHONPATH=$here python3 -B -c \
  'from check_plan import *; check_plan("plan", "stock.csv", 2000, 1000, "pins.csv")'

# Refining helps, and the picture is matched well.
awk 'NR == 2 { split_error = $NF } NR == 3 { exit !($NF < split_error && $NF < 6.5) }' summary

# The plan doesn't depend on the number of cores.
STET_CORES=1 "$PROGRAM" stock.csv sunset.ppm one_core --pins pins.csv --panel 48x64 | diff - summary
diff -rq plan one_core

# Nor does it depend on the version. Work on speed has to leave this checksum as it is, and only a
# deliberate change to the matching or to the files may alter it.
export LC_ALL=C
grep -q 'after 5,879,349 swaps' summary
[ "$(cat plan/preview.png plan/panels/* | cksum)" = "4160029205 72943989" ]

# The picture as a compressed PNG file, which is decoded in many pieces, gives the same plan.
python3 - <<'END'
import struct, zlib

def chunk(kind, body):
    return struct.pack(">I", len(body)) + kind + body + struct.pack(">I", zlib.crc32(kind + body))

pixels = open("sunset.ppm", "rb").read()[-6_000_000:]
lines = b"".join(b"\0" + pixels[at:at + 6000] for at in range(0, len(pixels), 6000))
header = chunk(b"IHDR", struct.pack(">IIBBBBB", 2000, 1000, 8, 2, 0, 0, 0))
packer = zlib.compressobj(strategy=zlib.Z_RLE)  # loosely, so that there are many blocks
body = chunk(b"IDAT", packer.compress(lines) + packer.flush()) + chunk(b"IEND", b"")
open("sunset.png", "wb").write(b"\x89PNG\r\n\x1a\n" + header + body)
END
"$PROGRAM" stock.csv sunset.png from_png --pins pins.csv --panel 48x64 | diff - summary
diff -rq plan from_png

# Blank rows change nothing, whether they're scattered or in runs that are longer than a piece.
for file in stock pins; do
  awk 'NR <= 2 || NR == 1000000 { for (i = 0; i < 400000; i++) print ",," }
    NR % 7 == 0 { print ",," } NR % 11 == 0 { print "\"\", \r" } { print }' $file.csv > gaps_$file.csv
done
"$PROGRAM" gaps_stock.csv sunset.ppm gaps --pins gaps_pins.csv --panel 48x64 | diff - summary
diff -rq plan gaps

# Pinning the upper half's lists keeps those panels as they were. The checksum covers the rest.
"$PROGRAM" stock.csv sunset.png again --panel 48x64 $(printf -- '--pins %s ' plan/panels/r0[1-8]-*)
[ "$(cat again/panels/r0[1-8]-* | cut -d, -f1-6)" = "$(cat plan/panels/r0[1-8]-* | cut -d, -f1-6)" ]
[ "$(cat again/preview.png again/panels/* | cksum)" = "411638588 73967988" ]
