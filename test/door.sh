#!/bin/sh
# Plans walls with a door and a window: README.md's example, and one of two million cells.
set -eu
here=$(dirname "$0")
export PYTHONPATH="$here" PYTHONDONTWRITEBYTECODE=1

python3 "$here/../demo/make_door.py" .
"$PROGRAM" stock.csv sunset.ppm plan --wall wall.ppm > summary
diff - summary <<'END'
13,806 tiles on a 150x100 wall, in 20 panels
color error after splitting: 6.05
color error after 19,033 swaps: 5.84
END
python3 -c 'from check_plan import *; check_plan("plan", "stock.csv", 150, 100, None, "wall.ppm")'

# Scaling the picture beforehand, in exact fractions, gives the same plan.
python3 - <<'END'
from fractions import Fraction
import math

def shares(cells, pixels, side):
    """For each cell along an axis, the pixels under it, and how much of it each covers."""
    for cell in range(cells):
        start = (pixels - cells * side) / 2 + cell * side
        under = range(math.floor(start), math.ceil(start + side))
        yield [(at, (min(start + side, at + 1) - max(start, at)) / side) for at in under]

pixels = open("sunset.ppm", "rb").read()[-800 * 600 * 3:]
side = min(Fraction(800, 150), Fraction(600, 100))
columns, scaled = list(shares(150, 800, side)), bytearray(b"P6 150 100 255\n")
for rows in shares(100, 600, side):
    line = [sum(share * pixels[y * 2400 + at] for y, share in rows) for at in range(2400)]
    for column in columns:
        for k in range(3):
            mean = sum(share * line[x * 3 + k] for x, share in column)
            scaled.append(math.floor(mean + Fraction(1, 2)))
open("scaled.ppm", "wb").write(scaled)
END
"$PROGRAM" stock.csv scaled.ppm scaled --wall wall.ppm | diff - summary
diff -rq plan scaled

# A large wall, from a photograph of 24 million pixels. Some panels are wholly in the door.
python3 "$here/../demo/make_door.py" . 2000 1000 300
PYTHONPATH=$here/../demo python3 -c 'from make_demo import *; write_picture("photo.ppm", 6000, 4000)'
"$PROGRAM" stock.csv photo.ppm large --wall wall.ppm > summary
python3 -c 'from check_plan import *; check_plan("large", "stock.csv", 2000, 1000, None, "wall.ppm")'
lists=$(ls large/panels | wc -l)
[ "$lists" -lt $((63 * 32)) ]
tr -d , < summary | grep -q "wall in $((lists)) panels"

STET_CORES=1 "$PROGRAM" stock.csv photo.ppm one_core --wall wall.ppm | diff - summary
diff -rq large one_core

# Its lists, as pins, keep the wall as it is under another picture.
"$PROGRAM" stock.csv sunset.ppm again --wall wall.ppm $(printf -- '--pins %s ' large/panels/*)
cmp large/preview.png again/preview.png

# Thousands of swaps by hand give the wall that editing its lists would. Pinning those edited lists
# has the program draw that wall and measure it afresh.
python3 - <<'END'
import pathlib, random
from check_plan import read_rows

paths = sorted(pathlib.Path("large/panels").iterdir())
wall = {f"{x['row']},{x['column']}": x["tile"] for path in paths for x in read_rows(path)}
rng = random.Random(1)
cells = rng.sample(list(wall), 8000)
with open("swaps", "w") as swaps:
    for _ in range(5000):
        first, second = rng.choice(cells), rng.choice(cells)
        wall[first], wall[second] = wall[second], wall[first]
        print(f"--swap {first}:{second}", file=swaps)
with open("edited.csv", "w") as pins:
    pins.write("row,column,tile\n")
    pins.writelines(f"{cell},{tile}\n" for cell, tile in wall.items())
END
"$PROGRAM" stock.csv photo.ppm swapped --wall wall.ppm $(cat swaps) > swapped_summary
error=$("$PROGRAM" stock.csv photo.ppm edited --wall wall.ppm --pins edited.csv | sed -n '3s/.* //p')
echo "color error after 5,000 swaps by hand: $error" | cat summary - | diff - swapped_summary
cmp swapped/preview.png edited/preview.png
[ "$(cat swapped/panels/* | cksum)" = "$(cat edited/panels/* | sed 's/,yes$/,no/' | cksum)" ]
