# mosaic

Arranges a fixed stock of colored tiles into a picture, using every tile exactly once. It writes a
preview of the wall and a setting list for each panel.

    stet build && cp tmp/main tmp/mosaic
    python3 demo/make_demo.py tmp/demo
    tmp/mosaic tmp/demo/stock.csv tmp/demo/sunset.ppm tmp/demo/plan --pins tmp/demo/pins.csv

That prints the following, and tmp/demo/plan/preview.png shows the wall.

    15,000 tiles on a 150x100 wall, in 20 panels
    color error after splitting: 6.28
    color error after 26,763 swaps: 5.94

The error is the root mean square distance in Oklab, on a scale where black to white is 100.

## Usage

    mosaic STOCK PICTURE OUT [--pins FILE] [--panel WxH] [--rounds N]

- **STOCK** is a CSV file with the columns `tile` (a name), `color` (sRGB, as `#1a2b3c`) and `count`.
  Leave `count` out if each line is one tile. The tiles have to add up to the number of positions.
- **PICTURE** is an opaque PNG or a binary PPM, with one pixel for each position on the wall.
- **OUT** is a new folder. It gets preview.png, and lists such as panels/r2-c3.csv for the second
  row of panels and the third column. A list's columns are `row`, `column`, `panel_row`,
  `panel_column`, `tile`, `color` and `pinned`. Rows and columns count from 1, at the top left.
- `--pins` names a CSV file with the columns `row`, `column` and `tile`, and may be repeated. A
  setting list will do, so you can pin the panels that are already set and plan the rest again.
- `--panel` is a panel's width and height in tiles, 32x32 by default.
- `--rounds` is the number of rounds of refining, 12 by default. More gain a little.

It exits with 1 if an input is refused, 2 for a wrong option or a file that can't be read, and 3 if
the plan can't be saved.

## How it works

The two main arrays hold the tiles and the positions, at eight bytes an item, and the tile at an
index goes in the position at that index.

1. src/swatches.stet fills both arrays, and leaves out the pinned pairs.
2. src/split.stet picks the color direction in which a group varies most, splits both arrays at
   their medians along it, and repeats on each half.
3. src/refine.stet has src/swaps.stet search blocks of 64 tiles, and make the swaps that lower the
   error.
4. src/wall_order.stet turns the pairs into a list of tiles in wall order, and src/wall.stet checks
   that list.

Reading, matching and formatting use all cores, and vector instructions that work on sixteen
colors, groups or blocks at once. The files src/plain_*.tests have simple versions of those steps,
and the tests check that the answers are the same.

The matching is good, but not always the best possible. On four cores, a whole run on a 4000x3000
PNG photograph took:

| Stock | Pins | Time | Memory |
|-|-|-|-|
| 300 lots | a few thousand | 1.3 s | 200 MB |
| every tile measured and named | none | 1.9 s | 335 MB |
| every tile measured and named | the upper half's setting lists | 1.7 s | 335 MB |

About 0.8 s of each goes on saving the plan, which one core does.

## What's proved

These are about the tiles in memory, after the files have been read and before any is written.

- The arranging step refuses a stock exactly when the total that was counted while reading it differs
  from the number of positions. That counting is only tested.
- The wall that it returns has the picture's shape, and one tile for each position.

**Checked on every run,** before anything is written: the finished wall has exactly the stock's
tiles, and each pinned tile is at its pin. Those two checks are themselves only tested.

**Only tested:** reading the files, converting colors to Oklab, that splitting and refining only
reorder tiles, that splits fall at the median, that a swap is made only if it lowers the wall's
error, that the error that's printed is the wall's, how good the matching is, that each tile stays
with its position as the wall is put in order, that the preview and the lists show that wall, and
that OUT appears whole or not at all. test/large.sh checks a plan of two million tiles with a
separate reader.
