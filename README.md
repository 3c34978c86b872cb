# mosaic

Arranges a fixed stock of colored tiles into a picture, using every tile exactly once. It writes a
preview of the wall and a setting list for each panel.

    stet build && cp tmp/main tmp/mosaic
    python3 demo/make_demo.py tmp/demo
    tmp/mosaic tmp/demo/stock.csv tmp/demo/sunset.ppm tmp/demo/plan --pins tmp/demo/pins.csv

That prints the following, and tmp/demo/plan/preview.png shows the wall.

    15,000 tiles on a 150x100 wall, in 20 panels
    color error after splitting: 6.28
    color error after 26,763 swaps: 5.94

The error is the root mean square distance in Oklab, on a scale where black to white is 100.

## Usage

    mosaic STOCK PICTURE OUT [--pins FILE] [--panel WxH] [--rounds N]

- **STOCK** is a CSV file with the columns `tile` (a name), `color` (sRGB, as `#1a2b3c`) and `count`.
  Leave `count` out if each line is one tile. The tiles have to add up to the number of positions.
- **PICTURE** is an opaque PNG or a binary PPM, with one pixel for each position on the wall.
- **OUT** is a new folder. It gets preview.png, and lists such as panels/r2-c3.csv for the second
  row of panels and the third column. A list's columns are `row`, `column`, `panel_row`,
  `panel_column`, `tile`, `color` and `pinned`. Rows and columns count from 1, at the top left.
- `--pins` names a CSV file with the columns `row`, `column` and `tile`, and may be repeated. A
  setting list will do, so you can pin the panels that are already set and plan the rest again.
- `--panel` is a panel's width and height in tiles, 32x32 by default.
- `--rounds` is the number of rounds of refining, 12 by default. More gain a little.

It exits with 1 if an input is refused, 2 for a wrong option or a file that can't be read, and 3 if
the plan can't be saved.

## How it works

The two main arrays hold the tiles and the positions, at eight bytes an item, and the tile at an
index goes in the position at that index.

1. src/split.stet picks the color direction in which a group varies most, splits both arrays at
   their medians along it, and repeats on each half.
2. src/blocks.stet searches blocks of 64 tiles for swaps, with vector instructions on all cores.
   src/refine.stet accepts those that lower the error.
3. src/wall.stet sorts the pairs into wall order, still in place, and checks the result.

The matching is good, but not always the best possible. On four cores, a whole run took:

| Positions | Stock | Time | Memory |
|-|-|-|-|
| 16 million | 40 colors | 6 s | 260 MB |
| 16 million | every tile measured and named | 14 s | 700 MB |
| 64 million | 40 colors | 22 s | 1 GB |

## What's proved

These are about the tiles in memory, after the files have been read and before any is written.

- A stock is refused by the arranging step exactly when its total differs from the number of positions.
- Splitting and refining only reorder tiles. They lose none and repeat none.
- They don't touch the start of the arrays, where pinned tiles are kept. Putting the pins there is
  covered by the check below.
- A proposed swap is accepted exactly when it lowers the whole wall's error. So refining never
  raises that error, and has lowered it whenever it reports a swap.

**Checked on every run,** before anything is written: the finished wall has exactly the stock's
tiles, and each pinned tile is at its pin. It's proved that no wall gets past arranging otherwise.

**Only tested:** reading the files, converting colors to Oklab, that splits fall at the median, how
good the matching is, that each tile stays with its position as the wall is put in order, that the
preview and the lists show that wall, and that OUT appears whole or not at all. test/large.sh checks
a plan of two million tiles with a separate reader.
