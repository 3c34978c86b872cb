# mosaic

mosaic plans a mural that has to use up a fixed stock of colored tiles. You give it the tiles'
measured colors and a picture, and it decides where each tile goes, so that the wall looks like the
picture and every tile is used exactly once. It writes a preview of the wall, and a *setting list*
for each panel, which tells the people who set the tiles what goes where.

## A first plan

From the project's folder, build the program and make some sample inputs:

    stet build && cp tmp/main tmp/mosaic
    python3 demo/make_demo.py tmp/demo

The stock, tmp/demo/stock.csv, begins like this. Each row is a *lot*, which is some tiles that share
a name and a color. The first lot is 25 white tiles called t1.

    tile,color,count
    t1,#ffffff,25
    t2,#0e2458,25

The picture is a sunset of 150 by 100 pixels, so the wall has 15,000 *positions*, and the stock has
just that many tiles. The artists have *pinned* some white tiles in the sky as stars, which means
that those have to go just where tmp/demo/pins.csv says:

    row,column,tile
    1,94,t1
    2,24,t1

Now plan the wall, into a folder that doesn't exist yet:

    tmp/mosaic tmp/demo/stock.csv tmp/demo/sunset.ppm tmp/demo/plan --pins tmp/demo/pins.csv

That prints this summary:

    15,000 tiles on a 150x100 wall, in 20 panels
    color error after splitting: 6.28
    color error after 26,763 swaps: 5.94

The program first matches tiles to positions by *splitting* both by color, and then *refines* that by
swapping tiles. The *color error* says how far a typical tile is from the picture's color, on a scale
where black to white is 100. It's the root mean square distance in the Oklab color space.

Open tmp/demo/plan/preview.png to see the wall. The setting list for the second row of panels and the
third column is tmp/demo/plan/panels/r2-c3.csv, which begins like this:

    row,column,panel_row,panel_column,tile,color,pinned
    33,65,1,1,t329,#d07353,no
    33,66,1,2,t329,#d07353,no

So a tile from the lot t329 goes at row 33, column 65 of the wall, which is that panel's top left
corner. Rows and columns always count from 1, at the top left.

### A wall with a door

A real wall has *openings*, such as doors and windows. Give a drawing of it with `--wall`, and the
picture can then be of any size. This wall has an arched door and a round window, and its picture is
800 by 600 pixels:

    python3 demo/make_door.py tmp/door
    tmp/mosaic tmp/door/stock.csv tmp/door/sunset.ppm tmp/door/plan --wall tmp/door/wall.ppm

That prints the following, and the door and the window are transparent in the preview.

    13,806 tiles on a 150x100 wall, in 20 panels
    color error after splitting: 6.05
    color error after 19,033 swaps: 5.84

## Usage

    mosaic STOCK PICTURE OUT [--wall DRAWING] [--pins FILE] [--panel WxH] [--rounds N]
           [--swap ROW,COLUMN:ROW,COLUMN]

- **STOCK** is a CSV file with the columns `tile` (a name), `color` (sRGB, as `#1a2b3c`) and `count`.
  Leave `count` out if each row is one tile. The tiles have to add up to the number of positions.
  Blank rows, such as a spreadsheet's `,,`, are skipped, here and in pins files.
- **PICTURE** is an opaque PNG or a binary PPM, with one pixel for each position on the wall, or of
  any size with `--wall`. Save it upright and in sRGB, since a PNG's profile, gamma and orientation
  tag are ignored.
- **OUT** is a new folder for the preview and the lists. If it's an empty folder, it's replaced, so it
  may lose its permissions. The lists give names as they're written in the stock, so a spreadsheet
  may show `007` as 7, or run `=1+1` as a formula.
- `--panel` is a panel's width and height in tiles, which is 32x32 by default.
- `--rounds` is the number of rounds of refining, which is 12 by default. More gain a little.

### Drawing the wall

`--wall` names a PNG or PPM file with one pixel for each *cell* of the wall's grid. White (`#ffffff`)
is a position, and black (`#000000`) is an opening, which gets no tile. Any other color is refused,
and so is transparency, so draw without smoothing.

- It can only be given once, so put all the openings in one drawing.
- The picture is scaled, keeping its proportions, until it just covers the drawing. It's centered,
  and what overhangs is cut off. A cell's color is the mean of the pixels under it.
- The stock has to match the positions, and the errors are taken over those alone.
- Rows, columns and panels count over the whole rectangle. An opening is on no list and can't be
  pinned. A panel with no position gets no list, so r1-c3.csv may follow r1-c1.csv.
- Openings are transparent in the preview, so you can lay it over a photograph of the building.

### Pinning tiles

`--pins` names a CSV file with the columns `row`, `column` and `tile`, and may be repeated. A setting
list will do, so you can pin the panels that are already set and plan the rest again.

- **Pinning a finished panel plans all the rest afresh,** so other lists that you've printed, and
  your swaps by hand, may no longer hold.
- If the file has a `color` column, as a setting list does, each color has to be exactly the stock's
  for that tile, with its letters in either case, or the run is refused. An empty one isn't checked.
- Without colors, a wrong name that's in the stock can't be noticed, so keep that column.

### Swapping tiles by hand

`--swap 12,40:87,3` has the tile at row 12, column 40 trade places with the one at row 87, column 3.
The wall is first *planned* just as without the option, so keep the other inputs as they were, and no
other tile moves. The preview and the lists show the *finished* wall, after the swaps.

- It may be repeated. The swaps are made in order, each on the wall that the one before left.
  Swapping a position with itself changes nothing.
- The summary's three lines stay the same. A fourth counts the swaps and gives the finished wall's
  error, which may be higher: `color error after 2 swaps by hand: 6.01`.
- A swap is refused if it names a cell off the wall or an opening, or would put another tile at a
  pin, even if a later swap would put it back. That includes a setting list that's given as `--pins`.
  To move a pinned tile, change its pin.

### If a run fails

| Exit code | What happened |
|-|-|
| 1 | An input or a swap was refused. |
| 2 | An option was wrong, or a file couldn't be read. |
| 3 | The plan couldn't be saved. |
| 101 | The summary couldn't be printed, but the plan is still saved. A crash has this code too. |

When a message says "this is blocking a save", the thing to remove may be .partial-tree-of-OUT,
beside OUT, even though the message names OUT itself.

## When the wall is the best possible

Leave out pinned tiles, their positions, openings and empty lots, and count colors that the error
can't tell apart as one. The planned wall has the least possible error if the tiles have **at most 64
colors,** and either:

- the positions have **at most 256 colors,** after any scaling; or
- each position has a single nearest tile color, and there are just enough tiles of each color for
  every position to get its nearest.

Such a wall needs no refining, so whatever `--rounds` is, the summary gives its error twice, with
`0 swaps`. Where a flat area gets several lots, they're scattered over it.

**Beyond those limits, check the preview.** The matching is then usually good, but areas can get each
other's colors or be speckled, and a small shape can dissolve. A summary with `0 swaps` doesn't show
that a wall is within the limits.

## What's proved

`stet prove` proves these promises for every stock, picture, drawing, pin and swap, as the program
has read them. Reading the files and saving the plan are only tested.

- **Every tile is used exactly once.** The wall has exactly the stock's tiles, one at each position
  and none in an opening, before and after any swaps by hand.
- **A stock that doesn't match is refused,** exactly when its counts don't add up to the number of
  positions.
- **Pinned tiles never move.** Each is at its pin, before and after any swaps by hand.
- **Refining never makes the wall worse.** A refining swap is made only if it lowers the total color
  error, though the printed figures may round alike.
- **The error is the wall's own.** The total after refining is the planned wall's, and the total
  after swaps by hand is the finished wall's. Both cover every position, pins included.
- **Within the limits above, the planned wall is the best possible,** and no refining swap is made.
  No other arrangement of the same stock with the same pins has a lower error. Where the positions
  have at most 256 colors, this is checked on every run, which would stop if the check failed.
- **Swaps by hand do just what you asked.** They're made in order on the planned wall, and a position
  that none names keeps its tile. They're refused exactly when one names a cell off the wall or an
  opening, or would leave a pin without its tile.

These details are proved too:

- A drawing is refused exactly when it has a color other than white and black, or no white. Otherwise
  its openings are just its black cells.
- The scaled picture covers the wall's rectangle, is centered on it exactly, and can't be smaller. A
  cell's red, green and blue are the exact means of the pixels under it, weighted by area, with
  halves rounded up. Only the positions' own cells are matched, and never an opening's.
- A new pin that names a position and a known tile is refused exactly when another tile is pinned
  there, or its lot has no tile left. The separate check of its color passes exactly when that's
  empty or the stock's.
- The panels cover each cell exactly once, and a panel is judged to need a list exactly when it has a
  position. A list's text has one line for each of its panel's positions, with the right rows and
  columns, the tile's name and color, and whether it's pinned.
- Each step of drawing the preview gives a pixel its own tile's color, except that the grout is gray
  and the openings are fully transparent.

The proofs are about runs that get to the end, so they don't rule out a crash or a hang. As a defense
against a faulty compiler or memory, every run also checks the wall's tiles and pins before it writes
anything. The proofs don't rely on that check.

## What's only tested

- **Reading the inputs** is only tested. That covers the CSV, PNG and PPM files and the options,
  skipping just the blank rows, refusing transparency, and noticing names that need quotes. It also
  covers finding each pin's tile and position, and that every pin is checked and passed on.
- **Saving the plan** is only tested. That covers encoding the preview, naming the lists and leaving
  out the empty ones, and that OUT appears whole or not at all and overwrites nothing.
- **That the preview, the lists and the summary all show one wall** is only tested. Scaling,
  arranging, a list's text and each step of the preview are proved separately, but not that each is
  handed the right input. So it's also only tested that colors under openings or cut off change
  nothing in a whole run, and that an all-white drawing of the picture's size is the same as none.
- **How good the wall looks beyond the limits** is only tested, and a poor matching would meet every
  proof. That covers the choice of each split's direction, and that refining looks at every tile and
  picks its best partner. Scattering a flat area's tiles is only tested on either side of the limits.
- **The conversion to Oklab** is only tested. The proofs take the color error from the program's own
  conversion and its own way of storing a color.
- **What's printed** is only tested. That covers the refusals' messages, the counts of panels and
  swaps, the error after splitting when refining follows, and turning the totals into figures.
- It's only tested that the check of the best possible wall always passes, and that the plan is the
  same on any number of cores.

## How it works

src/layout.stet numbers the positions, skipping any openings, and src/scaling.stet gives the picture
one pixel for each cell. Matching then sees only the positions.

The two main arrays hold the tiles and the positions, at eight bytes an item, and the tile at an
index goes in the position at that index.

1. src/swatches.stet fills both arrays, and leaves out the pinned pairs.
2. Within the limits above, src/exact.stet deals both arrays into a pile for each color of tile, and
   the next two steps are skipped. With up to 256 colors of position, src/sharing.stet first finds
   how many of each go in each pile, as a minimum-cost flow.
3. src/split.stet picks the color direction in which a group varies most, splits both arrays at
   their medians along it, and repeats on each half. It stops where a group's tiles are all one
   color, and shuffles a large group's positions, so that refining leaves no bands.
4. src/refine.stet has src/swaps.stet search blocks of 64 tiles, and make the swaps that lower the
   error.
5. src/wall_order.stet turns the pairs into a list of tiles in wall order, and src/final_check.stet
   checks that list.
6. src/hand_swaps.stet makes any swaps by hand in that list, and brings the error up to date.

src/wall.stet runs the first five steps, and src/color_error.stet defines and measures the error. The
main claims are on `arrange` in src/wall.stet and `arrange_and_swap` in src/hand_swaps.stet. Each step
has its own claims beside its code, and the longer arguments are in src/proofs/.

### Tests

`stet test --thorough --scripts` runs all of these:

- Each module's tests are beside it. The files src/plain_*.tests have simple versions of the fast
  steps, and the tests check that the answers are the same.
- The tests in src/main_tests/ run the whole command on a simulated machine, with a file for each
  subject. Some generate their inputs and read the plan back.
- The scripts in test/ run the built program, and check its plans with a separate reader. large.sh
  plans two million tiles, and door.sh does so with openings, scaling and 5,000 swaps by hand.
  flat.sh plans flat artwork and walls on either side of the limits, and run.sh tries small cases.

### Speed

Reading, matching and formatting use all cores, and vector instructions that work on sixteen colors,
groups or blocks at once.

On four cores, a whole run on a 4000x3000 PNG photograph took this much time and memory:

| Stock | Pins | Time | Memory |
|-|-|-|-|
| 300 lots | a few thousand | 1.3 s | 200 MB |
| every tile measured and named | none | 1.9 s | 335 MB |
| every tile measured and named | the upper half's setting lists | 1.7 s | 335 MB |

About 0.8 s of each goes on saving the plan, which one core does. With `--wall`, a 4000x3000
wall with a door took 1.2 s from a PPM picture of 800x600, and 1.9 s and 720 MB from one of
12000x9000. A 4000x3000 wall with 64 lots that's matched exactly took about 1 s and 190 MB from a PPM
file.
