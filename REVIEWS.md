# Reviews

## 2027-01-08, of commit a6e0c92

I found one bug, in the matching. No run lost a tile, moved a pin or left part of a plan as OUT.

### Bug: a small shape can dissolve, with its tiles sprinkled over the whole wall

**Input.** A blue 400x300 picture with a 10x10 red square, and a stock of 119,900 blue tiles and 100
red ones. Save this as tmp/square.py:

    import sys
    w, h, side, top, left = map(int, sys.argv[1:])
    red = lambda y, x: 0 <= y - top < side and 0 <= x - left < side
    pixels = "".join("d03030" if red(y, x) else "3070c0" for y in range(h) for x in range(w))
    open("square.ppm", "wb").write(b"P6 %d %d 255\n" % (w, h) + bytes.fromhex(pixels))
    print(f"tile,color,count\nblue,#3070c0,{w * h - side**2}\nred,#c02828,{side**2}")

Then, in tmp/:

    python3 square.py 400 300 10 150 200 > stock.csv
    ./main stock.csv square.ppm plan

**The right answer.** The 100 red tiles fill the square, for an error of 0.11. The program gives just
that if the stock's two rows change places, or the square is in the top left corner. README.md
allows a matching that's "good, but not always the best possible", but with two colors, and just the
right number of each, no owner would accept this one.

**What it did.** Only 23 red tiles are in the square. The other 77 are specks all over the blue. It
prints an error of 1.09, ten times the best, and exits with 0. `--rounds 1000` still misplaces six.

**Also seen:**

- At 25 of 30 random places for that square, only 11 to 37 of its tiles were red. With the blue
  tiles in 20 slightly different shades, 2 of 40 trials failed, with 16 and 19.
- `square.py 150 100 5 50 75` gets 12 of 25, and `square.py 1000 1000 20 500 500` gets 26 of 400.
- It can happen even if the stock is exactly the picture's pixels. A 1024x1024 picture of `#c83c3c`,
  with `#008d3a` in rows and columns 402 to 420, and the lots in that order, gets 56 of 361. The
  error is 0.72, where it could be 0.00.

### For the owner to decide

These follow README.md and NOTES.md, so they aren't bugs, but each could hurt.

1. **Pinning a finished panel changes the rest of an agreed plan, swaps by hand included.** I planned
   the sunset demo, without its pins, with `--swap 42,96:87,3`. Running that again with its own list
   r1-c1.csv as `--pins` changed 8,280 of the 15,000 tiles, including both swapped ones, with no
   warning. With r3-c1.csv, which already shows the swap, the run is refused. Should README.md warn
   of this? It bears on the open question in NOTES.md.
2. **A pins file that's cut short can pin the wrong tile.** If its last line `1,2,t12` is cut to
   `1,2,t1`, then t1 is pinned. A `color` column is ignored too, so a pin that calls a white tile
   black is accepted, as when an old list meets a renumbered stock. Should a pin's color, where it's
   given, have to match the stock's?
3. **If the summary can't be printed,** as with `> /dev/full`, the plan is saved, but the exit code
   is 101, which README.md doesn't list. Should it?

### What I tried, and found no fault in

- About 6,000 generated walls against a separate checker, mixing openings, scaling, pins, panel
  sizes, odd names, blank rows, every PNG color type, swaps by hand and one to four cores. It checked
  the stock, pins, lists, preview, last error and refusals of swaps. On two tiny walls the errors
  differed by up to 0.03, and each has a color that's at the very edge of rounding in Oklab.
- About 20 odd `--swap` values, 50 odd CSV files, and 5,000 damaged or cut PNG drawings. None
  caused a panic.
- Inputs through links and pipes, a picture replaced during a run, and odd paths for OUT.
- At 12 million tiles: two runs into one OUT, kills while saving, a file put in OUT during the save,
  a failed write, the preview as the picture, and all 11,750 lists as pins.
- A 46336x46336 drawing, just under the limit on cells, with 92,672 positions and a swap between its
  corners. It took 91 s and 9 GB, and wrote an 8.6 GB preview. I didn't try more than 12 million
  positions.

## 2027-01-08, of commit c565ff0

The code is as it was for the review above, so I looked where that one didn't. I found two more bugs,
both in the matching. Unlike the small shape above, they spoil large areas. README.md allows a
matching that's "not always the best possible", but in both the stock has just the right number of
nearly the right tiles for each area, so no owner would accept these.

Both use a picture of equal stripes, with one lot for each stripe. Save this as tmp/stripes.py:

    import sys
    w, rows = map(int, sys.argv[1:3])
    stripes = [each.split(":") for each in sys.argv[3:]]  # name:picture's color:tile's color
    pixels = "".join(wanted * w * rows for _, wanted, _ in stripes)
    header = b"P6 %d %d 255\n" % (w, rows * len(stripes))
    open("stripes.ppm", "wb").write(header + bytes.fromhex(pixels))
    print("tile,color,count")
    for name, _, color in stripes: print(f"{name},#{color},{w * rows}")

### Bug 1: whole areas can get each other's colors

**Input.** In tmp/:

    python3 stripes.py 160 12 purple:750787:7c0a80 blue:004dff:0048f7 green:008026:007730 \
      magenta:ff00ff:f30bff maroon:800000:7a0003 brown:8b4513:874e0a lime:32cd32:38cf29 \
      wheat:f5deb3:ecd3ad > stock.csv
    ./main stock.csv stripes.ppm eight

**The right answer.** Each stripe gets the lot of its own name, which is its nearest. Pinning that
wall gives an error of 2.30.

**What it did.** Six of the eight stripes are wholly the wrong color, which is 11,520 of 15,360 tiles.
The purple stripe is set in magenta, the magenta in wheat, the wheat in lime, the lime in green, the
green in brown, and the brown in purple. It prints an error of 24.00 after 0 swaps, and exits with 0.
`--rounds 10000` changes nothing.

**How often.** These colors failed in 39 of 40 random sizes and orders of the stock, and also with 8
tiles and with 3.2 million. With 150 in place of 160 they come out right. Such palettes are rare: of
about 30,000 with three to eight stripes, five had an error more than 5 above the best.

### Bug 2: two large areas can be speckled with each other's tiles

**Input.** In tmp/:

    python3 stripes.py 150 33 white:ffffff:fffffa brown:8b4513:8e4213 blue:004dff:0055fd > stock.csv
    ./main stock.csv stripes.ppm three

**The right answer.** Three clean stripes, for an error of 1.08, since each lot is nearest to its own.

**What it did.** There are 64 bright blue tiles dotted over the brown stripe, and 64 brown ones over
the blue. It prints an error of 3.58, and exits with 0. `--rounds 100` still misplaces 20 tiles, and
`--rounds 1000` two.

**How often.** These colors failed in all of 40 random sizes and orders of the stock. Misses of some
size are common: 13% of those 30,000 palettes missed the best error, and 250 more than doubled it.

### For the owner to decide

1. **A second `--wall` silently replaces the first,** though `--pins` and `--swap` add up. With one
   drawing for a door and another for a window, tiles are listed in the door, if the stock fits the
   second drawing alone. Should a repeat be refused?
2. **One message says to remove the wrong thing.** If .partial-tree-of-plan is a link, saving to
   `plan` safely stops, but says `plan: this is blocking a save … remove it and try again`, though
   there's no `plan`. Should it name the link?

### What I tried, and found no fault in

- A wall of 300 million positions (32 s, 4.6 GB of memory), and one of 72 million separately named
  tiles from a 4.7 GB stock (21 s, 5.2 GB). A separate reader checked every list against the stock
  and the preview. The limit of 2.1 billion positions needs more memory than I had.
- 250 valid PNG files of up to 4 million pixels, with several levels and every strategy of zlib,
  small windows, flushes, and pixels that are themselves compressed data. Each gave the same preview
  as its PPM file.
- 600 walls with flat areas, measured by rows and columns for bands.
- For time and panics only: 12 million quoted rows, one name 12 million times, 5 million tiles in one
  row or one column, and a million panels (30 s).
- Options before the files, file names that aren't UTF-8, a byte-order mark on a blank row, odd
  numbers in pins, files joined end to end, a plan inside a plan, low limits on open files and the
  stack, and a file of my own in .partial-tree-of-OUT, which was kept.
